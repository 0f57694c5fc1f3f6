// Edits one base glaze. Nothing is saved until the whole recipe can be read.
import icons { Icon }
import text_search
import unicode
import widgets/combobox
import widgets/dialog
import ../questions { may_destroy }
import ../rules/bases { Amount, Base, Ingredient, max_ingredients }
import ../rules/blend { Corner }
import ../rules/draft { Draft }
import ../rules/notebook { Notebook }
import ../store
import ./draft_dialog { DraftDialog }

data Entry { name: Text = "", amount: Amount? = none }

// A row keeps its own fields and button when one above it is removed.
data Row { key id: Int, entry: Entry = Entry {} }

data BadRow { message: Text }

pub view RecipeDialog(notebook: Notebook, corner: Corner, on.close) {
  var opened = notebook.bases.at(corner)
  var name = @opened.name
  var rows = rows_of(@opened)
  var next_id = @rows.size
  var problem: Text? = none
  var about_to_lock: Draft? = none

  // Offering the names that are in use keeps one material from being spelled in two ways.
  live known = notebook.bases.material_names()

  live saved = notebook.bases.at(corner)
  live entries = @rows.map(row => row.entry)

  // Another tab may save this glaze meanwhile, which is no edit of these fields.
  live is_name_edited = @name != @opened.name and @name != @saved.name
  live are_rows_edited = @entries != entries_of(@opened) and @entries != entries_of(@saved)

  fn submit() {
    draft = draft_of(@opened, @name, @entries) catch bad_row {
      @problem = bad_row.message
      return
    }

    save(draft, may_lock: false)
  }

  action save(draft: Draft, may_lock: Bool) {
    skip if running

    store.catch_up()
    latest = copy store.notebook.bases.at(corner)
    base = draft.laid_over(latest)
    (@problem, @about_to_lock) = (refusal_of(store.notebook, corner, base), none)
    if @problem is not none { return }
    if store.notebook.would_lock(corner, base) and not may_lock {
      @about_to_lock = draft
    } else if await may_replace(corner, draft, latest) {
      save_base(corner, base)
      await on.close()
    }
  }

  fn add_entry() {
    @rows.push(Row { id: @next_id })
    @next_id += 1
    Window.focus("material-{@rows.size}")
  }

  fn remove_entry(id: Int) {
    index = @rows.find_where(row => row.id == id) else return
    _ = @rows.remove(index)
    if index < @rows.size { Window.focus("remove-{index + 1}") }
  }

  <DraftDialog
    label="Glaze {corner.letter}"
    subject="this glaze"
    is_edited={@is_name_edited or @are_rows_edited}
    on.close={on.close()}
  >
    <form on.submit={submit()}>
      <h2>"Glaze {corner.letter}"</h2>
      <label>"Glaze name" <input maxlength="24" value={edit @name}/></label>
      if not notebook.is_locked(corner) {
        <div class="entries">
          for i, row in @rows {
            // allow(old-index): the number only labels the row.
            <EntryRow
              number={i + 1}
              row={edit @rows[i]}
              known={@known}
              on.remove={remove_entry(row.id)}
            />
          }
        </div>
        <button type="button" disabled={@entries.size >= max_ingredients} on.click={add_entry()}>
          <Icon name={icons.plus}/>"Add a material"
        </button>
        <p class="hint">
          "Include colorants and other additions. The amounts needn't add up to 100, and have at most two decimals."
        </p>
      }
      if @problem is some(message) { <p class="danger" role="alert">{message}</p> }
      <footer>
        <button type="button" on.click={on.close()}>"Cancel"</button>
        <button class="primary">"Save"</button>
      </footer>
    </form>
  </DraftDialog>
  if @about_to_lock is some(draft) {
    <LockQuestion
      corner={corner}
      recipe={draft.typed.ingredients}
      on.accept={save(draft, may_lock: true)}
      on.decline={@about_to_lock = none}
    />
  }
}

// The focus starts on declining, so that an Enter too many locks nothing.
view LockQuestion(corner: Corner, recipe: [Ingredient], on.accept, on.decline) {
  <dialog.AlertDialog aria-label="Lock glaze {corner.letter}'s recipe?" on.close={on.decline()}>
    <div class="stack lock-question">
      <h2>"Lock glaze {corner.letter}'s recipe?"</h2>
      <RecipeList recipe={recipe}>
        <li><b>"Total "</b><b>"{recipe.sum(it => it.amount)}"</b></li>
      </RecipeList>
      <p>
        "Results or later rounds already rest on this glaze, so its recipe can't be changed afterwards."
      </p>
      <footer class="row">
        <button class="end" autofocus on.click={on.decline()}>"Keep editing"</button>
        <button class="primary" on.click={on.accept()}>"Save and lock"</button>
      </footer>
    </div>
  </dialog.AlertDialog>
}

pub view RecipeList(recipe: [Ingredient], children: view()) {
  <ul class="pairs">
    for i, ingredient in recipe key i {
      <li><span>"{ingredient.name} "</span><span>"{ingredient.amount}"</span></li>
    }
    children()
  </ul>
}

view EntryRow(number: Int, edit row: Row, known: [Text], on.remove) {
  <div class="entry">
    <div>
      <combobox.Combobox
        id="material-{number}"
        aria-label="Material {number}"
        placeholder="Material"
        text={@row.entry.name}
        options={known.filter(
          name => name != @row.entry.name and text_search.contains(name, @row.entry.name)
        )}
        on.input={@row.entry.name = value}
        on.pick={@row.entry.name = value}
      >
        view row(name) { {name} }
      </combobox.Combobox>
    </div>
    <input
      inputmode="decimal"
      aria-label="Amount {number}"
      placeholder="Amount"
      value={edit @row.entry.amount}
    />
    <button
      type="button"
      id="remove-{number}"
      class="ghost icon"
      aria-label="Remove material {number}"
      on.click={on.remove()}
    >
      <Icon name={icons.x}/>
    </button>
  </div>
}

fn entries_of(base: Base) -> List<Entry> {
  if base.ingredients.is_empty() { return List.filled(4, Entry {}) }
  base.ingredients.map(it => Entry { name: it.name, amount: it.amount })
}

fn rows_of(base: Base) -> List<Row> {
  entries = entries_of(base)
  List.filled_by(entries.size, id => Row { id, entry: entries[id] })
}

// A part that's untouched isn't tidied, which would make it look edited.
fn draft_of(opened: Base, name: Str, entries: [Entry]) -> Draft {
  var typed = copy opened
  if name != opened.name { typed.name = unicode.trim(name) }
  if entries != entries_of(opened) { typed.ingredients = ingredients_of(entries) }
  Draft { opened, typed }
}

// Empty rows are skipped.
fn ingredients_of(entries: [Entry]) -> List<Ingredient> {
  var ingredients = List<Ingredient>()
  for i, entry in entries {
    material = unicode.trim(entry.name)
    if material.is_empty() and entry.amount is none { continue }
    if material.is_empty() { fail BadRow { message: "Name the material in row {i + 1}." } }
    amount = entry.amount else fail BadRow { message: "Enter an amount for {material}." }
    ingredients.push(Ingredient { name: material, amount })
  }

  ingredients
}

fn save_base(corner: Corner, base: Base) { store.change(it => _ = it.set_base(corner, base)) }

// Returns what's wrong, if the glaze can't be saved.
fn refusal_of(take trial: Notebook, corner: Corner, base: Base) -> Text? {
  if trial.set_base(corner, base) { return none }
  if trial.is_under_way() {
    "Results now rest on this recipe, so it can't be changed."
  } else {
    "Cups have now been weighed from this recipe, so it can't be changed."
  }
}

// Asks, if the draft would take the place of something that another tab has saved.
fn may_replace(corner: Corner, draft: Draft, saved: Base) -> Bool {
  var at_stake = List<Text>()
  if draft.clashes_in_name(saved) {
    at_stake.push(
      "Its name is now {if saved.name.is_empty() { "blank" } else { "“{saved.name}”" }}."
    )
  }

  if draft.clashes_in_rows(saved) {
    rows = saved.ingredients.map(it => "{it.name} {it.amount}")
    at_stake.push("Its recipe is now {if rows.is_empty() { "empty" } else { rows.join(", ") }}.")
  }

  if at_stake.is_empty() { return true }
  question = "Replace another tab's changes to glaze {corner.letter}?"
  await may_destroy(question, "Replace", detail: at_stake.join(" "), decline: "Keep editing")
}
