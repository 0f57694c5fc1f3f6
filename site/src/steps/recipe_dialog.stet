// Edits one base glaze. Nothing is saved until the whole recipe can be read.
import widgets/dialog
import ../questions { may_destroy }
import ../rules/bases { Base, Ingredient }
import ../rules/blend { Corner }
import ../rules/glaze_edit { GlazeEdit }
import ../rules/glaze_form { BadRow, GlazeForm }
import ../rules/notebook { Notebook }
import ../store
import ./guarded_dialog { GuardedDialog }
import ./recipe_rows { RecipeRows }

pub view RecipeDialog(notebook: Notebook, corner: Corner, on.close) {
  var form = GlazeForm(notebook.bases.at(corner))
  var problem: Text? = none
  var about_to_lock: GlazeEdit? = none

  live known = notebook.bases.material_names()

  fn submit() {
    change = @form.read() catch bad_row {
      @problem = explain_row(bad_row)
      return
    }

    save(change, may_lock: false)
  }

  action save(change: GlazeEdit, may_lock: Bool) {
    skip if running

    store.catch_up()
    latest = copy store.notebook.bases.at(corner)
    base = change.laid_over(latest)
    (@problem, @about_to_lock) = (refusal_of(store.notebook, corner, base), none)
    if @problem is not none { return }
    if store.notebook.would_lock(corner, base) and not may_lock {
      @about_to_lock = change
    } else if await may_replace(corner, change, latest) {
      save_base(corner, base)
      await on.close()
    }
  }

  <GuardedDialog
    label="Glaze {corner.letter}"
    subject="this glaze"
    has_typing={@form.has_typing(notebook.bases.at(corner))}
    on.close={on.close()}
  >
    <form on.submit={submit()}>
      <h2>"Glaze {corner.letter}"</h2>
      <label>"Glaze name" <input maxlength="24" value={edit @form.name}/></label>
      if not notebook.is_locked(corner) { <RecipeRows form={edit @form} known={@known}/> }
      if @problem is some(message) { <p class="danger" role="alert">{message}</p> }
      <footer>
        <button type="button" on.click={on.close()}>"Cancel"</button>
        <button class="primary">"Save"</button>
      </footer>
    </form>
  </GuardedDialog>
  if @about_to_lock is some(change) {
    <LockQuestion
      corner={corner}
      recipe={change.typed.ingredients}
      on.accept={save(change, may_lock: true)}
      on.decline={@about_to_lock = none}
    />
  }
}

// The focus starts on declining, so that an Enter too many locks nothing.
view LockQuestion(corner: Corner, recipe: [Ingredient], on.accept, on.decline) {
  <dialog.AlertDialog aria-label="Lock glaze {corner.letter}'s recipe?" on.close={on.decline()}>
    <div class="stack lock-question">
      <h2>"Lock glaze {corner.letter}'s recipe?"</h2>
      <RecipeList recipe={recipe}>
        <li><b>"Total "</b><b>"{recipe.sum(it => it.amount)}"</b></li>
      </RecipeList>
      <p>
        "Results or later rounds already rest on this glaze, so its recipe can't be changed afterwards."
      </p>
      <footer class="row">
        <button class="end" autofocus on.click={on.decline()}>"Keep editing"</button>
        <button class="primary" on.click={on.accept()}>"Save and lock"</button>
      </footer>
    </div>
  </dialog.AlertDialog>
}

pub view RecipeList(recipe: [Ingredient], children: view()) {
  <ul class="pairs">
    for i, ingredient in recipe key i {
      <li><span>"{ingredient.name} "</span><span>"{ingredient.amount}"</span></li>
    }
    children()
  </ul>
}

fn save_base(corner: Corner, base: Base) { store.change(it => _ = it.set_base(corner, base)) }

fn explain_row(bad_row: BadRow) -> Text {
  match bad_row {
    :no_material(number) => "Name the material in row {number}."
    :no_amount(material) => "Enter an amount for {material}."
  }
}

// Returns what's wrong, if the glaze can't be saved.
fn refusal_of(take trial: Notebook, corner: Corner, base: Base) -> Text? {
  if trial.set_base(corner, base) { return none }
  if trial.is_under_way() {
    "Results now rest on this recipe, so it can't be changed."
  } else {
    "Cups have now been weighed from this recipe, so it can't be changed."
  }
}

// Asks, if the change would take the place of something that another tab has saved.
fn may_replace(corner: Corner, change: GlazeEdit, saved: Base) -> Bool {
  var at_stake = List<Text>()
  if change.clashes_in_name(saved) {
    at_stake.push(
      "Its name is now {if saved.name.is_empty() { "blank" } else { "“{saved.name}”" }}."
    )
  }

  if change.clashes_in_rows(saved) {
    rows = saved.ingredients.map(it => "{it.name} {it.amount}")
    at_stake.push("Its recipe is now {if rows.is_empty() { "empty" } else { rows.join(", ") }}.")
  }

  if at_stake.is_empty() { return true }
  question = "Replace another tab's changes to glaze {corner.letter}?"
  await may_destroy(question, "Replace", detail: at_stake.join(" "), decline: "Keep editing")
}
