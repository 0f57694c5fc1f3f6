// The dialog in which a glaze is typed. It saves nothing itself.
import icons { Icon }
import text_search
import widgets/combobox
import ../rules/blend { Corner }
import ../rules/glaze_form { GlazeForm, Row }
import ../rules/notebook { Notebook }
import ./guarded_dialog { GuardedDialog }

pub view GlazeEditor(
  notebook: Notebook,
  corner: Corner,
  problem: Text?,
  on.submit: GlazeForm,
  on.close,
) {
  // The rows are drawn here, since a view that was lent the form would redraw them all at each key.
  var form = GlazeForm(notebook.bases.at(corner))

  // Offering the names that are in use keeps one material from being spelled in two ways.
  live known = notebook.bases.material_names()

  fn add_row() {
    @form.add_row()
    Window.focus("material-{@form.rows.size}")
  }

  fn remove_row(id: Int) {
    index = @form.rows.find_where(row => row.id == id) else return
    _ = @form.rows.remove(index)
    if index < @form.rows.size { Window.focus("remove-{index + 1}") }
  }

  <GuardedDialog
    label="Glaze {corner.letter}"
    subject="this glaze"
    has_typing={@form.has_typing(notebook.bases.at(corner))}
    on.close={on.close()}
  >
    <form on.submit={on.submit(@form)}>
      <h2>"Glaze {corner.letter}"</h2>
      <label>"Glaze name" <input maxlength="24" value={edit @form.name}/></label>
      if not notebook.is_recipe_locked(corner) {
        <div class="entries">
          for i, row in @form.rows {
            // allow(old-index): the number only labels the row.
            <RowFields
              number={i + 1}
              row={edit @form.rows[i]}
              known={@known}
              on.remove={remove_row(row.id)}
            />
          }
        </div>
        <button type="button" disabled={@form.is_full()} on.click={add_row()}>
          <Icon name={icons.plus}/>"Add a material"
        </button>
        <p class="hint">
          "Include colorants and other additions. The amounts needn't add up to 100, and have at most two decimals."
        </p>
      }
      if problem is some(message) { <p class="danger" role="alert">{message}</p> }
      <footer>
        <button type="button" on.click={on.close()}>"Cancel"</button>
        <button class="primary">"Save"</button>
      </footer>
    </form>
  </GuardedDialog>
}

view RowFields(number: Int, edit row: Row, known: [Text], on.remove) {
  <div class="entry">
    <div>
      <combobox.Combobox
        id="material-{number}"
        aria-label="Material {number}"
        placeholder="Material"
        text={@row.material}
        options={known.filter(
          name => name != @row.material and text_search.contains(name, @row.material)
        )}
        on.input={@row.material = value}
        on.pick={@row.material = value}
      >
        view row(name) { {name} }
      </combobox.Combobox>
    </div>
    <input
      inputmode="decimal"
      aria-label="Amount {number}"
      placeholder="Amount"
      value={edit @row.amount}
    />
    <button
      type="button"
      id="remove-{number}"
      class="ghost icon"
      aria-label="Remove material {number}"
      on.click={on.remove()}
    >
      <Icon name={icons.x}/>
    </button>
  </div>
}
