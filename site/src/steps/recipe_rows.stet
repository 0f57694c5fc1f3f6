// The fields for a recipe's materials and amounts.
import icons { Icon }
import text_search
import widgets/combobox
import ../rules/glaze_form { GlazeForm, Row }

// Offering the `known` names keeps one material from being spelled in two ways.
pub view RecipeRows(edit form: GlazeForm, known: [Text]) {
  fn add_row() {
    @form.add_row()
    Window.focus("material-{@form.rows.size}")
  }

  fn remove_row(id: Int) {
    index = @form.rows.find_where(row => row.id == id) else return
    _ = @form.rows.remove(index)
    if index < @form.rows.size { Window.focus("remove-{index + 1}") }
  }

  <div class="entries">
    for i, row in @form.rows {
      // allow(old-index): the number only labels the row.
      <RowFields
        number={i + 1}
        row={edit @form.rows[i]}
        known={known}
        on.remove={remove_row(row.id)}
      />
    }
  </div>
  <button type="button" disabled={@form.is_full()} on.click={add_row()}>
    <Icon name={icons.plus}/>"Add a material"
  </button>
  <p class="hint">
    "Include colorants and other additions. The amounts needn't add up to 100, and have at most two decimals."
  </p>
}

view RowFields(number: Int, edit row: Row, known: [Text], on.remove) {
  <div class="entry">
    <div>
      <combobox.Combobox
        id="material-{number}"
        aria-label="Material {number}"
        placeholder="Material"
        text={@row.material}
        options={known.filter(
          name => name != @row.material and text_search.contains(name, @row.material)
        )}
        on.input={@row.material = value}
        on.pick={@row.material = value}
      >
        view row(name) { {name} }
      </combobox.Combobox>
    </div>
    <input
      inputmode="decimal"
      aria-label="Amount {number}"
      placeholder="Amount"
      value={edit @row.amount}
    />
    <button
      type="button"
      id="remove-{number}"
      class="ghost icon"
      aria-label="Remove material {number}"
      on.click={on.remove()}
    >
      <Icon name={icons.x}/>
    </button>
  </div>
}
