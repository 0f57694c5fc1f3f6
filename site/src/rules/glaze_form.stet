// A glaze as it's typed, which may be half finished.
//
// Two things are asked of it. Escape asks whether anything was *typed*, and goes by the fields as
// they stand, so even an empty row counts. Saving asks what was *edited*, and goes by the GlazeEdit
// that they're read as, so an empty row can't replace another tab's work or make a step of Undo.
import unicode
import ./bases { Amount, Base, Ingredient, max_ingredients }
import ./glaze_edit { GlazeEdit }

// A glaze with no recipe opens with this many empty rows.
const starting_rows = 4

// An ingredient that's being typed. By its id, it keeps its own fields and button when a row above
// it is removed.
pub data Row { key id: Int, material: Text = "", amount: Amount? = none }

pub data GlazeForm { opened: Base, name: Text, rows: List<Row>, next_id: Int }

// Rows are numbered from 1.
pub type BadRow = no_material(number: Int) | no_amount(material: Text)

pub fn GlazeForm.new(opened: Base) -> GlazeForm {
  rows = rows_of(opened)
  GlazeForm { opened, name: opened.name, next_id: rows.size, rows }
}

fn rows_of(base: Base) -> List<Row> {
  recipe = base.ingredients
  if recipe.is_empty() { return List.filled_by(starting_rows, id => Row { id }) }
  List.filled_by(recipe.size, id => Row {
    id,
    material: recipe[id].name,
    amount: recipe[id].amount,
  })
}

pub fn GlazeForm.is_full(self) -> Bool { @rows.size >= max_ingredients }

pub fn GlazeForm.add_row(edit self) {
  @rows.push(Row { id: @next_id })
  @next_id += 1
}

// Whether closing would lose what's typed. It wouldn't if another tab has since saved just that.
pub fn GlazeForm.has_typing(self, saved: Base) -> Bool {
  is_name_typed = @name != @opened.name and @name != saved.name
  is_name_typed or not (@shows_rows_of(@opened) or @shows_rows_of(saved))
}

fn GlazeForm.shows_rows_of(self, base: Base) -> Bool {
  @rows.map(it => (it.material, it.amount)) == rows_of(base).map(it => (it.material, it.amount))
}

// Only a part that was typed in is tidied. A file may have untidy names, and tidying those would
// pass for an edit, which a lock would then refuse.
pub fn GlazeForm.read(self) -> GlazeEdit {
  var typed = copy @opened
  if @name != @opened.name { typed.name = unicode.trim(@name) }
  if not @shows_rows_of(@opened) { typed.ingredients = ingredients_of(@rows) }
  GlazeEdit { opened: @opened, typed }
}

// Empty rows are skipped.
fn ingredients_of(rows: [Row]) -> List<Ingredient> {
  var ingredients = List<Ingredient>()
  for i, row in rows {
    material = unicode.trim(row.material)
    if material.is_empty() and row.amount is none { continue }
    if material.is_empty() { fail BadRow.no_material(i + 1) }
    amount = row.amount else fail BadRow.no_amount(material)
    ingredients.push(Ingredient { name: material, amount })
  }

  ingredients
}
