// A whole round in one table, for weighing one material into every cup before opening the next bag.
import fields
import extra/data_table
import ../rules/sheets { Sheet }
import ../rules/weighing { Scale, Shelf }
import ../words

data Cup { label: Text, weights: List<Text> }
Cup is fields.Fields

pub view SheetTable(shelf: Shelf, sheets: [Sheet], scale: Scale) {
  live cups = sheets.map(sheet => Cup {
    label: sheet.label,
    weights: sheet.lines.map(line => words.weight(line, scale)),
  })

  live columns = columns_for(shelf)
  live table = data_table.table(@cups, cup => cup.label, @columns, is_paged: false)

  <div class="panel">
    <data_table.Table table={@table} label="Grams in each cup" cards={false} class="pin-first cups">
      view cell(cup, field) {
        if field.to_int() is some(position) { {cup.weights[position]} } else { <b>{cup.label}</b> }
      }
    </data_table.Table>
  </div>
}

// A material's column is named by its position on the shelf.
fn columns_for(shelf: Shelf) -> List<data_table.Column> {
  var columns: List<data_table.Column> = [data_table.column("label", "Tile", sortable: false)]
  for position, material in shelf.materials {
    columns.push(data_table.column("{position}", material.name, numeric: true, has_data: false))
  }

  columns
}
