// A whole round in one table, for weighing one material into every cup before opening the next bag.
import fields
import extra/data_table
import ../rules/bands
import ../rules/sheets { Sheet }
import ../rules/weighing { Scale }
import ../words

// How many pixels a digit takes on paper, with some to spare for a wide font.
const digit_width = 8

data Cup { label: Text, weights: List<Text> }
Cup is fields.Fields

pub view SheetTable(names: [Text], sheets: [Sheet], scale: Scale) {
  live cups = sheets.map(sheet => Cup {
    label: sheet.label,
    weights: sheet.lines.map(line => words.weight(line, scale)),
  })

  live columns = List.filled_by(names.size, position => bands.Column {
    position,
    width: bands.width_for(names[position], @cups.map(cup => cup.weights[position])),
  })

  live parts = bands.split(@columns)

  <div class="panel screen-only">
    <CupTable cups={@cups} columns={@columns.map(it => column(it.position, names[it.position]))}/>
  </div>
  <div class="paper">
    for i, band in @parts key i {
      // Among the headings, a part's number is on each of its pages, and is never left behind.
      first_heading = if @parts.size > 1 { "Part {i + 1} of {@parts.size}\nTile" } else { "Tile" }
      <Band cups={@cups} names={names} band={band} first_heading={first_heading}/>
    }
  </div>
}

// A heading may cut an overlong name short, so that gets a number, and is given in full first.
view Band(cups: List<Cup>, names: [Text], band: [bands.Column], first_heading: Str) {
  fn heading(position: Size) -> Text {
    name = names[position]
    if bands.is_overlong(name) { "[{position + 1}] {name}" } else { name }
  }

  for it in band key it.position {
    if bands.is_overlong(names[it.position]) { <p>{heading(it.position)}</p> }
  }
  <CupTable
    cups={cups}
    columns={band.map(it => column(it.position, heading(it.position), it.width * digit_width))}
    first_heading={first_heading}
  />
}

view CupTable(cups: List<Cup>, columns: List<data_table.Column>, first_heading: Str = "Tile") {
  live all_columns = [data_table.column("label", first_heading, sortable: false)] + columns
  live table = data_table.table(cups, cup => cup.label, @all_columns, is_paged: false)

  <data_table.Table table={@table} label="Grams in each cup" cards={false} class="pin-first cups">
    view cell(cup, field) {
      if field.to_int() is some(position) { {cup.weights[position]} } else { <b>{cup.label}</b> }
    }
  </data_table.Table>
}

// A material's column is named by its position on the shelf.
fn column(position: Size, heading: Str, width: data_table.Width? = none) -> data_table.Column {
  data_table.column("{position}", heading, width: width, numeric: true, has_data: false)
}
