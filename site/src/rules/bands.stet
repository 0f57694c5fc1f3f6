// Splits a table that's too wide for paper into bands, which are printed one below another.

// Widths are counted in digits. This many fit beside the tiles' labels, on upright A4 or Letter.
const band_width = 74

// A data table's column can't be any narrower.
const narrowest = 6

// A long name gets a column that's wide enough to hold it in about this many lines.
const heading_lines = 4

// A word that's longer than this may be broken.
const longest_word = 20

pub type Width = Int where narrowest <= it <= band_width

// `position` is the material's place on the shelf.
pub data Column { position: Size, width: Width }

// Whether a name may be too long to repeat in full, even with a band to itself.
pub fn is_overlong(name: Str) -> Bool { name.char_count() > heading_lines * band_width }

// Returns the room that a material's name and weights need, with a gap of one digit.
pub fn width_for(name: Str, weights: [Text]) -> Width {
  var width = name.char_count().ceil_div(heading_lines)
  for word in name.words() { width = max(width, min(word.char_count(), longest_word)) }
  for weight in weights { width = max(width, weight.char_count()) }

  (width + 1).clamp(narrowest, band_width)
}

pub fn split(columns: [Column]) -> List<List<Column>> {
  // Every column is printed once, in its order, and none runs off the paper.
  claim result.flat_map(band => band) == columns
  claim every band in result { 0 < band.sum(it => it.width) <= band_width }

  // A table that fits stays in one piece.
  claim if columns.sum(it => it.width) <= band_width { result.size <= 1 }

  var bands = List<List<Column>>(), band = List<Column>()
  for column in columns {
    if band.sum(it => it.width) + column.width > band_width { bands.push(replace(edit band, [])) }

    band.push(column)
  }

  if not band.is_empty() { bands.push(band) }
  bands
}

test width_for {
  "Tin", ["1"]                    => 6
  "Potash feldspar", ["3.9", "–"] => 9
  "Talc", ["≈0.1", "100000.00"]   => 10
  "W".repeat(60), ["1"]           => 21
  "old tub ".repeat(15), ["1"]    => 31
  "old tub ".repeat(500), ["1"]   => 74
}

test "a band is filled before the next is begun" {
  columns = [68, 6, 6, 74, 30, 30].map(width => Column { position: 0, width })
  expect split(columns).map(band => band.size) == [2, 1, 1, 2]
}
