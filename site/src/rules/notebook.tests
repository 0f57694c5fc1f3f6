import colors
import ./bases { Amount }
import ./samples { base, shelf_of }
import ./sheets { Sheet }

const frit = Base { ingredients: [Ingredient { name: "Frit", amount: 100 }] }
const ash = Base { ingredients: [Ingredient { name: "Ash", amount: 100 }] }
const middle = TileId { round: 0, cell: Cell { row: 4, column: 2 } }

test "a blend is found again at each level of zoom" {
  var notebook = Notebook(Bases {}, 6)
  second = notebook.add_round(middle, 2, 3)
  third = notebook.add_round(second, 3, 6)
  expect notebook.twins_of(middle).map(id => id.label()) == ["2-5", "3-13"]
  expect notebook.twins_of(third) == [middle, second]
  expect notebook.twins_of(TileId { round: 0, cell: Cell { row: 0, column: 0 } }).is_empty()
}

test "a result locks the recipes and the grid, until it's erased" {
  var notebook = Notebook(Bases { a: frit }, 6)
  notebook.paint(middle, :surface(:matte))
  expect notebook.set_base(:a, ash) fails RecipeLock.results_or_later_rounds
  expect notebook.set_base(:a, Base { ..frit, name: "Clear" }) succeeds
  expect notebook.set_base(:b, ash) succeeds
  notebook.resize_first_round(4)
  expect notebook.tiles_of(0).size == 28

  notebook.paint(middle, :eraser)
  expect notebook.set_base(:a, ash) succeeds
  notebook.resize_first_round(4)
  expect notebook.tiles_of(0).size == 15
}

test "a second round locks the recipes too, and the first round can't be removed" {
  var notebook = Notebook(Bases { a: frit }, 6)
  _ = notebook.add_round(middle, 2, 6)
  expect notebook.set_base(:a, ash) fails RecipeLock.results_or_later_rounds
  notebook.remove_last_round()
  notebook.remove_last_round()
  expect notebook.rounds.size == 1
  expect notebook.set_base(:a, ash) succeeds
}

test "weighed cups lock the recipes and the grid, and unticking lifts no other lock" {
  var notebook = Notebook(Bases { a: frit, b: frit, c: frit }, 6)
  notebook.set_weighed(true)
  for base in [ash, Base {}] {
    expect notebook.set_base(:a, base) fails RecipeLock.weighed_cups
  }

  expect notebook.set_base(:a, Base { ..frit, name: "Clear" }) succeeds
  notebook.resize_first_round(4)
  expect notebook.tiles_of(0).size == 28

  _ = notebook.add_round(middle, 2, 6)
  expect notebook.set_base(:a, ash) fails RecipeLock.results_or_later_rounds
  notebook.set_weighed(false)
  expect not notebook.is_weighed
  expect notebook.set_base(:a, ash) fails RecipeLock.results_or_later_rounds
  notebook.remove_last_round()
  expect notebook.set_base(:a, ash) succeeds
}

test "cups aren't weighed while a recipe is missing, and a file can't say that they are" {
  var notebook = Notebook(Bases { a: frit, b: frit }, 6)
  notebook.set_weighed(true)
  expect not notebook.is_weighed
  text = json.encode(notebook).replace(`"is_weighed":false`, `"is_weighed":true`)
  expect json.try_decode<Notebook>(text) is none
}

test "a notebook from before the mark isn't weighed" {
  notebook = Notebook(Bases { a: frit, b: frit, c: frit }, 6)
  older = json.encode(notebook).replace(`,"is_weighed":false`, "")
  expect not older.contains("weighed") and json.try_decode<Notebook>(older) == notebook
}

const clays = Bases {
  a: base([("Ball clay", 30), ("Silica", 60), ("ball clay", 10)]),
  b: base([("silica", 1), ("Whiting", 3)]),
  c: base([("BALLCLAY", 199), ("Cobalt", 1)]),
}

type Lock = weighed | painted | zoomed

fn locked(bases: Bases, lock: Lock) -> Notebook {
  var notebook = Notebook(bases, 6)
  match lock {
    :weighed => notebook.set_weighed(true)
    :painted => notebook.paint(middle, :surface(:matte))
    :zoomed => _ = notebook.add_round(middle, 2, 3)
  }

  notebook
}

test "a rename reaches every spelling of its material, under any lock" {
  lock = each(Lock.all)
  var notebook = locked(clays, lock)
  notebook.rename_material("Ball clay", "\u{a0} OM4\t")
  a = base([("OM4", 30), ("Silica", 60), ("OM4", 10)])
  expect notebook == locked(Bases { ..clays, a, c: base([("OM4", 199), ("Cobalt", 1)]) }, lock)
  notebook.rename_material("OM4", "om 4")
  expect notebook.bases.material_names() == ["om 4", "Silica", "Whiting", "Cobalt"]
}

test "a rename needs a name, and a material that's there" {
  var notebook = Notebook(clays, 6)
  blank = each("", "   ", "\u{a0}\u{3000}", "\u{feff} ")
  expect notebook.rename_material("Silica", blank) fails RenameRefusal.blank
  expect notebook.rename_material("Talc", "Flint") fails RenameRefusal.missing
}

test "two materials can be joined only until the recipes are locked" {
  name = each("Whiting", " WHIT ING ")
  var notebook = locked(clays, each(Lock.all))
  expect notebook.rename_material("Cobalt", name) fails RenameRefusal.taken

  notebook = Notebook(clays, 6)
  notebook.rename_material("Cobalt", name)
  expect notebook.bases == Bases { ..clays, c: base([("BALLCLAY", 199), (name.trim(), 1)]) }
  expect notebook.bases.material_names() == ["Ball clay", "Silica", "Whiting"]
}

// There are few names to draw from, so that they often meet.
const spellings = ["Clay", "clay", "CL AY", "Silica", " silica", "Talc", "Tin", "Ash", " "]
type Spelling = Int where 0 <= it < 9
type Rows = List<(Spelling, Amount)> where 1 <= it.size <= 4
type Renames = List<(Spelling, Spelling)> where it.size <= 6

fn weights(notebook: Notebook) -> List<List<Int>> {
  shelf = shelf_of(notebook.bases)
  notebook.all_tiles().map(id => {
    sheet = Sheet.of(shelf, id.label(), notebook.blend_at(id), notebook.rounds[id.round].batch)
    sheet.lines.map(line => line.weight.units)
  })
}

test "no rename moves a weight on a locked notebook's sheets" (
  rows: (Rows, Rows, Rows),
  lock: Lock,
  renames: Renames,
) {
  glazes = [rows.0, rows.1, rows.2].map(it => base(it.map(row => (spellings[row.0], row.1))))
  var notebook = locked(Bases { a: glazes[0], b: glazes[1], c: glazes[2] }, lock)
  before = weights(notebook)
  for (material, name) in renames {
    notebook.rename_material(spellings[material], spellings[name]) catch _ { continue }
    expect weights(notebook) == before
  }
}

const wet = Mixing { way: :corner_batches, water: 60, spare: 25 }

test "a round's mixing outlasts resizing, is never locked, and passes to a round from it" {
  var notebook = Notebook(Bases { a: frit }, 4)
  notebook.set_mixing(0, wet)
  notebook.resize_first_round(6)
  second = notebook.add_round(middle, 2, 6)
  expect notebook.rounds[1].mixing == wet

  powders = Mixing { ..wet, water: 0 }
  notebook.set_mixing(1, powders)
  _ = notebook.add_round(middle, 2, 6)
  _ = notebook.add_round(second, 2, 6)
  expect notebook.rounds.map(round => round.mixing) == [wet, powders, wet, powders]
}

test "a file with no mixing has each cup weighed dry, and one with a bad setting is refused" {
  var notebook = Notebook(Bases { a: frit }, 6)
  notebook.set_mixing(0, wet)
  text = json.encode(notebook)
  older = text.replace(`,"mixing":{"way":"corner_batches","water":60,"spare":25}`, "")
  expect json.decode<Notebook>(older).rounds[0].mixing
    == Mixing { way: :each_cup_dry, water: 80, spare: 10 }

  for water in ["201", "-1", "80.5"] {
    expect json.try_decode<Notebook>(text.replace(`"water":60`, `"water":` + water)) is none
  }

  expect json.try_decode<Notebook>(text.replace(`"spare":25`, `"spare":101`)) is none
}

test "a notebook reads back from JSON, unless it breaks a rule" {
  var notebook = Notebook(Bases { a: frit }, 6)
  notebook.paint(middle, :color(colors.rgb(1, 2, 3)))
  _ = notebook.add_round(middle, 2, 6)
  text = json.encode(notebook)
  expect json.try_decode<Notebook>(text) == notebook
  expect json.try_decode<Notebook>(text.replace(`"size":100.00`, `"size":100.05`)) is none
  expect json.try_decode<Notebook>(text.replace(`"least_a":0`, `"least_a":1`)) is none
  expect json.try_decode<Notebook>(`{"bases":{},"rounds":[]}`) is none
}

// Returns a triangle as it's saved. Its lengths are in sixteenths, or in the `parts` given.
fn grid(a: Int, b: Int, c: Int, spacing: Int, divisions: Int, parts: Int = 16) -> Text {
  unit = blend.whole / parts
  """
    "triangle": \{"least_a": {a * unit}, "least_b": {b * unit}, "least_c": {c * unit},
      "spacing": {spacing * unit}, "divisions": {divisions}}
    """
}

fn around(round: Int, row: Int, column: Int) -> Text {
  """
    , "origin": \{"round": {round}, "cell": \{"row": {row}, "column": {column}}}
    """
}

fn result_in_row(row: Int) -> Text {
  """
    , "tiles": [[\{"row": {row}, "column": 0}, \{"surface": "dry"}]]
    """
}

fn can_open(rounds: [Text]) -> Bool {
  records = rounds.map(fields => "\{{fields}, " + `"batch": {"size": 100, "scale": "one"}}`)
  json.try_decode<Notebook>(`{"bases": {}, "rounds": [` + records.join(",") + "]}") is not none
}

const quarters = grid(0, 0, 0, 4, 4)

// This is laid out around 1-5, which is in row 2 and column 1.
const eighths = grid(6, 2, 2, 2, 3)

test "a saved result has to be on a tile of its own round" {
  expect can_open([quarters + result_in_row(4), eighths + around(0, 2, 1) + result_in_row(3)])
  expect not can_open([quarters + result_in_row(5)])
  expect not can_open([quarters, eighths + around(0, 2, 1) + result_in_row(4)])
}

test "a saved first round has to be the full triangle, and come from no tile" {
  expect can_open([quarters])
  expect not can_open([eighths])
  expect not can_open([quarters + around(0, 2, 1)])
}

test "a saved later round has to come from a tile of an earlier one" {
  sixteenths = grid(7, 3, 3, 1, 3)
  expect can_open([quarters, eighths + around(0, 2, 1), sixteenths + around(0, 2, 1)])
  expect can_open([quarters, eighths + around(0, 2, 1), sixteenths + around(1, 2, 1)])
  expect not can_open([quarters, sixteenths + around(2, 2, 1), eighths + around(0, 2, 1)])
  for origin in ["", around(0, 5, 1), around(1, 2, 1), around(7, 2, 1)] {
    expect not can_open([quarters, eighths + origin])
  }
}

test "a saved later round has to zoom in on its tile" {
  misfits = [
    grid(10, 0, 0, 2, 3),           // This doesn't reach 1-5.
    grid(7, 1, 2, 2, 3),            // This surrounds it, but has no tile there.
    grid(0, 0, 0, 2, 8),            // This is no smaller.
    grid(4, 0, 0, 4, 3),            // This is no finer.
    grid(2, 0, 0, 1, 4, parts: 6),  // Sixths skip the quarters.
  ]

  for triangle in misfits { expect not can_open([quarters, triangle + around(0, 2, 1)]) }

  // This third round sticks out of the second, though not out of the first.
  second = eighths + around(0, 2, 1)
  expect can_open([quarters, second, grid(5, 4, 4, 1, 3) + around(0, 2, 1)])
  expect not can_open([quarters, second, grid(5, 4, 4, 1, 3) + around(1, 2, 1)])
}

// A u8 chooses among the tiles that there are by then.
type Change =
  | paint(u8, u8)
  | zoom(u8, Zoom, Divisions)
  | resize(Divisions)
  | set_batch(u8, Batch)
  | set_mixing(u8, Mixing)
  | remove_round
  | set_weighed(Bool)
  | set_recipe(Corner, is_entered: Bool)
  | rename_frit(Text)

type Changes = List<Change> where it.size <= 12

const brushes: List<Brush> = [
  :color(colors.rgb(1, 2, 3)), :surface(:satin), :fault(:crazing), :no_faults, :eraser,
]

fn tile_for(notebook: Notebook, choice: u8) -> TileId {
  tiles = notebook.all_tiles()
  tiles[tiles.size - 1 - Int(choice) % tiles.size]
}

test "whatever is done to a notebook, it reads back as it was saved" (changes: Changes) {
  var notebook = Notebook(each(Bases { a: frit }, Bases { a: frit, b: frit, c: frit }), 3)
  for change in changes {
    match change {
      :paint(tile, brush) => notebook.paint(tile_for(notebook, tile), brushes[brush % 5])
      :zoom(tile, zoom, divisions) => {
        _ = notebook.add_round(tile_for(notebook, tile), zoom, divisions) catch _ { continue }
      }
      :resize(divisions) => notebook.resize_first_round(divisions)
      :set_batch(tile, batch) => notebook.set_batch(tile_for(notebook, tile).round, batch)
      :set_mixing(tile, mixing) => notebook.set_mixing(tile_for(notebook, tile).round, mixing)
      :remove_round => notebook.remove_last_round()
      :set_weighed(is_weighed) => notebook.set_weighed(is_weighed)
      :set_recipe(corner, is_entered) => {
        notebook.set_base(corner, if is_entered { ash } else { Base {} }) catch _ {}
      }
      :rename_frit(name) => notebook.rename_material("Frit", name) catch _ { continue }
    }

    expect json.try_decode<Notebook>(json.encode(notebook)) == notebook
  }
}
