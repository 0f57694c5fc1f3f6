import colors
import ./bases { Ingredient }

const frit = Base { ingredients: [Ingredient { name: "Frit", amount: 100 }] }
const ash = Base { ingredients: [Ingredient { name: "Ash", amount: 100 }] }
const middle = TileId { round: 0, cell: Cell { row: 4, column: 2 } }

test "a blend is found again at each level of zoom" {
  var notebook = Notebook(Bases {}, 6)
  second = notebook.add_round(middle, 2, 3)
  third = notebook.add_round(second, 3, 6)
  expect notebook.twins_of(middle).map(id => id.label()) == ["2-5", "3-13"]
  expect notebook.twins_of(third) == [middle, second]
  expect notebook.twins_of(TileId { round: 0, cell: Cell { row: 0, column: 0 } }).is_empty()
}

test "a result locks the recipes and the grid, until it's erased" {
  var notebook = Notebook(Bases { a: frit }, 6)
  notebook.paint(middle, :surface(:matte))
  expect not notebook.set_base(:a, ash)
  expect notebook.set_base(:a, Base { ..frit, name: "Clear" })
  expect notebook.set_base(:b, ash)
  notebook.resize_first_round(4)
  expect notebook.tiles_of(0).size == 28

  notebook.paint(middle, :eraser)
  expect notebook.set_base(:a, ash)
  notebook.resize_first_round(4)
  expect notebook.tiles_of(0).size == 15
}

test "a second round locks the recipes too, and the first round can't be removed" {
  var notebook = Notebook(Bases { a: frit }, 6)
  _ = notebook.add_round(middle, 2, 6)
  expect not notebook.set_base(:a, ash)
  notebook.remove_last_round()
  notebook.remove_last_round()
  expect notebook.rounds.size == 1 and notebook.set_base(:a, ash)
}

test "a notebook reads back from JSON, unless it breaks a rule" {
  var notebook = Notebook(Bases { a: frit }, 6)
  notebook.paint(middle, :color(colors.rgb(1, 2, 3)))
  _ = notebook.add_round(middle, 2, 6)
  text = json.encode(notebook)
  expect json.try_decode<Notebook>(text) == notebook
  expect json.try_decode<Notebook>(text.replace(`"size":100.00`, `"size":100.05`)) is none
  expect json.try_decode<Notebook>(text.replace(`"least_a":0`, `"least_a":1`)) is none
  expect json.try_decode<Notebook>(`{"bases":{},"rounds":[]}`) is none
}
