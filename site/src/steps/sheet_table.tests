import test_tabs { css }
import ../rules/bases { Base, Ingredient }
import ../rules/samples { named_mixed_case_notebook }
import ../testing { enter_batch, open_sheets, open_with }

with test_tabs

test "the table has the cards' weights, each under its material" {
  tab = open_sheets(named_mixed_case_notebook(tiles: 15))
  tab.click("Table")
  expect tab.texts(css("thead th")) == ["Tile", "Silica", "Clay", "Whiting", "Cobalt"]
  expect tab.texts(css("tr[aria-rowindex='3'] > *")) == ["1-2", "51.3", "30.0", "18.7", "–"]
}

test "the table follows an Undo that takes a material away" {
  tab = open_with(named_mixed_case_notebook(tiles: 15))
  for control in ["Set up", "Edit glaze A", "Add a material"] { tab.click(control) }
  tab.type("Material 3", "Talc")
  tab.type("Amount 3", "5")
  for control in ["Save", "Weigh", "Table"] { tab.click(control) }
  expect tab.texts(css("thead th")).size == 6
  tab.click("Undo")
  expect tab.texts(css("tr[aria-rowindex='2'] > *")) == ["1-1", "60.0", "40.0", "–", "–"]
}

test "the screen has one table, in which a long name wraps and hides no weights" {
  name = each("Cobalt carbonate, the old tub from the top shelf", "W".repeat(4000))
  var notebook = named_mixed_case_notebook(tiles: 15)
  notebook.set_base(:a, Base { ingredients: [Ingredient { name, amount: 1 }] })
  tab = open_sheets(notebook)
  tab.resize(each(360, 1280), 800)
  tab.click("Table")
  expect tab.texts(css("thead th")) == ["Tile", name, "silica", "Whiting", "CLAY", "Cobalt"]
  expect not tab.overflows_horizontally(css("th, td"))
  expect tab.bounding_box(css("thead")).height < 200.0

  // The labels 1-1 to 1-15 each take one line.
  heights = tab.bounding_boxes(css("td b")).map(box => box.height)
  expect heights.size == 15 and heights.all(height => height < 20.0)
}

test "no weight shows to the left of a tile's label when the table is scrolled" {
  tab = open_sheets(named_mixed_case_notebook(tiles: 15))
  tab.resize(360, 800)
  tab.click("Table")
  tab.scroll_by(css(".panel > .cups"), 100.0, 0.0)
  label = tab.bounding_box(css("tr[aria-rowindex='2'] > :first-child"))
  expect label.x == tab.bounding_box(css(".panel > .cups")).x
}

test "the printed table follows the batch, and takes the place of the screen's" {
  tab = open_sheets(named_mixed_case_notebook(tiles: 15))
  tab.click("Table")
  enter_batch(tab, "400")
  tab.set_printing(true)
  expect tab.texts(css("tr[aria-rowindex='6'] > *")) == ["1-5", "145.0", "179.5", "75.0", "0.5"]
}

test "a printed table says which part is which, only if it's split" {
  (count, headings): (Int, List<Text>) =
    each((2, ["Tile"]), (10, ["Part 1 of 2 Tile", "Part 2 of 2 Tile"]))
  var notebook = named_mixed_case_notebook(tiles: 15)
  ingredients = List.filled_by(count, i => Ingredient { name: "Frit {i}", amount: 1 })
  notebook.set_base(:a, Base { ingredients })
  tab = open_sheets(notebook)
  tab.click("Table")
  expect tab.texts(css("thead th:first-child")) == ["Tile"]
  tab.set_printing(true)
  expect tab.texts(css("thead th:first-child")) == headings
}
