import test_tabs { css }
import ../rules/bases { Base, Ingredient }
import ../rules/samples { named_mixed_case_notebook }
import ../testing { enter_batch, lines, open_sheets, open_with, select_tile }

with test_tabs

test "a sheet merges shared materials, leaves out absent ones, and ends on the batch size" {
  tab = open_sheets(named_mixed_case_notebook(tiles: 15))
  expect tab.count(css(".sheet")) == 15
  expect lines(tab, "1-1") == ["Silica 60.0 60.0", "Clay 40.0 100.0"]
  expect lines(tab, "1-2") == ["Silica 51.3 51.3", "Clay 30.0 81.3", "Whiting 18.7 100.0"]

  enter_batch(tab, "400")
  expect lines(tab, "1-5")
    == ["Silica 145.0 145.0", "Clay 179.5 324.5", "Whiting 75.0 399.5", "Cobalt 0.5 400.0"]

  // Over the whole triangle, each base makes up a third of the 6000 g.
  expect tab.is_visible("Round 1: 15 cups of 400.0 g")
  expect tab.texts(css(".totals li"))
    == ["Silica 1700.0 g", "Clay 2790.0 g", "Whiting 1500.0 g", "Cobalt 10.0 g"]
  expect tab.count(css(".alert")) == 0
}

test "a blend has the same sheet in a finer round" {
  tab = open_sheets(named_mixed_case_notebook(tiles: 15))
  enter_batch(tab, "70")
  before = lines(tab, "1-8")
  select_tile(tab, 8)
  tab.type("Spacing", "3× finer")
  tab.click("Lay out round 2")
  expect before.size == 4 and lines(tab, "2-5") == before
}

test "each round has its own batch, which begins as that of the round it came from" {
  tab = open_sheets(named_mixed_case_notebook(tiles: 15))
  enter_batch(tab, "70")
  select_tile(tab, 1)
  tab.click("Lay out round 2")
  expect tab.is_visible("Round 2: 10 cups of 70.0 g")
  enter_batch(tab, "200")
  tab.click("Round 1")
  expect lines(tab, "1-1") == ["Silica 42.0 42.0", "Clay 28.0 70.0"]
  tab.click("Round 2")
  expect lines(tab, "2-1") == ["Silica 120.0 120.0", "Clay 80.0 200.0"]
}

test "a coarse scale is warned of, and a trace that rounds to nothing is still listed" {
  tab = open_sheets(named_mixed_case_notebook(tiles: 15))
  tab.type("Scale reads to", "5 g")
  expect lines(tab, "1-15") == ["Clay 100 100", "Cobalt ≈0 100"]
  expect tab.texts(css(".alert"))[0].starts_with("Rounding moves 12 weights,")

  // One step of the scale can only be silica, clay or whiting.
  enter_batch(tab, "5")
  expect tab.is_visible("On this scale, 15 tiles weigh out the same as another tile.")
}

test "a batch that the scale can't read gets no sheets" {
  tab = open_sheets(named_mixed_case_notebook(tiles: 15))
  enter_batch(tab, "50.25")
  expect tab.texts(css(".alert"))
    == ["Steps of 0.1 g can't add up to 50.25 g. Change the batch or the scale."]
  expect tab.count(css(".sheet")) == 0 and tab.is_disabled("Print sheets")
  tab.type("Scale reads to", "0.05 g")
  tab.reload()
  expect lines(tab, "1-1") == ["Silica 30.15 30.15", "Clay 20.10 50.25"]

  for entry in ["", "0", "-5", "lots", "100001", "50.255"] {
    enter_batch(tab, entry)
    expect tab.texts(css(".alert"))
      == ["Enter a batch from 1 to 100000 g, with at most two decimals."]
    expect tab.count(css(".sheet")) == 0
  }
}

test "Undo puts back the batch, in the field and on the sheets" {
  tab = open_sheets(named_mixed_case_notebook(tiles: 15))
  enter_batch(tab, "200")
  tab.click("Undo")
  expect tab.value("Dry batch in grams") == "100.00"
  expect lines(tab, "1-1") == ["Silica 60.0 60.0", "Clay 40.0 100.0"]
}

test "the batch on the sheets outlasts a reload, even without Enter" {
  tab = open_sheets(named_mixed_case_notebook(tiles: 15))
  tab.type("Dry batch in grams", "400")
  expect tab.is_visible("Round 1: 15 cups of 400.0 g")
  tab.reload()
  expect tab.is_visible("Round 1: 15 cups of 400.0 g")
}

test "the table has the cards' weights, each under its material" {
  tab = open_sheets(named_mixed_case_notebook(tiles: 15))
  tab.click("Table")
  expect tab.texts(css("thead th")) == ["Tile", "Silica", "Clay", "Whiting", "Cobalt"]
  expect tab.texts(css("tr[aria-rowindex='3'] > *")) == ["1-2", "51.3", "30.0", "18.7", "–"]
}

test "the table follows an Undo that takes a material away" {
  tab = open_with(named_mixed_case_notebook(tiles: 15))
  for control in ["Set up", "Edit glaze A", "Add a material"] { tab.click(control) }
  tab.type("Material 3", "Talc")
  tab.type("Amount 3", "5")
  for control in ["Save", "Weigh", "Table"] { tab.click(control) }
  expect tab.texts(css("thead th")).size == 6
  tab.click("Undo")
  expect tab.texts(css("tr[aria-rowindex='2'] > *")) == ["1-1", "60.0", "40.0", "–", "–"]
}

test "the screen has one table, in which a long name wraps and hides no weights" {
  name = each("Cobalt carbonate, the old tub from the top shelf", "W".repeat(4000))
  var notebook = named_mixed_case_notebook(tiles: 15)
  notebook.set_base(:a, Base { ingredients: [Ingredient { name, amount: 1 }] })
  tab = open_sheets(notebook)
  tab.resize(each(360, 1280), 800)
  tab.click("Table")
  expect tab.texts(css("thead th")) == ["Tile", name, "silica", "Whiting", "CLAY", "Cobalt"]
  expect not tab.overflows_horizontally(css("th, td"))
  expect tab.bounding_box(css("thead")).height < 200.0

  // The labels 1-1 to 1-15 each take one line.
  heights = tab.bounding_boxes(css("td b")).map(box => box.height)
  expect heights.size == 15 and heights.all(height => height < 20.0)
}

test "no weight shows to the left of a tile's label when the table is scrolled" {
  tab = open_sheets(named_mixed_case_notebook(tiles: 15))
  tab.resize(360, 800)
  tab.click("Table")
  tab.scroll_by(css(".panel > .cups"), 100.0, 0.0)
  label = tab.bounding_box(css("tr[aria-rowindex='2'] > :first-child"))
  expect label.x == tab.bounding_box(css(".panel > .cups")).x
}

test "the printed table follows the batch, and takes the place of the screen's" {
  tab = open_sheets(named_mixed_case_notebook(tiles: 15))
  tab.click("Table")
  enter_batch(tab, "400")
  tab.set_printing(true)
  expect tab.texts(css("tr[aria-rowindex='6'] > *")) == ["1-5", "145.0", "179.5", "75.0", "0.5"]
}

test "a printed table says which part is which, only if it's split" {
  (count, headings): (Int, List<Text>) =
    each((2, ["Tile"]), (10, ["Part 1 of 2 Tile", "Part 2 of 2 Tile"]))
  var notebook = named_mixed_case_notebook(tiles: 15)
  ingredients = List.filled_by(count, i => Ingredient { name: "Frit {i}", amount: 1 })
  notebook.set_base(:a, Base { ingredients })
  tab = open_sheets(notebook)
  tab.click("Table")
  expect tab.texts(css("thead th:first-child")) == ["Tile"]
  tab.set_printing(true)
  expect tab.texts(css("thead th:first-child")) == headings
}
