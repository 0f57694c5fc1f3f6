import test_tabs { css }
import ../rules/samples { named_mixed_case_notebook }
import ../testing { enter_batch, lines, open_sheets, select_tile }

with test_tabs

test "a sheet merges shared materials, leaves out absent ones, and ends on the batch size" {
  tab = open_sheets(named_mixed_case_notebook(tiles: 15))
  expect tab.count(css(".sheet")) == 15
  expect lines(tab, "1-1") == ["Silica 60.0 60.0", "Clay 40.0 100.0"]
  expect lines(tab, "1-2") == ["Silica 51.3 51.3", "Clay 30.0 81.3", "Whiting 18.7 100.0"]

  enter_batch(tab, "400")
  expect lines(tab, "1-5")
    == ["Silica 145.0 145.0", "Clay 179.5 324.5", "Whiting 75.0 399.5", "Cobalt 0.5 400.0"]

  // Over the whole triangle, each base makes up a third of the 6000 g.
  expect tab.is_visible("Round 1: 15 cups of 400.0 g")
  expect tab.texts(css(".totals li"))
    == ["Silica 1700.0 g", "Clay 2790.0 g", "Whiting 1500.0 g", "Cobalt 10.0 g"]
  expect tab.count(css(".alert")) == 0
}

test "a blend has the same sheet in a finer round" {
  tab = open_sheets(named_mixed_case_notebook(tiles: 15))
  enter_batch(tab, "70")
  before = lines(tab, "1-8")
  select_tile(tab, 8)
  tab.type("Spacing", "3× finer")
  tab.click("Lay out round 2")
  expect before.size == 4 and lines(tab, "2-5") == before
}

test "each round has its own batch, which begins as that of the round it came from" {
  tab = open_sheets(named_mixed_case_notebook(tiles: 15))
  enter_batch(tab, "70")
  select_tile(tab, 1)
  tab.click("Lay out round 2")
  expect tab.is_visible("Round 2: 10 cups of 70.0 g")
  enter_batch(tab, "200")
  tab.click("Round 1")
  expect lines(tab, "1-1") == ["Silica 42.0 42.0", "Clay 28.0 70.0"]
  tab.click("Round 2")
  expect lines(tab, "2-1") == ["Silica 120.0 120.0", "Clay 80.0 200.0"]
}

test "a coarse scale is warned of, and a trace that rounds to nothing is still listed" {
  tab = open_sheets(named_mixed_case_notebook(tiles: 15))
  tab.type("Scale reads to", "5 g")
  expect lines(tab, "1-15") == ["Clay 100 100", "Cobalt ≈0 100"]
  expect tab.texts(css(".alert"))[0].starts_with("Rounding moves 12 weights,")

  // One step of the scale can only be silica, clay or whiting.
  enter_batch(tab, "5")
  expect tab.is_visible("On this scale, 15 tiles weigh out the same as another tile.")
}
