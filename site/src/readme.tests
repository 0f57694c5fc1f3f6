// Follows the example in README.md, step by step.
import test_tabs { BrowserTab, css, open_tab }
import ./testing { edit_glaze, lines, pick }

with test_tabs

fn enter_recipe(tab: BrowserTab, letter: Str, rows: [(Str, Int)]) {
  edit_glaze(tab, letter)
  for i, (material, amount) in rows {
    tab.type("Material {i + 1}", material)
    tab.type("Amount {i + 1}", "{amount}")
  }

  tab.click("Save")
}

fn click_tiles(tab: BrowserTab, numbers: [Int]) {
  for number in numbers { tab.click(css("#tile-{number}")) }
}

fn paint_matches(tab: BrowserTab, numbers: [Int]) {
  tab.click("Paint")
  click_tiles(tab, numbers)
  tab.click("Satin")
  click_tiles(tab, numbers)
}

test "the README's example goes from three recipes to a bucket" {
  set_time_limit(120s)
  tab = open_tab("/")
  pick(tab, "New notebook")
  enter_recipe(tab, "A", [("Silica", 60), ("Clay", 40)])
  enter_recipe(tab, "B", [("Silica", 1), ("Whiting", 3)])
  enter_recipe(tab, "C", [("Clay", 199), ("Cobalt", 1)])

  tab.click("Weigh")
  sheet: List<Text> = [
    "Silica 34.0 34.0", "Clay 35.9 69.9", "Whiting 30.0 99.9", "Cobalt 0.1 100.0",
  ]
  expect tab.is_visible("Round 1: 21 cups of 100.0 g") and lines(tab, "1-8") == sheet
  expect tab.texts(css("[aria-label='Sheet 1-8'] .hint")) == ["A 40% · B 40% · C 20%"]
  tab.click("Print sheets")

  paint_matches(tab, [4, 5, 7, 8, 9, 12, 13])
  tab.click("Crazing")
  click_tiles(tab, [1, 2, 3])
  tab.click("Choose")
  expect tab.texts(css(".all-three b")) == ["7 tiles"]
  expect tab.texts(css(".margin"))[0] == "1-8 40% from any failure"

  tab.click("Lay out round 2")
  expect tab.is_visible("Round 2: 28 cups of 100.0 g") and lines(tab, "2-13") == sheet
  expect tab.texts(css(".rounds .hint")) == ["20% steps", "10% steps around 1-8"]
  expect lines(tab, "2-3")[3] == "Cobalt ≈0.0 100.0"
  tab.type("Scale reads to", "0.01 g")
  expect lines(tab, "2-3")[3] == "Cobalt 0.05 100.00" and tab.count(css(".alert")) == 0

  paint_matches(tab, [8, 9, 12, 13, 14, 18, 19])
  tab.click("Choose")
  expect tab.texts(css(".margin"))[0] == "2-13 20% from untested blends"
  tab.click("Mix a bucket of this")
  expect lines(tab, "2-13")
    == ["Silica 1700 1700", "Clay 1795 3495", "Whiting 1500 4995", "Cobalt 5 5000"]
  expect tab.count(css(".alert")) == 0
}
