import test_tabs { css }
import ../rules/bases { Base, Bases }
import ../rules/samples { named_mixed_case_bases, named_mixed_case_notebook }
import ../testing { open_with, recipe }

with test_tabs

test "a missing recipe is asked for, and then reaches the sheets" {
  tab = open_with(Notebook(Bases { ..named_mixed_case_bases, a: Base {} }, 4))
  tab.click("Weigh")
  tab.click("Enter the recipes")
  tab.click("Edit glaze A")
  tab.type("Material 1", "whi")
  tab.press("down")
  tab.press("enter")
  tab.type("Amount 1", "1.5")
  tab.type("Material 3", "Wood ash")
  tab.type("Amount 3", "4.5")
  tab.click("Save")
  expect recipe(tab, "A") == ["Whiting 1.50", "Wood ash 4.50"]
  tab.type("Tiles in round 1", "10 tiles")
  tab.click("Weigh")
  expect tab.count(css(".sheet")) == 10
  expect tab.texts(css(".sheet:first-child li")) == ["Whiting 25.0 25.0", "Wood ash 75.0 100.0"]
}

test "a title that's still being typed outlasts a reload" {
  tab = open_with(named_mixed_case_notebook(tiles: 15))
  tab.click("Set up")
  tab.type("Notebook title", "Bistro plates")
  tab.reload()
  expect tab.value("Notebook title") == "Bistro plates"
}

test "each visit to the title is one step of Undo" {
  tab = open_with(named_mixed_case_notebook(tiles: 15))
  tab.click("Set up")
  for title in ["Bistro", "Harbor"] {
    tab.type("Notebook title", title)
    tab.press("tab")
  }

  for title in ["Bistro", ""] {
    tab.click("Undo")
    expect tab.value("Notebook title") == title
  }
}
