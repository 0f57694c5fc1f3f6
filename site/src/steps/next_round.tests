import test_tabs { css, open_tab }
import ../rules/samples { fired_notebook }
import ../testing { open_with, select_tile }

with test_tabs

test "the plan shows the ranges and the triangle that the next round gets" {
  tab = open_with(fired_notebook())
  tab.type("Tiles", "15 tiles")
  expect tab.texts(css(".ranges li"))
    == ["Clear 0% to 50%", "White 0% to 50%", "Blue 50% to 100%", "In steps of 12.5%"]

  // These are the centers of tiles 6, 13 and 15.
  expect tab.attribute(css(".frame"), "d") == "M476.9 340.0L350.0 559.8L603.8 559.8Z"
  expect tab.count(css(".dot")) == 15

  tab.click("Lay out round 2")
  tab.click("Choose")
  expect tab.texts(css(".corner")) == ["A Clear 50%", "B White 50%", "C Blue 100%"]
  expect tab.texts(css(".rounds .hint")) == ["25% steps", "12.5% steps around 1-15"]
  expect tab.attribute(css("[aria-pressed=true] .part"), "d")
    == "M476.9 340.0L350.0 559.8L603.8 559.8Z"
  expect tab.count(css(".tile .unfired")) == 15 and tab.is_visible("0 tiles")
}

test "a blend is the same three rounds deep, and is untested in each new one" {
  tab = open_tab("/")
  tab.click("Lay out round 2")
  select_tile(tab, 13)
  expect tab.is_visible("This tile isn't a known success, so this is a guess.")
  tab.type("Spacing", "3× finer")
  tab.click("Lay out round 3")
  select_tile(tab, 13)
  expect tab.texts(css("figcaption p"))
    == ["Tile 3-13 A 25% · B 37.5% · C 37.5%", "Untested. Same blend as 1-25 and 2-13."]
  tab.click("Round 1")
  tab.reload()
  expect tab.texts(css(".blend")) == ["Tile 1-25 A 25% · B 37.5% · C 37.5%"]
}

test "a triangle that's no smaller, or too fine, is refused" {
  tab = open_with(fired_notebook())
  tab.type("Tiles", "45 tiles")
  expect tab.is_visible(explain(:not_smaller)) and tab.is_disabled("Lay out round 2")
  for round in 2..=4 {
    tab.type("Spacing", "4× finer")
    tab.click("Lay out round {round}")
    select_tile(tab, 1)
  }

  tab.type("Spacing", "4× finer")
  expect tab.is_visible(explain(:too_fine)) and tab.is_disabled("Lay out round 5")
}

test "undoing a round goes back to the one before" {
  tab = open_tab("/")
  tab.click("Lay out round 2")
  select_tile(tab, 28)
  tab.click("Undo")
  expect tab.count(css(".tile")) == 45 and tab.is_visible("Next firing, around 1-25")
}
