import test_tabs { BrowserTab, css, open_tab }
import ../rules/example { example_notebook }
import ../testing { open_with, select_tile }

with test_tabs

fn warnings_in(tab: BrowserTab, place: Literal) -> List<Text> {
  tab.texts(css("{place} .blend-warning"))
}

fn paint_2_13(tab: BrowserTab, brush: Str) {
  for control in ["Round 2", "Paint", brush] { tab.click(control) }
  tab.press_in(css("#tile-13"), "enter")
}

// Returns the warnings under the triangle, in the next firing's panel and on the bucket's sheet.
fn warnings_everywhere(tab: BrowserTab) -> List<List<Text>> {
  var found = [warnings_in(tab, "figcaption"), warnings_in(tab, ".next-round")].list()
  tab.click("Mix a bucket of this")
  found.push(warnings_in(tab, "dialog .sheet"))
  tab.click("Close")
  found
}

test "a blend that crazed when it was refired says so everywhere, until that's erased" {
  tab = open_tab("/")
  tab.click("Lay out round 2")
  paint_2_13(tab, "Crazing")
  select_tile(tab, 25, round: 1)
  expect tab.texts(css(".all-three b")) == ["8 tiles"]
  expect tab.has_text(css("figcaption"), "Has every wanted quality.")
  crazed: List<Text> = ["The same blend failed as 2-13: crazing."]
  expect warnings_everywhere(tab) == [crazed, crazed, crazed]
  expect not tab.is_disabled("Lay out round 3")

  tab.click("Mix a bucket of this")
  expect tab.texts(css(".sheet li"))[0] == "Potash feldspar 1659 1659"
  expect not tab.is_disabled("Print")
  tab.type("Dry batch in grams", "")
  expect warnings_in(tab, "dialog") == crazed
  tab.click("Close")

  paint_2_13(tab, "Erase tile")
  select_tile(tab, 25, round: 1)
  expect warnings_everywhere(tab) == [[], [], []]
  select_tile(tab, 13, round: 2)
  expect warnings_everywhere(tab) == [[], [], ["Tile 2-13 is untested."]]
}

test "a failed tile's bucket says why" {
  tab = open_tab("/")
  select_tile(tab, 37, round: 1)
  expect warnings_everywhere(tab)
    == [[], [], ["Tile 1-37 failed: wrong color, wrong surface, crawling."]]
}

test "every failure of the blend is named, earlier or later, by what's wanted now" {
  var notebook = example_notebook()
  first = notebook.tiles_of(0)[24]
  second = notebook.add_round(first, 2, 6)
  third = notebook.add_round(second, 3, 6)
  notebook.paint(first, :fault(:pinholes))
  notebook.paint(second, :surface(:satin))
  notebook.paint(third, :surface(:matte))
  notebook.paint(third, :fault(:running))
  tab = open_with(notebook)
  select_tile(tab, 13, round: 2)
  both = "The same blend failed as 1-25: pinholes. The same blend failed as 3-13: wrong surface, running."
  expect warnings_everywhere(tab) == [[both], [both], ["Tile 2-13 is untested. {both}"]]

  tab.click("Matte")
  expect warnings_everywhere(tab)[0] == [both.replace("wrong surface, ", "")]
}

test "an open bucket warns as soon as another tab paints a failure of its blend" {
  tab = open_tab("/")
  tab.click("Lay out round 2")
  select_tile(tab, 25, round: 1)
  tab.click("Mix a bucket of this")
  expect warnings_in(tab, "dialog").is_empty()
  paint_2_13(open_tab("/"), "Blisters")
  expect warnings_in(tab, "dialog") == ["The same blend failed as 2-13: blisters."]
}
