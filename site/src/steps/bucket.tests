import test_tabs { BrowserTab, css, open_tab }
import ../testing { fired_notebook, lines, open_with }

with test_tabs

test "the selected blend can be weighed in any amount, apart from its round" {
  tab = open_with(fired_notebook())
  tab.click(css("#tile-10"))
  tab.click("Mix a bucket of this")
  expect tab.texts(css(".sheet li")) == ["Silica 750 750", "Clay 4231 4981", "Cobalt 19 5000"]
  tab.type("Dry batch in grams", "800.5")
  expect tab.count(css(".sheet")) == 0 and tab.is_disabled("Print")
  tab.type("Dry batch in grams", "800")
  expect tab.texts(css(".sheet li")) == ["Silica 120 120", "Clay 677 797", "Cobalt 3 800"]
  tab.click("Close")
  tab.click("Weigh")
  expect tab.is_visible("Round 1: 15 cups of 100.0 g")
}

fn bucket_label(tab: BrowserTab) -> List<Text> { tab.texts(css("dialog .sheet h2")) }

fn warnings(tab: BrowserTab) -> List<Text> { tab.texts(css("dialog .blend-warning")) }

test "a bucket of the safest blend stays that blend when another tab paints its failure" {
  (round, tile, warning) = each(
    ("Round 1", 25, "Tile 1-25 failed: blisters."),
    ("Round 2", 13, "The same blend failed as 2-13: blisters."),
  )
  tab = open_tab("/")
  if round == "Round 2" {
    for control in ["Lay out round 2", "Round 1", "Choose"] { tab.click(control) }
  }

  tab.click("Mix a bucket of this")
  other = open_tab("/")
  for control in [round, "Paint", "Blisters"] { other.click(control) }
  other.press_in(css("#tile-{tile}"), "enter")
  expect bucket_label(tab) == ["1-25"] and warnings(tab) == [warning]
  for line in ["Potash feldspar 1659 ", "Red iron oxide 48 ", "Copper carbonate 72 "] {
    expect lines(tab, "1-25").any(it => it.starts_with(line))
  }

  // The selection itself still follows the safest blend.
  tab.click("Close")
  expect tab.texts(css(".tile[aria-current=true]")) == ["18"]
}
