import test_tabs { css }
import ../testing { fired_notebook, open_with }

test "the selected blend can be weighed in any amount, apart from its round" with test_tabs {
  tab = open_with(fired_notebook())
  tab.click(css("#tile-10"))
  tab.click("Mix a bucket of this")
  expect tab.texts(css(".sheet li")) == ["Silica 750 750", "Clay 4231 4981", "Cobalt 19 5000"]
  tab.type("Dry batch in grams", "800.5")
  expect tab.count(css(".sheet")) == 0 and tab.is_disabled("Print")
  tab.type("Dry batch in grams", "800")
  expect tab.texts(css(".sheet li")) == ["Silica 120 120", "Clay 677 797", "Cobalt 3 800"]
  tab.click("Close")
  tab.click("Weigh")
  expect tab.is_visible("Round 1: 15 cups of 100.0 g")
}
