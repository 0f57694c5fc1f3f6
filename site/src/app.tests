import test_tabs { css, open_tab }

with test_tabs

test "a first visit shows the example's tiles, with a pure glaze at each corner" {
  tab = open_tab("/")
  expect tab.count(css(".board .tile")) == 45
  expect tab.texts(css(".corner"))
    == ["A Honey gloss 100%", "B Oatmeal matte 100%", "C Copper teal 100%"]
  expect tab.attribute(css("#tile-37 [data-surface]"), "data-surface") == "dry"
  expect tab.attribute(css("#tile-37 [data-fault]"), "data-fault") == "crawling"
}
