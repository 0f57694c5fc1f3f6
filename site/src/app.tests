import test_tabs { css, open_tab }

with test_tabs

test "a first visit shows the example's tiles, with a pure glaze at each corner" {
  tab = open_tab("/")
  expect tab.count(css(".board .tile")) == 45
  expect tab.texts(css(".corner"))
    == ["A Honey gloss 100%", "B Oatmeal matte 100%", "C Copper teal 100%"]
  expect tab.attribute(css("#tile-37 [data-surface]"), "data-surface") == "dry"
  expect tab.attribute(css("#tile-37 [data-fault]"), "data-fault") == "crawling"
}

test "every step fits a phone" {
  tab = open_tab("/")
  tab.resize(360, 740)
  tab.click("Lay out round 2")
  for control in ["Set up", "Weigh", "Table", "Paint", "Choose"] {
    tab.click(control)
    expect not tab.overflows_horizontally(css("html"))
  }
}

test "no step panics under random use" {
  set_time_limit(120s)
  tab = open_tab("/")
  tab.click(each("Set up", "Weigh", "Paint", "Choose"))
  tab.run_random_steps(40)
}
