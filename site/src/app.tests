import test_tabs { css, open_tab }
import ./rules/bases { Base }
import ./rules/blend { Corner }
import ./rules/samples { named_mixed_case_notebook }
import ./testing { open_with }

with test_tabs

test "a first visit shows the example's tiles, with a pure glaze at each corner" {
  tab = open_tab("/")
  expect tab.count(css(".board .tile")) == 45
  expect tab.texts(css(".corner"))
    == ["A Honey gloss 100%", "B Oatmeal matte 100%", "C Copper teal 100%"]
  expect tab.attribute(css("#tile-37 [data-surface]"), "data-surface") == "dry"
  expect tab.attribute(css("#tile-37 [data-fault]"), "data-fault") == "crawling"
}

test "every step fits a phone" {
  tab = open_tab("/")
  tab.resize(360, 740)
  tab.click("Lay out round 2")
  for control in ["Set up", "Weigh", "Table", "From corner batches", "Cards", "Paint", "Choose"] {
    tab.click(control)
    expect not tab.overflows_horizontally(css("html"))
  }
}

test "no step panics under random use" {
  set_time_limit(120s)
  tab = open_tab("/")
  tab.click(each("Set up", "Weigh", "Paint", "Choose"))
  tab.run_random_steps(40)
}

const text_fields = css("main input:not([type]), main input[type=text]")

test "whatever is typed outlasts a reload, or else the browser asks first" {
  set_time_limit(120s)
  screens: List<(List<Str>, List<Str>)> = [
    (["Set up"], ["Notebook title"]),
    (["Weigh"], ["Dry batch in grams"]),
    (
      ["Weigh", "From corner batches"],
      ["Dry batch in grams", "Water, % of dry weight", "Spare, %"],
    ),
    (["Paint"], []),
    (["Choose"], []),
    (
      ["Set up", "Edit glaze A"],
      ["Glaze name", "Material 1", "Amount 1", "Material 2", "Amount 2"],
    ),
    (["Set up", "Rename a material"], ["New name"]),
  ]

  (way_there, fields) = screens[each(0..7)]
  tab = open_with(named_mixed_case_notebook(tiles: 15))
  for control in way_there { tab.click(control) }

  // A field that's added to a screen has to be added here. A dialog covers the title's field.
  expect tab.count(text_fields) - tab.count(css("dialog")) == fields.size
  for field in fields {
    other = open_tab("/")
    for control in way_there { other.click(control) }
    other.type(field, "25")
    questions = other.browser_messages().size
    other.reload()
    expect other.browser_messages().size > questions or other.value(field).to_float() == 25.0
    other.close()
  }
}

test "the corners' labels stay apart, even with the longest names" {
  name = each("Weathered Bronze Green 2", "W".repeat(24), "長石".repeat(100))
  var notebook = named_mixed_case_notebook(tiles: 15)
  for corner in Corner.all { notebook.set_base(corner, Base { name }) }

  tab = open_with(notebook)
  for width in [360, 1280] {
    tab.resize(width, 800)
    board = tab.bounding_box(css(".board"))
    labels = tab.bounding_boxes(css(".corner"))
    expect not labels[1].overlaps(labels[2])
    for i, share in tab.bounding_boxes(css(".corner .share")) {
      expect share.x > board.x and share.x + share.width < board.x + board.width
      expect labels.count(label => label.overlaps(share)) == 1 and labels[i].overlaps(share)
    }
  }
}
