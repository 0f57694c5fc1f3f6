import test_tabs { BrowserTab, css, open_tab }
import ../rules/samples { fired_notebook, named_mixed_case_notebook }
import ../testing {
  choose_file, enter_batch, lines, open_sheets, pick, print_from_browser, stored_notebook,
  weighed_box,
}

with test_tabs

// Goes by what Set up offers, and then comes back.
fn is_locked(tab: BrowserTab) -> Bool {
  tab.click("Set up")
  is_disabled = tab.is_disabled("Tiles in round 1")
  verb = if is_disabled { "Rename" } else { "Edit" }
  expect tab.texts(css(".base button")) == ["A", "B", "C"].map(it => "{verb} glaze {it}")
  expect (tab.count(css(".lock")) > 0) == is_disabled
  tab.click("Weigh")
  is_disabled
}

test "printing the sheets locks their blends, through a reload and in a file" {
  tab = open_sheets(named_mixed_case_notebook())
  expect not tab.is_checked(weighed_box) and not is_locked(tab)
  tab.click("Print sheets")
  expect tab.is_checked(weighed_box) and is_locked(tab)

  tab.click("Set up")
  expect tab.texts(css(".lock")) == [
    "The recipes and the number of tiles are locked because round 1's cups are weighed. To unlock them, untick “These cups are weighed” in its Weigh step.",
  ]
  tab.click("Rename glaze A")
  expect tab.count(css(".entry")) == 0
  tab.type("Glaze name", "Liner")
  tab.click("Save")
  expect tab.is_visible("A Liner")

  tab.reload()
  pick(tab, "Save to a file")
  other = open_tab("/", browser: "studio")
  choose_file(other, "weighed.json", tab.downloads()[0].body)
  for opened in [tab, other] {
    expect is_locked(opened) and opened.is_checked(weighed_box)
    expect lines(opened, "1-5")
      == ["Silica 41.0 41.0", "Clay 43.9 84.9", "Whiting 15.0 99.9", "Cobalt 0.1 100.0"]
  }

  pick(tab, "New, with these glazes")
  tab.click("Replace")
  expect not is_locked(tab) and not tab.is_checked(weighed_box)
}

test "the browser's own Print ticks the box, each time, in either layout" {
  tab = open_sheets(named_mixed_case_notebook())
  for layout in ["Cards", "Table"] {
    tab.click(layout)
    print_from_browser(tab)
    expect tab.is_checked(weighed_box)
    tab.click("Undo")
    expect not tab.is_checked(weighed_box)
  }
}

test "printing anything but round 1's sheets doesn't tick the box" {
  tab = open_sheets(fired_notebook())
  enter_batch(tab, "50.25")
  print_from_browser(tab)
  for control in ["Choose", "Mix a bucket of this", "Print"] { tab.click(control) }
  print_from_browser(tab)
  for control in ["Close", "Lay out round 2", "Print sheets"] { tab.click(control) }
  print_from_browser(tab)
  expect tab.count(css(".weighed")) == 0
  tab.click("Round 1")
  expect tab.count(css(".weighed")) == 1 and not tab.is_checked(weighed_box)
}

test "unticking asks first, and then frees the number of tiles" {
  tab = open_sheets(named_mixed_case_notebook())
  tab.click(weighed_box)
  tab.click(weighed_box)
  expect tab.has_text(css("dialog"), "already weighed may no longer match their labels")
  tab.click("Cancel")
  expect tab.is_checked(weighed_box) and is_locked(tab)

  tab.click(weighed_box)
  tab.click("Untick")
  expect not tab.is_checked(weighed_box) and not is_locked(tab)
  tab.click("Set up")
  tab.type("Tiles in round 1", "28 tiles")
  tab.click("Weigh")
  expect tab.texts(css("[aria-label='Sheet 1-5'] .hint")) == ["A 66.67% · B 16.67% · C 16.67%"]
}

test "unticking doesn't lift a result's lock" {
  tab = open_sheets(named_mixed_case_notebook())
  for control in [weighed_box, "Paint", "Satin"] { tab.click(control) }
  tab.press_in(css("#tile-1"), "enter")
  tab.click("Set up")
  expect tab.count(css(".lock")) == 2 and tab.has_text(css(".overview"), "lifts only that lock")
  for control in ["Weigh", weighed_box, "Untick"] { tab.click(control) }
  expect not tab.is_checked(weighed_box) and is_locked(tab)

  for control in ["Paint", "Erase tile"] { tab.click(control) }
  tab.press_in(css("#tile-1"), "enter")
  expect not is_locked(tab)
}

test "a tick or an untick is one step of Undo, and printing again is none" {
  tab = open_sheets(named_mixed_case_notebook())
  for control in ["Print sheets", "Print sheets", weighed_box, "Untick"] { tab.click(control) }
  for (control, is_weighed) in [("Undo", true), ("Undo", false), ("Redo", true), ("Redo", false)] {
    tab.click(control)
    expect tab.is_checked(weighed_box) == is_weighed
  }
}

test "the batch and the plate can still change once the cups are weighed" {
  tab = open_sheets(named_mixed_case_notebook())
  tab.click(weighed_box)
  enter_batch(tab, "200")
  for control in ["Set up", "Gloss"] { tab.click(control) }
  kept = stored_notebook(tab)
  expect kept.is_weighed and kept.rounds[0].batch.size == 200 and kept.target.surfaces.has(:gloss)
}

test "Untick spares other cups that another tab has weighed since it asked" {
  tab = open_sheets(named_mixed_case_notebook())
  for _ in 0..2 { tab.click(weighed_box) }
  other = open_tab("/")
  pick(other, "New, with these glazes")
  for control in ["Replace", "Weigh", "Print sheets"] { other.click(control) }
  tab.click("Untick")
  expect stored_notebook(tab).is_weighed and tab.is_checked(weighed_box)
}
