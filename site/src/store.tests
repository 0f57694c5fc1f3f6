import json
import test_tabs { BrowserTab, css, open_blank_tab }
import ./testing { blank_notebook, fired_notebook, open_with, tile_label }

with test_tabs

test "a notebook that an earlier version saved is carried on" {
  tab = open_blank_tab()
  tab.store(:local, "notebook", json.encode(fired_notebook()))
  tab.visit("/")
  tab.click("Paint")
  tab.press_in(css("#tile-2"), "enter")
  tab.reload()
  expect tile_label(tab, 1) == "Tile 1: #ffffff, satin, crazing"
  expect tile_label(tab, 2) == "Tile 2: #ffffff, no surface yet"
}

test "an earlier version's notebook that can't be read is reported, and left alone" {
  tab = open_blank_tab()
  tab.store(:local, "notebook", "[")
  tab.visit("/")
  expect tab.count(css(".alert")) == 1
  tab.click("Gloss")
  expect tab.count(css(".alert")) == 0 and tab.stored(:local, "notebook") == "["
}

// A tab that the browser has frozen isn't told of the others' saves.
fn open_frozen(seen: Notebook, missed: Notebook) -> BrowserTab {
  tab = open_with(seen)
  tab.click("Paint")
  tab.store(:unsent, "notebook", json.encode(missed), is_heard: false)
  tab
}

test "undoing one tile doesn't erase what another tab painted unheard" {
  tab = open_frozen(blank_notebook(), fired_notebook())
  tab.press_in(css("#tile-2"), "enter")
  tab.click("Undo")
  expect tab.stored(:unsent, "notebook") == json.encode(fired_notebook())
}

test "a tab that still shows the example asks before it replaces real work" {
  tab = open_frozen(example_notebook(), fired_notebook())
  tab.click("Notebook")
  tab.click("New notebook")
  expect tab.is_visible("Replace this notebook?")
}
