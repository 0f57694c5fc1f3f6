import json
import test_tabs { css, open_blank_tab }
import ./testing { fired_notebook, tile_label }

with test_tabs

test "a notebook that an earlier version saved is carried on" {
  tab = open_blank_tab()
  tab.store(:local, "notebook", json.encode(fired_notebook()))
  tab.visit("/")
  tab.click("Paint")
  tab.press_in(css("#tile-2"), "enter")
  tab.reload()
  expect tile_label(tab, 1) == "Tile 1: #ffffff, satin, crazing"
  expect tile_label(tab, 2) == "Tile 2: #ffffff, no surface yet"
}

test "an earlier version's notebook that can't be read is reported, and left alone" {
  tab = open_blank_tab()
  tab.store(:local, "notebook", "[")
  tab.visit("/")
  expect tab.count(css(".alert")) == 1
  tab.click("Gloss")
  expect tab.count(css(".alert")) == 0 and tab.stored(:local, "notebook") == "["
}
