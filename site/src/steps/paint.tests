import test_tabs { BrowserTab, css, open_blank_tab, open_tab }
import ../rules/samples { usual_notebook }
import ../testing { open_with, painted_tiles, save_elsewhere, selected_tiles, tile_label }

with test_tabs

fn open_blank() -> BrowserTab {
  tab = open_with(usual_notebook(tiles: 15))
  tab.click("Paint")
  tab
}

fn point_at_tile(tab: BrowserTab, number: Int) { tab.point_at(css("#tile-{number}"), 40, 40) }

test "a tile takes a color, a surface and faults, and keeps them after a reload" {
  tab = open_blank()
  for brush in ["Teal", "Matte", "Pinholes", "Crazing", "Crazing"] {
    tab.click(brush)
    tab.click(css("#tile-5"))
  }

  tab.type("Any other color", "#102030")
  tab.click(css("#tile-6"))
  expect tab.is_visible("1 of 15 tiles recorded")
  tab.reload()
  expect tile_label(tab, 5) == "Tile 5: #247b7e, matte, pinholes, crazing"
  expect tile_label(tab, 6) == "Tile 6: #102030, no surface yet"
  expect painted_tiles(tab) == ["5", "6"]
}

test "faults can be cleared, and a tile erased" {
  tab = open_tab("/")
  tab.click("Paint")
  tab.click("No faults")
  tab.click(css("#tile-1"))
  expect tile_label(tab, 1).ends_with(", gloss")
  tab.click("Erase tile")
  tab.click(css("#tile-1"))
  expect tile_label(tab, 1) == "Tile 1: untested"
}

test "a quick stroke paints all that it crosses, ends on release, and is one step of Undo" {
  tab = open_blank()
  point_at_tile(tab, 11)
  tab.pointer_down()
  point_at_tile(tab, 15)
  tab.pointer_up()
  point_at_tile(tab, 1)
  expect painted_tiles(tab) == ["11", "12", "13", "14", "15"]
  tab.click("Undo")
  expect painted_tiles(tab).is_empty() and tab.is_disabled("Undo")
  tab.click("Redo")
  expect painted_tiles(tab).size == 5
}

test "a stroke doesn't paint the tiles that it passes between" {
  tab = open_blank()

  // This goes from the middle of tile 1 to that of tile 5, a little off the vertical.
  tab.point_at(css(".board"), 350, 120)
  tab.pointer_down()
  tab.point_at(css(".board"), 353, 340)
  tab.pointer_up()
  expect painted_tiles(tab) == ["1", "5"]
}

test "what's painted after an Undo in the middle of a stroke can be undone too" {
  tab = open_blank()
  point_at_tile(tab, 11)
  tab.pointer_down()
  tab.press("ctrl+z")
  point_at_tile(tab, 12)
  tab.pointer_up()
  expect painted_tiles(tab) == ["11", "12"] and tab.is_disabled("Redo")
  tab.click("Undo")
  expect painted_tiles(tab).is_empty()
}

test "the keyboard can paint" {
  tab = open_blank()
  tab.focus(css("#tile-1"))
  for key in ["up", "down", "down", "right", "enter", "right", "right", "space"] { tab.press(key) }
  expect painted_tiles(tab) == ["5", "6"]
  tab.press("ctrl+z")
  expect painted_tiles(tab) == ["5"]
}

test "the keyboard can move left, and redo" {
  tab = open_blank()
  tab.focus(css("#tile-6"))
  for key in ["left", "enter", "ctrl+z", "ctrl+shift+z"] { tab.press(key) }
  expect painted_tiles(tab) == ["5"]
}

test "paint lands on the round that's open, and not on the same blend in another" {
  var notebook = usual_notebook(tiles: 15)
  _ = notebook.add_round(notebook.tiles_of(0)[0], 2, 2)
  tab = open_with(notebook)
  tab.click("Paint")
  tab.click(css("#tile-1"))
  tab.click("Round 1")
  expect painted_tiles(tab).is_empty()
  tab.click(css("#tile-15"))
  expect painted_tiles(tab) == ["15"]
  tab.click("Round 2")
  expect painted_tiles(tab) == ["1"]
}

test "going to another round and back puts the brush back to the plate's color" {
  tab = open_tab("/")
  for control in ["Lay out round 2", "Paint", "Crazing", "Round 1", "Round 2"] {
    tab.click(control)
  }

  tab.click(css("#tile-1"))
  expect tile_label(tab, 1) == "Tile 1: #99ad9b, no surface yet"
}

test "two tabs keep each other's work, and Undo can't erase it" {
  first = open_blank()
  second = open_tab("/")
  second.click("Paint")
  first.click(css("#tile-1"))
  second.click(css("#tile-2"))
  expect painted_tiles(first) == ["1", "2"] and first.is_disabled("Undo")
}

fn open_on_phone() -> BrowserTab {
  tab = open_blank_tab()
  tab.add_touch_screen()
  tab.resize(390, 740)
  tab.visit("/")
  save_elsewhere(tab, usual_notebook(tiles: 15))
  tab.click("Paint")
  tab
}

// On the phone, a tile is about 50 pixels across. This touches the part that's redrawn when it's
// painted, and not its number.
fn put_finger_on(tab: BrowserTab, number: Int, finger: Int = 1) {
  tab.finger_down(css("#tile-{number}"), 25, 6, finger: finger)
}

fn slide_finger_to(tab: BrowserTab, number: Int, finger: Int = 1) {
  tab.finger_move(css("#tile-{number}"), 25, 6, finger: finger)
}

test "a tap paints one tile, and is one step of Undo" {
  tab = open_on_phone()
  tab.tap("Matte")
  tab.tap(css("#tile-5"))
  expect painted_tiles(tab) == ["5"] and tile_label(tab, 5) == "Tile 5: no color yet, matte"
  tab.tap("Undo")
  expect painted_tiles(tab).is_empty() and tab.is_disabled("Undo")
}

test "a finger paints all that it crosses without scrolling the page, in one step of Undo" {
  tab = open_on_phone()
  board = tab.bounding_box(css(".board"))
  put_finger_on(tab, 11)
  slide_finger_to(tab, 1)
  tab.finger_up()
  expect painted_tiles(tab) == ["1", "2", "4", "7", "11"]
  expect tab.bounding_box(css(".board")) == board
  tab.tap("Undo")
  expect painted_tiles(tab).is_empty() and tab.is_disabled("Undo")
}

test "an interrupted touch keeps what it painted, and isn't joined to the next" {
  tab = open_on_phone()
  put_finger_on(tab, 11)
  slide_finger_to(tab, 12)
  tab.cancel_touch()
  put_finger_on(tab, 15)
  tab.finger_up()
  expect painted_tiles(tab) == ["11", "12", "15"]
  tab.tap("Undo")
  expect painted_tiles(tab) == ["11", "12"]
}

test "a second finger paints nothing, and doesn't end the first one's stroke" {
  tab = open_on_phone()
  put_finger_on(tab, 11)
  put_finger_on(tab, 1, finger: 2)
  slide_finger_to(tab, 3, finger: 2)
  slide_finger_to(tab, 13)
  tab.finger_up(finger: 2)
  slide_finger_to(tab, 15)
  tab.finger_up()
  expect painted_tiles(tab) == ["11", "12", "13", "14", "15"]
  tab.tap("Undo")
  expect painted_tiles(tab).is_empty() and tab.is_disabled("Undo")
}

test "a tap isn't passed on to a tile that's merely near it" {
  tab = open_on_phone()

  // These are in the gap between tiles 5, 6 and 9, and the last tap is on the ring of tile 5.
  for x in [413.0, 403.0] {
    tab.finger_down(css(".board"), x, 354)
    tab.finger_up()
    expect painted_tiles(tab).is_empty()
  }

  tab.finger_down(css(".board"), 395, 354)
  tab.finger_up()
  expect painted_tiles(tab) == ["5"]
}

test "a tap still selects a tile when choosing" {
  tab = open_on_phone()
  tab.tap("Choose")
  tab.tap(css("#tile-5"))
  expect selected_tiles(tab) == ["5"]
}

test "in a narrow window, the tiles don't cover the brush that has the focus" {
  tab = open_blank()
  tab.resize(390, 760)
  tab.focus("Erase tile")
  for _ in 0..14 { tab.press("shift+tab") }
  expect tab.is_focused(css("[aria-label=Plum]"))
  expect not tab.bounding_box(css(":focus")).overlaps(tab.bounding_box(css(".easel")))
}

test "in a narrow window, no brush is under the tiles when Tab reaches it from either side" {
  set_time_limit(120s)
  tab = open_tab("/")
  tab.click("Paint")
  tab.resize(each(360, 630), 700)
  brushes = tab.count(css("aside :is(button, input)"))
  tab.focus("Same as the plate")
  for key in ["tab", "shift+tab"] {
    // The tiles are one more stop, between the colors and the surfaces.
    for _ in 0..brushes {
      tab.press(key)
      focused = tab.bounding_box(css(":focus"))
      is_on_easel = focused.overlaps(tab.bounding_box(css(".easel")))
      expect is_on_easel == (tab.count(css(".tile:focus")) == 1)
      expect 0.0 < focused.y + focused.height / 2.0 < 700.0
    }
  }
}
