import json
import test_tabs { BrowserTab, css, open_blank_tab, role }
import ./rules/bases { Bases }
import ./rules/mixing { Mixing }
import ./rules/notebook { TileId }
import ./rules/samples { fired_notebook, named_mixed_case_notebook, usual_bases, usual_notebook }
import ./testing {
  enter, enter_batch, open_with, painted_tiles, save_elsewhere, store_text, stored_notebook,
  stored_text, tile_label,
}

with test_tabs

test "a notebook that an earlier version saved is carried on" {
  tab = open_blank_tab()
  tab.store(:local, "notebook", json.encode(fired_notebook()))
  tab.visit("/")
  tab.click("Paint")
  tab.press_in(css("#tile-2"), "enter")
  tab.reload()
  expect tile_label(tab, 1) == "Tile 1: #ffffff, satin, crazing"
  expect tile_label(tab, 2) == "Tile 2: #ffffff, no surface yet"
}

test "an earlier version's notebook that can't be read is reported, and left alone" {
  tab = open_blank_tab()
  tab.store(:local, "notebook", "[")
  tab.visit("/")
  expect tab.count(css(".alert")) == 1
  tab.click("Gloss")
  expect tab.count(css(".alert")) == 0 and tab.stored(:local, "notebook") == "["
}

test "an earlier version's notebook stands in for a damaged one, and is said to be older" {
  tab = open_blank_tab()
  tab.store(:local, "notebook", json.encode(fired_notebook()))
  tab.visit("/")
  store_text(tab, "[")
  expect tab.texts(css(".alert, .all-three b"))
    == ["The notebook that was saved here couldn't be read, so this is an older copy.", "6 tiles"]
}

fn open_frozen(seen: Notebook, missed: Notebook) -> BrowserTab {
  tab = open_with(seen)
  tab.click("Paint")
  save_elsewhere(tab, missed, is_heard: false)
  tab
}

test "undoing one tile doesn't erase what another tab painted unheard" {
  tab = open_frozen(named_mixed_case_notebook(tiles: 15), fired_notebook())
  tab.press_in(css("#tile-2"), "enter")
  tab.click("Undo")
  expect stored_text(tab) == json.encode(fired_notebook())
}

test "a tab that still shows the example asks before it replaces real work" {
  tab = open_frozen(example_notebook(), fired_notebook())
  tab.click("Notebook")
  tab.click("New notebook")
  expect tab.is_visible("Replace this notebook?")
}

test "a tab that comes back into view shows what it missed" {
  tab = open_with(named_mixed_case_notebook(tiles: 15))
  tab.hide()
  save_elsewhere(tab, fired_notebook(), is_heard: false)
  tab.show()
  expect tab.texts(css(".all-three b")) == ["6 tiles"]
}

type Turn = paint | undo | redo | paint_elsewhere(is_heard: Bool)
type Turns = List<Turn> where it.size <= 10

test "whatever this tab does, another's results stay, heard of or not" (turns: Turns) {
  set_time_limit(120s)
  tab = open_with(named_mixed_case_notebook(tiles: 15))
  tab.click("Paint")

  // Each turn has a tile of its own.
  tiles = named_mixed_case_notebook(tiles: 15).tiles_of(0)
  var theirs = List<TileId>()
  for i, turn in turns {
    match turn {
      :paint => tab.press_in(css("#tile-{i + 1}"), "enter")
      :undo => tab.press("ctrl+z")
      :redo => tab.press("ctrl+shift+z")
      :paint_elsewhere(is_heard) => {
        var changed = stored_notebook(tab)
        changed.paint(tiles[i], :surface(:dry))
        save_elsewhere(tab, changed, is_heard: is_heard)
        theirs.push(tiles[i])
      }
    }

    kept = stored_notebook(tab)
    expect theirs.all(id => kept.tile_at(id).surface == :dry)
    if turn == :paint { expect kept.tile_at(tiles[i]).color is not none }
  }
}

test "what couldn't be saved for lack of room is kept, and goes with the next save" {
  tab = open_with(named_mixed_case_notebook(tiles: 15))
  tab.click("Paint")
  tab.set_storage_full(true)
  for number in 1..=3 { tab.press_in(css("#tile-{number}"), "enter") }
  tab.click("Undo")
  expect tab.is_visible("Your changes couldn't be saved on this device.")
  tab.set_storage_full(false)
  tab.press_in(css("#tile-4"), "enter")
  tab.reload()
  expect painted_tiles(tab) == ["1", "2", "4"]
}

fn with_second_round() -> Notebook {
  var zoomed = usual_notebook()
  _ = zoomed.add_round(zoomed.tiles_of(0)[7], 2, 6)
  zoomed
}

test "work on a round that another tab has deleted unheard changes nothing, and shows round 1" {
  step = each("Paint", "Weigh", "Choose")
  tab = open_with(with_second_round())
  tab.click(step)
  if step == "Choose" { tab.press_in(css("#tile-13"), "enter") }
  save_elsewhere(tab, usual_notebook(), is_heard: false)
  match step {
    "Paint" => tab.click(css("#tile-5"))
    "Weigh" => enter_batch(tab, "200")
    else => tab.click("Lay out round 3")
  }

  expect tab.texts(css(".rounds b")) == ["Round 1"] and tab.count(role(:alert)) == 0
  expect tab.texts(css("[role=tab][aria-selected=true]")) == [step]
  tab.click("Weigh")
  expect tab.is_visible("Round 1: 21 cups of 100.0 g")
  expect stored_notebook(tab) == usual_notebook()
}

// Each of these takes away the round that's showing. All but the first give its number to another.
type Missed = deleted | laid_out_elsewhere | resized | replaced_by_alike | replaced_by_empty

// These are all the ways to change one round.
type Work = key | click | batch | scale | way | water | batch_and_reload | lay_out

fn poured_rounds(count: Int) -> Notebook {
  var made = Notebook(usual_bases, 3)
  made.set_mixing(0, Mixing { way: :corner_batches })
  if count > 1 { _ = made.add_round(made.tiles_of(0)[4], 2, 4) }
  made
}

// Goes to the work's step, and does the work in ignorance of `theirs`.
fn work_unaware(tab: BrowserTab, work: Work, theirs: Notebook, is_replaced: Bool = false) {
  tab.click(match work {
    :key | :click => "Paint"
    :lay_out => "Choose"
    else => "Weigh"
  })

  next_round = "Lay out round {stored_notebook(tab).rounds.size + 1}"
  if work == :lay_out { tab.press_in(css("#tile-10"), "enter") }
  save_elsewhere(tab, theirs, is_heard: false)
  if is_replaced {
    tab.store(:local, "opening", json.encode("another"), is_heard: false)
  }

  match work {
    :key => tab.press_in(css("#tile-10"), "enter")
    :click => tab.click(css("#tile-2"))
    :batch => enter_batch(tab, "200")
    :scale => tab.type("Scale reads to", "1 g")
    :way => tab.click("Each cup dry")
    :water => enter(tab, "Water, % of dry weight", "60")
    :lay_out => tab.click(next_round)
    :batch_and_reload => {
      tab.type("Dry batch in grams", "200")
      tab.reload()
    }
  }
}

test "however a round has gone unheard, no work on it fails or lands on another" {
  set_time_limit(120s)
  missed = each(Missed.all)
  var theirs = poured_rounds(1)
  tab = open_with(poured_rounds(if missed is :deleted | :laid_out_elsewhere { 2 } else { 1 }))
  match missed {
    :laid_out_elsewhere => _ = theirs.add_round(theirs.tiles_of(0)[0], 2, 2)
    :resized => theirs.resize_first_round(2)
    :replaced_by_empty => theirs = Notebook(Bases {}, 2)
    else => {}
  }

  theirs.title = "Theirs"
  is_replaced = missed is :replaced_by_alike | :replaced_by_empty
  work_unaware(tab, each(Work.all), theirs, is_replaced: is_replaced)
  expect stored_notebook(tab) == theirs and tab.is_visible("Theirs")
  expect tab.count(role(:alert)) == 0
}

test "work on a round that's still there is saved, along with what the tab missed" {
  set_time_limit(120s)
  var theirs = poured_rounds(2)
  theirs.title = "Theirs"
  tab = open_with(poured_rounds(2))
  work_unaware(tab, each(Work.all), theirs)
  expect stored_notebook(tab).rounds != theirs.rounds and stored_notebook(tab).title == "Theirs"
}
