import test_tabs { BrowserTab, css, open_tab }
import ./rules/samples {
  base, fired_notebook, named_mixed_case_notebook, usual_bases, usual_notebook,
}
import ./testing {
  choose_file, open_with, pick, save_elsewhere, selected_tiles, store_text, stored_notebook,
  stored_text,
}

with test_tabs

test "the untouched example gives way to a new notebook at once" {
  tab = open_tab("/")
  pick(tab, "New notebook")
  expect tab.texts(css(".base h2")) == ["A Glaze A", "B Glaze B", "C Glaze C"]
}

test "real work is only replaced after asking, and Undo brings it back" {
  tab = open_with(fired_notebook())
  pick(tab, "Show the example")
  tab.click("Cancel")
  expect tab.texts(css(".all-three b")) == ["6 tiles"]
  pick(tab, "New, with these glazes")
  tab.click("Replace")
  expect tab.is_visible("A Clear") and tab.is_visible("Edit glaze A")
  tab.click("Choose")
  expect tab.texts(css(".all-three b")) == ["0 tiles"]
  tab.click("Undo")
  expect tab.texts(css(".all-three b")) == ["6 tiles"]
}

test "a saved file opens in another browser, and any other file is refused" {
  tab = open_with(fired_notebook())
  pick(tab, "Save to a file")
  other = open_tab("/", browser: "studio")
  choose_file(other, "wrong.json", `{"rounds":[]}`)
  expect other.is_visible("That file isn't a glaze notebook.")
  expect other.count(css(".tile")) == 45
  choose_file(other, "right.json", tab.downloads()[0].body)
  expect stored_text(other) == json.encode(fired_notebook())
}

test "a file is named for the notebook's title, if it has one" {
  tab = open_with(usual_notebook())
  pick(tab, "Save to a file")
  tab.click("Set up")
  tab.type("Notebook title", "Harbor plates")
  pick(tab, "Save to a file")
  expect tab.downloads().map(it => it.name) == ["Glaze notebook.json", "Harbor plates.json"]
}

test "a file can replace real work, however its field was reached, and again after Cancel" {
  tab = open_with(fired_notebook())
  is_by_menu = each(true, false)
  for (answer, kept) in [
    ("Cancel", fired_notebook()),
    ("Replace", named_mixed_case_notebook(tiles: 15)),
  ] {
    if is_by_menu { pick(tab, "Open a file…") }
    choose_file(tab, "blank.json", json.encode(named_mixed_case_notebook(tiles: 15)))
    tab.click(answer)
    expect stored_notebook(tab) == kept
  }
}

test "the last round can be deleted" {
  tab = open_tab("/")
  tab.click("Lay out round 2")
  pick(tab, "Delete round 2")
  tab.click("Delete")
  expect tab.texts(css(".rounds b")) == ["Round 1"] and tab.count(css(".sheet")) == 45
}

test "the Delete question says that the round's labels will be used again" {
  tab = open_tab("/")
  tab.click("Lay out round 2")
  pick(tab, "Delete round 2")
  expect tab.is_visible(
    "Its labels, from 2-1 on, will be used again for the next round that you lay out. Set aside any tiles that bear them."
  )
}

test "a round isn't deleted after Cancel, or if another tab has added one meanwhile" {
  tab = open_tab("/")
  tab.click("Lay out round 2")
  pick(tab, "Delete round 2")
  tab.click("Cancel")
  expect tab.texts(css(".rounds b")) == ["Round 1", "Round 2"]

  pick(tab, "Delete round 2")
  other = open_tab("/")
  other.click("Round 1")
  other.click("Lay out round 3")
  tab.click("Delete")
  expect tab.texts(css(".rounds b")) == ["Round 1", "Round 2", "Round 3"]
}

test "Delete spares a round that another tab has laid out in place of the one asked about" {
  tab = open_tab("/")
  tab.click("Lay out round 2")
  pick(tab, "Delete round 2")
  other = open_tab("/")
  pick(other, "Delete round 2")
  other.click("Delete")
  other.press_in(css("#tile-1"), "enter")
  other.click("Lay out round 2")
  tab.click("Delete")
  expect tab.texts(css(".rounds .hint")) == ["12.5% steps", "6.25% steps around 1-1"]
}

test "no answer destroys what another tab saved while the question was open" {
  (item, answer) = each(
    ("Delete round 2", "Delete"),
    ("New notebook", "Replace"),
    ("New, with these glazes", "Replace"),
    ("Show the example", "Replace"),
  )
  var notebook = fired_notebook()
  tile = notebook.add_round(notebook.tiles_of(0)[0], 2, 2)
  tab = open_with(notebook)
  pick(tab, item)
  notebook.paint(tile, :surface(:dry))
  save_elsewhere(tab, notebook, is_heard: each(true, false))
  tab.click(answer)
  expect stored_text(tab) == json.encode(notebook)
  expect tab.is_visible("Another tab has just changed the notebook, so it was left as it is.")
}

test "a new notebook with the same glazes keeps the plate too" {
  tab = open_with(fired_notebook())
  pick(tab, "New, with these glazes")
  tab.click("Replace")
  expect tab.value("Plate color") == "#ffffff"
}

test "a new notebook with these glazes has them as another tab last saved them" {
  tab = open_with(usual_notebook())
  theirs =
    Notebook(Bases { ..usual_bases, a: base([("Silica", 65), ("Clay", 40)], name: "Liner") }, 2)
  save_elsewhere(tab, theirs, is_heard: false)
  pick(tab, "New, with these glazes")
  tab.click("Replace")
  expect stored_notebook(tab).bases == theirs.bases
}

test "a damaged notebook is reported" {
  tab = open_tab("/")
  store_text(tab, "[")
  expect tab.is_visible(
    "The notebook that was saved here couldn't be read, so this is the example."
  )
}

test "a result outside its triangle is refused, in a file and in the browser" {
  sound = json.encode(fired_notebook())
  stray = sound.replace(`{"row":4,"column":4}`, `{"row":5,"column":4}`)
  tab = open_with(fired_notebook())
  choose_file(tab, "stray.json", stray)
  expect tab.is_visible("That file isn't a glaze notebook.")
  expect stored_text(tab) == sound

  store_text(tab, stray)
  expect tab.is_visible(
    "The notebook that was saved here couldn't be read, so this is the example."
  )

  // What couldn't be read isn't lost at the next save.
  tab.click("Gloss")
  expect tab.stored(:unsent, "notebook.unread") == stray
}

test "the example opens on its safest blend, whatever was clicked before" {
  tab = open_tab("/")
  tab.click(css("#tile-37"))
  expect selected_tiles(tab) == ["37"]
  pick(tab, "Show the example")
  expect selected_tiles(tab) == ["25"]
}

fn replace_by_file(tab: BrowserTab, notebook: Notebook) {
  pick(tab, "Open a file…")
  choose_file(tab, "other.json", json.encode(notebook))
  if tab.is_visible("Replace this notebook?") { tab.click("Replace") }
}

type Arrival = file | undo | redo | other_tab

test "however one notebook takes another's place, it opens on its own safest blend, or on none" {
  set_time_limit(120s)
  samples: List<(Notebook, List<Text>)> = [
    (fired_notebook(), ["15"]),
    (example_notebook(), ["25"]),
    (named_mixed_case_notebook(tiles: 15), []),
  ]
  (leaving, arriving, arrival) = (samples[each(0..3)].0, samples[each(0..3)], each(Arrival.all))

  // Undo has nothing to take back when a notebook is replaced by itself.
  if leaving == arriving.0 and arrival is :undo | :redo { return }

  tab = open_with(if arrival == :undo { arriving.0 } else { leaving })
  if arrival == :undo { replace_by_file(tab, leaving) }
  if arrival == :redo {
    replace_by_file(tab, arriving.0)
    tab.click("Undo")
  }

  tab.click(css("#tile-1"))
  match arrival {
    :file => replace_by_file(tab, arriving.0)
    :undo => tab.click("Undo")
    :redo => tab.click("Redo")
    :other_tab => replace_by_file(open_tab("/"), arriving.0)
  }

  expect selected_tiles(tab) == arriving.1
}

test "a change to the same notebook keeps the selection, whichever tab makes it" {
  tab = open_tab("/")
  replace_by_file(tab, fired_notebook())
  tab.click(css("#tile-1"))
  for control in ["Gloss", "Undo", "Redo"] { tab.click(control) }
  open_tab("/").click("Matte")
  expect tab.is_checked("Matte") and selected_tiles(tab) == ["1"]
}
