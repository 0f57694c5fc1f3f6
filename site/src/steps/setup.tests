import json
import test_tabs { BrowserTab, css, open_tab }
import ../rules/bases { Base, Bases, Ingredient }
import ../rules/samples { fired_notebook, named_mixed_case_bases, named_mixed_case_notebook }
import ../testing {
  choose_file, edit_glaze, open_with, pick, recipe, save_elsewhere, stored_notebook, stored_text,
}

with test_tabs

fn rename_glaze(tab: BrowserTab, corner: Corner, name: Str) {
  tab.click("Set up")
  tab.click("Rename glaze {corner.letter}")
  tab.type("Glaze name", name)
  tab.click("Save")
}

test "a missing recipe is asked for, and then reaches the sheets" {
  tab = open_with(Notebook(Bases { ..named_mixed_case_bases, a: Base {} }, 4))
  tab.click("Weigh")
  tab.click("Enter the recipes")
  tab.click("Edit glaze A")
  tab.type("Material 1", "whi")
  tab.press("down")
  tab.press("enter")
  tab.type("Amount 1", "1.5")
  tab.type("Material 3", "Wood ash")
  tab.type("Amount 3", "4.5")
  tab.click("Save")
  expect recipe(tab, "A") == ["Whiting 1.50", "Wood ash 4.50"]
  tab.type("Tiles in round 1", "10 tiles")
  tab.click("Weigh")
  expect tab.count(css(".sheet")) == 10
  expect tab.texts(css(".sheet:first-child li")) == ["Whiting 25.0 25.0", "Wood ash 75.0 100.0"]
}

test "a half-filled row isn't saved, and Cancel forgets it" {
  tab = edit_glaze(open_with(named_mixed_case_notebook()), "A")
  tab.click("Add a material")
  expect tab.is_focused("Material 3")
  tab.type("Amount 3", "5")
  tab.click("Save")
  expect tab.is_visible("Name the material in row 3.")
  tab.type("Material 3", "Talc")
  tab.type("Amount 3", "")
  tab.click("Save")
  expect tab.is_visible("Enter an amount for Talc.")
  tab.click("Cancel")
  expect recipe(tab, "A") == ["Silica 60.00", "Clay 40.00"]
  tab.click("Edit glaze A")
  expect tab.count(css(".entry")) == 2
}

test "a material can be removed" {
  tab = edit_glaze(open_with(named_mixed_case_notebook()), "A")
  tab.click("Remove material 1")
  expect tab.is_focused("Remove material 1")
  tab.click("Save")
  expect recipe(tab, "A") == ["Clay 40.00"]
}

test "once there are results, a glaze can only be renamed" {
  tab = open_with(fired_notebook())
  tab.click("Set up")
  expect tab.is_disabled("Tiles in round 1")
  tab.click("Rename glaze A")
  expect tab.count(css(".entry")) == 0
  tab.type("Glaze name", "Liner")
  tab.click("Save")
  expect tab.is_visible("A Liner") and recipe(tab, "A") == ["Silica 60.00", "Clay 40.00"]
}

test "an edit is refused if another tab has painted a result meanwhile" {
  tab = edit_glaze(open_with(named_mixed_case_notebook()), "A")
  tab.type("Amount 1", "10")
  other = open_tab("/")
  other.click("Paint")
  other.press_in(css("#tile-1"), "enter")
  tab.click("Save")
  expect tab.is_visible("Results now rest on this recipe, so it can't be changed.")
  tab.click("Cancel")
  expect recipe(tab, "A") == ["Silica 60.00", "Clay 40.00"]
}

test "a recipe that's being typed outlasts whatever another tab saves" {
  var changed = named_mixed_case_notebook(tiles: 15)
  changed.set_base(:a, Base {})
  _ = changed.add_round(changed.tiles_of(0)[0], 2, 2)
  tab = open_with(changed)
  edit_glaze(tab, "A")
  tab.type("Material 1", "Talc")
  match each("add", "delete", "paint", "replace") {
    "add" => _ = changed.add_round(changed.tiles_of(0)[0], 2, 2)
    "delete" => changed.remove_last_round()
    "paint" => changed.paint(changed.tiles_of(0)[0], :surface(:dry))
    else => changed = named_mixed_case_notebook(tiles: 15)
  }

  save_elsewhere(tab, changed)
  expect tab.value("Material 1") == "Talc"
}

test "a title that's still being typed outlasts a reload" {
  tab = open_with(named_mixed_case_notebook(tiles: 15))
  tab.click("Set up")
  tab.type("Notebook title", "Bistro plates")
  tab.reload()
  expect tab.value("Notebook title") == "Bistro plates"
}

test "one Escape too many doesn't throw away a recipe" {
  tab = edit_glaze(open_with(named_mixed_case_notebook()), "A")
  tab.type("Material 1", "Whi")

  // The first closes the suggestions.
  for _ in 0..2 { tab.press("escape") }
  tab.click("Keep editing")
  expect tab.value("Material 1") == "Whi"
  tab.press("escape")
  tab.click("Discard")
  expect tab.count(css("dialog")) == 0 and recipe(tab, "A") == ["Silica 60.00", "Clay 40.00"]
}

test "Escape closes a glaze at once if nothing was changed" {
  tab = edit_glaze(open_with(named_mixed_case_notebook()), "A")
  tab.press("escape")
  expect tab.count(css("dialog")) == 0
}

test "each visit to the title is one step of Undo" {
  tab = open_with(named_mixed_case_notebook(tiles: 15))
  tab.click("Set up")
  for title in ["Bistro", "Harbor"] {
    tab.type("Notebook title", title)
    tab.press("tab")
  }

  for title in ["Bistro", ""] {
    tab.click("Undo")
    expect tab.value("Notebook title") == title
  }
}

test "an amount with three decimals isn't rounded or saved, and the dialog gives the limit" {
  tab = edit_glaze(open_with(named_mixed_case_notebook()), "A")
  tab.type("Amount 1", "0.125")
  tab.click("Save")
  expect recipe(tab, "A") == ["Silica 60.00", "Clay 40.00"]
  expect tab.has_text(css("dialog"), "at most two decimals")
}

// Only a file that was edited by hand has such names, since the dialog tidies what's typed.
test "a locked glaze can be renamed even if a material's name is padded or blank" {
  rows: List<Ingredient> = [Ingredient { name: each(" Silica", "", " "), amount: 60 }]
  var notebook = named_mixed_case_notebook(tiles: 15)
  notebook.set_base(:a, Base { ingredients: rows })
  notebook.paint(notebook.tiles_of(0)[0], :surface(:satin))
  tab = open_tab("/")
  choose_file(tab, "edited.json", json.encode(notebook))
  rename_glaze(tab, :a, "Clear")
  expect tab.count(css("dialog")) == 0
  pick(tab, "Save to a file")
  expect json.decode<Notebook>(tab.downloads()[0].body).bases.a
    == Base { name: "Clear", ingredients: rows }
}

type Recipe = List<Ingredient> where 1 <= it.size <= 5

test "renaming a locked glaze changes its name and nothing else" (rows: Recipe, corner: Corner) {
  set_time_limit(120s)
  var notebook = named_mixed_case_notebook(tiles: 15)
  notebook.set_base(corner, Base { ingredients: rows })
  notebook.paint(notebook.tiles_of(0)[0], :surface(:satin))
  tab = open_with(notebook)
  rename_glaze(tab, corner, "Liner")
  expect tab.count(css("dialog")) == 0
  expect notebook.set_base(corner, Base { name: "Liner", ingredients: rows }) succeeds
  expect stored_notebook(tab) == notebook
}

const lock_question = css(".lock-question")

fn type_silica(tab: BrowserTab) {
  edit_glaze(tab, "A")
  tab.type("Material 1", "Silica")
  tab.type("Amount 1", "60")
}

fn painted_first() -> Notebook {
  var notebook = Notebook(Bases {}, 5)
  notebook.paint(notebook.tiles_of(0)[0], :surface(:satin))
  notebook
}

test "a recipe that would lock at once is shown first, and no number of Enters accepts it" {
  tab = open_with(painted_first())
  type_silica(tab)
  for presses in 1..=6 {
    tab.press("enter")
    expect tab.count(lock_question) == presses % 2 and stored_notebook(tab) == painted_first()
  }

  expect tab.value("Material 1") == "Silica" and tab.value("Amount 1").to_float() == 60.0
  tab.type("Material 2", "Clay")
  tab.type("Amount 2", "40")
  tab.click("Save")
  expect tab.texts(css(".lock-question li")) == ["Silica 60.00", "Clay 40.00", "Total 100.00"]
  expect tab.has_text(lock_question, "can't be changed afterwards")
  tab.click("Save and lock")
  expect tab.count(css("dialog")) == 0 and tab.is_visible("Rename glaze A")
  expect recipe(tab, "A") == ["Silica 60.00", "Clay 40.00"]
}

test "Escape goes back from the question to what was typed" {
  tab = open_with(painted_first())
  type_silica(tab)
  tab.click("Save")
  tab.press("escape")
  expect tab.count(css("dialog")) == 1 and tab.value("Material 1") == "Silica"
  expect stored_notebook(tab) == painted_first()
}

test "saving asks nothing with nothing painted, or with only a name" {
  tab = open_with(Notebook(Bases {}, 5))
  type_silica(tab)
  tab.press("enter")
  expect tab.count(css("dialog")) == 0 and recipe(tab, "A") == ["Silica 60.00"]

  save_elsewhere(tab, painted_first())
  tab.click("Edit glaze B")
  tab.type("Glaze name", "Liner")
  tab.click("Save")
  expect tab.count(css("dialog")) == 0 and tab.is_visible("B Liner")
}

test "it asks too for a second round or a result that another tab has just added" {
  var zoomed = Notebook(Bases {}, 5)
  _ = zoomed.add_round(zoomed.tiles_of(0)[0], 2, 2)
  tab = open_with(Notebook(Bases {}, 5))
  type_silica(tab)
  theirs = each(painted_first(), zoomed)
  save_elsewhere(tab, theirs, is_heard: each(true, false))
  tab.click("Save")
  expect tab.count(lock_question) == 1 and stored_text(tab) == json.encode(theirs)
}

test "accepting doesn't change a recipe that another tab has locked since it asked" {
  tab = open_with(painted_first())
  type_silica(tab)
  tab.click("Save")
  save_elsewhere(tab, fired_notebook(), is_heard: each(true, false))
  tab.click("Save and lock")
  expect tab.is_visible("Results now rest on this recipe, so it can't be changed.")
  expect stored_notebook(tab) == fired_notebook()
}

test "a locked glaze can still be renamed after another tab renames one of its materials" {
  var notebook = fired_notebook()
  tab = open_with(notebook)
  for control in ["Set up", "Rename glaze A"] { tab.click(control) }
  notebook.rename_material("Clay", "Grolleg")
  save_elsewhere(tab, notebook, is_heard: each(true, false))
  if each(true, false) {
    tab.type("Glaze name", "Liner")
    tab.click("Save")
    expect tab.is_visible("A Liner") and recipe(tab, "A") == ["Silica 60.00", "Grolleg 40.00"]
  } else {
    tab.press("escape")
  }

  expect tab.count(css("dialog")) == 0
}

test "a double click on the × of any row takes that row alone" {
  set_time_limit(120s)
  var rows = List.filled_by(10, i => Ingredient { name: "M{i + 1}", amount: 1 })
  tab = open_with(Notebook(Bases { a: Base { ingredients: rows } }, 2))
  tab.resize(1280, 400)
  edit_glaze(tab, "A")
  removed = each(0..10)
  tab.double_click("Remove material {removed + 1}")
  tab.press_in("Glaze name", "enter")
  _ = rows.remove(removed)
  expect stored_notebook(tab).bases.a.ingredients == rows
}
