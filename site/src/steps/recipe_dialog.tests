import json
import test_tabs { BrowserTab, css, open_tab }
import ../rules/bases { Amount, Bases, Ingredient }
import ../rules/samples {
  base, fired_notebook, named_mixed_case_notebook, usual_bases, usual_notebook,
}
import ../testing {
  choose_file, edit_glaze, lines, open_with, pick, recipe, save_elsewhere, stored_notebook,
  stored_text,
}

with test_tabs

// Typing a recipe

test "a half-filled row isn't saved, and Cancel forgets it" {
  tab = edit_glaze(open_with(named_mixed_case_notebook()), "A")
  tab.click("Add a material")
  expect tab.is_focused("Material 3")
  tab.type("Amount 3", "5")
  tab.click("Save")
  expect tab.is_visible("Name the material in row 3.")
  tab.type("Material 3", "Talc")
  tab.type("Amount 3", "")
  tab.click("Save")
  expect tab.is_visible("Enter an amount for Talc.")
  tab.click("Cancel")
  expect recipe(tab, "A") == ["Silica 60.00", "Clay 40.00"]
  tab.click("Edit glaze A")
  expect tab.count(css(".entry")) == 2
}

test "a material can be removed" {
  tab = edit_glaze(open_with(named_mixed_case_notebook()), "A")
  tab.click("Remove material 1")
  expect tab.is_focused("Remove material 1")
  tab.click("Save")
  expect recipe(tab, "A") == ["Clay 40.00"]
}

test "a double click on the × of any row takes that row alone" {
  set_time_limit(120s)
  var rows = List.filled_by(10, i => Ingredient { name: "M{i + 1}", amount: 1 })
  tab = open_with(Notebook(Bases { a: Base { ingredients: rows } }, 2))
  tab.resize(1280, 400)
  edit_glaze(tab, "A")
  removed = each(0..10)
  tab.double_click("Remove material {removed + 1}")
  tab.press_in("Glaze name", "enter")
  _ = rows.remove(removed)
  expect stored_notebook(tab).bases.a.ingredients == rows
}

test "an amount with three decimals isn't rounded or saved, and the dialog gives the limit" {
  tab = edit_glaze(open_with(named_mixed_case_notebook()), "A")
  tab.type("Amount 1", "0.125")
  tab.click("Save")
  expect recipe(tab, "A") == ["Silica 60.00", "Clay 40.00"]
  expect tab.has_text(css("dialog"), "at most two decimals")
}

test "a comma in an amount only groups thousands" {
  tab = edit_glaze(open_with(usual_notebook()), "A")
  tab.type("Amount 1", "1,5")
  tab.click("Save")
  expect tab.count(css("dialog")) == 1 and stored_notebook(tab) == usual_notebook()
  tab.type("Amount 1", "1,250")
  tab.click("Save")
  expect stored_notebook(tab).bases.a == base([("Silica", 1250), ("Clay", 40)])
}

test "no row can be added to thirty, until one is removed" {
  a = base(List.filled(29, ("Silica", 1)))
  tab = edit_glaze(open_with(Notebook(Bases { ..usual_bases, a }, 5)), "A")
  tab.click("Add a material")
  expect tab.count(css(".entry")) == 30 and tab.is_disabled("Add a material")
  tab.click("Remove material 1")
  expect not tab.is_disabled("Add a material")
}

// Leaving without saving

test "one Escape too many doesn't throw away a recipe" {
  tab = edit_glaze(open_with(named_mixed_case_notebook()), "A")
  tab.type("Material 1", "Whi")

  // The first closes the suggestions.
  for _ in 0..2 { tab.press("escape") }
  tab.click("Keep editing")
  expect tab.value("Material 1") == "Whi"
  tab.press("escape")
  tab.click("Discard")
  expect tab.count(css("dialog")) == 0 and recipe(tab, "A") == ["Silica 60.00", "Clay 40.00"]
}

test "Escape closes a glaze at once if nothing was changed" {
  tab = edit_glaze(open_with(named_mixed_case_notebook()), "A")
  tab.press("escape")
  expect tab.count(css("dialog")) == 0
}

test "Escape asks about an empty row, though saving it changes nothing" {
  tab = edit_glaze(open_with(usual_notebook()), "A")
  tab.click("Add a material")
  tab.press_in("Amount 3", "escape")
  expect tab.is_visible("Discard the changes to this glaze?")
  for control in ["Keep editing", "Save"] { tab.click(control) }
  expect tab.count(css("dialog")) == 0 and tab.is_disabled("Undo")
}

// A recipe that's locked

fn rename_glaze(tab: BrowserTab, corner: Corner, name: Str) {
  tab.click("Set up")
  tab.click("Rename glaze {corner.letter}")
  tab.type("Glaze name", name)
  tab.click("Save")
}

test "once there are results, a glaze can only be renamed" {
  tab = open_with(fired_notebook())
  tab.click("Set up")
  expect tab.is_disabled("Tiles in round 1")
  tab.click("Rename glaze A")
  expect tab.count(css(".entry")) == 0
  tab.type("Glaze name", "Liner")
  tab.click("Save")
  expect tab.is_visible("A Liner") and recipe(tab, "A") == ["Silica 60.00", "Clay 40.00"]
}

// Only a file that was edited by hand has such names, since the dialog tidies what's typed.
test "a locked glaze can be renamed even if a material's name is padded or blank" {
  rows: List<Ingredient> = [Ingredient { name: each(" Silica", "", " "), amount: 60 }]
  var notebook = named_mixed_case_notebook(tiles: 15)
  notebook.set_base(:a, Base { ingredients: rows })
  notebook.paint(notebook.tiles_of(0)[0], :surface(:satin))
  tab = open_tab("/")
  choose_file(tab, "edited.json", json.encode(notebook))
  rename_glaze(tab, :a, "Clear")
  expect tab.count(css("dialog")) == 0
  pick(tab, "Save to a file")
  expect json.decode<Notebook>(tab.downloads()[0].body).bases.a
    == Base { name: "Clear", ingredients: rows }
}

type Recipe = List<Ingredient> where 1 <= it.size <= 5

test "renaming a locked glaze changes its name and nothing else" (rows: Recipe, corner: Corner) {
  set_time_limit(120s)
  var notebook = named_mixed_case_notebook(tiles: 15)
  notebook.set_base(corner, Base { ingredients: rows })
  notebook.paint(notebook.tiles_of(0)[0], :surface(:satin))
  tab = open_with(notebook)
  rename_glaze(tab, corner, "Liner")
  expect tab.count(css("dialog")) == 0
  expect notebook.set_base(corner, Base { name: "Liner", ingredients: rows }) succeeds
  expect stored_notebook(tab) == notebook
}

// A recipe that would lock as it's saved

const lock_question = css(".lock-question")

fn type_silica(tab: BrowserTab) {
  edit_glaze(tab, "A")
  tab.type("Material 1", "Silica")
  tab.type("Amount 1", "60")
}

fn painted_first() -> Notebook {
  var notebook = Notebook(Bases {}, 5)
  notebook.paint(notebook.tiles_of(0)[0], :surface(:satin))
  notebook
}

test "a recipe that would lock at once is shown first, and no number of Enters accepts it" {
  tab = open_with(painted_first())
  type_silica(tab)
  for presses in 1..=6 {
    tab.press("enter")
    expect tab.count(lock_question) == presses % 2 and stored_notebook(tab) == painted_first()
  }

  expect tab.value("Material 1") == "Silica" and tab.value("Amount 1").to_float() == 60.0
  tab.type("Material 2", "Clay")
  tab.type("Amount 2", "40")
  tab.click("Save")
  expect tab.texts(css(".lock-question li")) == ["Silica 60.00", "Clay 40.00", "Total 100.00"]
  expect tab.has_text(lock_question, "can't be changed afterwards")
  tab.click("Save and lock")
  expect tab.count(css("dialog")) == 0 and tab.is_visible("Rename glaze A")
  expect recipe(tab, "A") == ["Silica 60.00", "Clay 40.00"]
}

test "Escape goes back from the question to what was typed" {
  tab = open_with(painted_first())
  type_silica(tab)
  tab.click("Save")
  tab.press("escape")
  expect tab.count(css("dialog")) == 1 and tab.value("Material 1") == "Silica"
  expect stored_notebook(tab) == painted_first()
}

test "saving asks nothing with nothing painted, or with only a name" {
  tab = open_with(Notebook(Bases {}, 5))
  type_silica(tab)
  tab.press("enter")
  expect tab.count(css("dialog")) == 0 and recipe(tab, "A") == ["Silica 60.00"]

  save_elsewhere(tab, painted_first())
  tab.click("Edit glaze B")
  tab.type("Glaze name", "Liner")
  tab.click("Save")
  expect tab.count(css("dialog")) == 0 and tab.is_visible("B Liner")
}

// Another tab locks the recipes

test "an edit is refused if another tab has painted a result meanwhile" {
  tab = edit_glaze(open_with(named_mixed_case_notebook()), "A")
  tab.type("Amount 1", "10")
  other = open_tab("/")
  other.click("Paint")
  other.press_in(css("#tile-1"), "enter")
  tab.click("Save")
  expect tab.is_visible("Results now rest on this recipe, so it can't be changed.")
  tab.click("Cancel")
  expect recipe(tab, "A") == ["Silica 60.00", "Clay 40.00"]
}

test "a tab that's in Set up can't change cups that another has weighed, heard of or not" {
  tab = open_with(named_mixed_case_notebook(tiles: 15))
  edit_glaze(tab, "A")
  tab.type("Amount 1", "10")
  var weighed = named_mixed_case_notebook(tiles: 15)
  weighed.set_weighed(true)
  save_elsewhere(tab, weighed, is_heard: each(true, false))
  tab.click("Save")
  expect tab.is_visible("Cups have now been weighed from this recipe, so it can't be changed.")
  expect stored_notebook(tab) == weighed
}

test "it asks too for a second round or a result that another tab has just added" {
  var zoomed = Notebook(Bases {}, 5)
  _ = zoomed.add_round(zoomed.tiles_of(0)[0], 2, 2)
  tab = open_with(Notebook(Bases {}, 5))
  type_silica(tab)
  theirs = each(painted_first(), zoomed)
  save_elsewhere(tab, theirs, is_heard: each(true, false))
  tab.click("Save")
  expect tab.count(lock_question) == 1 and stored_text(tab) == json.encode(theirs)
}

test "accepting doesn't change a recipe that another tab has locked since it asked" {
  tab = open_with(painted_first())
  type_silica(tab)
  tab.click("Save")
  save_elsewhere(tab, fired_notebook(), is_heard: each(true, false))
  tab.click("Save and lock")
  expect tab.is_visible("Results now rest on this recipe, so it can't be changed.")
  expect stored_notebook(tab) == fired_notebook()
}

test "a locked glaze can still be renamed after another tab renames one of its materials" {
  var notebook = fired_notebook()
  tab = open_with(notebook)
  for control in ["Set up", "Rename glaze A"] { tab.click(control) }
  notebook.rename_material("Clay", "Grolleg")
  save_elsewhere(tab, notebook, is_heard: each(true, false))
  if each(true, false) {
    tab.type("Glaze name", "Liner")
    tab.click("Save")
    expect tab.is_visible("A Liner") and recipe(tab, "A") == ["Silica 60.00", "Grolleg 40.00"]
  } else {
    tab.press("escape")
  }

  expect tab.count(css("dialog")) == 0
}

// Another tab saves the glaze

test "a recipe that's being typed outlasts whatever another tab saves" {
  var changed = named_mixed_case_notebook(tiles: 15)
  changed.set_base(:a, Base {})
  _ = changed.add_round(changed.tiles_of(0)[0], 2, 2)
  tab = open_with(changed)
  edit_glaze(tab, "A")
  tab.type("Material 1", "Talc")
  match each("add", "delete", "paint", "replace") {
    "add" => _ = changed.add_round(changed.tiles_of(0)[0], 2, 2)
    "delete" => changed.remove_last_round()
    "paint" => changed.paint(changed.tiles_of(0)[0], :surface(:dry))
    else => changed = named_mixed_case_notebook(tiles: 15)
  }

  save_elsewhere(tab, changed)
  expect tab.value("Material 1") == "Talc"
}

const replace_question = "Replace another tab's changes to glaze A?"

fn save_with_tin(name: Str) {
  other = edit_glaze(open_tab("/"), "A")
  other.click("Add a material")
  typed = [("Glaze name", name), ("Amount 1", "55"), ("Material 3", "Tin"), ("Amount 3", "5")]
  for (field, text) in typed { other.type(field, text) }
  other.click("Save")
}

const liner_with_tin = base([("Silica", 55), ("Clay", 40), ("Tin", 5)], name: "Liner")

test "saving only a name keeps the recipe that another tab has saved" {
  tab = edit_glaze(open_with(usual_notebook()), "A")
  tab.type("Glaze name", "Liner")
  save_with_tin("")
  tab.click("Save")
  expect tab.count(css("dialog")) == 0 and stored_notebook(tab).bases.a == liner_with_tin
}

test "saving only a name keeps another tab's rename of a material" {
  tab = edit_glaze(open_with(usual_notebook()), "C")
  tab.type("Glaze name", "Blue")
  other = open_tab("/")
  for control in ["Set up", "Rename a material"] { other.click(control) }
  other.type("Material", "Clay")
  other.type("New name", "Grolleg")
  other.click("Save")
  tab.click("Save")
  expect stored_notebook(tab).bases.c == base([("Grolleg", 199), ("Cobalt", 1)], name: "Blue")
  tab.click("Weigh")
  expect lines(tab, "1-5")
    == ["Silica 41.0 41.0", "Grolleg 43.9 84.9", "Whiting 15.0 99.9", "Cobalt 0.1 100.0"]
}

test "rows replace another tab's only after a question, and leave its name for the glaze" {
  tab = edit_glaze(open_with(usual_notebook()), "A")
  tab.type("Amount 1", "65")
  save_with_tin("Liner")
  tab.click("Save")
  expect tab.is_visible(replace_question)
  expect tab.is_visible("Its recipe is now Silica 55.00, Clay 40.00, Tin 5.00.")
  tab.click("Keep editing")
  expect stored_notebook(tab).bases.a == liner_with_tin and tab.value("Amount 1") == "65"

  for control in ["Save", "Replace"] { tab.click(control) }
  expect tab.count(css("dialog")) == 0
  expect stored_notebook(tab).bases.a == base([("Silica", 65), ("Clay", 40)], name: "Liner")
}

// Each part of the glaze opens as version 0.
type Version = Int where 0 <= it <= 2
data Versions { name: Version, rows: Version }

fn glaze(versions: Versions) -> Base {
  base(
    [("Silica", Amount.units(6000 + versions.rows)), ("Clay", 40)],
    name: "Glaze {versions.name}",
  )
}

fn with_glaze(versions: Versions) -> Notebook {
  Notebook(Bases { ..usual_bases, a: glaze(versions) }, 2)
}

test "whatever two tabs edit, neither's work is lost without a question" {
  set_time_limit(120s)
  mine = Versions { name: each(0, 1), rows: each(0, 1) }
  theirs = Versions { name: each(0, 1, 2), rows: each(0, 1, 2) }
  tab = edit_glaze(open_with(with_glaze(Versions { name: 0, rows: 0 })), "A")
  tab.type("Glaze name", glaze(mine).name)
  tab.type("Amount 1", "60.0{mine.rows}")
  save_elsewhere(tab, with_glaze(theirs), is_heard: each(true, false))
  tab.click("Save")

  if (mine.name, theirs.name) == (1, 2) or (mine.rows, theirs.rows) == (1, 2) {
    expect tab.is_visible(replace_question)
    tab.click("Keep editing")
    expect stored_notebook(tab) == with_glaze(theirs)
    expect tab.value("Glaze name") == glaze(mine).name
    expect tab.value("Amount 1") == "60.0{mine.rows}"
    for control in ["Save", "Replace"] { tab.click(control) }
  }

  name = if mine.name > 0 { mine.name } else { theirs.name }
  rows = if mine.rows > 0 { mine.rows } else { theirs.rows }
  expect tab.count(css("dialog")) == 0
  expect stored_notebook(tab) == with_glaze(Versions { name, rows })
}

test "an empty row and a trailing space are no edits" {
  tab = edit_glaze(open_with(usual_notebook()), "A")
  tab.type("Glaze name", " ")
  tab.click("Add a material")
  save_with_tin("Liner")
  tab.click("Save")
  expect tab.count(css("dialog")) == 0 and stored_notebook(tab).bases.a == liner_with_tin
}

test "Escape asks nothing if only another tab has edited the glaze" {
  tab = edit_glaze(open_with(usual_notebook()), "A")
  save_with_tin("Liner")
  tab.press("escape")
  expect tab.count(css("dialog")) == 0
}

test "no number of Enters replaces, and nor does a yes once the other tab has saved again" {
  tab = edit_glaze(open_with(usual_notebook()), "A")
  tab.type("Glaze name", "Clear")
  save_with_tin("Liner")
  for presses in 1..=3 {
    tab.press("enter")
    expect tab.is_visible("Its name is now “Liner”.") == (presses % 2 == 1)
  }

  theirs = with_glaze(Versions { name: 1, rows: 1 })
  save_elsewhere(tab, theirs, is_heard: each(true, false))
  tab.click("Replace")
  expect stored_notebook(tab) == theirs and tab.value("Glaze name") == "Clear"
}

test "rows that another tab has changed and locked are refused, and nothing is asked" {
  tab = edit_glaze(open_with(usual_notebook()), "A")
  tab.type("Amount 1", "65")
  var theirs = with_glaze(Versions { name: 1, rows: 1 })
  theirs.set_weighed(true)
  save_elsewhere(tab, theirs, is_heard: each(true, false))
  tab.click("Save")
  expect tab.is_visible("Cups have now been weighed from this recipe, so it can't be changed.")
  expect not tab.is_visible(replace_question) and stored_notebook(tab) == theirs
}

test "a name that another tab saves during the question of locking is kept, or asked about" {
  var notebook = Notebook(Bases {}, 2)
  notebook.paint(notebook.tiles_of(0)[0], :surface(:satin))
  tab = edit_glaze(open_with(notebook), "A")
  name = each("", "Clear")
  for (field, text) in [("Glaze name", name), ("Material 1", "Tin"), ("Amount 1", "5")] {
    tab.type(field, text)
  }

  tab.click("Save")
  notebook.set_base(:a, Base { name: "Liner" })
  save_elsewhere(tab, notebook, is_heard: false)
  tab.click("Save and lock")
  if name != "" { tab.click("Replace") }
  expect stored_notebook(tab).bases.a
    == base([("Tin", 5)], name: if name == "" { "Liner" } else { name })
}

test "the question fits a phone, even with a long name" {
  tab = edit_glaze(open_with(usual_notebook()), "A")
  tab.resize(360, 740)
  tab.type("Amount 1", "65")
  theirs = Notebook(Bases { a: base([("W".repeat(300), 1)]) }, 2)
  save_elsewhere(tab, theirs)
  tab.click("Save")
  expect tab.is_visible(replace_question)
  expect not tab.overflows_horizontally(css("dialog", showing: replace_question))
}

test "one question covers a clash in both the name and the rows" {
  tab = edit_glaze(open_with(usual_notebook()), "A")
  tab.type("Glaze name", "Clear")
  tab.type("Amount 1", "65")
  other = edit_glaze(open_tab("/"), "A")
  other.type("Glaze name", "Liner")
  for control in ["Remove material 2", "Remove material 1", "Save"] { other.click(control) }
  tab.click("Save")
  expect tab.is_visible("Its name is now “Liner”. Its recipe is now empty.")
  tab.click("Replace")
  expect tab.count(css("dialog")) == 0
  expect stored_notebook(tab).bases.a == base([("Silica", 65), ("Clay", 40)], name: "Clear")
}
