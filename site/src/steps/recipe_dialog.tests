import test_tabs { css, open_tab }
import ../rules/bases { Amount, Bases }
import ../rules/samples { base, usual_bases, usual_notebook }
import ../testing { edit_glaze, lines, open_with, pick, save_elsewhere, stored_notebook }

with test_tabs

const question = "Replace another tab's changes to glaze A?"

fn save_with_tin(name: Str) {
  other = edit_glaze(open_tab("/"), "A")
  other.click("Add a material")
  typed = [("Glaze name", name), ("Amount 1", "55"), ("Material 3", "Tin"), ("Amount 3", "5")]
  for (field, text) in typed { other.type(field, text) }
  other.click("Save")
}

const liner_with_tin = base([("Silica", 55), ("Clay", 40), ("Tin", 5)], name: "Liner")

test "saving only a name keeps the recipe that another tab has saved" {
  tab = edit_glaze(open_with(usual_notebook()), "A")
  tab.type("Glaze name", "Liner")
  save_with_tin("")
  tab.click("Save")
  expect tab.count(css("dialog")) == 0 and stored_notebook(tab).bases.a == liner_with_tin
}

test "saving only a name keeps another tab's rename of a material" {
  tab = edit_glaze(open_with(usual_notebook()), "C")
  tab.type("Glaze name", "Blue")
  other = open_tab("/")
  for control in ["Set up", "Rename a material"] { other.click(control) }
  other.type("Material", "Clay")
  other.type("New name", "Grolleg")
  other.click("Save")
  tab.click("Save")
  expect stored_notebook(tab).bases.c == base([("Grolleg", 199), ("Cobalt", 1)], name: "Blue")
  tab.click("Weigh")
  expect lines(tab, "1-5")
    == ["Silica 41.0 41.0", "Grolleg 43.9 84.9", "Whiting 15.0 99.9", "Cobalt 0.1 100.0"]
}

test "rows replace another tab's only after a question, and leave its name for the glaze" {
  tab = edit_glaze(open_with(usual_notebook()), "A")
  tab.type("Amount 1", "65")
  save_with_tin("Liner")
  tab.click("Save")
  expect tab.is_visible(question)
  expect tab.is_visible("Its recipe is now Silica 55.00, Clay 40.00, Tin 5.00.")
  tab.click("Keep editing")
  expect stored_notebook(tab).bases.a == liner_with_tin and tab.value("Amount 1") == "65"

  for control in ["Save", "Replace"] { tab.click(control) }
  expect tab.count(css("dialog")) == 0
  expect stored_notebook(tab).bases.a == base([("Silica", 65), ("Clay", 40)], name: "Liner")
}

// Each part of the glaze opens as version 0.
type Version = Int where 0 <= it <= 2
data Versions { name: Version, rows: Version }

fn glaze(versions: Versions) -> Base {
  base(
    [("Silica", Amount.units(6000 + versions.rows)), ("Clay", 40)],
    name: "Glaze {versions.name}",
  )
}

fn with_glaze(versions: Versions) -> Notebook {
  Notebook(Bases { ..usual_bases, a: glaze(versions) }, 2)
}

test "whatever two tabs edit, neither's work is lost without a question" {
  set_time_limit(120s)
  mine = Versions { name: each(0, 1), rows: each(0, 1) }
  theirs = Versions { name: each(0, 1, 2), rows: each(0, 1, 2) }
  tab = edit_glaze(open_with(with_glaze(Versions { name: 0, rows: 0 })), "A")
  tab.type("Glaze name", glaze(mine).name)
  tab.type("Amount 1", "60.0{mine.rows}")
  save_elsewhere(tab, with_glaze(theirs), is_heard: each(true, false))
  tab.click("Save")

  if (mine.name, theirs.name) == (1, 2) or (mine.rows, theirs.rows) == (1, 2) {
    expect tab.is_visible(question)
    tab.click("Keep editing")
    expect stored_notebook(tab) == with_glaze(theirs)
    expect tab.value("Glaze name") == glaze(mine).name
    expect tab.value("Amount 1") == "60.0{mine.rows}"
    for control in ["Save", "Replace"] { tab.click(control) }
  }

  name = if mine.name > 0 { mine.name } else { theirs.name }
  rows = if mine.rows > 0 { mine.rows } else { theirs.rows }
  expect tab.count(css("dialog")) == 0
  expect stored_notebook(tab) == with_glaze(Versions { name, rows })
}

test "a new notebook with these glazes has them as another tab last saved them" {
  tab = open_with(usual_notebook())
  theirs = with_glaze(Versions { name: 1, rows: 1 })
  save_elsewhere(tab, theirs, is_heard: false)
  pick(tab, "New, with these glazes")
  tab.click("Replace")
  expect stored_notebook(tab).bases == theirs.bases
}

test "an empty row and a trailing space are no edits" {
  tab = edit_glaze(open_with(usual_notebook()), "A")
  tab.type("Glaze name", " ")
  tab.click("Add a material")
  save_with_tin("Liner")
  tab.click("Save")
  expect tab.count(css("dialog")) == 0 and stored_notebook(tab).bases.a == liner_with_tin
}

test "Escape asks nothing if only another tab has edited the glaze" {
  tab = edit_glaze(open_with(usual_notebook()), "A")
  save_with_tin("Liner")
  tab.press("escape")
  expect tab.count(css("dialog")) == 0
}

test "no number of Enters replaces, and nor does a yes once the other tab has saved again" {
  tab = edit_glaze(open_with(usual_notebook()), "A")
  tab.type("Glaze name", "Clear")
  save_with_tin("Liner")
  for presses in 1..=3 {
    tab.press("enter")
    expect tab.is_visible("Its name is now “Liner”.") == (presses % 2 == 1)
  }

  theirs = with_glaze(Versions { name: 1, rows: 1 })
  save_elsewhere(tab, theirs, is_heard: each(true, false))
  tab.click("Replace")
  expect stored_notebook(tab) == theirs and tab.value("Glaze name") == "Clear"
}

test "rows that another tab has changed and locked are refused, and nothing is asked" {
  tab = edit_glaze(open_with(usual_notebook()), "A")
  tab.type("Amount 1", "65")
  var theirs = with_glaze(Versions { name: 1, rows: 1 })
  theirs.set_weighed(true)
  save_elsewhere(tab, theirs, is_heard: each(true, false))
  tab.click("Save")
  expect tab.is_visible("Cups have now been weighed from this recipe, so it can't be changed.")
  expect not tab.is_visible(question) and stored_notebook(tab) == theirs
}

test "a name that another tab saves during the question of locking is kept, or asked about" {
  var notebook = Notebook(Bases {}, 2)
  notebook.paint(notebook.tiles_of(0)[0], :surface(:satin))
  tab = edit_glaze(open_with(notebook), "A")
  name = each("", "Clear")
  for (field, text) in [("Glaze name", name), ("Material 1", "Tin"), ("Amount 1", "5")] {
    tab.type(field, text)
  }

  tab.click("Save")
  notebook.set_base(:a, Base { name: "Liner" })
  save_elsewhere(tab, notebook, is_heard: false)
  tab.click("Save and lock")
  if name != "" { tab.click("Replace") }
  expect stored_notebook(tab).bases.a
    == base([("Tin", 5)], name: if name == "" { "Liner" } else { name })
}

test "the question fits a phone, even with a long name" {
  tab = edit_glaze(open_with(usual_notebook()), "A")
  tab.resize(360, 740)
  tab.type("Amount 1", "65")
  theirs = Notebook(Bases { a: base([("W".repeat(300), 1)]) }, 2)
  save_elsewhere(tab, theirs)
  tab.click("Save")
  expect tab.is_visible(question)
  expect not tab.overflows_horizontally(css("dialog", showing: question))
}

test "Escape asks about an empty row, though saving it changes nothing" {
  tab = edit_glaze(open_with(usual_notebook()), "A")
  tab.click("Add a material")
  tab.press_in("Amount 3", "escape")
  expect tab.is_visible("Discard the changes to this glaze?")
  for control in ["Keep editing", "Save"] { tab.click(control) }
  expect tab.count(css("dialog")) == 0 and tab.is_disabled("Undo")
}

test "one question covers a clash in both the name and the rows" {
  tab = edit_glaze(open_with(usual_notebook()), "A")
  tab.type("Glaze name", "Clear")
  tab.type("Amount 1", "65")
  other = edit_glaze(open_tab("/"), "A")
  other.type("Glaze name", "Liner")
  for control in ["Remove material 2", "Remove material 1", "Save"] { other.click(control) }
  tab.click("Save")
  expect tab.is_visible("Its name is now “Liner”. Its recipe is now empty.")
  tab.click("Replace")
  expect tab.count(css("dialog")) == 0
  expect stored_notebook(tab).bases.a == base([("Silica", 65), ("Clay", 40)], name: "Clear")
}

test "a comma in an amount only groups thousands" {
  tab = edit_glaze(open_with(usual_notebook()), "A")
  tab.type("Amount 1", "1,5")
  tab.click("Save")
  expect tab.count(css("dialog")) == 1 and stored_notebook(tab) == usual_notebook()
  tab.type("Amount 1", "1,250")
  tab.click("Save")
  expect stored_notebook(tab).bases.a == base([("Silica", 1250), ("Clay", 40)])
}

test "no row can be added to thirty, until one is removed" {
  a = base(List.filled(29, ("Silica", 1)))
  tab = edit_glaze(open_with(Notebook(Bases { ..usual_bases, a }, 5)), "A")
  tab.click("Add a material")
  expect tab.count(css(".entry")) == 30 and tab.is_disabled("Add a material")
  tab.click("Remove material 1")
  expect not tab.is_disabled("Add a material")
}
