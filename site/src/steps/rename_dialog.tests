import json
import test_tabs { BrowserTab, css, open_tab }
import ../rules/bases { Bases }
import ../rules/notebook { Notebook }
import ../testing { base, blank_notebook, choose_file, lines, open_with, pick, stored_notebook }

with test_tabs

const simple = Bases {
  a: base("Clear", [("Silica", 60), ("Clay", 40)]),
  b: base("White", [("Silica", 1), ("Whiting", 3)]),
  c: base("Blue", [("Clay", 199), ("Cobalt", 1)]),
}

const offered = css("dialog option")
const problem = css("dialog [role=alert]")

fn open_simple() -> BrowserTab { open_with(Notebook(simple, 5)) }

fn begin_rename(tab: BrowserTab, material: Str, name: Str) {
  for control in ["Set up", "Rename a material"] { tab.click(control) }
  tab.type("Material", material)
  tab.type("New name", name)
}

fn rename(tab: BrowserTab, material: Str, name: Str) {
  begin_rename(tab, material, name)
  tab.click("Save")
}

fn recipe(tab: BrowserTab, corner: Str) -> List<Text> {
  tab.texts(css(".base[data-corner={corner}] li"))
}

test "a painted notebook's material is renamed in its glazes and on a bucket" {
  tab = open_tab("/")
  rename(tab, "Kaolin", "EPK kaolin")
  expect recipe(tab, "a")[3] == "EPK kaolin 20.00" and recipe(tab, "b")[2] == "EPK kaolin 20.00"
  expect recipe(tab, "c")[4] == "EPK kaolin 10.00"
  expect tab.texts(css(".base h2")) == ["A Honey gloss", "B Oatmeal matte", "C Copper teal"]
  tab.click("Paint")
  expect tab.is_visible("45 of 45 tiles recorded")
  tab.click("Choose")
  expect tab.texts(css(".margin"))[0] == "1-25 25% from any failure"
  tab.click("Mix a bucket of this")
  expect lines(tab, "1-25")[3].starts_with("EPK kaolin 796 ")
}

test "weighed cups keep their weights and their tick, on every kind of sheet" {
  tab = open_simple()
  for control in ["Weigh", "These cups are weighed"] { tab.click(control) }
  begin_rename(tab, "Cobalt", "Cobalt carbonate")
  expect tab.texts(offered) == ["Silica", "Clay", "Whiting", "Cobalt"]
  for control in ["Save", "Weigh"] { tab.click(control) }
  expect lines(tab, "1-5")
    == ["Silica 41.0 41.0", "Clay 43.9 84.9", "Whiting 15.0 99.9", "Cobalt carbonate 0.1 100.0"]
  expect tab.texts(css(".totals li"))[3] == "Cobalt carbonate 3.5 g"
  expect tab.is_checked("These cups are weighed")

  tab.click("Table")
  expect tab.texts(css("thead th")) == ["Tile", "Silica", "Clay", "Whiting", "Cobalt carbonate"]
  tab.click("Undo")
  expect tab.texts(css("thead th"))[4] == "Cobalt" and tab.is_checked("These cups are weighed")

  for control in ["Redo", "From corner batches"] { tab.click(control) }
  expect lines(tab, "1-Right") == ["Clay 796.0 796.0", "Cobalt carbonate 4.0 800.0"]
  expect tab.texts(css(".totals li"))[3] == "Cobalt carbonate 4.0 g"
}

test "every spelling is offered as one and renamed, and one Undo brings each back" {
  a = base("", [("Ball clay", 30), ("Silica", 60), ("ball clay", 10)])
  before = Notebook(Bases { ..simple, a, c: base("", [("BALLCLAY", 199), ("Cobalt", 1)]) }, 5)
  tab = open_with(before)
  begin_rename(tab, "Ball clay", "OM4")
  expect tab.texts(offered) == ["Ball clay", "Silica", "Whiting", "Cobalt"]
  tab.press("enter")
  expect recipe(tab, "a") == ["OM4 30.00", "Silica 60.00", "OM4 10.00"]
  expect recipe(tab, "c") == ["OM4 199.00", "Cobalt 1.00"]
  tab.click("Weigh")
  expect lines(tab, "1-1") == ["OM4 40.0 40.0", "Silica 60.0 100.0"]
  for control in ["Undo", "Set up"] { tab.click(control) }
  expect recipe(tab, "a") == ["Ball clay 30.00", "Silica 60.00", "ball clay 10.00"]
  expect recipe(tab, "c") == ["BALLCLAY 199.00", "Cobalt 1.00"]
  expect stored_notebook(tab) == before and tab.is_disabled("Undo")
}

fn expect_renamed(tab: BrowserTab) {
  tab.click("Weigh")
  for (round, label) in [("Round 1", "1-8"), ("Round 2", "2-13")] {
    tab.click(round)
    expect lines(tab, label)
      == ["Silica 34.0 34.0", "Clay 35.9 69.9", "Calcium carbonate 30.0 99.9", "Cobalt 0.1 100.0"]
  }
}

test "a trimmed name reaches every round, and outlasts a reload and a file" {
  var notebook = Notebook(simple, 5)
  _ = notebook.add_round(notebook.tiles_of(0)[7], 2, 6)
  tab = open_with(notebook)
  rename(tab, "Whiting", "  Calcium carbonate ")
  expect stored_notebook(tab).bases.b.ingredients[1].name == "Calcium carbonate"
  expect_renamed(tab)
  tab.reload()
  expect_renamed(tab)

  pick(tab, "Save to a file")
  other = open_tab("/", browser: "laptop")
  choose_file(other, "saved.json", tab.downloads()[0].body)
  expect_renamed(other)
}

test "a change of case is a rename, and one that changes nothing is no step of Undo" {
  tab = open_simple()
  for material in ["Silica", "SILICA"] {
    rename(tab, material, "SILICA")
    expect tab.count(css("dialog")) == 0
    expect recipe(tab, "a")[0] == "SILICA 60.00" and recipe(tab, "b")[0] == "SILICA 1.00"
  }

  tab.click("Weigh")
  expect lines(tab, "1-1")[0] == "SILICA 60.0 60.0"
  tab.click("Undo")
  expect lines(tab, "1-1")[0] == "Silica 60.0 60.0" and tab.is_disabled("Undo")
}

test "the name that the sheets already use still tidies the other spellings" {
  tab = open_with(blank_notebook())
  rename(tab, "Clay", "Clay")
  expect recipe(tab, "c")[0] == "Clay 199.00" and not tab.is_disabled("Undo")
}

test "a blank name is explained, and neither it nor Cancel changes anything" {
  tab = open_simple()
  for blank in ["", "   "] {
    rename(tab, "Silica", blank)
    expect tab.texts(problem) == ["Enter a name for the material."]
    tab.click("Cancel")
  }

  begin_rename(tab, "Silica", "Flint")
  tab.click("Cancel")
  expect tab.count(css("dialog")) == 0
  expect stored_notebook(tab) == Notebook(simple, 5) and tab.is_disabled("Undo")
}

test "there's nothing to rename until a glaze has a recipe, which a rename doesn't lock" {
  tab = open_with(Notebook(Bases {}, 5))
  tab.click("Set up")
  expect tab.is_disabled("Rename a material")
  expect tab.is_visible("No glaze has a recipe yet, so there's nothing to rename.")
  tab.click("Edit glaze A")
  typed = [("Material 1", "Silica"), ("Amount 1", "60"), ("Material 2", "Clay"), ("Amount 2", "40")]
  for (field, text) in typed { tab.type(field, text) }
  tab.click("Save")
  rename(tab, "Clay", "Grolleg")
  expect recipe(tab, "a") == ["Silica 60.00", "Grolleg 40.00"]
  tab.click("Edit glaze A")
  tab.type("Amount 2", "45")
  tab.click("Save")
  expect recipe(tab, "a") == ["Silica 60.00", "Grolleg 45.00"]
}
