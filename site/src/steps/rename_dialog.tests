import test_tabs { BrowserTab, css, open_tab, role }
import ../rules/bases { Bases }
import ../rules/notebook { Notebook }
import ../rules/samples { base, named_mixed_case_notebook, usual_bases, usual_notebook }
import ../testing {
  choose_file, lines, open_with, pick, recipe, save_elsewhere, stored_notebook, weighed_box,
}

with test_tabs

const offered = css("dialog option")
const problem = css("dialog [role=alert]")

fn begin_rename(tab: BrowserTab, material: Str, name: Str) {
  for control in ["Set up", "Rename a material"] { tab.click(control) }
  tab.type("Material", material)
  tab.type("New name", name)
}

fn rename_material(tab: BrowserTab, material: Str, name: Str) {
  begin_rename(tab, material, name)
  tab.click("Save")
}

test "a painted notebook's material is renamed in its glazes and on a bucket" {
  tab = open_tab("/")
  rename_material(tab, "Kaolin", "EPK kaolin")
  expect recipe(tab, "A")[3] == "EPK kaolin 20.00" and recipe(tab, "B")[2] == "EPK kaolin 20.00"
  expect recipe(tab, "C")[4] == "EPK kaolin 10.00"
  expect tab.texts(css(".base h2")) == ["A Honey gloss", "B Oatmeal matte", "C Copper teal"]
  tab.click("Paint")
  expect tab.is_visible("45 of 45 tiles recorded")
  tab.click("Choose")
  expect tab.texts(css(".margin"))[0] == "1-25 25% from any failure"
  tab.click("Mix a bucket of this")
  expect lines(tab, "1-25")[3].starts_with("EPK kaolin 796 ")
}

test "weighed cups keep their weights and their tick, on every kind of sheet" {
  tab = open_with(usual_notebook())
  for control in ["Weigh", weighed_box] { tab.click(control) }
  begin_rename(tab, "Cobalt", "Cobalt carbonate")
  expect tab.texts(offered) == ["Silica", "Clay", "Whiting", "Cobalt"]
  for control in ["Save", "Weigh"] { tab.click(control) }
  expect lines(tab, "1-5")
    == ["Silica 41.0 41.0", "Clay 43.9 84.9", "Whiting 15.0 99.9", "Cobalt carbonate 0.1 100.0"]
  expect tab.texts(css(".totals li"))[3] == "Cobalt carbonate 3.5 g"
  expect tab.is_checked(weighed_box)

  tab.click("Table")
  expect tab.texts(css("thead th")) == ["Tile", "Silica", "Clay", "Whiting", "Cobalt carbonate"]
  tab.click("Undo")
  expect tab.texts(css("thead th"))[4] == "Cobalt" and tab.is_checked(weighed_box)

  for control in ["Redo", "From corner batches"] { tab.click(control) }
  expect lines(tab, "1-Right") == ["Clay 796.0 796.0", "Cobalt carbonate 4.0 800.0"]
  expect tab.texts(css(".totals li"))[3] == "Cobalt carbonate 4.0 g"
}

test "every spelling is offered as one and renamed, and one Undo brings each back" {
  a = base([("Ball clay", 30), ("Silica", 60), ("ball clay", 10)])
  before = Notebook(Bases { ..usual_bases, a, c: base([("BALLCLAY", 199), ("Cobalt", 1)]) }, 5)
  tab = open_with(before)
  begin_rename(tab, "Ball clay", "OM4")
  expect tab.texts(offered) == ["Ball clay", "Silica", "Whiting", "Cobalt"]
  tab.press("enter")
  expect recipe(tab, "A") == ["OM4 30.00", "Silica 60.00", "OM4 10.00"]
  expect recipe(tab, "C") == ["OM4 199.00", "Cobalt 1.00"]
  tab.click("Weigh")
  expect lines(tab, "1-1") == ["OM4 40.0 40.0", "Silica 60.0 100.0"]
  for control in ["Undo", "Set up"] { tab.click(control) }
  expect recipe(tab, "A") == ["Ball clay 30.00", "Silica 60.00", "ball clay 10.00"]
  expect recipe(tab, "C") == ["BALLCLAY 199.00", "Cobalt 1.00"]
  expect stored_notebook(tab) == before and tab.is_disabled("Undo")
}

fn expect_renamed(tab: BrowserTab) {
  tab.click("Weigh")
  for (round, label) in [("Round 1", "1-8"), ("Round 2", "2-13")] {
    tab.click(round)
    expect lines(tab, label)
      == ["Silica 34.0 34.0", "Clay 35.9 69.9", "Calcium carbonate 30.0 99.9", "Cobalt 0.1 100.0"]
  }
}

test "a trimmed name reaches every round, and outlasts a reload and a file" {
  var notebook = usual_notebook()
  _ = notebook.add_round(notebook.tiles_of(0)[7], 2, 6)
  tab = open_with(notebook)
  rename_material(tab, "Whiting", "  Calcium carbonate ")
  expect stored_notebook(tab).bases.b.ingredients[1].name == "Calcium carbonate"
  expect_renamed(tab)
  tab.reload()
  expect_renamed(tab)

  pick(tab, "Save to a file")
  other = open_tab("/", browser: "laptop")
  choose_file(other, "saved.json", tab.downloads()[0].body)
  expect_renamed(other)
}

test "a change of case is a rename, and one that changes nothing is no step of Undo" {
  tab = open_with(usual_notebook())
  for material in ["Silica", "SILICA"] {
    rename_material(tab, material, "SILICA")
    expect tab.count(css("dialog")) == 0
    expect recipe(tab, "A")[0] == "SILICA 60.00" and recipe(tab, "B")[0] == "SILICA 1.00"
  }

  tab.click("Weigh")
  expect lines(tab, "1-1")[0] == "SILICA 60.0 60.0"
  tab.click("Undo")
  expect lines(tab, "1-1")[0] == "Silica 60.0 60.0" and tab.is_disabled("Undo")
}

test "the name that the sheets already use still tidies the other spellings" {
  tab = open_with(named_mixed_case_notebook(tiles: 15))
  rename_material(tab, "Clay", "Clay")
  expect recipe(tab, "C")[0] == "Clay 199.00" and not tab.is_disabled("Undo")
}

test "a blank name is explained, and neither it nor Cancel changes anything" {
  tab = open_with(usual_notebook())
  for blank in ["", "   "] {
    rename_material(tab, "Silica", blank)
    expect tab.texts(problem) == ["Enter a name for the material."]
    tab.click("Cancel")
  }

  begin_rename(tab, "Silica", "Flint")
  tab.click("Cancel")
  expect tab.count(css("dialog")) == 0
  expect stored_notebook(tab) == usual_notebook() and tab.is_disabled("Undo")
}

test "there's nothing to rename until a glaze has a recipe, which a rename doesn't lock" {
  tab = open_with(Notebook(Bases {}, 5))
  tab.click("Set up")
  expect tab.is_disabled("Rename a material")
  expect tab.is_visible("No glaze has a recipe yet, so there's nothing to rename.")
  tab.click("Edit glaze A")
  typed = [("Material 1", "Silica"), ("Amount 1", "60"), ("Material 2", "Clay"), ("Amount 2", "40")]
  for (field, text) in typed { tab.type(field, text) }
  tab.click("Save")
  rename_material(tab, "Clay", "Grolleg")
  expect recipe(tab, "A") == ["Silica 60.00", "Grolleg 40.00"]
  tab.click("Edit glaze A")
  tab.type("Amount 2", "45")
  tab.click("Save")
  expect recipe(tab, "A") == ["Silica 60.00", "Grolleg 45.00"]
}

fn weighed() -> Notebook {
  var notebook = usual_notebook()
  notebook.set_weighed(true)
  notebook
}

test "another material's name is explained and refused once the recipes are locked" {
  tab = open_with(weighed())
  rename_material(tab, "Cobalt", each("Clay", " c LAY"))
  expect tab.texts(problem) == [explain(:taken)]
  expect stored_notebook(tab) == weighed() and tab.is_disabled("Undo")
  tab.type("New name", "Cobalt oxide")
  tab.click("Save")
  expect recipe(tab, "C") == ["Clay 199.00", "Cobalt oxide 1.00"]
}

test "before that, it asks whether to join the two, and no number of Enters agrees" {
  tab = open_with(usual_notebook())
  begin_rename(tab, "Whiting", "silica")
  for presses in 1..=4 {
    tab.press("enter")
    expect tab.is_visible("Join Whiting with silica?") == (presses % 2 == 1)
    expect stored_notebook(tab) == usual_notebook()
  }

  for control in ["Save", "Join"] { tab.click(control) }
  expect tab.count(css("dialog")) == 0 and recipe(tab, "B") == ["Silica 1.00", "silica 3.00"]
  tab.click("Weigh")
  expect lines(tab, "1-16") == ["Silica 100.0 100.0"]
  tab.click("Undo")
  expect stored_notebook(tab) == usual_notebook()
}

test "nothing is joined if another tab locks the recipes, before the question or during it" {
  is_heard = each(true, false)
  tab = open_with(usual_notebook())
  begin_rename(tab, "Cobalt", "Clay")
  if each(true, false) {
    save_elsewhere(tab, weighed(), is_heard: is_heard)
    tab.click("Save")
    expect tab.texts(problem) == [explain(:taken)]
  } else {
    tab.click("Save")
    save_elsewhere(tab, weighed(), is_heard: is_heard)
    tab.click("Join")
  }

  expect stored_notebook(tab) == weighed()
}

test "a rename follows its own material when another tab changes the list" {
  tab = open_with(usual_notebook())
  begin_rename(tab, "Clay", "Grolleg")
  var changed = Notebook(Bases { ..usual_bases, a: base([("Talc", 1), ("Silica", 1)]) }, 5)
  changed.paint(changed.tiles_of(0)[0], :surface(:dry))
  save_elsewhere(tab, changed, is_heard: each(true, false))
  tab.click("Save")
  expect recipe(tab, "A") == ["Talc 1.00", "Silica 1.00"]
  expect recipe(tab, "C") == ["Grolleg 199.00", "Cobalt 1.00"]
  expect stored_notebook(tab).rounds == changed.rounds
}

test "of two tabs that rename one material at once, the second is told that it's gone" {
  (tab, other) = (open_with(usual_notebook()), open_tab("/"))
  begin_rename(tab, "Clay", "Grolleg")
  rename_material(other, "Clay", "OM4")
  tab.click("Save")
  expect tab.texts(problem) == [explain(:missing)]
  expect stored_notebook(tab).bases.material_names() == ["Silica", "OM4", "Whiting", "Cobalt"]
}

test "Escape asks before it drops a typed name, and changes nothing" {
  tab = open_with(usual_notebook())
  begin_rename(tab, "Silica", "Flint")
  tab.press("escape")
  tab.click("Keep editing")
  expect tab.value("New name") == "Flint"
  tab.press("escape")
  tab.click("Discard")
  expect tab.count(css("dialog")) == 0 and stored_notebook(tab) == usual_notebook()
}

// Only a file that was edited by hand has such a name.
test "a material with no name can be given one" {
  tab = open_with(Notebook(Bases { ..usual_bases, a: base([(" ", 60), ("Clay", 40)]) }, 5))
  for control in ["Set up", "Rename a material"] { tab.click(control) }
  tab.type("New name", "Talc")
  tab.click("Save")
  expect recipe(tab, "A") == ["Talc 60.00", "Clay 40.00"]
}

const spellings = ["Ball clay", "ball clay", "BALLCLAY", " Ball  Clay", "Ball-clay", "Tin", "TIN"]
type Spelling = Int where 0 <= it < 7
type Rows = List<Spelling> where it.size <= 4

// The first four spellings are one material.
fn spelled(rows: (Rows, Rows, Rows), clay: Str? = none) -> Notebook {
  glazes = [copy rows.0 + [0], copy rows.1, copy rows.2].map(glaze => {
    base(glaze.map(it => (if it < 4 { clay else spellings[it] } else { spellings[it] }, 1)))
  })

  Notebook(Bases { a: glazes[0], b: glazes[1], c: glazes[2] }, 2)
}

test "whatever the rows, only the material's change, and one Undo restores them" (
  rows: (Rows, Rows, Rows),
) {
  set_time_limit(120s)
  tab = open_with(spelled(rows))
  first = rows.0.first_where(it => it < 4) else 0
  rename_material(tab, spellings[first].words().list().join(" "), "OM4")
  expect stored_notebook(tab) == spelled(rows, clay: "OM4")
  tab.click("Undo")
  expect stored_notebook(tab) == spelled(rows) and tab.is_disabled("Undo")
}

test "the dialog is in the middle of the screen, even on a phone with a long name" {
  tab = open_with(Notebook(Bases { a: base([("W".repeat(300), 1)]) }, 5))
  for control in ["Set up", "Rename a material"] { tab.click(control) }
  for width in [360, 1280] {
    tab.resize(width, 800)
    box = tab.bounding_box(css("dialog"))
    expect box.x > 0.0 and (box.x + box.width / 2.0 - F64(width) / 2.0).abs() < 10.0
    expect not tab.overflows_horizontally(css("dialog"))
  }
}
