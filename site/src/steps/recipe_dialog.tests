import test_tabs { BrowserTab, css, open_tab }
import ../testing { base, lines, open_with, stored_notebook, usual_notebook }

with test_tabs

const question = "Replace another tab's changes to glaze A?"

fn edit_glaze(tab: BrowserTab, letter: Str) -> BrowserTab {
  for control in ["Set up", "Edit glaze {letter}"] { tab.click(control) }
  tab
}

fn save_with_tin(name: Str) {
  other = edit_glaze(open_tab("/"), "A")
  other.click("Add a material")
  typed = [("Glaze name", name), ("Amount 1", "55"), ("Material 3", "Tin"), ("Amount 3", "5")]
  for (field, text) in typed { other.type(field, text) }
  other.click("Save")
}

const liner_with_tin = base("Liner", [("Silica", 55), ("Clay", 40), ("Tin", 5)])

test "saving only a name keeps the recipe that another tab has saved" {
  tab = edit_glaze(open_with(usual_notebook()), "A")
  tab.type("Glaze name", "Liner")
  save_with_tin("")
  tab.click("Save")
  expect tab.count(css("dialog")) == 0 and stored_notebook(tab).bases.a == liner_with_tin
}

test "saving only a name keeps another tab's rename of a material" {
  tab = edit_glaze(open_with(usual_notebook()), "C")
  tab.type("Glaze name", "Blue")
  other = open_tab("/")
  for control in ["Set up", "Rename a material"] { other.click(control) }
  other.type("Material", "Clay")
  other.type("New name", "Grolleg")
  other.click("Save")
  tab.click("Save")
  expect stored_notebook(tab).bases.c == base("Blue", [("Grolleg", 199), ("Cobalt", 1)])
  tab.click("Weigh")
  expect lines(tab, "1-5")
    == ["Silica 41.0 41.0", "Grolleg 43.9 84.9", "Whiting 15.0 99.9", "Cobalt 0.1 100.0"]
}

test "rows replace another tab's only after a question, and leave its name for the glaze" {
  tab = edit_glaze(open_with(usual_notebook()), "A")
  tab.type("Amount 1", "65")
  save_with_tin("Liner")
  tab.click("Save")
  expect tab.is_visible(question)
  expect tab.is_visible("Its recipe is now Silica 55.00, Clay 40.00, Tin 5.00.")
  tab.click("Keep editing")
  expect stored_notebook(tab).bases.a == liner_with_tin and tab.value("Amount 1") == "65"

  for control in ["Save", "Replace"] { tab.click(control) }
  expect tab.count(css("dialog")) == 0
  expect stored_notebook(tab).bases.a == base("Liner", [("Silica", 65), ("Clay", 40)])
}
