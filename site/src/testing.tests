// Helpers that the page tests share. Their recipes and notebooks are in rules/samples.tests.
import json
import test_tabs { BrowserTab, css, open_tab }
import ./rules/bases { Bases }
import ./rules/notebook { Notebook }
import ./rules/samples { named_mixed_case_bases }

pub const weighed_box = "These cups are weighed"

// Saves a notebook as another tab would. A tab that the browser has frozen doesn't hear of it.
pub fn save_elsewhere(tab: BrowserTab, notebook: Notebook, is_heard: Bool = true) {
  store_text(tab, json.encode(notebook), is_heard: is_heard)
}

pub fn store_text(tab: BrowserTab, text: Str, is_heard: Bool = true) {
  tab.store(:unsent, "notebook", text, is_heard: is_heard)
}

pub fn stored_text(tab: BrowserTab) -> Text {
  tab.stored(:unsent, "notebook") else panic("one was saved")
}

pub fn stored_notebook(tab: BrowserTab) -> Notebook { json.decode<Notebook>(stored_text(tab)) }

pub fn open_with(notebook: Notebook) -> BrowserTab {
  tab = open_tab("/")
  save_elsewhere(tab, notebook)
  tab.reload()
  tab
}

pub fn open_sheets(notebook: Notebook) -> BrowserTab {
  tab = open_with(notebook)
  tab.click("Weigh")
  tab
}

// Opens the Weigh step of 21 untested tiles, with the first settings for corner batches.
pub fn open_corner_batches(bases: Bases = named_mixed_case_bases) -> BrowserTab {
  tab = open_sheets(Notebook(bases, 5))
  tab.click("From corner batches")
  tab
}

pub fn pick(tab: BrowserTab, item: Str) {
  tab.click("Notebook")
  tab.click(item)
}

pub fn choose_file(tab: BrowserTab, name: Str, bytes: [u8]) {
  tab.add_file(name, "application/json", bytes)
  tab.type("Notebook file", name)
}

pub fn enter(tab: BrowserTab, field: Str, text: Str) {
  tab.type(field, text)
  tab.press("enter")
}

pub fn enter_batch(tab: BrowserTab, grams: Str) { enter(tab, "Dry batch in grams", grams) }

pub fn edit_glaze(tab: BrowserTab, letter: Str) -> ignorable BrowserTab {
  for control in ["Set up", "Edit glaze {letter}"] { tab.click(control) }
  tab
}

// Goes to the Choose step, of another round if that's given, and clicks a tile.
pub fn select_tile(tab: BrowserTab, number: Int, round: Int? = none) {
  if round is some(wanted) { tab.click("Round {wanted}") }
  tab.click("Choose")
  tab.click(css("#tile-{number}"))
}

pub fn print_from_browser(tab: BrowserTab) {
  tab.set_printing(true)
  tab.set_printing(false)
}

// Returns a glaze's rows as Set up lists them.
pub fn recipe(tab: BrowserTab, letter: Str) -> List<Text> {
  tab.texts(css(".base[data-corner={letter.lower_ascii()}] li"))
}

pub fn lines(tab: BrowserTab, label: Str) -> List<Text> {
  tab.texts(css("[aria-label='Sheet {label}'] li"))
}

pub fn tile_label(tab: BrowserTab, number: Int) -> Text {
  tab.attribute(css("#tile-{number}"), "aria-label") else panic("every tile has a label")
}

pub fn painted_tiles(tab: BrowserTab) -> List<Text> {
  tab.texts(css(".tile text:not(.on-nothing)"))
}

pub fn selected_tiles(tab: BrowserTab) -> List<Text> { tab.texts(css(".tile[aria-current=true]")) }
