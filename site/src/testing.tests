// Helpers that the page tests share.
import json
import test_tabs { BrowserTab, css, open_tab }
import ./rules/bases { Bases }
import ./rules/notebook { Notebook }
import ./rules/samples { named_mixed_case_bases }

pub fn open_with(notebook: Notebook) -> BrowserTab {
  tab = open_tab("/")
  tab.store(:unsent, "notebook", json.encode(notebook))
  tab.reload()
  tab
}

pub fn stored_notebook(tab: BrowserTab) -> Notebook {
  json.decode<Notebook>(tab.stored(:unsent, "notebook") else panic("one was saved"))
}

pub fn pick(tab: BrowserTab, item: Str) {
  tab.click("Notebook")
  tab.click(item)
}

pub fn choose_file(tab: BrowserTab, name: Str, bytes: [u8]) {
  tab.add_file(name, "application/json", bytes)
  tab.type("Notebook file", name)
}

pub fn tile_label(tab: BrowserTab, number: Int) -> Text {
  tab.attribute(css("#tile-{number}"), "aria-label") else panic("every tile has a label")
}

// Opens the Weigh step of 21 untested tiles, with the first settings for corner batches.
pub fn open_corner_batches(bases: Bases = named_mixed_case_bases) -> BrowserTab {
  tab = open_with(Notebook(bases, 5))
  for control in ["Weigh", "From corner batches"] { tab.click(control) }
  tab
}

pub fn enter(tab: BrowserTab, field: Str, text: Str) {
  tab.type(field, text)
  tab.press("enter")
}

pub fn lines(tab: BrowserTab, label: Str) -> List<Text> {
  tab.texts(css("[aria-label='Sheet {label}'] li"))
}

pub fn open_sheets(notebook: Notebook) -> BrowserTab {
  tab = open_with(notebook)
  tab.click("Weigh")
  tab
}

pub fn enter_batch(tab: BrowserTab, grams: Str) { enter(tab, "Dry batch in grams", grams) }
