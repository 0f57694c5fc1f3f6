// Helpers that the page tests share.
import colors
import json
import test_tabs { BrowserTab, css, open_tab }
import ./rules/bases { Amount, Base, Bases, Ingredient }
import ./rules/notebook { Notebook }
import ./rules/tile { Brush }

pub fn base(name: Str, ingredients: [(Str, Amount)]) -> Base {
  Base { name, ingredients: ingredients.map(it => Ingredient { name: it.0, amount: it.1 }) }
}

// Returns 15 untested tiles, with recipes that are easy to work out by hand.
pub fn blank_notebook() -> Notebook {
  Notebook(
    Bases {
      a: base("Clear", [("Silica", 60), ("Clay", 40)]),
      b: base("White", [("silica", 1), ("Whiting", 3)]),
      c: base("Blue", [("CLAY", 199), ("Cobalt", 1)]),
    },
    4,
  )
}

// Returns 21 untested tiles of the same recipes, whose glazes have no names.
pub fn usual_notebook() -> Notebook {
  Notebook(
    Bases {
      a: base("", [("Silica", 60), ("Clay", 40)]),
      b: base("", [("Silica", 1), ("Whiting", 3)]),
      c: base("", [("Clay", 199), ("Cobalt", 1)]),
    },
    5,
  )
}

pub fn open_with(notebook: Notebook) -> BrowserTab {
  tab = open_tab("/")
  tab.store(:unsent, "notebook", json.encode(notebook))
  tab.reload()
  tab
}

pub fn stored_notebook(tab: BrowserTab) -> Notebook {
  json.decode<Notebook>(tab.stored(:unsent, "notebook") else panic("one was saved"))
}

pub fn pick(tab: BrowserTab, item: Str) {
  tab.click("Notebook")
  tab.click(item)
}

pub fn choose_file(tab: BrowserTab, name: Str, bytes: [u8]) {
  tab.add_file(name, "application/json", bytes)
  tab.type("Notebook file", name)
}

pub fn tile_label(tab: BrowserTab, number: Int) -> Text {
  tab.attribute(css("#tile-{number}"), "aria-label") else panic("every tile has a label")
}

// The plate is white and satin. Tiles 2 and 7 weren't fired, and 3 and 4 are half painted.
pub fn fired_notebook() -> Notebook {
  white = colors.rgb(255, 255, 255)
  strokes: List<(Brush, List<Int>)> = [
    (:color(white), [1, 3, 5, 6, 8, 9, 10, 13, 14, 15]),
    (:color(colors.rgb(221, 221, 221)), [11, 12]),
    (:surface(:satin), [1, 4, 6, 8, 9, 10, 11, 12, 13, 14, 15]),
    (:surface(:gloss), [5]),
    (:fault(:crazing), [1, 8]),
  ]

  var notebook = blank_notebook()
  notebook.target.color = white
  for (brush, numbers) in strokes {
    for number in numbers { notebook.paint(notebook.tiles_of(0)[number - 1], brush) }
  }

  notebook
}

// Opens the Weigh step of 21 untested tiles, with the first settings for corner batches.
pub fn open_corner_batches(bases: Bases = blank_notebook().bases) -> BrowserTab {
  tab = open_with(Notebook(bases, 5))
  for control in ["Weigh", "From corner batches"] { tab.click(control) }
  tab
}

pub fn enter(tab: BrowserTab, field: Str, text: Str) {
  tab.type(field, text)
  tab.press("enter")
}

pub fn lines(tab: BrowserTab, label: Str) -> List<Text> {
  tab.texts(css("[aria-label='Sheet {label}'] li"))
}

pub fn open_sheets(notebook: Notebook) -> BrowserTab {
  tab = open_with(notebook)
  tab.click("Weigh")
  tab
}

pub fn enter_batch(tab: BrowserTab, grams: Str) { enter(tab, "Dry batch in grams", grams) }
