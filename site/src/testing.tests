// Helpers that the page tests share.
import json
import test_tabs { BrowserTab, css, open_tab }
import ./rules/bases { Amount, Base, Bases, Ingredient }
import ./rules/notebook { Notebook }

fn base(name: Str, ingredients: [(Str, Amount)]) -> Base {
  Base { name, ingredients: ingredients.map(it => Ingredient { name: it.0, amount: it.1 }) }
}

// Returns 15 untested tiles, with recipes that are easy to work out by hand.
pub fn blank_notebook() -> Notebook {
  Notebook(
    Bases {
      a: base("Clear", [("Silica", 60), ("Clay", 40)]),
      b: base("White", [("silica", 1), ("Whiting", 3)]),
      c: base("Blue", [("CLAY", 199), ("Cobalt", 1)]),
    },
    4,
  )
}

pub fn open_with(notebook: Notebook) -> BrowserTab {
  tab = open_tab("/")
  tab.store(:local, "notebook", json.encode(notebook))
  tab.reload()
  tab
}

pub fn tile_label(tab: BrowserTab, number: Int) -> Text {
  tab.attribute(css("#tile-{number}"), "aria-label") else panic("every tile has a label")
}
