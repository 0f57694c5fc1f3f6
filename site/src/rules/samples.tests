// The recipes and notebooks that tests share.
import colors
import ./bases { Amount, Base, Bases, Ingredient }
import ./notebook { Notebook }
import ./tile { Brush }
import ./triangle { Divisions, tile_count }
import ./weighing { Shelf }

pub fn base(rows: [(Str, Amount)], name: Str = "") -> Base {
  Base { name, ingredients: rows.map(it => Ingredient { name: it.0, amount: it.1 }) }
}

// These are easy to work out by hand, though their totals differ.
pub const usual_bases = Bases {
  a: base([("Silica", 60), ("Clay", 40)]),
  b: base([("Silica", 1), ("Whiting", 3)]),
  c: base([("Clay", 199), ("Cobalt", 1)]),
}

// These weigh out as the usual ones do, so long as names are merged whatever their case.
pub const named_mixed_case_bases = Bases {
  a: base([("Silica", 60), ("Clay", 40)], name: "Clear"),
  b: base([("silica", 1), ("Whiting", 3)], name: "White"),
  c: base([("CLAY", 199), ("Cobalt", 1)], name: "Blue"),
}

// So do these, whose names also differ in spacing, and whose last glaze lists its clay twice.
pub const untidy_bases = Bases {
  a: base([("Silica", 60), ("Ball clay", 40)]),
  b: base([(" silica", 1), ("Whiting", 3)]),
  c: base([("BALL  CLAY", 150), ("Cobalt", 1), ("ball clay", 49)]),
}

pub fn shelf_of(bases: Bases) -> Shelf { Shelf.of(bases) else panic("each base has a recipe") }

// Each of these is unpainted and untitled, with dry cups of 100 g on a 0.1 g scale.
pub fn usual_notebook(tiles: Int = 21) -> Notebook { Notebook(usual_bases, divisions_for(tiles)) }

pub fn named_mixed_case_notebook(tiles: Int = 21) -> Notebook {
  Notebook(named_mixed_case_bases, divisions_for(tiles))
}

fn divisions_for(tiles: Int) -> Divisions {
  for divisions in 2..=10 {
    if tile_count(divisions) == tiles { return divisions }
  }

  panic("no triangle has that many tiles")
}

// The plate is white and satin. Tiles 2 and 7 weren't fired, and 3 and 4 are half painted.
pub fn fired_notebook() -> Notebook {
  white = colors.rgb(255, 255, 255)
  strokes: List<(Brush, List<Int>)> = [
    (:color(white), [1, 3, 5, 6, 8, 9, 10, 13, 14, 15]),
    (:color(colors.rgb(221, 221, 221)), [11, 12]),
    (:surface(:satin), [1, 4, 6, 8, 9, 10, 11, 12, 13, 14, 15]),
    (:surface(:gloss), [5]),
    (:fault(:crazing), [1, 8]),
  ]

  var notebook = named_mixed_case_notebook(tiles: 15)
  notebook.target.color = white
  for (brush, numbers) in strokes {
    for number in numbers { notebook.paint(notebook.tiles_of(0)[number - 1], brush) }
  }

  notebook
}
