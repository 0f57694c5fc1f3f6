// The notebook that a first visit shows. Its results are made up.
import colors { Color }
import ./bases { Amount, Base, Bases, Ingredient }
import ./blend { Blend, whole }
import ./notebook { Notebook }
import ./tile { Brush, Target }

// Each tile has a letter for its surface, and then one for any fault.
const results = """
  gc
  gc gc
  g  g  gc
  s  s  g  g
  s  s  s  g  g
  m  s  s  s  g  gr
  m  m  s  s  s  g  gr
  dw m  s  s  s  s  gb gr
  dw dw mp mp sp s  g  gb gr
  """

table brush_for(letter: u8) -> Brush {
  'g'  => :surface(:gloss)
  's'  => :surface(:satin)
  'm'  => :surface(:matte)
  'd'  => :surface(:dry)
  'c'  => :fault(:crazing)
  'p'  => :fault(:pinholes)
  'w'  => :fault(:crawling)
  'b'  => :fault(:blisters)
  else => :fault(:running)
}

pub fn example_notebook() -> Notebook {
  var notebook = Notebook(example_bases(), 8)
  notebook.title = "Example: Harbor Kitchen plates"
  notebook.target = Target { color: colors.rgb(0x99, 0xad, 0x9b), tolerance: 7, surfaces: [:satin] }

  marks = results.words().list()
  for i, id in notebook.tiles_of(0) {
    notebook.paint(id, :color(fired_color(notebook.blend_at(id))))
    for letter in marks[i].bytes { notebook.paint(id, brush_for(letter)) }
  }

  notebook
}

fn example_bases() -> Bases {
  Bases {
    a: base("Honey gloss", [
      ("Potash feldspar", 20), ("Frit 3134", 20), ("Silica", 20), ("Kaolin", 20),
      ("Wollastonite", 20), ("Red iron oxide", 4),
    ]),
    b: base("Oatmeal matte", [
      ("Potash feldspar", 42), ("Dolomite", 22), ("Kaolin", 20), ("Silica", 16),
    ]),
    c: base("Copper teal", [
      ("Potash feldspar", 35), ("Frit 3134", 25), ("Silica", 18), ("Wollastonite", 12),
      ("Kaolin", 10), ("Copper carbonate", 4),
    ]),
  }
}

fn base(name: Str, ingredients: [(Str, Amount)]) -> Base {
  Base { name, ingredients: ingredients.map(it => Ingredient { name: it.0, amount: it.1 }) }
}

fn fired_color(blend: Blend) -> Color {
  (a, b, c) = (F64(blend.a) / F64(whole), F64(blend.b) / F64(whole), F64(blend.c) / F64(whole))
  colors.oklab(
    0.72 * a + 0.93 * b + 0.5 * c,
    0.045 * a + 0.003 * b - 0.09 * c,
    0.12 * a + 0.022 * b - 0.045 * c,
  )
}
