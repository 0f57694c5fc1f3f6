import colors
import test_tabs { BrowserTab, css, open_tab }
import ../rules/bases { Bases }
import ../rules/mixing { Mixing }
import ../rules/samples {
  base, fired_notebook, named_mixed_case_bases, named_mixed_case_notebook, usual_notebook,
}
import ../rules/tile { Brush, Fault, Surface }
import ../rules/weighing { Grams }
import ../testing { edit_glaze, lines, open_with, save_elsewhere, select_tile, selected_tiles }

with test_tabs

test "the selected blend can be weighed in any amount, apart from its round" {
  tab = open_with(fired_notebook())
  open_bucket(tab, 10)
  expect tab.texts(css(".sheet li")) == ["Silica 750 750", "Clay 4231 4981", "Cobalt 19 5000"]
  tab.type("Dry batch in grams", "800.5")
  expect tab.count(css(".sheet")) == 0 and tab.is_disabled("Print")
  tab.type("Dry batch in grams", "800")
  expect tab.texts(css(".sheet li")) == ["Silica 120 120", "Clay 677 797", "Cobalt 3 800"]
  tab.click("Close")
  tab.click("Weigh")
  expect tab.is_visible("Round 1: 15 cups of 100.0 g")
}

fn bucket_label(tab: BrowserTab) -> List<Text> { tab.texts(css("dialog .sheet h2")) }

fn tile_caveats(tab: BrowserTab) -> List<Text> { tab.texts(css("dialog .blend-warning")) }

test "a bucket of the safest blend stays that blend when another tab paints its failure" {
  (round, tile, warning) = each(
    ("Round 1", 25, "Tile 1-25 failed: blisters."),
    ("Round 2", 13, "The same blend failed as 2-13: blisters."),
  )
  tab = open_tab("/")
  if round == "Round 2" {
    for control in ["Lay out round 2", "Round 1", "Choose"] { tab.click(control) }
  }

  tab.click("Mix a bucket of this")
  other = open_tab("/")
  for control in [round, "Paint", "Blisters"] { other.click(control) }
  other.press_in(css("#tile-{tile}"), "enter")
  expect bucket_label(tab) == ["1-25"] and tile_caveats(tab) == [warning]
  for line in ["Potash feldspar 1659 ", "Red iron oxide 48 ", "Copper carbonate 72 "] {
    expect lines(tab, "1-25").any(it => it.starts_with(line))
  }

  // The selection itself still follows the safest blend.
  tab.click("Close")
  expect selected_tiles(tab) == ["18"]
}

// Two rounds of six tiles. Only 1-1, 1-2 and 2-1 have succeeded, and 2-1 is the blend of 1-1.
fn few_successes() -> Notebook {
  var notebook = Notebook(named_mixed_case_bases, 2)
  refired = notebook.add_round(notebook.tiles_of(0)[0], 2, 2)
  for id in [notebook.tiles_of(0)[0], notebook.tiles_of(0)[1], refired] {
    notebook.paint(id, :color(notebook.target.color))
    notebook.paint(id, :surface(:satin))
  }

  notebook
}

type TileIndex = Int where 0 <= it < 12

// A Brush's color can't be generated, so this has shades of gray.
type Paint = gray(u8) | surface(Surface) | fault(Fault) | no_faults | eraser
type Strokes = List<(TileIndex, Paint)> where it.size <= 6

test "no painting changes an open bucket's tile or weights, or closes it" (
  strokes: Strokes,
  is_clicked: Bool,
) {
  set_time_limit(120s)
  var notebook = few_successes()
  tab = open_with(notebook)
  if is_clicked {
    tab.click("Round 1")
    tab.press_in(css("#tile-2"), "enter")
  }

  tab.click("Mix a bucket of this")
  tab.type("Dry batch in grams", "800")
  id = if is_clicked { notebook.tiles_of(0)[1] } else { notebook.tiles_of(1)[0] }
  weights = lines(tab, id.label())
  expect weights[0] == (if is_clicked { "Silica 340 340" } else { "Silica 480 480" })
  for (index, paint) in strokes {
    brush: Brush = match paint {
      :gray(level) => :color(colors.rgb(level, level, level))
      :surface(surface) => :surface(surface)
      :fault(fault) => :fault(fault)
      :no_faults => :no_faults
      :eraser => :eraser
    }

    notebook.paint(notebook.all_tiles()[index], brush)
    save_elsewhere(tab, notebook)
    expect bucket_label(tab) == [id.label()] and lines(tab, id.label()) == weights
    expect tile_caveats(tab).is_empty() == bucket_doubts(notebook, id).is_empty()
  }
}

test "a bucket closes, and stays closed, once its label means another blend" {
  var notebook = named_mixed_case_notebook(tiles: 15)
  tab = open_with(notebook)
  open_bucket(tab, 5)
  expect bucket_label(tab) == ["1-5"]
  for divisions in [5, 4] {
    notebook.resize_first_round(divisions)
    save_elsewhere(tab, notebook)
    expect bucket_label(tab).is_empty()
  }
}

fn two_successes() -> Notebook {
  var notebook = usual_notebook()
  for number in [11, 13] {
    notebook.paint(notebook.tiles_of(0)[number - 1], :color(notebook.target.color))
    notebook.paint(notebook.tiles_of(0)[number - 1], :surface(:satin))
  }

  notebook
}

fn open_bucket(tab: BrowserTab, number: Int) {
  select_tile(tab, number)
  tab.click("Mix a bucket of this")
}

// Opens a tile's bucket just to read every warning on it.
fn bucket_alerts(tab: BrowserTab, number: Int) -> List<Text> {
  open_bucket(tab, number)
  found = tab.texts(css("dialog .alert"))
  tab.click("Close")
  found
}

fn set_scale(tab: BrowserTab, step: Str) {
  tab.click("Weigh")
  tab.type("Scale reads to", step)
}

fn rough(label: Str, names: Str) -> Text {
  "Tile {label} has a rough cup, so this bucket may not match it. Rounding moved these by more than 10%: {names}."
}

test "a bucket names what was rough in its tile's cup, by the round's scale as it now is" {
  tab = open_with(two_successes())
  set_scale(tab, "1 g")
  expect lines(tab, "1-13")[3] == "Cobalt ≈0 100"
  expect bucket_alerts(tab, 13) == [rough("1-13", "Cobalt")] and bucket_alerts(tab, 11).is_empty()

  open_bucket(tab, 13)
  expect lines(tab, "1-13")
    == ["Silica 1100 1100", "Clay 2390 3490", "Whiting 1500 4990", "Cobalt 10 5000"]
  expect not tab.is_disabled("Print")
  tab.type("Dry batch in grams", "")
  expect tile_caveats(tab) == [rough("1-13", "Cobalt")]
  tab.click("Close")

  set_scale(tab, "0.1 g")
  expect lines(tab, "1-13")[3] == "Cobalt 0.2 100.0" and bucket_alerts(tab, 13).is_empty()
}

test "a bucket's own rounding is no rough cup, and its size is forgotten when it's closed" {
  tab = open_with(usual_notebook())
  open_bucket(tab, 13)
  tab.type("Dry batch in grams", "100")
  expect lines(tab, "1-13") == ["Silica 22 22", "Clay 48 70", "Whiting 30 100", "Cobalt ≈0 100"]
  expect tab.texts(css("dialog .alert")) == [
    "Rounding moves 1 weight, marked ≈, by more than 10%. Use a larger batch or a finer scale.",
    "Tile 1-13 is untested.",
  ]

  for control in ["Close", "Mix a bucket of this"] { tab.click(control) }
  expect (tab.value("Dry batch in grams"), tab.value("Scale reads to")) == ("5000.00", "one")
  expect lines(tab, "1-13")[3] == "Cobalt 10 5000"
  expect tab.texts(css("dialog .alert")) == ["Tile 1-13 is untested."]
}

test "an open bucket follows another tab's edit of a recipe that isn't locked" {
  tab = open_with(usual_notebook())
  open_bucket(tab, 1)
  expect lines(tab, "1-1") == ["Silica 3000 3000", "Clay 2000 5000"]
  other = open_tab("/")
  edit_glaze(other, "A")
  other.type("Amount 1", "10")
  other.click("Save")
  expect lines(tab, "1-1") == ["Silica 1000 1000", "Clay 4000 5000"]
}

test "the example's safest blend has no warning" {
  expect bucket_alerts(open_tab("/"), 25).is_empty()
}

test "a poured cup is as rough as the batches that it takes from" {
  tab = open_with(two_successes())
  set_scale(tab, "1 g")
  tab.click("From corner batches")
  expect lines(tab, "1-Right") == ["Clay 796 796", "Cobalt 4 800"]
  expect bucket_alerts(tab, 13).is_empty() and bucket_alerts(tab, 11).is_empty()

  set_scale(tab, "5 g")
  expect lines(tab, "1-Right") == ["Clay 795 795", "Cobalt ≈5 800"]
  expect lines(tab, "1-13")[2] == "Right 70 180"
  expect bucket_alerts(tab, 13) == [rough("1-13", "Cobalt")] and bucket_alerts(tab, 11).is_empty()
}

// Returns the names that the Weigh step marks with ≈ on a sheet.
fn marked(tab: BrowserTab, label: Str) -> List<Text> {
  lines(tab, label).filter(it => it.contains("≈")).map(it => copy it.cut(' ').0)
}

type CupSteps = Int where 1 <= it <= 60
type CupIndex = Int where 0 <= it < 20

test "a bucket names just what's marked on the sheets behind its tile, each once" (
  steps: CupSteps,
  mixing: Mixing,
  index: CupIndex,
) {
  set_time_limit(120s)
  var notebook = Notebook(
    Bases {
      a: base([("Silica", 90), ("Tin", 3)]),
      b: base([("Clay", 80), ("Tin", 2), ("Rutile", 7)]),
      c: base([("Clay", 199), ("Cobalt", 1)]),
    },
    3,
  )
  _ = notebook.add_round(notebook.tiles_of(0)[4], 2, 3)
  id = notebook.all_tiles()[index]
  notebook.set_batch(id.round, Batch { size: Grams.units(steps * 200), scale: :two })
  notebook.set_mixing(id.round, mixing)
  tab = open_with(notebook)
  for control in ["Round {id.round + 1}", "Weigh"] { tab.click(control) }

  var wanted = marked(tab, id.label())
  if mixing.way == :corner_batches {
    wanted = wanted.map(corner => "the portion of {corner}")
    poured = lines(tab, id.label()).filter(it => not it.contains("≈0"))
    in_batches = poured.flat_map(it => marked(tab, "{id.round + 1}-{it.cut(' ').0}"))
    wanted += notebook.bases.material_names().filter(name => in_batches.has(name))
  }

  open_bucket(tab, id.cell.number())
  expect tile_caveats(tab)[0] == "Tile {id.label()} is untested."
  expect tile_caveats(tab)[1..]
    == (if wanted.is_empty() { [] } else { [rough(id.label(), wanted.join(", "))] })
}

test "a batch that a cup takes nothing from is named only as a portion" {
  var notebook = two_successes()
  notebook.set_batch(0, Batch { size: 5, scale: :five })
  notebook.set_mixing(0, Mixing { way: :corner_batches, water: 0 })
  tab = open_with(notebook)
  tab.click("Weigh")
  expect lines(tab, "1-3") == ["Top ≈5 5", "Right ≈0 5"] and marked(tab, "1-Right") == ["Cobalt"]
  expect lines(tab, "1-Top") == ["Silica 25 25", "Clay ≈20 45"]
  expect bucket_alerts(tab, 3)[1] == rough("1-3", "the portion of Top, the portion of Right, Clay")
}

test "a round whose batches are too heavy for sheets has nothing marked" {
  var notebook = two_successes()
  notebook.set_batch(0, Batch { size: 100_000, scale: :five })
  notebook.set_mixing(0, Mixing { way: :corner_batches })
  tab = open_with(notebook)
  expect bucket_alerts(tab, 13).is_empty()
}
