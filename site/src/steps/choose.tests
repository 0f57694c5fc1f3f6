import test_tabs { BrowserTab, css, open_tab }
import ../board/layout
import ../rules/samples { fired_notebook, named_mixed_case_notebook }
import ../testing { open_with, selected_tiles }

with test_tabs

fn shaded(tab: BrowserTab) -> List<Int> {
  List.filled_by(15, i => i + 1).filter(n => tab.count(css(".overlap[data-tile='{n}']")) == 1)
}

fn facts(tab: BrowserTab, number: Int) -> List<Text> {
  tab.click(css("#tile-{number}"))
  tab.texts(css("figcaption p"))
}

test "the regions and their overlap leave out what's untested" {
  notebook = fired_notebook()
  tab = open_with(notebook)
  expect shaded(tab) == [6, 9, 10, 13, 14, 15]
  expect tab.texts(css(".legend b")) == ["10", "11", "9", "6 tiles"]

  expect tab.count(css(".unfinished")) == 2
  expect tab.count(css("#tile-3 .unfinished, #tile-4 .unfinished")) == 2

  triangle = notebook.rounds[0].triangle
  regions: List<(Str, List<Int>)> = [
    ("color", [1, 3, 5, 6, 8, 9, 10, 13, 14, 15]),
    ("surface", [1, 4, 6, 8, 9, 10, 11, 12, 13, 14, 15]),
    ("sound", [5, 6, 9, 10, 11, 12, 13, 14, 15]),
  ]
  for i, (name, numbers) in regions {
    cells = triangle.cells().filter(cell => numbers.has(cell.number()))
    expect tab.attribute(css(".outline[data-quality={name}]"), "d")
      == layout.outline(triangle, cells, 0.24 - 0.09 * F64(i))
  }

  tab.click("Outline: Right color")
  expect tab.count(css(".outline")) == 2 and tab.count(css(".outline[data-quality=color]")) == 0
}

test "the safest blends are listed, and the first is selected" {
  tab = open_with(fired_notebook())
  expect tab.texts(css(".margin"))
    == ["1-15 75% from any failure", "1-10 50% from any failure", "1-14 50% from any failure"]
  expect tab.texts(css(".picks .hint"))[1] == "A 25% · B 0% · C 75%"
  expect selected_tiles(tab) == ["15"]
  tab.click(css(".picks li:nth-child(3) button"))
  expect selected_tiles(tab) == ["14"]
}

test "a tile says why it isn't a success" {
  tab = open_with(fired_notebook())
  expect facts(tab, 2) == ["Tile 1-2 A 75% · B 25% · C 0%", "Untested."]
  expect facts(tab, 1)[1] == "Failed: crazing. Satin. Color gap 0."
  expect facts(tab, 3)[1] == "Untested until its surface is painted. Color gap 0."
  expect facts(tab, 4)[1] == "Untested until its color is painted. Satin."
  expect facts(tab, 5)[1] == "Failed: wrong surface. Gloss. Color gap 0."
  expect facts(tab, 12)[1] == "Failed: wrong color. Satin. Color gap 10.2."
}

test "the overlap follows what's wanted, and each change is one step of Undo" {
  tab = open_with(fired_notebook())
  tab.click("Gloss")
  expect shaded(tab) == [5, 6, 9, 10, 13, 14, 15]
  tab.type("Color tolerance", "11")
  expect shaded(tab) == [5, 6, 9, 10, 11, 12, 13, 14, 15]
  tab.type("Plate color", "#cccccc")
  expect shaded(tab) == [11, 12]
  tab.click("Undo")
  expect shaded(tab).size == 9
  tab.click("Gloss")
  tab.click("Satin")
  expect tab.is_visible("Tick a surface, or no tile can succeed.")
  expect tab.is_visible("No tile has all three qualities yet.")
}

test "a round with no results picks nothing, and points to painting" {
  tab = open_with(named_mixed_case_notebook(tiles: 15))
  expect tab.texts(css(".legend b")) == ["0", "0", "0", "0 tiles"]
  tab.click("Paint the results")
  tab.press_in(css("#tile-1"), "enter")
  tab.click("Satin")
  tab.press_in(css("#tile-1"), "enter")
  tab.click("Choose")
  expect tab.texts(css(".margin")) == ["1-1 25% from untested blends"]
}

test "the example has one blend that's clearly safest" {
  expect open_tab("/").texts(css(".margin"))[0] == "1-25 25% from any failure"
}

test "a blend that failed in one firing says so when it succeeds in another" {
  var notebook = fired_notebook()
  again = notebook.add_round(notebook.tiles_of(0)[7], 2, 3)
  notebook.paint(again, :color(notebook.target.color))
  notebook.paint(again, :surface(:satin))
  expect open_with(notebook).texts(css(".margin")) == ["2-5 The same blend failed as 1-8"]
}

test "each drag of the tolerance is one step of Undo" {
  tab = open_with(fired_notebook())
  var reached = List<Text>()
  for start in [100.0, 180.0] {
    tab.point_at("Color tolerance", start, 8)
    tab.pointer_down()
    tab.point_at("Color tolerance", start + 25.0, 8)
    tab.point_at("Color tolerance", start + 50.0, 8)
    tab.pointer_up()
    reached.push(tab.value("Color tolerance"))
  }

  expect reached[0] != "6" and reached[1] != reached[0]
  tab.click("Undo")
  expect tab.value("Color tolerance") == reached[0]
  tab.click("Undo")
  expect tab.value("Color tolerance") == "6"
}

test "with no failure anywhere, a margin still ends past a finer triangle's edge" {
  var notebook = named_mixed_case_notebook(tiles: 15)
  _ = notebook.add_round(notebook.tiles_of(0)[0], 2, 2)
  for id in notebook.all_tiles() {
    notebook.paint(id, :color(notebook.target.color))
    notebook.paint(id, :surface(:satin))
  }

  tab = open_with(notebook)
  expect tab.texts(css(".margin"))[..2]
    == ["2-1 37.5% from untested blends", "2-2 25% from untested blends"]
  tab.click("Round 1")
  expect tab.texts(css(".margin"))[0] == "1-1 Nothing has failed"
}
