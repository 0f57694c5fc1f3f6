import colors
import ./bases { Bases }
import ./triangle { Cell }

// Paints a round from its rows, in which "o" is a success, "x" is crazed and "." is untested.
pub fn paint_round(edit notebook: Notebook, round: Size, rows: Str) {
  marks = rows.replace(" ", "")
  for i, id in notebook.tiles_of(round) {
    if marks[i] == '.' { continue }
    notebook.paint(id, :color(notebook.target.color))
    notebook.paint(id, :surface(:satin))
    if marks[i] == 'x' { notebook.paint(id, :fault(:crazing)) }
  }
}

fn fired(rows: Str) -> Notebook {
  var notebook = Notebook(Bases {}, 4)
  paint_round(edit notebook, 0, rows)
  notebook
}

fn margins(notebook: Notebook, round: Size) -> List<Text> {
  rank(notebook, round).map(pick => "{pick.id.label()} {F64(pick.margin * 100) / F64(whole)}")
}

expect rank(Notebook(Bases {}, 4), 0).is_empty()

test "the success that's farthest from any failure comes first" {
  expect margins(fired("x xx xxo xxoo xxooo"), 0)[..3] == ["1-15 75", "1-10 50", "1-14 50"]
}

test "untested tiles add nothing to a margin" {
  // Tile 1 is farthest from the failures, but nothing near it was fired.
  notebook = fired("o .. ... xx.o xxxoo")
  expect margins(notebook, 0)[..2] == ["1-15 50", "1-1 25"]
}

test "of two equal margins, the one with fewer failures beside it wins" {
  expect margins(fired("x xx xox xxxx xxoxx"), 0) == ["1-13 25", "1-5 25"]
}

test "the closer color settles a tie" {
  var notebook = fired("o xx xxx xxxx xxxxo")
  notebook.paint(notebook.tiles_of(0)[0], :color(colors.rgb(0x82, 0xab, 0xa0)))
  expect margins(notebook, 0) == ["1-15 25", "1-1 25"]
}

test "a finer round minds the blends past its edge, and the failures of earlier rounds" {
  var notebook = fired("o oo ooo oooo ooooo")
  _ = notebook.add_round(TileId { round: 0, cell: Cell { row: 0, column: 0 } }, 2, 2)
  paint_round(edit notebook, 1, "o oo ooo")
  expect margins(notebook, 1)
    == ["2-1 37.5", "2-2 25", "2-3 25", "2-4 12.5", "2-5 12.5", "2-6 12.5"]

  // Tile 1-2 is the same blend as 2-4.
  notebook.paint(notebook.tiles_of(0)[1], :fault(:running))
  expect margins(notebook, 1) == ["2-1 25", "2-3 25", "2-6 12.5", "2-2 12.5", "2-5 12.5", "2-4 0"]
}

test "margins agree with counting steps from tile to tile" (choices: [u8; 15]) {
  marks = choices.map(choice => ["o", "o", "o", "o", "x", "."][choice % 6])
  notebook = fired(marks.join(""))
  cells = notebook.rounds[0].triangle.cells()
  for pick in rank(notebook, 0) {
    var reached: List<Cell> = [pick.id.cell]
    var steps = 0
    while steps < 4 and reached.all(cell => marks[cell.number() - 1] == "o") {
      reached = cells.filter(cell => reached.any(other => touches(cell, other)))
      steps += 1
    }

    expect pick.margin == steps * whole / 4
  }
}

fn touches(one: Cell, other: Cell) -> Bool {
  offsets = [(0, 0), (0, 1), (0, -1), (1, 0), (1, 1), (-1, 0), (-1, -1)]
  offsets.has((one.row - other.row, one.column - other.column))
}

test "of two blends that are hemmed in by untested tiles, the one farther from a failure wins" {
  expect margins(fired("o x. ... ..o. ....."), 0) == ["1-9 25", "1-1 25"]
}
