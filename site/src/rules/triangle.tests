fn percents(a: Int, b: Int, c: Int) -> Blend {
  Blend { a: whole * a / 100, b: whole * b / 100, c: whole * c / 100 }
}

fn corners(triangle: Triangle) -> List<Blend> {
  triangle.corner_cells().map(cell => triangle.blend_at(cell))
}

test "the first triangle has a pure glaze at each corner, and numbers its tiles in order" (
  divisions: Divisions,
) {
  triangle = Triangle.full(divisions)
  expect corners(triangle) == [percents(100, 0, 0), percents(0, 100, 0), percents(0, 0, 100)]
  expect triangle.cells().map(cell => cell.number())
    == List.filled_by(tile_count(divisions), i => i + 1)
}

test "a finer triangle has the chosen blend in its middle" {
  (smaller, cell) = Triangle.full(5).zoom_in(Cell { row: 3, column: 1 }, 2, 6)
  expect cell == Cell { row: 4, column: 2 }
  expect smaller.blend_at(cell) == percents(40, 40, 20)
  expect corners(smaller) == [percents(80, 20, 0), percents(20, 80, 0), percents(20, 20, 60)]
}

test "at an edge or a corner, the finer triangle slides inward" {
  (at_edge, _) = Triangle.full(5).zoom_in(Cell { row: 2, column: 0 }, 2, 4)
  expect corners(at_edge) == [percents(80, 20, 0), percents(40, 60, 0), percents(40, 20, 40)]
  (at_corner, _) = Triangle.full(5).zoom_in(Cell { row: 5, column: 5 }, 4, 4)
  expect corners(at_corner) == [percents(20, 0, 80), percents(0, 20, 80), percents(0, 0, 100)]
}

expect Triangle.full(3).zoom_in(Cell { row: 2, column: 1 }, 2, 6) fails ZoomRefusal.not_smaller

test "every blend that a finer triangle covers is one of its tiles, down to the finest" (
  first: Divisions,
  zooms: List<(u8, Zoom, Divisions)>,
) {
  var triangle = Triangle.full(first)
  for (choice, zoom, divisions) in zooms {
    cells = triangle.cells()
    (smaller, _) = triangle.zoom_in(cells[Int(choice) % cells.size], zoom, divisions) catch _ {
      expect triangle.spacing / zoom < finest_spacing or divisions >= triangle.divisions * zoom
      continue
    }

    for cell in cells {
      blend = triangle.blend_at(cell)
      expect smaller.covers(blend) == (smaller.cell_of(blend) is not none)
    }

    triangle = smaller
  }
}
