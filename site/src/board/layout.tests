import ../rules/triangle { Divisions }

test "a press on a tile's center touches just that tile" (divisions: Divisions) {
  triangle = Triangle.full(divisions)
  for cell in triangle.cells() {
    point = center(triangle, cell)
    expect cells_along(triangle, point, point) == [cell]
    expect locate(triangle, triangle.blend_at(cell)) == point
  }
}

test "a quick stroke touches every tile on its way" {
  triangle = Triangle.full(4)
  (from, to) =
    (center(triangle, Cell { row: 0, column: 0 }), center(triangle, Cell { row: 4, column: 0 }))
  expect cells_along(triangle, from, to).map(cell => cell.number()) == [1, 2, 4, 7, 11]
}

test "an outline leaves out the sides that its hexagons share, and has no gaps" {
  triangle = Triangle.full(4)
  path = outline(triangle, triangle.cells()[..3], 0.2)
  ends = path.replace("L", "M").split('M').list()[1..]
  expect ends.size == 12 * 2
  expect ends.all(end => ends.count(other => other == end) == 2)
}
