import ../rules/triangle { Divisions }

test "a press on a tile's center touches just that tile" (divisions: Divisions) {
  triangle = Triangle.full(divisions)
  for cell in triangle.cells() {
    point = center(triangle, cell)
    expect cells_along(triangle, point, point) == [cell]
    expect locate(triangle, triangle.blend_at(cell)) == point
  }
}

test "a quick stroke touches every tile on its way" {
  triangle = Triangle.full(4)
  (from, to) =
    (center(triangle, Cell { row: 0, column: 0 }), center(triangle, Cell { row: 4, column: 0 }))
  expect cells_along(triangle, from, to).map(cell => cell.number()) == [1, 2, 4, 7, 11]
}

test "an outline leaves out the sides that its hexagons share, and has no gaps" {
  triangle = Triangle.full(4)
  path = outline(triangle, triangle.cells()[..3], 0.2)
  ends = path.replace("L", "M").split('M').list()[1..]
  expect ends.size == 12 * 2
  expect ends.all(end => ends.count(other => other == end) == 2)
}

fn distance_from_stroke(point: Point, from: Point, to: Point) -> F64 {
  (across, down) = (to.x - from.x, to.y - from.y)
  if from == to { return point.distance_to(from) }
  along =
    ((point.x - from.x) * across + (point.y - from.y) * down) / (across * across + down * down)
  point.distance_to(from.toward(to, along.clamp(0.0, 1.0)))
}

type Coordinate = Int where 0 <= it <= 700

test "any stroke touches the tiles that it crosses, and no others" (
  divisions: Divisions,
  ends: [Coordinate; 4],
) {
  triangle = Triangle.full(divisions)
  from = Point { x: F64(ends[0]), y: F64(ends[1]) }
  for to in [from, Point { x: F64(ends[2]), y: F64(ends[3]) }] {
    touched = cells_along(triangle, from, to)
    for cell in triangle.cells() {
      // As a tile is drawn, its glaze ends at 35% of the pitch, and its ring just short of 40%.
      gap = distance_from_stroke(center(triangle, cell), from, to) / pitch(triangle)
      if gap <= 0.35 { expect touched.has(cell) }
      if gap >= 0.4 { expect not touched.has(cell) }
    }
  }
}
