// Where things go in the drawing of a triangle. Each tile sits in a hexagon of a honeycomb.
import ../rules/blend { Blend }
import ../rules/triangle { Cell, Triangle }

pub const width = 700.0
pub const height = 680.0

const honeycomb_width = 660.0
const row_ratio = (3.0).sqrt() / 2.0

pub data Point { x: F64, y: F64 }

pub fn Point.toward(self, other: Point, fraction: F64) -> Point {
  Point { x: @x + (other.x - @x) * fraction, y: @y + (other.y - @y) * fraction }
}

fn Point.distance_to(self, other: Point) -> F64 { (@x - other.x).hypot(@y - other.y) }

fn Point.in_path(self) -> Text { "{@x.to_fixed(1)} {@y.to_fixed(1)}" }

// Returns the distance between the centers of neighboring tiles.
pub fn pitch(triangle: Triangle) -> F64 { honeycomb_width / (F64(triangle.divisions) + 1.2) }

// A tile is drawn 100 units across, and enlarged by this much.
pub fn tile_scale(triangle: Triangle) -> F64 { pitch(triangle) * 0.007 }

// How many of those units it is from a tile's center to the outside of its ring.
const tile_reach = 56.0

pub fn center(triangle: Triangle, cell: Cell) -> Point {
  place(triangle, F64(cell.row), F64(cell.column))
}

// Returns where any blend lies, even between the tiles.
pub fn locate(triangle: Triangle, blend: Blend) -> Point {
  b = F64(blend.b - triangle.least_b) / F64(triangle.spacing)
  c = F64(blend.c - triangle.least_c) / F64(triangle.spacing)
  place(triangle, b + c, c)
}

fn place(triangle: Triangle, row: F64, column: F64) -> Point {
  Point {
    x: width / 2.0 + (column - row / 2.0) * pitch(triangle),
    y: height / 2.0 + (row - F64(triangle.divisions) / 2.0) * pitch(triangle) * row_ratio,
  }
}

// Returns the tiles that a straight stroke touches. A quick hand crosses several between two
// events.
pub fn cells_along(triangle: Triangle, from: Point, to: Point) -> List<Cell> {
  reach = tile_reach * tile_scale(triangle)
  samples = (from.distance_to(to) * 4.0 / reach).to_int_clamped(1, 500)
  points = List.filled_by(samples + 1, i => from.toward(to, F64(i) / F64(samples)))
  triangle.cells().filter(cell => points.any(it => it.distance_to(center(triangle, cell)) < reach))
}

// Returns the tile that an arrow key moves to, or none for any other key.
pub fn cell_after_key(triangle: Triangle, cell: Cell, key: Str) -> Cell? {
  (down, right) = match key {
    "ArrowUp" => (-1, 0)
    "ArrowDown" => (1, 0)
    "ArrowLeft" => (0, -1)
    "ArrowRight" => (0, 1)
    else => return none
  }

  row = (cell.row + down).clamp(0, triangle.divisions)
  Cell { row, column: (cell.column + right).clamp(0, row) }
}

// Returns the path round `inner`, as it lies in the drawing of `outer`.
pub fn frame(outer: Triangle, inner: Triangle) -> Text {
  corners = inner.corner_cells().map(cell => locate(outer, inner.blend_at(cell)).in_path())
  "M{corners.join("L")}Z"
}

// The steps in row and column to each neighbor, clockwise.
const neighbors = [(0, 1), (1, 1), (1, 0), (0, -1), (-1, -1), (-1, 0)]

pub fn hexagon(triangle: Triangle, cell: Cell) -> Text {
  here = center(triangle, cell)
  centers = neighbor_centers(triangle, cell)
  vertices = List.filled_by(6, side => vertex_between(here, centers[side], centers[(side + 1) % 6]))
  "M{vertices.map(it => it.in_path()).join("L")}Z"
}

// Returns the path round a region's hexagons. `inset` moves it inward by that fraction of a
// hexagon's side, so that the outlines of several regions can run next to each other.
pub fn outline(triangle: Triangle, region: [Cell], inset: F64) -> Text {
  members = Set.of(region.map(cell => (cell.row, cell.column)))
  var path = ""
  for cell in region {
    here = center(triangle, cell)
    around = neighbors.map(step => (cell.row + step.0, cell.column + step.1))
    centers = neighbor_centers(triangle, cell)
    for side in 0..6 {
      if members.has(around[side]) { continue }
      for (command, next) in [("M", (side + 5) % 6), ("L", (side + 1) % 6)] {
        vertex = vertex_between(here, centers[side], centers[next])
        end = if members.has(around[next]) {
          vertex.toward(centers[side], -inset)
        } else {
          vertex.toward(here, inset)
        }

        path.add("{command}{end.in_path()}")
      }
    }
  }

  path
}

// Some of these may lie outside the triangle.
fn neighbor_centers(triangle: Triangle, cell: Cell) -> List<Point> {
  neighbors.map(step => place(triangle, F64(cell.row + step.0), F64(cell.column + step.1)))
}

// Three hexagons meet in the middle of their centers.
fn vertex_between(one: Point, two: Point, three: Point) -> Point {
  one.toward(two.toward(three, 0.5), 2.0 / 3.0)
}
