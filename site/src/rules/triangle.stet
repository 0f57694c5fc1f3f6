// A triangle of test tiles, and how a finer one is laid out inside it.
import json { Json }
import ./blend { Blend, Corner, Parts, whole }

// Tiles that differ by less than a thousandth couldn't be told apart after firing.
pub const finest_spacing = whole / 1000

// How many gaps there are between the tiles along one side.
pub type Divisions = Int where 2 <= it <= 10

// How many times closer together the next round's tiles are.
pub type Zoom = Int where 2 <= it <= 4

// Row 0 is corner A. Each row runs from B's side to C's.
pub data Cell { row: Int, column: Int } where 0 <= column <= row <= 10
pub Cell is Json

// Tiles are numbered from 1, in reading order.
pub fn Cell.number(self) -> Int { @row * (@row + 1) / 2 + @column + 1 }

pub fn tile_count(divisions: Divisions) -> Int { (divisions + 1) * (divisions + 2) / 2 }

// Every tile has at least the `least` parts of each base. The rest is shared out among the bases in
// lots of `spacing` parts.
pub type Triangle {
  pub readonly least_a: Parts,
  pub readonly least_b: Parts,
  pub readonly least_c: Parts,
  pub readonly spacing: Parts,
  pub readonly divisions: Divisions,
} where spacing >= finest_spacing and least_a + least_b + least_c + spacing * divisions == whole
  // The tiles lie on a grid that runs on to the pure glazes.
  claim @least_a % @spacing == 0 and @least_b % @spacing == 0 and @least_c % @spacing == 0

pub Triangle is Json

// Returns the first round's triangle, which has a pure glaze at each corner.
pub fn Triangle.full(divisions: Divisions) -> Triangle {
  claim result.least_a == 0 and result.least_b == 0 and result.least_c == 0
  claim result.divisions == divisions

  Triangle { least_a: 0, least_b: 0, least_c: 0, spacing: whole / divisions, divisions }
}

pub fn Triangle.side(self) -> Int { @spacing * @divisions }

pub fn Triangle.is_full(self) -> Bool { @side() == whole }

pub fn Triangle.has(self, cell: Cell) -> Bool { cell.row <= @divisions }

pub fn Triangle.covers(self, blend: Blend) -> Bool {
  blend.a >= @least_a and blend.b >= @least_b and blend.c >= @least_c
}

// Whether a blend is on the tiles' grid, which goes on past the triangle's edges.
pub fn Triangle.is_on_grid(self, blend: Blend) -> Bool {
  blend.a % @spacing == 0 and blend.b % @spacing == 0 and blend.c % @spacing == 0
}

pub fn Triangle.has_blend(self, blend: Blend) -> Bool { @covers(blend) and @is_on_grid(blend) }

pub fn Triangle.cells(self) -> List<Cell> {
  claim every cell: Cell { result.has(cell) == @has(cell) }

  var cells = List<Cell>()
  for row in 0..=@divisions {
    for column in 0..=row {
      invariant every cell: Cell {
        cells.has(cell) == (cell.row < row or (cell.row == row and cell.column < column))
      }

      cells.push(Cell { row, column })
    }
  }

  cells
}

// Returns the cells that are nearest to A, B and C.
pub fn Triangle.corner_cells(self) -> [Cell; 3] {
  last = @divisions
  [Cell { row: 0, column: 0 }, Cell { row: last, column: 0 }, Cell { row: last, column: last }]
}

pub fn Triangle.blend_at(self, cell: Cell) -> Blend {
  require @has(cell)
  claim @has_blend(result)

  Blend {
    a: @least_a + @spacing * (@divisions - cell.row),
    b: @least_b + @spacing * (cell.row - cell.column),
    c: @least_c + @spacing * cell.column,
  }
}

// Returns how many parts of each of `corner_cells` make up a tile.
pub fn Triangle.corner_shares(self, cell: Cell) -> [Size; 3] {
  require @has(cell)
  claim result.sum() == @divisions

  spec corners = @corner_cells()
  claim every base: Corner {
    result[0] * @blend_at(corners[0]).parts_of(base)
        + result[1] * @blend_at(corners[1]).parts_of(base)
        + result[2] * @blend_at(corners[2]).parts_of(base)
      == @divisions * @blend_at(cell).parts_of(base)
  }

  [@divisions - cell.row, cell.row - cell.column, cell.column]
}

// Returns the tile that has exactly this blend, if there is one.
pub fn Triangle.cell_of(self, blend: Blend) -> Cell? {
  claim if result is some(cell) { @has(cell) and @blend_at(cell) == blend }
  claim (result is not none) == @has_blend(blend)
  claim every cell: Cell {
    if @has(cell) and @blend_at(cell) == blend { result == cell }
  }

  proof has_tile_for(self, blend)
  @cells().first_where(cell => @blend_at(cell) == blend)
}

proof fn has_tile_for(triangle: Triangle, blend: Blend) {
  claim if triangle.has_blend(blend) {
    any cell: Cell { triangle.has(cell) and triangle.blend_at(cell) == blend }
  }

  if triangle.has_blend(blend) {
    b = (blend.b - triangle.least_b) / triangle.spacing
    c = (blend.c - triangle.least_c) / triangle.spacing
    prove triangle.blend_at(Cell { row: b + c, column: c }) == blend
  }
}

// No two tiles of a round have the same blend, or the same number.
pub proof fn tiles_differ(triangle: Triangle, one: Cell, other: Cell) {
  require triangle.has(one) and triangle.has(other) and one != other
  claim triangle.blend_at(one) != triangle.blend_at(other) and one.number() != other.number()
}

pub spec fn Triangle.is_inside(self, outer: Triangle) -> Bool {
  @side() < outer.side() and every blend: Blend {
    if @covers(blend) { outer.covers(blend) }
  }
}

// Whether this is a smaller triangle inside `outer`, on a finer grid that includes outer's.
pub fn Triangle.refines(self, outer: Triangle) -> Bool {
  claim if result { @is_inside(outer) }

  @side() < outer.side()
    and @least_a >= outer.least_a
    and @least_b >= outer.least_b
    and @least_c >= outer.least_c
    and @spacing < outer.spacing
    and outer.spacing % @spacing == 0
}

pub type ZoomRefusal = not_smaller | too_fine

// Lays out a smaller triangle inside this one, with the blend at `focus` as near to its middle as
// the edges allow. Also returns the cell that the blend has there.
pub fn Triangle.zoom_in(self, focus: Cell, zoom: Zoom, divisions: Divisions) -> (Triangle, Cell) {
  require @has(focus)
  claim if succeeds {
    result.0.has(result.1) and result.0.blend_at(result.1) == @blend_at(focus)
  }

  claim if succeeds {
    result.0.spacing * zoom == @spacing and result.0.divisions == divisions
  }

  claim if succeeds { result.0.refines(self) }
  claim if succeeds { result.0.is_inside(self) }

  claim if succeeds { is_centered(result.0, result.1, self) }

  // Every other blend of this triangle that the smaller one covers is a tile of that too.
  claim if succeeds {
    every blend: Blend {
      if @is_on_grid(blend) { result.0.is_on_grid(blend) }
    }
  }

  // It's only refused if the spacing can't be divided that finely, or it would be no smaller.
  claim succeeds
    == (@spacing % zoom == 0
      and @spacing >= finest_spacing * zoom
      and divisions < @divisions * zoom)

  if @spacing % zoom != 0 or @spacing / zoom < finest_spacing { fail ZoomRefusal.too_fine }
  if divisions >= @divisions * zoom { fail ZoomRefusal.not_smaller }

  spacing = @spacing / zoom
  blend = @blend_at(focus)
  room = Rows {
    a: zoom * (@divisions - focus.row),
    b: zoom * (focus.row - focus.column),
    c: zoom * focus.column,
  }

  rows = share_evenly(divisions, room)
  smaller = Triangle {
    least_a: blend.a - spacing * rows.a,
    least_b: blend.b - spacing * rows.b,
    least_c: blend.c - spacing * rows.c,
    spacing,
    divisions,
  }

  prove spacing * zoom == @spacing

  // Each side moves inward by the rows that it had room for, and wasn't given.
  prove smaller.least_a == @least_a + spacing * (room.a - rows.a)
    and smaller.least_b == @least_b + spacing * (room.b - rows.b)
    and smaller.least_c == @least_c + spacing * (room.c - rows.c)

  (smaller, Cell { row: rows.b + rows.c, column: rows.c })
}

// A side is two rows nearer to the cell than another only if `outer`'s own side is in its way.
spec fn is_centered(inner: Triangle, cell: Cell, outer: Triangle) -> Bool {
  (a, b, c) = (inner.divisions - cell.row, cell.row - cell.column, cell.column)
  farthest = max(a, max(b, c))
  (a >= farthest - 1 or inner.least_a == outer.least_a)
    and (b >= farthest - 1 or inner.least_b == outer.least_b)
    and (c >= farthest - 1 or inner.least_c == outer.least_c)
}

// How many rows of tiles lie between a blend and the side that's opposite each corner.
data Rows { a: Size, b: Size, c: Size }

// Each row in turn goes to the side that has fewest, of those that have room for it.
fn share_evenly(count: Divisions, room: Rows) -> Rows {
  require count <= room.a + room.b + room.c
  claim result.a + result.b + result.c == count
  claim result.a <= room.a and result.b <= room.b and result.c <= room.c
  claim is_even(result.a, result.b, result.c, room)

  var a = 0, b = 0, c = 0
  for given in 0..count {
    invariant a + b + c == given and 0 <= a <= room.a and 0 <= b <= room.b and 0 <= c <= room.c
    invariant is_even(a, b, c, room)

    (is_b_full, is_c_full) = (b == room.b, c == room.c)
    if a < room.a and (is_b_full or a <= b) and (is_c_full or a <= c) {
      a += 1
    } else if not is_b_full and (is_c_full or b <= c) {
      b += 1
    } else {
      c += 1
    }
  }

  Rows { a, b, c }
}

spec fn is_even(a: Int, b: Int, c: Int, room: Rows) -> Bool {
  most = max(a, max(b, c))
  (a >= most - 1 or a == room.a)
    and (b >= most - 1 or b == room.b)
    and (c >= most - 1 or c == room.c)
}
