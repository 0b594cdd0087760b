// The height map.
import bitset { BitSet }
import ./heights { Ground, Heights }
import ./lengths { CellSize, Point }
import ./peaks { Peaks, tile_side }
import ./pyramid { Pyramid }

// The limit keeps the products that compare two slopes within 64 bits.
pub const max_side = 1 << 18

pub type Side = Int where 1 <= it <= max_side

// Row 0 is the northernmost, and column 0 the westernmost.
pub data Cell { column: Size, row: Size }

// `west` and `south` are the map's outer edges, in microns. `holes` has the cells that had no data,
// counted row by row, and `ground` has the height that they were filled to.
pub type Grid {
  pub readonly columns: Side,
  pub readonly rows: Side,
  pub readonly west: Int,
  pub readonly south: Int,
  pub readonly cell_size: CellSize,
  pub readonly ground: List<Heights>,
  pub readonly peaks: Pyramid,
  holes: BitSet,
} where ground.size == rows
  claim every row in @ground { row.low.size == @columns }
  claim @peaks.finest().are_above(@ground)
  claim @peaks.columns == @columns.ceil_div(tile_side) and @peaks.rows == @rows.ceil_div(tile_side)

// A cell that's off the map has the height of the nearest that isn't.
pub spec fn Grid.height(self, column: Int, row: Int) -> Int {
  @ground[max(min(row, @rows - 1), 0)].height(column)
}

pub fn Grid.new(
  columns: Side,
  west: Int,
  south: Int,
  cell_size: CellSize,
  take ground: List<Heights>,
  take holes: BitSet = BitSet(),
) -> Grid {
  require ground.all(row => row.low.size == columns)

  peaks = Pyramid.of(
    Peaks.of(ground, columns),
    columns.ceil_div(tile_side),
    ground.size.ceil_div(tile_side),
  )
  Grid { columns, rows: ground.size, west, south, cell_size, ground, peaks, holes }
}

// Cuts heights into rows. The map's southwest corner is at 0,0.
pub fn Grid.of(columns: Side, cell_size: CellSize, heights: [Ground]) -> Grid {
  require heights.size % columns == 0

  Grid.new(columns, 0, 0, cell_size, heights.chunks(columns).map(row => Heights.of(row)))
}

pub inline fn Grid.elevation(self, cell: Cell) -> lengths.Elevation {
  require cell.column < @columns, cell.row < @rows
  claim result == @height(cell.column, cell.row)

  @ground[cell.row].at(cell.column)
}

// No cell is higher than this, in or next to the rectangle that has these two at opposite corners.
pub inline fn Grid.highest(self, one: Cell, other: Cell) -> Ground {
  proved require max(one.column, other.column) < @columns, max(one.row, other.row) < @rows
  claim every row in min(one.row, other.row) - 1..max(one.row, other.row) + 2 {
    every column in min(one.column, other.column) - 1..max(one.column, other.column) + 2 {
      @height(column, row) <= result
    }
  } by {
    a_peak_is_above_its_neighbors(
      self,
      column.clamp(min(one.column, other.column), max(one.column, other.column)),
      row.clamp(min(one.row, other.row), max(one.row, other.row)),
      column,
      row,
    )
  }

  (left, right) = (min(one.column, other.column), max(one.column, other.column))
  (top, bottom) = (min(one.row, other.row), max(one.row, other.row))
  @peaks.highest(left / tile_side, right / tile_side, top / tile_side, bottom / tile_side)
}

proof fn a_peak_is_above_its_neighbors(map: Grid, column: Size, row: Size, x: Int, y: Int) {
  require column < map.columns, row < map.rows, (x - column).abs() <= 1, (y - row).abs() <= 1
  claim map.height(x, y) <= map.peaks.finest().peak(column / tile_side, row / tile_side)
}

pub spec fn Grid.has(self, point: Point) -> Bool {
  0 <= point.x - @west < @columns * @cell_size and 0 <= point.y - @south < @rows * @cell_size
}

// Whether a cell is on the map, and has this point. It includes its west and south edges.
pub spec fn Grid.has_in(self, cell: Cell, point: Point) -> Bool {
  cell.column < @columns
    and cell.row < @rows
    and 0 <= point.x - @west - cell.column * @cell_size < @cell_size
    and 0 <= point.y - @south - (@rows - 1 - cell.row) * @cell_size < @cell_size
}

pub spec fn Grid.has_hole(self, cell: Cell) -> Bool {
  opaque

  cell.column < @columns and cell.row < @rows and @holes.has(cell.row * @columns + cell.column)
}

pub inline fn Grid.is_hole(self, cell: Cell) -> Bool {
  require cell.column < @columns, cell.row < @rows
  claim result == @has_hole(cell)

  @holes.has(cell.row * @columns + cell.column)
}

// Returns none for a point that's off the map.
pub fn Grid.cell_at(self, point: Point) -> Cell? {
  claim if result is some(cell) { @has_in(cell, point) }
  claim (result is not none) == @has(point)

  column = (point.x - @west).floor_div(@cell_size)
  rows_below = (point.y - @south).floor_div(@cell_size)
  if not (0 <= column < @columns and 0 <= rows_below < @rows) { return none }
  Cell { column, row: @rows - 1 - rows_below }
}

// Along either axis, two points' cells are no further apart than their distance, rounded up.
pub proof fn cells_apart(a: Int, b: Int, distance: Size, size: CellSize) {
  claim if a - b <= distance {
    a.floor_div(size) - b.floor_div(size) <= distance.ceil_div(size)
  }

  claim if b - a <= distance {
    b.floor_div(size) - a.floor_div(size) <= distance.ceil_div(size)
  }
}

test "a point is in the cell that has its west and south edges" {
  metre = lengths.microns_per_metre
  grid = Grid.new(2, -metre, 0, metre, [Heights.of([1, 2]), Heights.of([3, 4])])
  expect grid.cell_at(Point { x: -metre, y: 0 }) == Cell { column: 0, row: 1 }
  expect grid.cell_at(Point { x: 0, y: metre }) == Cell { column: 1, row: 0 }
  expect grid.cell_at(Point { x: -metre - 1, y: 0 }) is none
  expect grid.cell_at(Point { x: 0, y: -1 }) is none
  expect grid.cell_at(Point { x: metre, y: 0 }) is none
  expect grid.cell_at(Point { x: 0, y: 2 * metre }) is none
  expect grid.elevation(Cell { column: 0, row: 1 }) == 3
}

test "a rectangle's highest ground takes in a spike that's next to it, but not a distant one" (
  corners: [(u8, u8); 2],
  spike: (u8, u8),
) {
  [one, other, at] = [corners[0], corners[1], spike].map(((x, y)) => Cell {
    column: x,
    row: Int(y) % 70,
  }) else panic("there are three")

  var ground = List<Ground>.filled(256 * 70, 0)
  ground[at.row * 256 + at.column] = 9
  (width, height) = ((one.column - other.column).abs(), (one.row - other.row).abs())
  away = max(
    (2 * at.column - one.column - other.column).abs() - width,
    (2 * at.row - one.row - other.row).abs() - height,
  ) / 2

  found = Grid.of(256, lengths.microns_per_metre, ground).highest(one, other)
  if away <= 1 { expect found == 9 }
  if away > 2 * (max(width, height) + tile_side) { expect found == 0 }
}
