// The height map.
import bitset { BitSet }
import ./heights { Ground, Heights }
import ./lengths { CellSize, Point }
import ./peaks { Peaks }

// The limit keeps the products that compare two slopes within 64 bits.
pub const max_side = 1 << 18

pub type Side = Int where 1 <= it <= max_side

// Row 0 is the northernmost, and column 0 the westernmost.
pub data Cell { column: Size, row: Size }

// `west` and `south` are the map's outer edges, in microns. `holes` has the cells that had no data,
// counted row by row, and `ground` has the height that they were filled to.
pub type Grid {
  pub readonly columns: Side,
  pub readonly rows: Side,
  pub readonly west: Int,
  pub readonly south: Int,
  pub readonly cell_size: CellSize,
  pub readonly ground: List<Heights>,
  pub readonly peaks: Peaks,
  holes: BitSet,
} where ground.size == rows
  claim every row in @ground { row.low.size == @columns }
  claim @peaks.are_above(@ground)

// A cell that's off the map has the height of the nearest that isn't.
pub spec fn Grid.height(self, column: Int, row: Int) -> Int {
  @ground[max(min(row, @rows - 1), 0)].height(column)
}

pub fn Grid.new(
  columns: Side,
  west: Int,
  south: Int,
  cell_size: CellSize,
  take ground: List<Heights>,
  take holes: BitSet = BitSet(),
) -> Grid {
  require ground.all(row => row.low.size == columns)

  peaks = Peaks.of(ground, columns)
  Grid { columns, rows: ground.size, west, south, cell_size, ground, peaks, holes }
}

// Cuts heights into rows. The map's southwest corner is at 0,0.
pub fn Grid.of(columns: Side, cell_size: CellSize, heights: [Ground]) -> Grid {
  require heights.size % columns == 0

  Grid.new(columns, 0, 0, cell_size, heights.chunks(columns).map(row => Heights.of(row)))
}

pub inline fn Grid.elevation(self, cell: Cell) -> lengths.Elevation {
  require cell.column < @columns, cell.row < @rows
  claim result == @height(cell.column, cell.row)

  @ground[cell.row].at(cell.column)
}

pub spec fn Grid.has(self, point: Point) -> Bool {
  0 <= point.x - @west < @columns * @cell_size and 0 <= point.y - @south < @rows * @cell_size
}

// Whether a cell is on the map, and has this point. It includes its west and south edges.
pub spec fn Grid.has_in(self, cell: Cell, point: Point) -> Bool {
  cell.column < @columns
    and cell.row < @rows
    and 0 <= point.x - @west - cell.column * @cell_size < @cell_size
    and 0 <= point.y - @south - (@rows - 1 - cell.row) * @cell_size < @cell_size
}

pub spec fn Grid.has_hole(self, cell: Cell) -> Bool {
  opaque

  cell.column < @columns and cell.row < @rows and @holes.has(cell.row * @columns + cell.column)
}

pub inline fn Grid.is_hole(self, cell: Cell) -> Bool {
  require cell.column < @columns, cell.row < @rows
  claim result == @has_hole(cell)

  @holes.has(cell.row * @columns + cell.column)
}

// Returns none for a point that's off the map.
pub fn Grid.cell_at(self, point: Point) -> Cell? {
  claim if result is some(cell) { @has_in(cell, point) }
  claim (result is not none) == @has(point)

  column = (point.x - @west).floor_div(@cell_size)
  rows_below = (point.y - @south).floor_div(@cell_size)
  if not (0 <= column < @columns and 0 <= rows_below < @rows) { return none }
  Cell { column, row: @rows - 1 - rows_below }
}

// Along either axis, two points' cells are no further apart than their distance, rounded up.
pub proof fn cells_apart(a: Int, b: Int, distance: Size, size: CellSize) {
  claim if a - b <= distance {
    a.floor_div(size) - b.floor_div(size) <= distance.ceil_div(size)
  }

  claim if b - a <= distance {
    b.floor_div(size) - a.floor_div(size) <= distance.ceil_div(size)
  }
}

test "a point is in the cell that has its west and south edges" {
  metre = lengths.microns_per_metre
  grid = Grid.new(2, -metre, 0, metre, [Heights.of([1, 2]), Heights.of([3, 4])])
  expect grid.cell_at(Point { x: -metre, y: 0 }) == Cell { column: 0, row: 1 }
  expect grid.cell_at(Point { x: 0, y: metre }) == Cell { column: 1, row: 0 }
  expect grid.cell_at(Point { x: -metre - 1, y: 0 }) is none
  expect grid.cell_at(Point { x: 0, y: -1 }) is none
  expect grid.cell_at(Point { x: metre, y: 0 }) is none
  expect grid.cell_at(Point { x: 0, y: 2 * metre }) is none
  expect grid.elevation(Cell { column: 0, row: 1 }) == 3
}
