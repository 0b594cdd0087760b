// What a typical house would see from the cells that a picture shows.
import ./grid { Cell, Grid }

// From worst to best.
pub type Shade = out_of_range | blocked | needs_pole | in_sight

// A shade's position in that order. Vector code can work with numbers, but not with cases.
pub type ShadeCode = u8 where it <= 3

pub inline fn Shade.code(self) -> ShadeCode { u8(Int(self)) }

// A rectangle of cells.
pub data Window { left: Size, top: Size, columns: grid.Side, rows: grid.Side }

pub fn Window.whole(map: Grid) -> Window {
  Window { left: 0, top: 0, columns: map.columns, rows: map.rows }
}

// The part of the map that's at most `radius` columns and rows from a cell.
pub fn Window.around(center: Cell, radius: Size, map: Grid) -> Window {
  (left, top) = (max(center.column - radius, 0), max(center.row - radius, 0))
  columns = min(center.column + radius + 1, map.columns) - left
  Window { left, top, columns, rows: min(center.row + radius + 1, map.rows) - top }
}

pub fn Window.has(self, cell: Cell) -> Bool {
  @left <= cell.column < @left + @columns and @top <= cell.row < @top + @rows
}

// The most that a picture may measure on its longer side.
pub type Pixels = Int where 1 <= it <= 32_768

// How many cells wide a pixel has to be, for the window to fit in a picture.
pub fn Window.shrink(self, longest: Pixels) -> Size { max(@columns, @rows).ceil_div(longest) }

// The cells where some of the map's columns and rows cross. Both lists are in rising order.
pub data Lattice { columns: List<Size>, rows: List<Size> }

// The cells that a picture shows. A pixel that covers several shows the one in its middle.
pub fn Lattice.of(window: Window, longest: Pixels) -> Lattice {
  shrink = window.shrink(longest)
  Lattice {
    columns: middles(window.left, window.columns, shrink),
    rows: middles(window.top, window.rows, shrink),
  }
}

fn middles(first: Size, count: Size, shrink: Size) -> List<Size> {
  List.filled_by(count.ceil_div(shrink), i => first + min(i * shrink + shrink / 2, count - 1))
}

pub fn Lattice.within(self, window: Window) -> Lattice {
  Lattice {
    columns: @columns[
      count_below(@columns, window.left)..count_below(@columns, window.left + window.columns)
    ],
    rows: @rows[count_below(@rows, window.top)..count_below(@rows, window.top + window.rows)],
  }
}

pub fn count_below(lines: [Size], limit: Int) -> Size {
  lines.partition_point(line => line < limit)
}

// A shade for each cell of a lattice, row by row.
pub data Coverage { lattice: Lattice, shades: List<ShadeCode> }
  where shades.size == lattice.columns.size * lattice.rows.size

pub fn Coverage.empty(take lattice: Lattice) -> Coverage {
  shades =
    List<ShadeCode>.filled(lattice.columns.size * lattice.rows.size, Shade.out_of_range.code())
  Coverage { lattice, shades }
}

// Gives each cell the better of its own shade and the one that it has in a part of this lattice.
pub fn Coverage.improve(edit self, part: Coverage) {
  if part.shades.is_empty() { return }
  (columns, inner) = (@lattice.columns.size, part.lattice)
  left = count_below(@lattice.columns, inner.columns[0])
  top = count_below(@lattice.rows, inner.rows[0])
  for row in 0..inner.rows.size {
    start = (top + row) * columns + left
    keep_better(
      edit @shades[start..start + inner.columns.size],
      part.shades.chunk(row, inner.columns.size),
    )
  }
}

simd fn keep_better(edit shades: [ShadeCode], others: [ShadeCode]) {
  require shades.size == others.size

  for i, other in others { shades[i] = max(shades[i], other) }
}

// Neighboring samples of one ring. `start` is the first one's position in a Coverage's shades.
pub data Run { start: Size, count: Size }

// The shades that one wedge found, apart from those that it knew were blocked. They're in the order
// of the runs, each of which moves by `stride` from one to the next.
pub data Patch { stride: Int, runs: List<Run> = [], shades: List<ShadeCode> = [] }

pub fn Coverage.paint(edit self, patch: Patch) {
  var offset: Size = 0
  for run in patch.runs {
    shades = patch.shades[offset..offset + run.count]
    if patch.stride == 1 {
      @shades[run.start..run.start + run.count].copy_from(shades)
    } else {
      for i, shade in shades { @shades[run.start + i * patch.stride] = shade }
    }

    offset += run.count
  }
}

test "each cell keeps its best shade" {
  var whole = Coverage.empty(Lattice { columns: [0, 2, 4], rows: [1, 3] })
  whole.improve(Coverage {
    lattice: Lattice { columns: [2, 4], rows: [1, 3] },
    shades: [1, 0, 3, 1],
  })

  whole.improve(Coverage { lattice: Lattice { columns: [2, 4], rows: [3] }, shades: [2, 2] })

  expect whole.shades.map(shade => Int(shade)) == [0, 1, 0, 0, 3, 2]
}

test "a large window shows the middle cell of each pixel" {
  lattice = Lattice.of(Window { left: 10, top: 20, columns: 7, rows: 1 }, 3)
  expect lattice == Lattice { columns: [11, 14, 16], rows: [20] }
  expect lattice.within(Window { left: 12, top: 20, columns: 4, rows: 1 }).columns == [14]
}
