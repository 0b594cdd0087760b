// What a typical house would see from the cells that a picture shows.
import ./grid { Cell, Grid }

// From worst to best.
pub type Shade = out_of_range | blocked | needs_pole | in_sight

// A shade's position in that order. Vector code can work with numbers, but not with cases.
pub type ShadeCode = u8 where it <= 3

pub inline fn Shade.code(self) -> ShadeCode { u8(Int(self)) }

// A rectangle of cells.
pub data Window { left: Size, top: Size, columns: grid.Side, rows: grid.Side }

pub fn Window.whole(map: Grid) -> Window {
  Window { left: 0, top: 0, columns: map.columns, rows: map.rows }
}

// The part of the map that's at most `radius` columns and rows from a cell.
pub fn Window.around(center: Cell, radius: Size, map: Grid) -> Window {
  (left, top) = (max(center.column - radius, 0), max(center.row - radius, 0))
  columns = min(center.column + radius + 1, map.columns) - left
  Window { left, top, columns, rows: min(center.row + radius + 1, map.rows) - top }
}

pub fn Window.has(self, cell: Cell) -> Bool {
  @left <= cell.column < @left + @columns and @top <= cell.row < @top + @rows
}

// The most that a picture may measure on its longer side.
pub type Pixels = Int where 1 <= it <= 32_768

// How many cells wide a pixel has to be, for the window to fit in a picture.
pub fn Window.shrink(self, longest: Pixels) -> Size { max(@columns, @rows).ceil_div(longest) }

// The cells where some of the map's columns and rows cross. Both lists are in rising order.
pub data Lattice { columns: List<Size>, rows: List<Size> }

pub spec fn are_rising(lines: [Size], limit: Int) -> Bool {
  every j, line in lines {
    line < limit and every i in 0..j { lines[i] < line }
  }
}

pub spec fn Lattice.is_on(self, map: Grid) -> Bool {
  are_rising(@columns, map.columns) and are_rising(@rows, map.rows)
}

// Its cells' places count from 0, row by row.
pub spec fn Lattice.count(self) -> Int { @columns.size * @rows.size }

pub spec fn Lattice.cell(self, place: Int) -> Cell {
  opaque

  width = max(@columns.size, 1)
  Cell { column: @columns.get(place % width) else 0, row: @rows.get(place / width) else 0 }
}

pub proof fn a_cell_has_a_place(lattice: Lattice, x: Int, y: Int) {
  require 0 <= x < lattice.columns.size, 0 <= y < lattice.rows.size

  spec place = y * lattice.columns.size + x
  claim 0 <= place < lattice.count()
  claim lattice.cell(place) == Cell { column: lattice.columns[x], row: lattice.rows[y] }
}

// The cells that a picture shows. A pixel that covers several shows the one in its middle.
pub fn Lattice.of(window: Window, longest: Pixels) -> Lattice {
  claim are_rising(result.columns, window.left + window.columns)
  claim are_rising(result.rows, window.top + window.rows)

  shrink = window.shrink(longest)
  Lattice {
    columns: middles(window.left, window.columns, shrink),
    rows: middles(window.top, window.rows, shrink),
  }
}

fn middles(first: Size, count: Size, shrink: Size) -> List<Size> {
  require shrink > 0
  claim are_rising(result, first + count)

  List.filled_by(count.ceil_div(shrink), i => first + min(i * shrink + shrink / 2, count - 1))
}

pub fn Lattice.within(self, window: Window) -> Lattice {
  Lattice {
    columns: @columns[
      count_below(@columns, window.left)..count_below(@columns, window.left + window.columns)
    ],
    rows: @rows[count_below(@rows, window.top)..count_below(@rows, window.top + window.rows)],
  }
}

pub fn count_below(lines: [Size], limit: Int) -> Size {
  claim result <= lines.size
  claim if are_rising(lines, grid.max_side) {
    every i, line in lines { (i < result) == (line < limit) }
  }

  lines.partition_point(line => line < limit)
}

// A shade for each cell of a lattice, row by row.
pub data Coverage { lattice: Lattice, shades: List<ShadeCode> }
  where shades.size == lattice.columns.size * lattice.rows.size

pub fn Coverage.empty(take lattice: Lattice) -> Coverage {
  shades =
    List<ShadeCode>.filled(lattice.columns.size * lattice.rows.size, Shade.out_of_range.code())
  Coverage { lattice, shades }
}

// Gives each cell the better of its own shade and the one that it has in a part of this lattice.
pub fn Coverage.improve(edit self, part: Coverage) {
  if part.shades.is_empty() { return }
  (columns, inner) = (@lattice.columns.size, part.lattice)
  left = count_below(@lattice.columns, inner.columns[0])
  top = count_below(@lattice.rows, inner.rows[0])
  for row in 0..inner.rows.size {
    start = (top + row) * columns + left
    keep_better(
      edit @shades[start..start + inner.columns.size],
      part.shades.chunk(row, inner.columns.size),
    )
  }
}

simd fn keep_better(edit shades: [ShadeCode], others: [ShadeCode]) {
  require shades.size == others.size

  for i, other in others { shades[i] = max(shades[i], other) }
}

// A mast's shades go in two pictures: its own, and its share of coverage.png.
pub type Picture = own | share
pub data ByPicture<T> { own: T, share: T }

pub inline fn ByPicture.of(self, picture: Picture) -> read T {
  if picture is :own { @own } else { @share }
}

// Neighboring samples of one ring. `start` is the first one's position in a Coverage's shades.
pub data Run { start: Size, count: Size }

// The shades that one wedge found, apart from those that it knew were blocked. They're in the order
// of the runs, each of which moves by `stride` from one to the next.
pub data Patch { stride: Int, runs: List<Run> = [], shades: List<ShadeCode> = [] }

spec fn places_of(runs: [Run], stride: Int) -> [Int] {
  runs.flat_map(run => range_list(0, run.count).map(i => run.start + i * stride))
}

// Where each of its shades belongs.
pub spec fn Patch.places(self) -> [Int] {
  opaque

  places_of(@runs, @stride)
}

pub proof fn one_more_run(before: Patch, after: Patch, run: Run) {
  require after.runs == before.runs + [run], after.stride == before.stride

  spec size = before.places().size
  claim after.places().size == size + run.count
  claim every i in 0..size { after.places()[i] == before.places()[i] }
  claim every i in size..size + run.count {
    after.places()[i] == run.start + (i - size) * after.stride
  }
}

// Each place among the first `count` has one of the shades that go there, and the rest are as they
// were.
pub spec fn is_painted(
  before: [ShadeCode],
  after: [ShadeCode],
  places: [Int],
  shades: [ShadeCode],
  count: Int,
) -> Bool {
  before.size == after.size
    and count <= places.size
    and count <= shades.size
    and every place, shade in after {
      (any i in 0..count { places[i] == place and shades[i] == shade })
        or (shade == before[place] and every i in 0..count { places[i] != place })
    }
}

pub fn Coverage.paint(edit self, patch: Patch) {
  spec places = patch.places()
  claim is_painted(old @shades, @shades, places, patch.shades, places.size)

  var offset: Size = 0
  for number, run in patch.runs {
    invariant is_painted(old @shades, @shades, places, patch.shades, offset)

    proof a_runs_places(patch, number)
    paint_run(edit @shades, patch, run, offset)
    offset += run.count
  }
}

proof fn a_runs_places(patch: Patch, number: Size) {
  require number < patch.runs.size

  spec run = patch.runs[number]
  spec offset = places_of(patch.runs[..number], patch.stride).size
  claim places_of(patch.runs[..number + 1], patch.stride).size == offset + run.count
  claim is_run_at(patch, run, offset)

  (earlier, later) = (patch.runs[..number], patch.runs[number + 1..])
  prove patch.runs == earlier + [run] + later
}

spec fn is_run_at(patch: Patch, run: Run, offset: Int) -> Bool {
  0 <= offset
    and offset + run.count <= patch.places().size
    and every i in offset..offset + run.count {
      patch.places()[i] == run.start + (i - offset) * patch.stride
    }
}

inline fn paint_run(edit all: [ShadeCode], patch: Patch, run: Run, offset: Size) {
  spec places = patch.places()
  proved require is_run_at(patch, run, offset)
  claim offset + run.count <= patch.shades.size
  claim every place, shade in all {
    (any i in offset..offset + run.count { places[i] == place and patch.shades[i] == shade })
      or (shade == (old all)[place]
        and every i in offset..offset + run.count { places[i] != place })
  }

  shades = patch.shades[offset..offset + run.count]
  if patch.stride == 1 {
    all[run.start..run.start + run.count].copy_from(shades)
  } else {
    for done, next in shades { all[run.start + done * patch.stride] = next }
  }
}

test "each cell keeps its best shade" {
  var whole = Coverage.empty(Lattice { columns: [0, 2, 4], rows: [1, 3] })
  whole.improve(Coverage {
    lattice: Lattice { columns: [2, 4], rows: [1, 3] },
    shades: [1, 0, 3, 1],
  })

  whole.improve(Coverage { lattice: Lattice { columns: [2, 4], rows: [3] }, shades: [2, 2] })

  expect whole.shades.map(shade => Int(shade)) == [0, 1, 0, 0, 3, 2]
}

test "a large window shows the middle cell of each pixel" {
  lattice = Lattice.of(Window { left: 10, top: 20, columns: 7, rows: 1 }, 3)
  expect lattice == Lattice { columns: [11, 14, 16], rows: [20] }
  expect lattice.within(Window { left: 12, top: 20, columns: 4, rows: 1 }).columns == [14]
}
