// What a typical house would see from each cell in part of the map.
import ./grid { Cell, Grid }

// From worst to best.
pub type Shade = out_of_range | blocked | needs_pole | in_sight

// A rectangle of cells.
pub data Window { left: Size, top: Size, columns: grid.Side, rows: grid.Side }

pub fn Window.whole(map: Grid) -> Window {
  Window { left: 0, top: 0, columns: map.columns, rows: map.rows }
}

// The part of the map that's at most `radius` columns and rows from a cell.
pub fn Window.around(center: Cell, radius: Size, map: Grid) -> Window {
  (left, top) = (max(center.column - radius, 0), max(center.row - radius, 0))
  columns = min(center.column + radius + 1, map.columns) - left
  Window { left, top, columns, rows: min(center.row + radius + 1, map.rows) - top }
}

pub fn Window.has(self, cell: Cell) -> Bool {
  @left <= cell.column < @left + @columns and @top <= cell.row < @top + @rows
}

pub inline fn Window.index_of(self, cell: Cell) -> Int {
  (cell.row - @top) * @columns + cell.column - @left
}

pub data Coverage { window: Window, shades: List<Shade> }
  where shades.size == window.columns * window.rows

pub fn Coverage.empty(window: Window) -> Coverage {
  Coverage { window, shades: List.filled(window.columns * window.rows, Shade.out_of_range) }
}

pub inline fn Coverage.shade_at(self, cell: Cell) -> Shade { @shades[@window.index_of(cell)] }

// Gives each cell the better of its own shade and the one that it has in a part of this window.
pub fn Coverage.improve(edit self, part: Coverage) {
  (columns, inner) = (@window.columns, part.window)
  (left, top) = (inner.left - @window.left, inner.top - @window.top)
  edit rows = @shades[top * columns..(top + inner.rows) * columns]
  rows.parallel_chunks(columns, (start, edit row) => {
    keep_better(
      edit row[left..left + inner.columns],
      part.shades.chunk(start / columns, inner.columns),
    )
  })
}

simd fn keep_better(edit shades: [Shade], others: [Shade]) {
  require shades.size == others.size

  for i, other in others {
    shades[i] = if Int(other) > Int(shades[i]) { other } else { shades[i] }
  }
}

// Neighboring cells of one ring, whose shades start at `offset` in their Patch.
pub data Run { start: Cell, count: Size, offset: Size }

// The shades that one wedge found, apart from rings that it found wholly blocked. Each run steps
// this far east and south from cell to cell.
pub data Patch { east: Int, south: Int, runs: List<Run>, shades: List<Shade> }

const band_count = 16

// A thread may only write its own rows, so each takes a band and picks its part out of every patch.
pub fn Coverage.paint(edit self, patches: [read Patch]) {
  window = @window
  band_rows = window.rows.ceil_div(band_count)
  @shades.parallel_chunks(band_rows * window.columns, (start, edit shades) => {
    top = window.top + start / window.columns
    band = Window { ..window, top, rows: shades.size / window.columns }
    for patch in patches { paint_band(edit shades, band, patch) }
  })
}

fn paint_band(edit shades: [Shade], band: Window, patch: Patch) {
  stride = patch.south * band.columns + patch.east
  for run in patch.runs {
    (from, to) = rows_within(band, run, patch.south)
    start = band.index_of(run.start)
    for i in from..to { shades[start + i * stride] = patch.shades[run.offset + i] }
  }
}

// Returns the range of a run's cells that's in a band's rows.
inline fn rows_within(band: Window, run: Run, south: Int) -> (Int, Int) {
  row = run.start.row - band.top
  if south > 0 { return (max(-row, 0), min(band.rows - row, run.count)) }
  if south < 0 {
    return (max(row - band.rows + 1, 0), min(row + 1, run.count))
  }

  (0, if 0 <= row < band.rows { run.count } else { 0 })
}

test "each cell keeps its best shade" {
  var whole = Coverage.empty(Window { left: 0, top: 0, columns: 3, rows: 2 })
  whole.improve(Coverage {
    window: Window { left: 1, top: 0, columns: 2, rows: 2 },
    shades: [:blocked, :out_of_range, :in_sight, :blocked],
  })

  whole.improve(Coverage {
    window: Window { left: 1, top: 1, columns: 2, rows: 1 },
    shades: [:needs_pole, :needs_pole],
  })

  expect whole.shades.map(shade => Int(shade)) == [0, 1, 0, 0, 3, 2]
}
