// The highest ground in and next to each square tile of the map, so that a sweep can pass over a
// tile that's in shadow without reading it. A ray that leaves a tile meets the ground between its
// cells and the next ones, which is why those count.
import parallel
import ./heights { Ground, Heights }

pub const tile_side = 16

pub type Peaks { columns: Size, highest: List<Ground> }

// These count tiles, and not cells.
pub spec fn Peaks.peak(self, column: Int, row: Int) -> Int {
  Int(@highest.get(row * @columns + column) else 0)
}

// No cell is higher than the peak of its tile, or of one that it touches.
pub spec fn Peaks.are_above(self, ground: [Heights]) -> Bool {
  every row in 0..ground.size {
    every other in max(row - 1, 0)..min(row + 2, ground.size) {
      every column in 0..ground[other].low.size {
        highest_beside(ground[other], column) <= @peak(column / tile_side, row / tile_side)
      }
    }
  }
}

pub spec fn highest_beside(row: Heights, column: Int) -> Int {
  max(row.height(column), max(row.height(column - 1), row.height(column + 1)))
}

pub fn Peaks.of(ground: [Heights], cell_columns: Size) -> Peaks {
  claim result.are_above(ground)

  columns = cell_columns.ceil_div(tile_side)
  var highest = List<Ground>.filled(columns * ground.size.ceil_div(tile_side), 0)
  parallel.each_index(ground.size.ceil_div(tile_side), row => {
    invariant every done in 0..min(row * tile_side, ground.size) {
      every other in max(done - 1, 0)..min(done + 2, ground.size) {
        is_under(ground[other], highest, done / tile_side * columns, row * columns)
      }
    }

    (from, to) = (max(row * tile_side - 1, 0), min((row + 1) * tile_side + 1, ground.size))
    find_peaks(ground[from..to], edit highest.chunk(row, columns))
  })

  Peaks { columns, highest }
}

// The row's tiles have their peaks between these positions, and it's nowhere above them.
spec fn is_under(row: Heights, peaks: [Ground], start: Int, end: Int) -> Bool {
  0 <= start and end <= peaks.size and every column in 0..row.low.size {
    start + column / tile_side < end
      and highest_beside(row, column) <= peaks[start + column / tile_side]
  }
}

simd fn find_peaks(rows: [Heights], edit peaks: [Ground]) {
  claim every row in rows { is_under(row, peaks, 0, peaks.size) }

  // This has a column to spare on each side.
  var highest = List<i32>.filled(peaks.size * tile_side + 2, i32.min_value())
  for at, row in rows {
    invariant every done in rows[..at] {
      done.low.size <= peaks.size * tile_side
        and every i in 0..done.low.size { done.height(i) <= highest[i + 1] }
    }

    keep_higher(edit highest[1..peaks.size * tile_side + 1][..row.low.size], row)
  }

  for tile, edit peak in peaks {
    invariant every i in 0..tile * tile_side {
      max(highest[i], max(highest[i + 1], highest[i + 2])) <= peaks[i / tile_side]
    }

    cells = highest[tile * tile_side..][..tile_side + 2]
    var most = max(cells[tile_side], cells[tile_side + 1])
    for k in 0..tile_side { most = max(most, cells[k]) }
    peak = most
  }
}

inline fn keep_higher(edit line: [i32], row: Heights) {
  require line.size == row.low.size
  claim every i, height in line { height >= (old line)[i] and height >= row.height(i) }

  (lowest, low) = (row.lowest, row.low[..])
  if row.high.is_empty() {
    for i in 0..low.size { line[i] = max(line[i], lowest + i32(low[i])) }
  } else {
    for i in 0..low.size { line[i] = max(line[i], row.at(i)) }
  }
}

// These count tiles too.
pub inline fn Peaks.at(self, column: Size, row: Size) -> Ground {
  claim result == @peak(column, row)

  @highest[row * @columns + column]
}

pub inline fn Peaks.highest_corner(
  self,
  left: Size,
  right: Size,
  top: Size,
  bottom: Size,
) -> Ground {
  claim result >= @peak(left, top) and result >= @peak(right, top)
  claim result >= @peak(left, bottom) and result >= @peak(right, bottom)

  max(max(@at(left, top), @at(right, top)), max(@at(left, bottom), @at(right, bottom)))
}

// Joins this many columns and rows of tiles, two by two.
pub fn Peaks.coarser(self, columns: Size, rows: Size) -> Peaks {
  claim every row in 0..rows {
    every column in 0..columns { @peak(column, row) <= result.peak(column / 2, row / 2) }
  }

  width = columns.ceil_div(2)
  highest: List<Ground> = List.filled_by(width * rows.ceil_div(2), at => {
    (left, top) = (at % width * 2, at / width * 2)
    @highest_corner(left, min(left + 1, columns - 1), top, min(top + 1, rows - 1))
  })

  Peaks { columns: width, highest }
}

pub inline fn Peaks.prefetch(self, column: Int, row: Int) {
  @highest.prefetch(row * @columns + column)
}

test "a tile's peak is the highest of its cells and those that touch them" (
  cells: List<Ground>,
  width: u8,
) {
  columns = Int(width) % 40 + 1
  ground: List<Ground> =
    List.filled_by(37 * columns, i => cells.get(i % (cells.size + 11)) else i32(-i))
  peaks = Peaks.of(ground.chunks(columns).map(row => Heights.of(row)), columns)
  var expected = List<Ground>.filled(peaks.highest.size, -2_000_000)
  for i, height in ground {
    for row in max(i / columns - 1, 0)..min(i / columns + 2, 37) {
      for column in max(i % columns - 1, 0)..min(i % columns + 2, columns) {
        edit peak = expected[row / tile_side * peaks.columns + column / tile_side]
        peak = max(peak, height)
      }
    }
  }

  expect peaks.highest == expected
}
