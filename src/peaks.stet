// The highest ground in each square tile of the map, so that a sweep can pass over a tile that's in
// shadow without reading it.
import parallel
import ./heights { Ground, Heights }

pub const tile_side = 16

pub type Peaks { columns: Size, highest: List<Ground> }

pub fn Peaks.of(ground: [Heights], cell_columns: Size) -> Peaks {
  columns = cell_columns.ceil_div(tile_side)
  var highest = List<Ground>.filled(columns * ground.size.ceil_div(tile_side), 0)
  parallel.each_index(ground.size.ceil_div(tile_side), row => {
    find_peaks(ground.chunk_up_to(row, tile_side), edit highest.chunk(row, columns))
  })

  Peaks { columns, highest }
}

simd fn find_peaks(rows: [Heights], edit peaks: [Ground]) {
  var highest = List<i32>.filled(peaks.size * tile_side, i32.min_value())
  for row in rows {
    (lowest, low, high) = (row.lowest, row.low[..], row.high[..])
    edit line = highest[..low.size]
    if high.is_empty() {
      for i in 0..low.size { line[i] = max(line[i], lowest + i32(low[i])) }
    } else {
      for i in 0..low.size { line[i] = max(line[i], row.at(i)) }
    }
  }

  for tile, edit peak in peaks {
    cells = highest.chunk(tile, tile_side)
    var most = i32.min_value()
    for k in 0..tile_side { most = max(most, cells[k]) }
    peak = most
  }
}

// These count tiles, and not cells.
pub inline fn Peaks.at(self, column: Size, row: Size) -> Ground {
  @highest[row * @columns + column]
}

pub inline fn Peaks.prefetch(self, column: Int, row: Int) {
  @highest.prefetch(row * @columns + column)
}

test "a tile's peak is the highest of its cells" (cells: List<Ground>, width: u8) {
  columns = Int(width) % 40 + 1
  ground: List<Ground> =
    List.filled_by(37 * columns, i => cells.get(i % (cells.size + 11)) else i32(-i))
  peaks = Peaks.of(ground.chunks(columns).map(row => Heights.of(row)), columns)
  var expected = List<Ground>.filled(peaks.highest.size, -2_000_000)
  for i, height in ground {
    edit peak = expected[i / columns / tile_side * peaks.columns + i % columns / tile_side]
    peak = max(peak, height)
  }

  expect peaks.highest == expected
}
