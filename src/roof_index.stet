// Finds the roofs in a mast's range without looking at all of them.
import masks
import ./coverage { Window }
import ./grid { Grid }
import ./sites { Mast, Roof }

// The map is divided into at most this many squares on a side.
const max_squares = 128

// `by_square` has the roofs that are on the map, square by square and row by row from the north,
// and `starts` says where each square's begin. A square is two to the power `square_bits` cells
// wide.
pub type RoofIndex {
  pub readonly roofs: [Roof],
  square_bits: Int where 0 <= it <= 18,
  columns: Size,
  starts: List<Size>,
  by_square: List<Size>,
}

pub fn RoofIndex.new(roofs: [Roof], map: Grid) -> RoofIndex {
  from roofs

  square_bits = (max(map.columns, map.rows).ceil_div(max_squares) - 1).bit_width()
  (columns, rows) = (((map.columns - 1) >> square_bits) + 1, ((map.rows - 1) >> square_bits) + 1)
  var index = RoofIndex { roofs, square_bits, columns, starts: [], by_square: [] }

  var ends = List<Size>.filled(columns * rows + 1, 0)
  for roof in roofs {
    if roof.spot is some(spot) { ends[index.square_of(spot.column, spot.row)] += 1 }
  }

  // Each square is filled from its end, so that leaves `ends` at their starts.
  for square in 1..ends.size { ends[square] += ends[square - 1] }
  var by_square = List<Size>.filled(ends[ends.size - 1], 0)
  for number, roof in roofs {
    spot = roof.spot else continue
    edit end = ends[index.square_of(spot.column, spot.row)]
    end -= 1
    by_square[end] = number
  }

  (index.starts, index.by_square) = (ends, by_square)
  index
}

inline fn RoofIndex.square_of(self, column: Size, row: Size) -> Size {
  (row >> @square_bits) * @columns + (column >> @square_bits)
}

// Returns positions in `roofs`, in order. `window` has every point on the map that's in range.
pub fn RoofIndex.in_range_of(self, mast: Mast, window: Window) -> List<Size> {
  // Roofs beyond range never count.
  claim every roof in result { roof < @roofs.size and mast.reaches(@roofs[roof].at) }

  nearby = @within(window)
  var found = List<Size>()
  found.reserve_exact(nearby.size)
  for i, roof in nearby {
    @roofs.prefetch(nearby.get(i + 24) else 0)
    if mast.reaches(@roofs[roof].at) { found.push(roof) }
  }

  found
}

// Returns the roofs of every square that the window touches. A bit for each puts them in order.
fn RoofIndex.within(self, window: Window) -> List<Size> {
  var marked = List.filled(@roofs.size.ceil_div(64), u64(0)), count = 0
  right = window.left + window.columns - 1
  for row in window.top.round_down(1 << @square_bits)..window.top + window.rows by 1
      << @square_bits {
    (from, to) = (@starts[@square_of(window.left, row)], @starts[@square_of(right, row) + 1])
    for roof in @by_square[from..to] { marked[roof / 64] |= u64(1) << (roof % 64) }
    count += to - from
  }

  var roofs = List<Size>()
  roofs.reserve_exact(count)
  for word, bits in marked {
    var left = bits
    while left != 0 {
      roofs.push(64 * word + masks.first_set_bit(left))
      left = masks.clear_first_set_bit(left)
    }
  }

  roofs
}
