// Finds the roofs in a mast's range without looking at all of them.
part proofs/roof_index

import masks
import ./coverage { Window }
import ./grid { Grid }
import ./sites { Mast, Roof }

// The map is divided into at most this many squares on a side.
const max_squares = 128

// A square is two to the power `bits` cells wide, and a row of them has `columns`.
data Squares { bits: Int where 0 <= it <= 18, columns: Size }

inline fn Squares.number(self, column: Size, row: Size) -> Size {
  claim result == square_at(self, column, row)

  (row >> @bits) * @columns + (column >> @bits)
}

// `by_square` has the roofs that are on the map, square by square and row by row from the north,
// and `starts` says where each square's begin.
pub type RoofIndex {
  pub readonly roofs: [Roof],
  squares: Squares,
  starts: List<Size>,
  by_square: List<Size>,
}
  claim every square, start in @starts { start == count_before(@roofs, @squares, square) }
  claim are_filed(@roofs, @squares, @by_square, @roofs.size)

pub fn RoofIndex.new(roofs: [Roof], map: Grid) -> RoofIndex {
  from roofs
  claim result.roofs == roofs

  bits = (max(map.columns, map.rows).ceil_div(max_squares) - 1).bit_width()
  (columns, rows) = (((map.columns - 1) >> bits) + 1, ((map.rows - 1) >> bits) + 1)
  squares = Squares { bits, columns }

  // Each square is filled from its end, so that leaves `ends` at their starts.
  var ends = find_ends(roofs, squares, columns * rows + 1)
  var by_square = List<Size>.filled(ends[ends.size - 1], 0)
  for number, roof in roofs {
    invariant every square in 0..ends.size {
      ends[square]
        == count_before(roofs, squares, square + 1) - count_in(roofs[..number], squares, square)
    }

    invariant are_filed(roofs, squares, by_square, number)

    spot = roof.spot else continue
    edit end = ends[squares.number(spot.column, spot.row)]
    end -= 1
    prove end == slot_of(roofs, squares, number)
    prove every earlier in 0..number {
      roofs[earlier].spot is none or slot_of(roofs, squares, earlier) != end
    } by {
      slots_differ(roofs, squares, earlier, number)
    }

    by_square[end] = number
  }

  prove every square in 0..ends.size { ends[square] == count_before(roofs, squares, square) } by {
    counts_add_up(roofs, squares, square)
  }

  RoofIndex { roofs, squares, starts: ends, by_square }
}

// Returns how many roofs are in each square or an earlier one.
fn find_ends(roofs: [Roof], squares: Squares, count: Size) -> List<Size> {
  claim every square, end in result { end == count_before(roofs, squares, square + 1) }

  var ends = List<Size>.filled(count, 0)
  for number, roof in roofs {
    invariant every square, end in ends { end == count_in(roofs[..number], squares, square) }

    if roof.spot is some(spot) { ends[squares.number(spot.column, spot.row)] += 1 }
  }

  for next in 1..ends.size {
    invariant every square, end in ends {
      end
        == if square < next {
          count_before(roofs, squares, square + 1)
        } else {
          count_in(roofs, squares, square)
        }
    }

    ends[next] += ends[next - 1]
  }

  ends
}

pub spec fn are_rising(roofs: [Size]) -> Bool {
  every j in 0..roofs.size {
    every i in 0..j { roofs[i] < roofs[j] }
  }
}

pub spec fn is_inside(roof: Roof, window: Window) -> Bool {
  roof.spot is some(spot) and window.has(spot.cell())
}

// Returns positions in `roofs`, in order. `window` has every point on the map that's in range.
pub fn RoofIndex.in_range_of(self, mast: Mast, window: Window) -> List<Size> {
  // Roofs beyond range never count.
  claim every roof in result { roof < @roofs.size and mast.reaches(@roofs[roof].at) }

  // Every roof in the window that's in range does, once.
  claim every number, roof in @roofs {
    if is_inside(roof, window) and mast.reaches(roof.at) { result.has(number) }
  }

  claim are_rising(result)

  nearby = @within(window)
  var found = List<Size>()
  found.reserve_exact(nearby.size)
  for i, roof in nearby {
    invariant every k in 0..i {
      nearby[k] < @roofs.size and if mast.reaches(@roofs[nearby[k]].at) { found.has(nearby[k]) }
    }

    @roofs.prefetch(nearby.get(i + 24) else 0)
    if mast.reaches(@roofs[roof].at) { found.push(roof) }
  }

  found
}

// Returns the roofs of every square that the window touches. A bit for each puts them in order.
fn RoofIndex.within(self, window: Window) -> List<Size> {
  claim every number, roof in @roofs {
    if is_inside(roof, window) { result.has(number) }
  }

  claim are_rising(result)

  var marked = List.filled(@roofs.size.ceil_div(64), u64(0)), count: Size = 0
  bits = @squares.bits
  (left, right) = (window.left >> bits, (window.left + window.columns - 1) >> bits)
  (top, bottom) = (window.top >> bits, (window.top + window.rows - 1) >> bits)
  prove every roof in @roofs {
    if is_inside(roof, window) and roof.spot is some(spot) {
      left <= line_at(@squares, spot.column) <= right
        and top <= line_at(@squares, spot.row) <= bottom
    }
  }

  for row in top..bottom + 1 {
    invariant every number, roof in @roofs {
      if is_inside(roof, window) and roof.spot is some(spot) and line_at(@squares, spot.row) < row {
        is_marked(marked, number)
      }
    }

    first = row * @squares.columns
    (from, to) = (@starts[first + left], @starts[first + right + 1])
    mark(edit marked, @by_square[from..to])
    count += to - from
    prove every number, roof in @roofs {
      if is_inside(roof, window)
          and roof.spot is some(spot)
          and line_at(@squares, spot.row) == row {
        @by_square[from..to].has(number)
      }
    } by {
      filed_between(@roofs, @squares, @by_square, number, first + left, first + right + 1, from, to)
    }
  }

  list_marked(marked, count)
}

inline fn mark(edit marked: [u64], roofs: [Size]) {
  claim every roof: Size {
    if is_marked(old marked, roof) or roofs.has(roof) { is_marked(marked, roof) }
  }

  for roof in roofs {
    word = marked[roof / 64]
    marked[roof / 64] = word | (u64(1) << (roof % 64))
  }
}

inline fn list_marked(marked: [u64], count: Size) -> List<Size> {
  claim every roof: Size {
    if is_marked(marked, roof) { result.has(roof) }
  }

  claim are_rising(result)

  var roofs = List<Size>()
  roofs.reserve_exact(count)
  for word, bits in marked {
    var left = bits
    while left != 0 {
      invariant every roof in 0..64 * word + 64 {
        if is_marked(marked, roof) {
          roofs.has(roof) or (roof / 64 == word and has_bit(left, roof % 64))
        }
      }

      invariant are_rising(roofs)
        and every roof in roofs { roof < 64 * word + masks.first_set_bit(left) }

      roofs.push(64 * word + masks.first_set_bit(left))
      left = masks.clear_first_set_bit(left)
    }
  }

  roofs
}
