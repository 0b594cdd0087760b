// Why sorting the roofs by square loses none of them.
part of roof_index

spec fn line_at(squares: Squares, cells: Int) -> Int { cells >> squares.bits }

spec fn square_at(squares: Squares, column: Size, row: Size) -> Int {
  claim result >= 0

  line_at(squares, row) * squares.columns + line_at(squares, column)
}

// This is -1 for a roof that's off the map.
spec fn square_of(squares: Squares, roof: Roof) -> Int {
  opaque

  claim (result >= 0) == (roof.spot is not none)

  if roof.spot is some(spot) { square_at(squares, spot.column, spot.row) } else { -1 }
}

spec fn count_in(roofs: [Roof], squares: Squares, square: Int) -> Int {
  roofs.count(roof => square_of(squares, roof) == square)
}

spec fn count_before(roofs: [Roof], squares: Squares, square: Int) -> Int {
  roofs.count(roof => 0 <= square_of(squares, roof) < square)
}

// Where a roof belongs in `by_square`.
spec fn slot_of(roofs: [Roof], squares: Squares, number: Int) -> Int {
  require 0 <= number < roofs.size

  square = square_of(squares, roofs[number])
  count_before(roofs, squares, square + 1) - count_in(roofs[..number], squares, square) - 1
}

spec fn are_filed(roofs: [Roof], squares: Squares, by_square: [Size], count: Int) -> Bool {
  count <= roofs.size and every number in 0..count {
    roofs[number].spot is none or by_square.get(slot_of(roofs, squares, number)) == number
  }
}

proof fn counts_add_up(roofs: [Roof], squares: Squares, square: Int) {
  require square >= 0
  claim count_before(roofs, squares, square + 1)
    == count_before(roofs, squares, square) + count_in(roofs, squares, square)
  claim count_before(roofs, squares, 0) == 0
}

proof fn starts_rise(roofs: [Roof], squares: Squares, square: Int, later: Int) {
  claim if square <= later {
    count_before(roofs, squares, square) <= count_before(roofs, squares, later)
  }
}

proof fn slot_is_in_its_square(roofs: [Roof], squares: Squares, number: Int) {
  require 0 <= number < roofs.size, roofs[number].spot is not none
  claim count_before(roofs, squares, square_of(squares, roofs[number]))
    <= slot_of(roofs, squares, number)
  claim slot_of(roofs, squares, number)
    < count_before(roofs, squares, square_of(squares, roofs[number]) + 1)
}

proof fn slots_differ(roofs: [Roof], squares: Squares, earlier: Int, number: Int) {
  require 0 <= earlier < number < roofs.size,
    roofs[earlier].spot is not none,
    roofs[number].spot is not none
  claim slot_of(roofs, squares, earlier) != slot_of(roofs, squares, number)

  (one, other) = (square_of(squares, roofs[earlier]), square_of(squares, roofs[number]))
  slot_is_in_its_square(roofs, squares, earlier)
  slot_is_in_its_square(roofs, squares, number)
  starts_rise(roofs, squares, one + 1, other)
  starts_rise(roofs, squares, other + 1, one)
}

proof fn filed_between(
  roofs: [Roof],
  squares: Squares,
  by_square: [Size],
  number: Size,
  first: Int,
  end: Int,
  from: Size,
  to: Size,
) {
  require number < roofs.size, are_filed(roofs, squares, by_square, roofs.size)
  require 0 <= first <= square_of(squares, roofs[number]) < end
  require from == count_before(roofs, squares, first), to == count_before(roofs, squares, end)
  require from <= to <= by_square.size
  claim by_square[from..to].has(number)

  slot_is_in_its_square(roofs, squares, number)
}

spec fn is_marked(marked: [u64], roof: Int) -> Bool {
  0 <= roof < 64 * marked.size and has_bit(marked[roof / 64], roof % 64)
}
