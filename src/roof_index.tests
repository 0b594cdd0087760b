import ./grid { Cell }

type Near = Int where -5 <= it <= 5

// The numbers are small, so that roofs are often at exactly the range.
test "it finds every roof in range, once" (
  points: List<(Near, Near)>,
  x: Near,
  y: Near,
  range: Near,
) {
  roofs = points.map(point => Roof {
    name: "",
    at: Point { x: point.0, y: point.1 },
    cell: none,
    height: 0,
  })

  mast = Mast {
    name: "",
    at: Point { x, y },
    cell: Cell { column: 0, row: 0 },
    height: 0,
    range: range.abs(),
  }

  expected = List
    .filled_by(points.size, i => i)
    .filter(i => (points[i].0 - x).pow(2) + (points[i].1 - y).pow(2) <= range * range)
  expect RoofIndex.new(roofs).in_range_of(mast).sorted().map(i => Int(i)) == expected
}
