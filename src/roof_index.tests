import ./lengths { Point }
import ./view { View }
import ./worlds

type Near = Int where -5 <= it <= 5

// The numbers are small, so that roofs are often at exactly the range. A step is half a cell on the
// small map, and more than a square on the large one.
test "the index finds every roof in range, once" (
  points: List<(Near, Near)>,
  x: Near,
  y: Near,
  range: Near,
) {
  (side, step) = each((6, 5_000), (260, 235_000))
  map = worlds.moved(Grid.of(side, 10_000, List.filled(side * side, 0)), -5 * step, -5 * step)
  roofs = points.map(point => Roof.on(map, Point { x: point.0 * step, y: point.1 * step }, 0))
  at = Point { x: x * step, y: y * step }
  cell = map.cell_at(at) else panic("every point is on the map")
  mast = Mast { name: "", at, cell, height: 0, range: range.abs() * step }

  expected = List
    .filled_by(points.size, i => i)
    .filter(i => (points[i].0 - x).pow(2) + (points[i].1 - y).pow(2) <= range * range)
  found = RoofIndex.new(roofs, map).in_range_of(mast, View.new(map, mast, :flat).window)
  expect found.map(i => Int(i)) == expected
}
