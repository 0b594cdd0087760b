import random
import ./coverage { Lattice, Window }
import ./heights { Ground }
import ./worlds { map_of, mast_at }

// The ground swings between the most and the least that a narrow band allows.
test "the narrow band agrees with the wide one, out to its last ring" {
  set_time_limit(120s)
  var rng = random.new(1)
  (length, is_east) = (4097, each(true, false))
  ground: List<Ground> = List.filled_by(length * 20, i => {
    ring = if is_east { i % length } else { i / 20 }
    i32(
      if i == 0 {
        0
      } else {
        max(ring * 83 - 170_000 - rng.below(3) * rng.below(900), -170_000)
      }
    )
  })

  map = map_of(if is_east { length } else { 20 }, 1, ground)
  view = View.new(map, mast_at(map, 0, 0, 0), :flat)
  octant: Octant = if is_east { :east_southeast } else { :south_southeast }
  targets = List.filled_by(1000, i => {
    (ring, across) = (length - 1000 + i, 1 + i % 19)
    Target { link: i, ring, ray: rays.owner(ring, across), top: view.ground(octant, ring, across) }
  })

  piece = Wedge { octant, from: 1, to: parts / 16, depth: length - 1, targets }
  whole = Window.whole(map)
  lattices = [
    Samples.new(Lattice.of(whole, 32_768), view.origin),
    Samples.new(Lattice.of(whole, 1000), view.origin),
  ]
  house = House { height: 100, max_pole: 300 }
  narrow = NarrowBand.of(view, piece.depth) else panic("the view should suit a narrow band")
  found = sweep_with(narrow, view, piece, house, lattices)
  expect found == sweep_with(WideBand.new(), view, piece, house, lattices)
  expect found.poles.any(((_, pole)) => pole > 0) and found.poles.any(((_, pole)) => pole == 0)
  expect NarrowBand.of(view, piece.depth + 1) is none
}
