import random
import ./coverage { Lattice, Window }
import ./heights { Ground }
import ./rays { Octant }
import ./view { Earth }
import ./worlds { Terrain, map_of, mast_at }

fn samples_of(view: View, own: Lattice, share: Lattice) -> ByPicture<Samples> {
  ByPicture { own: Samples.new(own, view.origin), share: Samples.new(share, view.origin) }
}

// The ground swings between the most and the least that a narrow band allows.
test "the narrow band agrees with the wide one, out to its last ring" {
  set_time_limit(120s)
  var rng = random.new(1)
  (length, is_east) = (4097, each(true, false))
  ground: List<Ground> = List.filled_by(length * 20, i => {
    ring = if is_east { i % length } else { i / 20 }
    i32(
      if i == 0 {
        0
      } else {
        max(ring * 83 - 170_000 - rng.below(3) * rng.below(900), -170_000)
      }
    )
  })

  map = map_of(if is_east { length } else { 20 }, 1, ground)
  view = View.new(map, mast_at(map, 0, 0, 0), :flat)
  octant: Octant = if is_east { :east_southeast } else { :south_southeast }
  targets = List.filled_by(1000, i => {
    (ring, across) = (length - 1000 + i, 1 + i % 19)
    Target {
      link_index: i,
      ring,
      ray: rays.owner(ring, across),
      top: Frame.new(view, octant).ground(ring, across),
    }
  })

  piece = Wedge { octant, from: 1, to: parts / 16, depth: length - 1, targets }
  whole = Window.whole(map)
  samples = samples_of(view, Lattice.of(whole, 32_768), Lattice.of(whole, 1000))
  house = House { height: 100, max_pole: 300 }
  narrow = NarrowBand.of(view, piece.depth) else panic("the view should suit a narrow band")
  found = sweep(narrow, view, piece, house, samples)
  expect found == sweep(WideBand.new(), view, piece, house, samples)
  expect found.poles.any(((_, pole)) => pole > 0) and found.poles.any(((_, pole)) => pole == 0)
  expect NarrowBand.of(view, piece.depth + 1) is none
}

test "skimming agrees with sweeping, in any wedge" (
  seed: u64,
  terrain: Terrain,
  earth: Earth,
  octant: Octant,
) {
  var rng = random.new(seed)
  world = worlds.hilly_world(seed, terrain)
  view = View.new(world.map, world.mast, earth)
  var targets = List<Target>()
  for ring in 1..view.depth(octant, 0) {
    across = rng.below(view.cells_in_view(octant, ring))
    if not (0 < across < ring) { continue }
    top = Frame.new(view, octant).ground(ring, across)
    targets.push(Target { link_index: targets.size, ring, ray: rays.owner(ring, across), top })
  }

  (own, share) = (Lattice.of(view.window, 300), Lattice.of(view.window, 70))
  samples = samples_of(view, own, share)
  house = House { height: terrain.spread / 100, max_pole: terrain.spread / 50 }
  for piece in wedge.divide(view, octant, targets, 1 << (12 + rng.below(10))) {
    outcomes = [
      skim(view, piece, house, samples),
      sweep(WideBand.new(), view, piece, house, samples),
    ].map(found => {
      var painted = ByPicture {
        own: view.blocked_coverage(own),
        share: view.blocked_coverage(share),
      }

      painted.own.paint(found.patches.own)
      painted.share.paint(found.patches.share)
      (found.poles.sorted(), painted)
    })

    expect outcomes[0] == outcomes[1]
  }
}

test "a wedge is skimmed if it's open and its samples are few" {
  (wall, pixels, expected) = each((0, 40, true), (5000, 40, false), (0, 1600, false))
  map = map_of(200, 1, List.filled_by(200 * 200, i => i32(if i == 1 { wall } else { 0 })))
  view = View.new(map, mast_at(map, 0, 0, 2000), :round)
  piece = Wedge { octant: :east_southeast, from: 0, to: parts / 2, depth: 199, targets: [] }
  shown = Lattice.of(view.window, pixels)
  expect is_worth_skimming(
    view,
    piece,
    House { height: 500, max_pole: 300 },
    samples_of(view, shown, shown),
  ) == expected
}
