import random
import ./worlds { Terrain }

test "a leg's peak is above all the ground that its ray meets, and its halves end with tiles" (
  seed: u64,
  terrain: Terrain,
  octant: Octant,
  ray: Direction,
) {
  var rng = random.new(seed)
  world = worlds.hilly_world(seed, terrain)
  around = View.new(world.map, world.mast, :round)
  near = 1 + rng.below(100)
  (sector, leg) = (Frame.new(around, octant), Leg { near, far: near + rng.below(100) })
  (_, top) = sector.peak(leg, ray, ray)
  for ring in leg.near..=leg.far {
    for (out, aside) in [(0, 0), (0, 1), (0, 2), (1, 0), (1, 1)] {
      (step, across) = (ring + out, ray * ring / sight.parts + aside)
      column = around.origin.column + step * octant.out_east + across * octant.across_east
      row = around.origin.row + step * octant.out_south + across * octant.across_south
      nearest = Cell {
        column: column.clamp(0, world.map.columns - 1),
        row: row.clamp(0, world.map.rows - 1),
      }

      ground = around.offset(world.map.elevation(nearest), step, across)
      expect ground <= top and sector.ground(step, across) == ground
    }
  }

  if sector.halves(leg) is some((inner, outer)) {
    expect around.room(octant.out_east, octant.out_south) < inner.far
      or sector.stretch(inner.far, outer.far).far == inner.far
  } else {
    expect leg.far - leg.near < tile_side
  }
}
