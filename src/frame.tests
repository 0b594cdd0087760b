import random
import ./worlds { Terrain }

test "a leg's peak is above all the ground that its ray meets, and its halves end with tiles" (
  seed: u64,
  terrain: Terrain,
  octant: Octant,
  ray: Direction,
) {
  var rng = random.new(seed)
  world = worlds.hilly_world(seed, terrain)
  around = View.new(world.map, world.mast, :round)
  near = 1 + rng.below(100)
  (sector, leg) = (Frame.new(around, octant), Leg { near, far: near + rng.below(100) })
  (_, top) = sector.peak(leg, ray, ray)
  for ring in leg.near..=leg.far {
    (here, next) = around.beside(octant, ray, ring)
    expect here.all(ground => ground <= top) and next.all(ground => ground <= top)
  }

  if sector.halves(leg) is some((inner, outer)) {
    expect around.room(octant.out_east, octant.out_south) < inner.far
      or around.stretch(octant, inner.far, outer.far).far == inner.far
  } else {
    expect leg.far - leg.near < tile_side
  }
}
