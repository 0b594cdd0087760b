import ./plain
import ./rays { Octant }
import ./view { Earth, View }
import ./worlds { Terrain }

test "a lookout's poles and shades are the plain version's" (
  seed: u64,
  terrain: Terrain,
  earth: Earth,
) {
  world = worlds.hilly_world(seed, terrain)
  (map, mast) = (world.map, world.mast)
  around = View.new(map, mast, earth)
  house = House { height: terrain.spread / 100, max_pole: terrain.spread / 50 }
  for octant in Octant.all {
    var judge = Lookout.new(Frame.new(around, octant), Fan.between(0, parts + 1, 8))
    for ring in 1..around.depth(octant, 0) by 7 {
      across = Int(seed % u64(min(around.cells_in_view(octant, ring), ring + 1)))
      needed =
        plain.pole(map, mast, around.cell(octant, ring, across), house.height, earth is :round)
      expect judge.shade(ring, across, house).code() == plain.shade_for(needed, house)
      top = judge.frame.ground(ring, across) + house.height
      expect judge.pole(rays.owner(ring, across), ring, top) == needed
    }
  }
}
