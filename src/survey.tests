import random
import ./coverage { Shade }
import ./grid { Cell }
import ./lengths
import ./plain
import ./sites { Roof }
import ./worlds { SmallSide, Terrain, map_of, mast_at, metre, random_world, roof_at }

const flat = Rules { earth: :flat, house: House { height: 500, max_pole: 300 }, pixels: 1600 }

fn survey_of(
  map: Grid,
  mast: Mast,
  roofs: [Roof],
  rules: Rules,
  max_work: Size = wedge.usual_work,
) -> Survey {
  survey(map, mast, RoofIndex.new(roofs, map), rules, max_work)
}

fn poles(map: Grid, mast: Mast, roofs: [Roof], rules: Rules) -> List<Int> {
  survey_of(map, mast, roofs, rules).links.map(link => link.pole)
}

test "a hill hides what's behind it" {
  map = map_of(5, 10, [0, 0, 1500, 0, 0])
  roofs = List.filled_by(5, column => roof_at(map, column, 0, 500))
  expect poles(map, mast_at(map, 0, 0, 1000), roofs, flat) == [0, 0, 0, 1250, 1500]
  expect poles(map, mast_at(map, 0, 0, 2500), roofs, flat) == [0, 0, 0, 500, 0]
}

// By the textbook, a 10 m mast's radio horizon is 13 km away. A roof 17 km beyond that needs 17 m.
test "the sea hides a distant roof, unless the earth is flat" {
  map = map_of(301, 100, List.filled(301, 0))
  (mast, roofs) = (mast_at(map, 0, 0, 1000), [roof_at(map, 300, 0, 0)])
  expect poles(map, mast, roofs, Rules { ..flat, earth: :round })[0] / 10 == 169
  expect poles(map, mast, roofs, flat) == [0]
}

test "the earth's fall fits its type, with the widest cells and the longest range" {
  map = map_of(120, 10_000, List.filled(120, -2_000_000))
  world = worlds.World {
    map,
    mast: mast_at(map, 0, 0, 2_000_000),
    roofs: [roof_at(map, 100, 0, 0)],
  }

  links = survey_of(map, world.mast, world.roofs, Rules { ..flat, earth: :round }).links
  expect links.size == 1 and links == plain_links(world, :round)
}

test "a ring of wall has no gaps" {
  map = map_of(21, 1, List.filled_by(21 * 21, i => {
    if max((i % 21 - 10).abs(), (i / 21 - 10).abs()) == 3 { 1000 } else { 0 }
  }))

  roofs = List.filled_by(21 * 21, i => roof_at(map, i % 21, i / 21, 0))
  for i, pole in poles(map, mast_at(map, 10, 10, 100), roofs, flat) {
    // At each corner, the line that joins two sides of the wall hides three cells of its top.
    (east, south) = ((i % 21 - 10).abs(), (i / 21 - 10).abs())
    expect (pole == 0) == (max(east, south) <= 3 and east + south < 5)
  }
}

// Returns the cells that someone could walk to from the mast, going from side to side of open
// cells. Those next to the mast's count as open.
fn walk_from(mast: Cell, side: Int, is_wall: [Bool]) -> Set<Cell> {
  var reached = Set<Cell>(), waiting: List<(Int, Int)> = [(mast.column, mast.row)]
  while waiting.pop() is some((column, row)) {
    if not (0 <= column < side and 0 <= row < side) or reached.has(Cell { column, row }) {
      continue
    }

    is_next = max((column - mast.column).abs(), (row - mast.row).abs()) <= 1
    if is_wall[row * side + column] and not is_next { continue }
    reached.add(Cell { column, row })
    waiting.extend([(column - 1, row), (column + 1, row), (column, row - 1), (column, row + 1)])
  }

  reached
}

// The walls have any shape, and are just a centimetre higher than the antenna may be.
test "no roof sees a mast through an unbroken wall" (seed: u64, side: SmallSide, terrain: Terrain) {
  var rng = random.new(seed)
  (level, share) = (terrain.spread - 1, 20 + rng.below(35))
  (column, row) = (rng.below(side), rng.below(side))
  is_wall = List.filled_by(side * side, i => i != row * side + column and rng.below(100) < share)
  map = map_of(side, 10, is_wall.map(wall => i32(if wall { 1 } else { -rng.below(level + 1) })))
  depth = -map.elevation(Cell { column, row })
  mast = mast_at(map, column, row, depth - rng.below(2) * rng.below(depth + 1))
  roofs = List.filled_by(side * side, i => roof_at(map, i % side, i / side, 0))
  reached = walk_from(mast.cell, side, is_wall)
  for i, pole in poles(map, mast, roofs, flat) {
    cell = Cell { column: i % side, row: i / side }
    expect reached.has(cell) or map.elevation(cell) + pole > 0
  }
}

fn plain_links(world: worlds.World, earth: Earth) -> List<Link> {
  var links = List<Link>()
  for index, roof in world.roofs {
    pole = plain.pole_for_roof(world.map, world.mast, roof, earth is :round) else continue
    links.push(Link { roof: index, pole })
  }

  links
}

test "every pole is the plain version's" (
  seed: u64,
  columns: SmallSide,
  rows: SmallSide,
  terrain: Terrain,
  earth: Earth,
) {
  world = random_world(seed, columns, rows, terrain)
  expect survey_of(world.map, world.mast, world.roofs, Rules { ..flat, earth }).links
    == plain_links(world, earth)
}

test "every cell's shade is the plain version's" (
  seed: u64,
  columns: SmallSide,
  rows: SmallSide,
  terrain: Terrain,
  earth: Earth,
  few_pixels: SmallSide,
) {
  world = random_world(seed, columns, rows, terrain)
  (map, mast) = (world.map, world.mast)
  house = House { height: terrain.spread / 3, max_pole: terrain.spread / 2 }
  rules = Rules { earth, house, pixels: each(1600, few_pixels) }
  found = survey_of(map, mast, [], rules)
  expect found.own == plain.coverage_of(map, mast, Lattice.of(found.window, rules.pixels), rules)

  var overall = Coverage.empty(Lattice.of(Window.whole(map), rules.pixels))
  overall.improve(found.share)
  expect overall == plain.coverage_of(map, mast, overall.lattice, rules)
}

test "on hills, the poles and shades are the plain version's, however narrow the wedges" (
  seed: u64,
  terrain: Terrain,
  earth: Earth,
  work_bits: u8,
) {
  world = worlds.hilly_world(seed, terrain)
  (map, mast) = (world.map, world.mast)
  house = House { height: terrain.spread / 100, max_pole: terrain.spread / 50 }
  rules = Rules { earth, house, pixels: 40 }
  found = survey_of(map, mast, world.roofs, rules, 1 << (10 + Int(work_bits) % 12))
  expect found.links == plain_links(world, earth)
  expect found.own == plain.coverage_of(map, mast, found.own.lattice, rules)
  expect found.share == plain.coverage_of(map, mast, found.share.lattice, rules)
}

// Rays are dropped as they leave the range, and these roofs are in the last cells that they reach.
test "roofs in the nearest corners of cells all around the end of the range have poles" (
  range: u16,
) {
  map = map_of(70, 10, List.filled_by(70 * 70, i => i32(i * 37 % 900)))
  mast = mast_at(map, 0, 0, 1500)
  corner = lengths.Point { x: mast.at.x + 5 * metre - 1, y: mast.at.y - 5 * metre }
  reach = 200 * metre + Int(range) * 7000
  var roofs = List<Roof>()
  for i in 0..70 * 70 {
    at = worlds.center(map, i % 70, i / 70)
    if ((i % 70).pow(2) + (i / 70).pow(2)).isqrt() + 1 >= reach / (10 * metre) {
      roofs.push(Roof.on(map, lengths.Point { x: at.x - 5 * metre, y: at.y + 5 * metre - 1 }, 300))
    }
  }

  world = worlds.World { map, mast: Mast { ..mast, at: corner, range: reach }, roofs }
  expect survey_of(map, world.mast, roofs, flat).links == plain_links(world, :flat)
}

test "below the antenna, a shadow that ends partway across a tile ends there" {
  map = map_of(96, 10, List.filled_by(96 * 24, i => if i % 96 == 20 { 2000 } else { 0 }))
  mast = mast_at(map, 0, 0, 3000)
  rules = Rules { ..flat, house: House { height: 0, max_pole: 0 } }
  found = survey_of(map, mast, [], rules).own
  expect found.shades[59..61] == [Shade.blocked.code(), Shade.in_sight.code()]
  expect found == plain.coverage_of(map, mast, found.lattice, rules)
}

// The sweep passes over rings in shadow, so these ridges each rise out of the last one's.
test "ground that rises out of a long shadow is found" {
  map = map_of(64, 10, List.filled_by(64 * 24, i => {
    (column, row) = (i % 64, i / 64)
    i32(if (column + row / 3) % 15 == 14 { column * column * 3 + row * 40 } else { row * 7 % 50 })
  }))

  mast = mast_at(map, 1, 9, 400)
  roofs = List.filled_by(64 * 24, i => roof_at(map, i % 64, i / 64, flat.house.height))
  found = survey_of(map, mast, roofs, flat, each(0, 900, 1 << 19))
  for i, link in found.links {
    pole = plain.pole(map, mast, Cell { column: i % 64, row: i / 64 }, flat.house.height, false)
    expect link.pole == pole
    expect found.own.shades[i] == plain.shade_for(pole, flat.house)
  }

  expect found.links.size == roofs.size
}

test "the size of the wedges changes nothing" (
  seed: u64,
  columns: SmallSide,
  rows: SmallSide,
  terrain: Terrain,
  max_work: u8,
) {
  world = random_world(seed, columns, rows, terrain)
  expect survey_of(world.map, world.mast, world.roofs, flat, max_work)
    == survey_of(world.map, world.mast, world.roofs, flat)
}

test "raising a mast never loses a roof or lengthens a pole" (
  seed: u64,
  side: SmallSide,
  terrain: Terrain,
  earth: Earth,
  lift: lengths.Height,
) {
  world = random_world(seed, side, side, terrain)
  rules = Rules { ..flat, earth }
  raised = Mast { ..world.mast, height: min(world.mast.height + lift, lengths.max_height) }
  before = survey_of(world.map, world.mast, world.roofs, rules).links
  after = survey_of(world.map, raised, world.roofs, rules).links
  expect after.map(link => link.roof) == before.map(link => link.roof)
  for i, link in after { expect link.pole <= before[i].pole }
}

test "a longer range changes no pole" (seed: u64, side: SmallSide, terrain: Terrain) {
  world = random_world(seed, side, side, terrain)
  all = poles(world.map, Mast { ..world.mast, range: 1_000_000 * metre }, world.roofs, flat)
  for link in survey_of(world.map, world.mast, world.roofs, flat).links {
    expect link.pole == all[link.roof]
  }
}

fn expect_plain_zones(world: worlds.World, radio: Radio, earth: Earth, max_work: Size) {
  (map, mast, is_round) = (world.map, Mast { ..world.mast, radio }, earth is :round)
  rules = Rules { ..flat, earth, pixels: 40 }
  found = survey_of(map, mast, world.roofs, rules, max_work)
  expect found.links == plain_links(worlds.World { ..world, mast }, earth)
  expect found.details == found.spots.map(spot => {
    (cell, height) = (spot.cell(), worlds.height_of(map, spot))
    Detail {
      bare_pole: plain.bare_pole(map, mast, cell, height, is_round),
      obstacle: plain.obstacle(map, mast, cell, height, is_round),
    }
  })

  bare = survey_of(map, world.mast, world.roofs, rules)
  expect (found.own, found.share) == (bare.own, bare.share)
}

test "with zones, every pole and obstacle is the plain version's, and the shades are bare" (
  seed: u64,
  columns: SmallSide,
  rows: SmallSide,
  terrain: Terrain,
  earth: Earth,
  radio: Radio,
  max_work: u8,
) {
  expect_plain_zones(random_world(seed, columns, rows, terrain), radio, earth, max_work)
}

test "on hills with zones, every pole and obstacle is the plain version's" (
  seed: u64,
  terrain: Terrain,
  earth: Earth,
  radio: Radio,
) {
  set_time_limit(120s)
  expect_plain_zones(worlds.hilly_world(seed, terrain), radio, earth, wedge.usual_work)
}

test "of two steps that set the same pole, the obstacle is the nearer to the roof" {
  map = map_of(5, 10, [0, 100, 200, 0, 0])
  mast = Mast { ..mast_at(map, 0, 0, 0), radio: Radio { mhz: 900, clearance: 0 } }
  found = survey_of(map, mast, [roof_at(map, 4, 0, 0), roof_at(map, 4, 0, 400)], flat)
  expect found.details
    == [Detail { bare_pole: 400, obstacle: 20 }, Detail { bare_pole: 0, obstacle: none }]
}

test "a taller mast, a higher frequency, less clearance or no zone never lengthens a pole" (
  seed: u64,
  side: SmallSide,
  terrain: Terrain,
  earth: Earth,
  radio: Radio,
  change: u16,
) {
  world = random_world(seed, side, side, terrain)
  (mast, rules) = (Mast { ..world.mast, radio }, Rules { ..flat, earth })
  before = survey_of(world.map, mast, world.roofs, rules).links
  for better in [
    Mast { ..mast, height: min(mast.height + change, lengths.max_height) },
    Mast { ..mast, radio: Radio { ..radio, mhz: min(radio.mhz + change, 100_000) } },
    Mast { ..mast, radio: Radio { ..radio, clearance: Int(change) % (radio.clearance + 1) } },
    Mast { ..mast, radio: none },
  ] {
    after = survey_of(world.map, better, world.roofs, rules).links
    expect after.map(link => link.roof) == before.map(link => link.roof)
    for i, link in after { expect link.pole <= before[i].pole }
  }
}
