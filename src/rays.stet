// Which ray a cell belongs to. That depends only on where the cell is from the mast.
//
// The cells around a mast form square rings, which are cut into eight octants. In an octant, cell
// `across` of a ring is that many cells from the axis, so the one on the diagonal is cell `ring`.
// The ray with direction d crosses a ring at d * ring / parts cells from the axis.
//
// A ring uses evenly spaced rays, and their number doubles whenever the ring would otherwise have
// more cells than rays. Each cell belongs to the nearest of them.
import ./grid
import ./sight { Ring, part_bits, parts }

pub type Direction = Int where 0 <= it <= parts
pub type Across = Int where 0 <= it <= grid.max_side

// A boundary between wedges, which is just before the direction with that number.
pub type Boundary = Int where 0 <= it <= parts + 1

type Step = Int where -1 <= it <= 1

// The steps lead to the next ring and to the next cell of a ring. Of the two octants that meet at
// an axis or a diagonal, the clockwise one has the cells on it.
pub table Octant | out_east: Step | out_south: Step | across_east: Step | across_south: Step
    | has_axis: Bool {
  north_northeast | 0  | -1 | 1  | 0  | true
  east_northeast  | 1  | 0  | 0  | -1 | false
  east_southeast  | 1  | 0  | 0  | 1  | true
  south_southeast | 0  | 1  | 1  | 0  | false
  south_southwest | 0  | 1  | -1 | 0  | true
  west_southwest  | -1 | 0  | 0  | 1  | false
  west_northwest  | -1 | 0  | 0  | -1 | true
  north_northwest | 0  | -1 | -1 | 0  | false
}

// The boundaries of all the directions that an octant has.
pub fn Octant.boundaries(self) -> (Boundary, Boundary) {
  if @has_axis { (0, parts) } else { (1, parts + 1) }
}

pub data Place { octant: Octant, ring: Ring, across: Across } where across <= ring

pub spec fn Octant.has(self, ring: Int, across: Int) -> Bool {
  if @has_axis { 0 <= across < ring } else { 0 < across <= ring }
}

// Whether an octant has the cell that's this many cells east and south of the mast.
pub spec fn has_cell(octant: Octant, east: Int, south: Int) -> Bool {
  ring = east * octant.out_east + south * octant.out_south
  across = east * octant.across_east + south * octant.across_south
  octant.has(ring, across)
}

// Finds the cell that's this many cells east and south of the mast. Returns none for the mast's
// own.
pub fn place_of(east: Int, south: Int) -> Place? {
  require -grid.max_side <= east <= grid.max_side, -grid.max_side <= south <= grid.max_side

  // Every other cell is in exactly one octant.
  claim (result is none) == (east == 0 and south == 0)
  claim if result is some(place) {
    every octant: Octant { has_cell(octant, east, south) == (octant == place.octant) }
  }

  claim if result is some(place) {
    east == place.ring * place.octant.out_east + place.across * place.octant.across_east
      and south == place.ring * place.octant.out_south + place.across * place.octant.across_south
  }

  if east == 0 and south == 0 { return none }

  // Roofs come in no order, so this counts the lines that have been passed, clockwise from north,
  // and has no branch to guess at.
  is_western = (east < 0) | ((east == 0) & (south > 0))
  (x, y) = if is_western { (-east, -south) } else { (east, south) }
  passed = 4 * Int(is_western) + Int(x >= -y) + Int(y >= 0) + Int(y >= x)
  octant = Octant.all[passed]
  Place { octant, ring: max(east.abs(), south.abs()), across: min(east.abs(), south.abs()) }
}

// A ring's rays are the directions that are multiples of two to this power.
pub inline fn spacing_bits(ring: Ring) -> Int {
  claim 0 <= result <= part_bits
  claim ring << result <= parts < 2 * (ring << result)

  part_bits - (ring - 1).bit_width()
}

// Returns the ray that a cell belongs to.
pub fn owner(ring: Ring, across: Across) -> Direction {
  require across <= ring

  // The ray passes through the cell, at most half a cell from its center.
  claim -parts <= 2 * (result * ring - across * parts) <= parts

  // It's the nearest of the ring's rays, and a tie goes to the one that's further from the axis.
  spec spacing_of_rays = 1 << spacing_bits(ring)
  claim result % spacing_of_rays == 0
  claim -spacing_of_rays * ring < 2 * (result * ring - across * parts) <= spacing_of_rays * ring

  claim result == ray_of(ring, across)
  claim never panics

  spacing = 1 << spacing_bits(ring)
  proof no_ray_is_past_the_diagonal(ring, across, spacing_bits(ring))
  (2 * across * parts + ring * spacing) / (2 * ring * spacing) * spacing
}

// The multiple of `spacing` that's nearest to the direction of a cell's center.
spec fn nearest(ring: Int, across: Int, spacing: Int) -> Int {
  require ring > 0, spacing > 0

  (2 * across * parts + ring * spacing) / (2 * ring * spacing) * spacing
}

// Whether a cell's ray is the ring's `number`th or a later one.
proof fn rounding_to_a_ray(ring: Int, across: Int, spacing: Int, number: Int) {
  require ring > 0, spacing > 0, across >= 0
  claim (nearest(ring, across, spacing) >= number * spacing)
    == (2 * across * parts >= ring * (2 * number * spacing - spacing))
}

proof fn no_ray_is_past_the_diagonal(ring: Int, across: Int, bits: Int) {
  require ring > 0, 0 <= across <= ring, 0 <= bits <= part_bits
  claim 0 <= nearest(ring, across, 1 << bits) <= parts

  rounding_to_a_ray(ring, across, 1 << bits, (parts >> bits) + 1)
}

// A cell's ray, for claims about any numbers.
pub spec fn ray_of(ring: Int, across: Int) -> Int {
  opaque

  claim 0 <= result <= parts

  if not (1 <= ring <= grid.max_side and 0 <= across <= ring) { return 0 }
  proof no_ray_is_past_the_diagonal(ring, across, spacing_bits(ring))
  nearest(ring, across, 1 << spacing_bits(ring))
}

// A cell's ray is one of its ring's and its octant's, and passes beside its center.
pub proof fn a_ray_passes_its_cell(octant: Octant, ring: Ring, across: Across) {
  require across <= ring

  spec ray = ray_of(ring, across)
  claim ray == owner(ring, across) and ray % (1 << spacing_bits(ring)) == 0
  claim (across - 1) * parts < ray * ring < (across + 1) * parts
  claim octant.has(ring, across) == (octant.boundaries().0 <= ray < octant.boundaries().1)

  spacing = 1 << spacing_bits(ring)
  prove if across == ring { (parts - ray) * ring < spacing * ring }
  prove if across == ring { parts - ray < spacing }
  prove if across == ring { ray == parts }
}

// Returns the first cell of a ring whose ray is past a boundary.
pub inline fn first_cell(ring: Ring, boundary: Boundary) -> Int {
  // So wherever a boundary is, each cell is on the same side of it as its ray.
  claim every across in 0..=ring { (across >= result) == (owner(ring, across) >= boundary) }
  claim 0 <= result <= ring + 1

  spacing = 1 << spacing_bits(ring)
  ray = boundary.round_up(spacing)
  prove every across in 0..=ring {
    (owner(ring, across) >= boundary) == (2 * across * parts >= ring * (2 * ray - spacing))
  }

  (ring * (2 * ray - spacing)).ceil_div(2 * parts)
}

test "the number of rays doubles as the rings grow" {
  eighths = [1, 2, 3, 4, 5].map(ring => List.filled_by(ring + 1, i => owner(ring, i) * 8 / parts))
  expect eighths == [[0, 8], [0, 4, 8], [0, 2, 6, 8], [0, 2, 4, 6, 8], [0, 2, 3, 5, 6, 8]]
}

test "an octant's boundaries take in just its own cells" (octant: Octant, ring: Ring) {
  (from, to) = octant.boundaries()
  expected = if octant.has_axis { (0, ring) } else { (1, ring + 1) }
  expect (first_cell(ring, from), first_cell(ring, to)) == expected
}
