// Lines of sight along one ray, in whole numbers. Heights here are measured up from the mast's
// antenna, and distances in rings, each of which is one cell further out than the last.
import ./grid
import ./horizon { Beside, Sightline }
import ./rays { Direction }

// A ray passes between two cells, so the ground under it is kept in parts of a centimetre.
pub const part_bits = 18
pub const parts = 1 << part_bits

const max_offset = 1 << 25

pub type Ring = Int where 1 <= it <= grid.max_side
pub type Offset = Int where -max_offset <= it <= max_offset  // In centimetres.

// A ray crosses up to twice as many diagonals as rings. The product of these two just fits an Int.
pub type Rise = Int where -2 * max_offset * parts <= it <= 2 * max_offset * parts  // In parts.
pub type Run = Int where 1 <= it < 2 * grid.max_side

// The line from the antenna to a point that's in `ring`, or between that and the next. It's a
// fraction that's never divided, so it's never rounded.
pub data Slope { rise: Rise, run: Run, ring: Ring }

pub inline fn Slope.to(rise: Rise, ring: Ring) -> Slope { Slope { rise, run: ring, ring } }

// The horizon of a ray that has crossed no ground yet. It hides nothing.
pub const open_sky = Slope.to(-max_offset * parts, 1)

// The rule: a point is in sight past some nearer ground if the line to it is at least as steep.
pub spec fn clears(rise: Int, run: Int, ground: Slope) -> Bool {
  rise * ground.run >= ground.rise * run
}

pub inline fn Slope.is_below(self, other: Slope) -> Bool { other.rise * @run > @rise * other.run }

// Returns a ray's horizon once it has crossed `ground` too.
pub inline fn Slope.past(self, ground: Slope) -> Slope {
  claim result == self or result == ground
  claim clears(result.rise, result.run, self) and clears(result.rise, result.run, ground)

  if @is_below(ground) { ground } else { self }
}

// Returns the steepest ground that a ray meets in a ring, or on its way to the next. `near` and
// `far` have those rings' cells, from the last that isn't past the ray in the nearer one.
//
// Lines between centers run four ways, and those of each kind are evenly spaced from the mast. So a
// crossing's run is the number of its line, and its weights add up to how many parts of a line the
// ray passes in a ring.
pub inline fn steepest(near: [Offset; 3], far: [Offset; 2], ray: Direction, ring: Ring) -> Slope {
  claim Sightline.of(result) == Beside.of(near, far).steepest(ray, ring)

  // The ray is this many parts past those first cells.
  (cell, start) = ((ray * ring) >> part_bits, ray * ring % parts)
  end = start + ray

  var found = Slope.to(near[0] * (parts - start) + near[1] * start, ring)

  // Unless it's the axis, it crosses the diagonal that faces the mast.
  if end > 0 {
    facing = near[1] * end + far[0] * (parts - start)
    found = found.past(Slope { rise: facing, run: ring + cell + 1, ring })
  }

  // If it stays in one square of centers, it crosses the diagonal that leads away too.
  if start > 0 and end < parts {
    leading = near[0] * (parts - end) + far[1] * start
    found = found.past(Slope { rise: leading, run: ring - cell, ring })
  }

  // If it leaves by the square's side, it cuts the next one's corner.
  if end > parts {
    side = near[1] * (end - parts) + far[1] * (parts - start)
    corner = near[2] * (end - parts) + far[1] * (2 * parts - start)
    to_side = Slope { rise: side, run: cell + 1, ring }
    found = found.past(to_side.past(Slope { rise: corner, run: ring + cell + 2, ring }))
  }

  found
}

// Whether a point in a later ring can see the antenna over this horizon.
pub inline fn Slope.shows(self, top: Offset, ring: Ring) -> Bool {
  claim result == clears(top * parts, ring, self)

  top * parts * @run >= @rise * ring
}

// Returns how many centimetres must be added to `top` for it to see the antenna.
pub fn Slope.pole_for(self, top: Offset, ring: Ring) -> Size {
  claim clears((top + result) * parts, ring, self)
  claim result == 0 or not clears((top + result - 1) * parts, ring, self)

  max((@rise * ring).ceil_div(@run * parts) - top, 0)
}

test "a pole reaches the line over the steepest ground, and not the highest" {
  horizon = open_sky.past(Slope.to(100 * parts, 2)).past(Slope.to(140 * parts, 3))
  expect horizon.pole_for(30, 10) == 470
  expect horizon.shows(500, 10) and not horizon.shows(499, 10)
}

test "a pole is rounded up, and is never negative" {
  expect Slope.to(100 * parts, 3).pole_for(0, 4) == 134
  expect Slope.to(-100 * parts, 3).pole_for(-200, 4) == 67
  expect Slope.to(-100 * parts, 3).pole_for(0, 4) == 0
}

test "slopes that a float would take for equal are told apart" {
  lower = Slope.to((1 << 42) + 1, 1 << 18)
  higher = Slope.to((1 << 42) - (1 << 24) + 1, (1 << 18) - 1)
  expect F64(lower.rise) / F64(lower.run) == F64(higher.rise) / F64(higher.run)
  expect lower.past(higher) == higher and higher.past(lower) == higher
}

test "the steepest crossings compare without overflow, in the last ring" {
  (ring, ray) = (grid.max_side - 1, each(1, parts / 3, parts - 2, parts - 1, parts))
  height: Offset = each(-max_offset, max_offset)
  ground = steepest([height; 3], [height; 2], ray, ring)
  expect ground.past(ground) == ground
  expect ground.shows(height, ring + 1) == (height < 0)
}
