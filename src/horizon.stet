// What the proofs know of the one slope that a sweep carries for each ray, and why that's enough.
part proofs/crossings

import ./band { House }
import ./coverage { Shade }
import ./outlook { Outlook, cell_under }
import ./sight { Offset, Slope, parts }

// The line from the antenna that a slope stands for, however a band stores it.
pub spec data Sightline { rise: Int, run: Int, ring: Int }

pub spec fn Sightline.of(slope: Slope) -> Sightline {
  Sightline { rise: slope.rise, run: slope.run, ring: slope.ring }
}

pub spec fn Sightline.to(rise: Int, ring: Int) -> Sightline { Sightline { rise, run: ring, ring } }

pub spec fn Sightline.is_below(self, other: Sightline) -> Bool {
  opaque

  @rise * other.run < other.rise * @run
}

pub spec fn Sightline.past(self, ground: Sightline) -> Sightline {
  if @is_below(ground) { ground } else { self }
}

// Whether a point that's this high in this ring is below the line.
pub spec fn Sightline.hides(self, top: Int, ring: Int) -> Bool {
  Sightline.to(top * parts, ring).is_below(self)
}

// Whether it's on the line, or below it.
pub spec fn Sightline.is_over(self, top: Int, ring: Int) -> Bool {
  top * parts * @run <= @rise * ring
}

// The shade of a cell whose ground is this high, behind the line.
pub spec fn Sightline.shade(self, ground: Int, ring: Int, house: House) -> Shade {
  if not @hides(ground + house.height, ring) { return :in_sight }
  if not @hides(ground + house.height + house.max_pole, ring) { :needs_pole } else { :blocked }
}

// The heights that decide what a ray meets from one ring to the next, as `sight.steepest` has them.
pub spec data Beside { near: (Int, Int, Int), far: (Int, Int) }

pub spec fn Beside.of(near: [Offset; 3], far: [Offset; 2]) -> Beside {
  Beside { near: (near[0], near[1], near[2]), far: (far[0], far[1]) }
}

pub spec fn Beside.ray(land: Outlook, ray: Int, ring: Int) -> Beside {
  cell = cell_under(ray, ring)
  Beside {
    near: (land.ground(ring, cell), land.ground(ring, cell + 1), land.ground(ring, cell + 2)),
    far: (land.ground(ring + 1, cell), land.ground(ring + 1, cell + 1)),
  }
}

pub spec fn Beside.highest(self) -> Int {
  max(max(max(@near.0, @near.1), @near.2), max(@far.0, @far.1))
}

// The lines to the ground in a ring, and to each crossing that there may be before the next.
pub spec data Sightlines {
  here: Sightline,
  facing: Sightline,
  leading: Sightline,
  side: Sightline,
  corner: Sightline,
}

pub spec fn Beside.lines(self, ray: Int, ring: Int) -> Sightlines {
  (cell, start) = (cell_under(ray, ring), ray * ring % parts)
  end = start + ray
  Sightlines {
    here: Sightline.to(@near.0 * (parts - start) + @near.1 * start, ring),
    facing: Sightline {
      rise: @near.1 * end + @far.0 * (parts - start),
      run: ring + cell + 1,
      ring,
    },
    leading: Sightline { rise: @near.0 * (parts - end) + @far.1 * start, run: ring - cell, ring },
    side: Sightline {
      rise: @near.1 * (end - parts) + @far.1 * (parts - start),
      run: cell + 1,
      ring,
    },
    corner: Sightline {
      rise: @near.2 * (end - parts) + @far.1 * (2 * parts - start),
      run: ring + cell + 2,
      ring,
    },
  }
}

// What both bands work out, each in its own way.
pub spec fn Beside.steepest(self, ray: Int, ring: Int) -> Sightline {
  opaque

  claim result.ring == ring
  claim if ray >= 0 and ring >= 1 { result.run >= 1 }

  (lines, start) = (@lines(ray, ring), ray * ring % parts)
  if start + ray <= 0 { return lines.here }
  first = lines.here.past(lines.facing)
  if start + ray > parts { return first.past(lines.side.past(lines.corner)) }
  if start > 0 and start + ray < parts { first.past(lines.leading) } else { first }
}

// The line to the steepest ground that a ray meets in a ring, or on its way to the next.
pub spec fn to_ground(land: Outlook, ray: Int, ring: Int) -> Sightline {
  Beside.ray(land, ray, ring).steepest(ray, ring)
}

// A line that's under both cells of the first ring stands for the open sky.
pub spec fn is_sky(land: Outlook, line: Sightline) -> Bool {
  line.run == 1
    and line.ring == 1
    and line.rise <= min(land.ground(1, 0), land.ground(1, 1)) * parts
}

// No ground on the ray before ring `crossed` is above the line, and unless it's the sky, it touches
// some before ring `known`. The two only differ while a new ray is catching up.
pub spec fn is_horizon(land: Outlook, ray: Int, line: Sightline, crossed: Int, known: Int) -> Bool {
  opaque

  claim if result { line.run >= 1 and 1 <= line.ring < max(known, 2) }

  (is_sky(land, line)
      or (line.run >= 1 and 1 <= line.ring < known and line == to_ground(land, ray, line.ring)))
    and every ring in 1..crossed { not line.is_below(to_ground(land, ray, ring)) }
}

// From ring `near` until the one after `far`, the line hides all that's within `margin` of the
// cells beside the ray.
pub spec fn is_shadow(
  land: Outlook,
  ray: Int,
  line: Sightline,
  near: Int,
  far: Int,
  margin: Int,
) -> Bool {
  opaque

  every ring in near..far + 1 {
    top = Beside.ray(land, ray, ring).highest() + margin
    line.hides(top, ring) and line.hides(top, ring + 1)
  }
}

pub proof fn horizons_agree(slope: Slope, ground: Slope) {
  claim Sightline.of(slope.past(ground)) == Sightline.of(slope).past(Sightline.of(ground))
}

pub proof fn lower_is_hidden_too(line: Sightline, top: Int, lower: Int, ring: Int) {
  claim if line.run > 0 and lower <= top and line.hides(top, ring) { line.hides(lower, ring) }
}

pub proof fn crossing_a_ring(land: Outlook, ray: Int, line: Sightline, ring: Int, known: Int) {
  require ray >= 0, ring >= 1, is_horizon(land, ray, line, ring, max(known, ring))

  spec ground = to_ground(land, ray, ring)
  claim is_horizon(land, ray, line.past(ground), ring + 1, max(known, ring + 1))
}

// Ground in shadow would change no horizon, so it needn't be read.
pub proof fn passing_over_shadow(
  land: Outlook,
  ray: Int,
  line: Sightline,
  near: Int,
  far: Int,
  margin: Int,
  end: Int,
  known: Int,
) {
  require 1 <= near <= end <= far + 1, ray >= 0, margin >= 0
  require is_horizon(land, ray, line, near, max(known, near)),
    is_shadow(land, ray, line, near, far, margin)
  claim is_horizon(land, ray, line, end, max(known, end))

  prove every ring in near..end { not line.is_below(to_ground(land, ray, ring)) } by {
    beside = Beside.ray(land, ray, ring)
    hidden_cells_raise_nothing(beside, line, ray, ring, beside.highest() + margin)
  }
}

pub proof fn between_two_heights(one: Int, other: Int, part: Int) {
  require 0 <= part <= parts
  claim min(one, other) * parts <= one * (parts - part) + other * part <= max(one, other) * parts
}

// In the first ring, this keeps a point above the line that stands for the sky.
pub spec fn is_above_ground(land: Outlook, ring: Int, top: Int) -> Bool {
  ring > 1 or top >= min(land.ground(1, 0), land.ground(1, 1))
}

// A point clears all the ground on its ray just when it clears the ray's horizon.
pub proof fn the_horizon_decides(land: Outlook, ray: Int, line: Sightline, ring: Int, top: Int) {
  require 0 <= ray <= parts,
    ring >= 1,
    is_above_ground(land, ring, top),
    is_horizon(land, ray, line, ring, ring)
  claim land.sees(ray, ring, top) == not line.hides(top, ring)

  prove every nearer in 1..ring {
    land.clears(ray, nearer, ring, top) == not to_ground(land, ray, nearer).hides(top, ring)
  } by {
    the_steepest_decides(land, ray, nearer, ring, top)
  }

  if line.hides(top, ring) {
    if is_sky(land, line) { prove line.rise <= land.rise(ray, 1) }
  }
}
