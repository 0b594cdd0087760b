// Why the few lines that a sweep weighs between two rings are all that a ray crosses there.
part of horizon

// A point is below the steeper of two lines just when it's below either.
proof fn either_line_hides(one: Sightline, other: Sightline, top: Int, ring: Int) {
  require one.run >= 1, other.run >= 1, ring >= 1
  claim one.past(other).hides(top, ring) == (one.hides(top, ring) or other.hides(top, ring))
}

// These count cells from the one that's under the ray in the nearer ring.
spec fn is_crossed(ray: Int, ring: Int, from: Int, to: Int) -> Bool {
  start = ray * ring % parts
  end = start + ray
  (from == 1 and to == 0 and end > 0)
    or (from == 0 and to == 1 and start > 0 and end < parts)
    or ((from == 1 or from == 2) and to == 1 and end > parts)
}

// The line that faces the mast, the one that leads away, a square's side and the next one's corner.
proof fn four_lines_can_be_crossed(ray: Int, ring: Int, from: Int, to: Int) {
  require 0 <= ray <= parts, ring >= 1

  spec cell = cell_under(ray, ring)
  claim outlook.crosses(ray, ring, from, to) == is_crossed(ray, ring, from - cell, to - cell)
}

// The line to a crossing, whose distance is a whole number of parts.
spec fn to_crossing(land: Outlook, ray: Int, ring: Int, from: Int, to: Int) -> Sightline {
  opaque

  (height, distance) = land.crossing(ray, ring, from, to)
  Sightline { rise: height, run: distance / parts, ring }
}

proof fn a_crossing_has_a_line(
  land: Outlook,
  ray: Int,
  nearer: Int,
  from: Int,
  to: Int,
  ring: Int,
  top: Int,
) {
  require 0 <= ray <= parts, nearer >= 1

  spec line = to_crossing(land, ray, nearer, from, to)
  spec height = land.crossing(ray, nearer, from, to).0
  spec distance = land.crossing(ray, nearer, from, to).1
  claim if outlook.crosses(ray, nearer, from, to) {
    line.run >= 1 and line.hides(top, ring) == (top * distance < height * ring)
  }

  if outlook.crosses(ray, nearer, from, to) {
    prove distance == (from - nearer * (to - from)).abs() * parts
  }
}

proof fn the_lines_are_the_crossings(land: Outlook, ray: Int, ring: Int) {
  require 0 <= ray <= parts, ring >= 1

  spec cell = cell_under(ray, ring)
  spec lines = Beside.ray(land, ray, ring).lines(ray, ring)
  claim lines.here == Sightline.to(land.rise(ray, ring), ring)
  claim if is_crossed(ray, ring, 1, 0) {
    lines.facing == to_crossing(land, ray, ring, cell + 1, cell)
  }

  claim if is_crossed(ray, ring, 0, 1) {
    lines.leading == to_crossing(land, ray, ring, cell, cell + 1)
  }

  claim if is_crossed(ray, ring, 1, 1) {
    lines.side == to_crossing(land, ray, ring, cell + 1, cell + 1)
  }

  claim if is_crossed(ray, ring, 2, 1) {
    lines.corner == to_crossing(land, ray, ring, cell + 2, cell + 1)
  }
}

// A point clears all that a ray meets from one ring to the next just when it clears the steepest.
pub proof fn the_steepest_decides(land: Outlook, ray: Int, nearer: Int, ring: Int, top: Int) {
  require 0 <= ray <= parts, nearer >= 1, ring >= 1
  claim land.clears(ray, nearer, ring, top) == not to_ground(land, ray, nearer).hides(top, ring)

  (cell, lines) = (cell_under(ray, nearer), Beside.ray(land, ray, nearer).lines(ray, nearer))
  is_hidden = to_ground(land, ray, nearer).hides(top, ring)
  any_line_hides(Beside.ray(land, ray, nearer), ray, nearer, ring, top)
  the_lines_are_the_crossings(land, ray, nearer)
  if is_hidden {
    a_hiding_line_is_not_cleared(land, ray, nearer, cell + 1, cell, ring, top)
    a_hiding_line_is_not_cleared(land, ray, nearer, cell, cell + 1, ring, top)
    a_hiding_line_is_not_cleared(land, ray, nearer, cell + 1, cell + 1, ring, top)
    a_hiding_line_is_not_cleared(land, ray, nearer, cell + 2, cell + 1, ring, top)
  } else {
    prove every from in 0..nearer + 3 {
      every to in from - 1..from + 2 { land.clears_line(ray, nearer, from, to, ring, top) }
    } by {
      // Any line that the ray crosses is one of those that were weighed.
      four_lines_can_be_crossed(ray, nearer, from, to)
      a_crossing_has_a_line(land, ray, nearer, from, to, ring, top)
    }
  }
}

proof fn a_hiding_line_is_not_cleared(
  land: Outlook,
  ray: Int,
  nearer: Int,
  from: Int,
  to: Int,
  ring: Int,
  top: Int,
) {
  require 0 <= ray <= parts, nearer >= 1

  spec cell = cell_under(ray, nearer)
  claim if land.clears(ray, nearer, ring, top) and is_crossed(ray, nearer, from - cell, to - cell) {
    not to_crossing(land, ray, nearer, from, to).hides(top, ring)
  }

  a_crossing_has_a_line(land, ray, nearer, from, to, ring, top)
}

proof fn any_line_hides(beside: Beside, ray: Int, nearer: Int, ring: Int, top: Int) {
  require ray >= 0, nearer >= 1, ring >= 1

  spec lines = beside.lines(ray, nearer)
  claim beside.steepest(ray, nearer).hides(top, ring)
    == (lines.here.hides(top, ring)
      or (is_crossed(ray, nearer, 1, 0) and lines.facing.hides(top, ring))
      or (is_crossed(ray, nearer, 0, 1) and lines.leading.hides(top, ring))
      or (is_crossed(ray, nearer, 1, 1) and lines.side.hides(top, ring))
      or (is_crossed(ray, nearer, 2, 1) and lines.corner.hides(top, ring)))

  first = lines.here.past(lines.facing)
  either_line_hides(lines.here, lines.facing, top, ring)
  either_line_hides(lines.side, lines.corner, top, ring)
  if is_crossed(ray, nearer, 0, 1) { either_line_hides(first, lines.leading, top, ring) }
}

// A line that's over two cells in neighboring rings is over all the ground between them.
proof fn between_low_cells(
  line: Sightline,
  ground: Sightline,
  heights: (Int, Int),
  weights: (Int, Int),
) {
  require weights.0 >= 0, weights.1 >= 0
  require line.is_over(heights.0, ground.ring), line.is_over(heights.1, ground.ring + 1)
  require ground.rise == heights.0 * weights.0 + heights.1 * weights.1
  require ground.run * parts == ground.ring * weights.0 + (ground.ring + 1) * weights.1
  claim not line.is_below(ground)

  prove heights.0 * parts * line.run * weights.0 <= line.rise * ground.ring * weights.0
  prove heights.1 * parts * line.run * weights.1 <= line.rise * (ground.ring + 1) * weights.1
}

pub proof fn hidden_cells_raise_nothing(
  beside: Beside,
  line: Sightline,
  ray: Int,
  ring: Int,
  top: Int,
) {
  require ray >= 0, ring >= 1, line.run >= 1, beside.highest() <= top
  require line.hides(top, ring), line.hides(top, ring + 1)
  claim not line.is_below(beside.steepest(ray, ring))

  low_cells_raise_nothing(beside, line, ray, ring, top, top)
}

// No cell is higher than `top` in the nearer ring, or than `next` in the further one.
pub proof fn low_cells_raise_nothing(
  beside: Beside,
  line: Sightline,
  ray: Int,
  ring: Int,
  top: Int,
  next: Int,
) {
  require ray >= 0, ring >= 1, line.run >= 1, line.is_over(top, ring), line.is_over(next, ring + 1)
  require max(max(beside.near.0, beside.near.1), beside.near.2) <= top
  require max(beside.far.0, beside.far.1) <= next
  claim not line.is_below(beside.steepest(ray, ring))

  (lines, near, far) = (beside.lines(ray, ring), beside.near, beside.far)
  start = ray * ring % parts
  end = start + ray

  // Each line's ground is between two of the cells.
  between_two_heights(near.0, near.1, start)
  prove lines.here.rise <= top * parts
  prove not line.is_below(lines.here)
  between_low_cells(line, lines.facing, (near.1, far.0), (end, parts - start))
  if end > parts {
    between_low_cells(line, lines.side, (near.1, far.1), (end - parts, parts - start))
    between_low_cells(line, lines.corner, (near.2, far.1), (end - parts, 2 * parts - start))
  } else {
    between_low_cells(line, lines.leading, (near.0, far.1), (parts - end, start))
  }
}

// The line to a height is steepest where it's nearest, or furthest if it's below the antenna.
pub proof fn hidden_all_along(line: Sightline, top: Int, near: Int, far: Int, ring: Int) {
  require 1 <= near <= ring <= far, line.run >= 1, line.hides(top, if top > 0 { near } else { far })
  claim line.hides(top, ring)
}
