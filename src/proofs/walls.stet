// Why a line of sight that's below a wall stays in its yard. Wherever its ray passes between two
// cells, one of them is low, and those low cells make a path from side to side.
part of walls

// The nearest cell that's on the map.
spec fn cell_at(land: Outlook, ring: Int, across: Int) -> Cell {
  Cell {
    column: max(min(land.column(ring, across), land.map.columns - 1), 0),
    row: max(min(land.row(ring, across), land.map.rows - 1), 0),
  }
}

spec fn Yard.suits(self, land: Outlook) -> Bool {
  @encloses(land.map, land.origin)
    and is_on(land.map, land.origin)
    and land.earth is :flat
    and land.zone is none
    and land.antenna <= @level
}

spec fn Yard.is_low(self, land: Outlook, ring: Int, across: Int) -> Bool {
  land.ground(ring, across) <= @level - land.antenna
}

// The cell is in the yard, or else is as high as its wall.
spec fn Yard.holds(self, land: Outlook, ring: Int, across: Int) -> Bool {
  opaque

  @cells.has(cell_at(land, ring, across)) or not @is_low(land, ring, across)
}

// That's so of the cells on each side of a ray, or the one that's right under it.
spec fn Yard.holds_ray(self, land: Outlook, ray: Int, ring: Int) -> Bool {
  cell = cell_under(ray, ring)
  @holds(land, ring, cell) and (ray * ring % parts == 0 or @holds(land, ring, cell + 1))
}

proof fn flat_ground(land: Outlook, ring: Int, across: Int) {
  require land.earth is :flat, land.zone is none

  spec cell = cell_at(land, ring, across)
  claim land.ground(ring, across) == land.map.height(cell.column, cell.row) - land.antenna
}

proof fn walking(yard: Yard, land: Outlook, ring: Int, across: Int, out: Int, aside: Int) {
  require yard.suits(land), out.abs() + aside.abs() == 1
  claim if yard.holds(land, ring, across) and yard.is_low(land, ring, across) {
    yard.holds(land, ring + out, across + aside)
  }

  (cell, next) = (cell_at(land, ring, across), cell_at(land, ring + out, across + aside))
  flat_ground(land, ring + out, across + aside)

  prove cell == next or distance_squared(cell, next) == 1
}

// A point that's no higher than `level` can't clear nearer ground that's between two higher cells.
proof fn high_ground_blocks(
  level: Int,
  top: Int,
  ring: Int,
  heights: (Int, Int),
  weights: (Int, Int),
  distance: Int,
) {
  require level >= 0, top <= level, ring >= 1, weights.0 > 0, weights.1 >= 0
  require heights.0 > level, heights.1 > level or weights.1 == 0
  require 0 <= distance <= ring * (weights.0 + weights.1)
  claim top * distance < (heights.0 * weights.0 + heights.1 * weights.1) * ring
}

proof fn a_cleared_line_has_a_low_end(
  yard: Yard,
  land: Outlook,
  ray: Int,
  nearer: Int,
  from: Int,
  to: Int,
  ring: Int,
  top: Int,
) {
  require land.antenna <= yard.level, top <= yard.level - land.antenna, 1 <= nearer < ring
  require 0 <= ray <= parts, outlook.crosses(ray, nearer, from, to)
  require land.clears(ray, nearer, ring, top)
  claim yard.is_low(land, nearer, from) or yard.is_low(land, nearer + 1, to)

  outlook.every_line_is_cleared(land, ray, nearer, from, to, ring, top)

  if not (yard.is_low(land, nearer, from) or yard.is_low(land, nearer + 1, to)) {
    heights = (land.ground(nearer, from), land.ground(nearer + 1, to))
    weights = (outlook.aside(ray, nearer + 1, to).abs(), outlook.aside(ray, nearer, from).abs())
    distance = land.crossing(ray, nearer, from, to).1
    high_ground_blocks(yard.level - land.antenna, top, ring, heights, weights, distance)
  }
}

proof fn a_ray_stays_in_for_a_step(
  yard: Yard,
  land: Outlook,
  ray: Int,
  nearer: Int,
  ring: Int,
  top: Int,
) {
  require yard.suits(land), top <= yard.level - land.antenna, 0 <= ray <= parts, 1 <= nearer < ring
  require land.clears(ray, nearer, ring, top), yard.holds_ray(land, ray, nearer)
  claim yard.holds_ray(land, ray, nearer + 1)

  (cell, start) = (cell_under(ray, nearer), ray * nearer % parts)
  end = start + ray
  if not (yard.is_low(land, nearer, cell) or (start > 0 and yard.is_low(land, nearer, cell + 1))) {
    heights = (land.ground(nearer, cell), land.ground(nearer, cell + 1))
    high_ground_blocks(
      yard.level - land.antenna,
      top,
      ring,
      heights,
      (parts - start, start),
      parts * nearer,
    )
  }

  prove yard.is_low(land, nearer, cell) or (start > 0 and yard.is_low(land, nearer, cell + 1))
  if end > 0 {
    a_cleared_line_has_a_low_end(yard, land, ray, nearer, cell + 1, cell, ring, top)
  }

  if start > 0 and end < parts {
    a_cleared_line_has_a_low_end(yard, land, ray, nearer, cell, cell + 1, ring, top)
  }

  if end > parts {
    a_cleared_line_has_a_low_end(yard, land, ray, nearer, cell + 1, cell + 1, ring, top)
    a_cleared_line_has_a_low_end(yard, land, ray, nearer, cell + 2, cell + 1, ring, top)
  }

  walking(yard, land, nearer, cell, 1, 0)
  walking(yard, land, nearer, cell, 0, 1)
  walking(yard, land, nearer, cell + 1, 1, 0)
  walking(yard, land, nearer, cell + 1, 0, 1)
  walking(yard, land, nearer, cell + 2, 1, 0)
  walking(yard, land, nearer + 1, cell, 0, 1)
  walking(yard, land, nearer + 1, cell + 1, 0, -1)
  walking(yard, land, nearer + 1, cell + 1, 0, 1)
}

proof fn the_first_ring_is_inside(yard: Yard, land: Outlook, across: Int) {
  require yard.suits(land), 0 <= across <= 1
  claim yard.holds(land, 1, across)
}

proof fn a_ray_stays_in(yard: Yard, land: Outlook, ray: Int, reached: Int, ring: Int, top: Int) {
  require yard.suits(land),
    top <= yard.level - land.antenna,
    0 <= ray <= parts,
    1 <= reached <= ring
  require land.sees(ray, ring, top)
  decreases reached
  claim yard.holds_ray(land, ray, reached)

  if reached == 1 {
    // A ray starts between two cells that are next to the mast's.
    the_first_ring_is_inside(yard, land, 0)
    the_first_ring_is_inside(yard, land, 1)
  } else {
    a_ray_stays_in(yard, land, ray, reached - 1, ring, top)
    a_ray_stays_in_for_a_step(yard, land, ray, reached - 1, ring, top)
  }
}

proof fn a_roof_in_sight_is_inside(
  yard: Yard,
  land: Outlook,
  radio: Radio?,
  spot: Spot,
  pole: Int,
) {
  require yard.suits(land), is_on(land.map, spot.cell())
  require land.toward(spot.cell(), radio).is_pole_at(spot, pole)
  require land.map.height(spot.column, spot.row) <= spot.top, spot.top + pole <= yard.level
  claim yard.cells.has(spot.cell())

  outlook.a_zone_moves_no_roof(land, radio, spot, pole)
  (ring, across) = (land.ring_of(spot.cell()), land.across_of(spot.cell()))
  prove cell_at(land, ring, across) == spot.cell() and ring <= grid.max_side

  rays.a_ray_passes_its_cell(land.octant, ring, across)
  (ray, top) = (rays.ray_of(ring, across), land.offset(spot.top, ring, across) + pole)
  outlook.less_room_keeps_sight(land, radio, none, spot, pole)
  a_ray_stays_in(yard, land, ray, ring, ring, top)
  flat_ground(land, ring, across)
}
