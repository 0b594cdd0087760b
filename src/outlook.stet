// README.md's rules for sight, as the claims use them. Nothing here runs, and it knows nothing of
// horizons, tiles or wedges.
import ./band { House }
import ./coverage { Shade }
import ./fresnel { Fresnel, is_no_wider }
import ./grid { Cell, Grid }
import ./lengths { Height }
import ./rays { Octant }
import ./sight { parts }
import ./sites { Mast, Spot }
import ./view { Earth }
import ./zone { Radio }

// One octant of the map, as seen from an antenna that's this many centimetres above sea level. With
// a `zone`, it's the map as it counts for one roof.
pub spec data Outlook {
  map: Grid,
  origin: Cell,
  antenna: Int,
  earth: Earth,
  octant: Octant,
  zone: Fresnel? = none,
}

pub spec fn Outlook.of(map: Grid, mast: Mast, earth: Earth, octant: Octant) -> Outlook {
  antenna = map.height(mast.cell.column, mast.cell.row) + mast.height
  Outlook { map, origin: mast.cell, antenna, earth, octant }
}

// The outlook for a link to a roof in this cell.
pub spec fn Outlook.toward(self, cell: Cell, radio: Radio?) -> Outlook {
  tuned = radio else return Outlook { ..self, zone: none }
  Outlook { ..self, zone: Fresnel.of(tuned, @ring_of(cell), @across_of(cell), @map.cell_size) }
}

pub spec fn Outlook.room(self, ring: Int) -> Int {
  if @zone is some(rule) { rule.room(ring) } else { 0 }
}

// In centimetres: the distance squared, over the diameter of an earth of 4/3 the true radius.
pub spec fn fall(microns: Int, earth: Earth) -> Int {
  opaque

  claim result >= 0

  if earth is :flat { 0 } else { microns * microns / 16_989_334_000_000 / 10_000 }
}

pub spec fn Outlook.column(self, ring: Int, across: Int) -> Int {
  @origin.column + ring * @octant.out_east + across * @octant.across_east
}

pub spec fn Outlook.row(self, ring: Int, across: Int) -> Int {
  @origin.row + ring * @octant.out_south + across * @octant.across_south
}

pub spec fn Outlook.ring_of(self, cell: Cell) -> Int {
  (cell.column - @origin.column) * @octant.out_east + (cell.row - @origin.row) * @octant.out_south
}

pub spec fn Outlook.across_of(self, cell: Cell) -> Int {
  (cell.column - @origin.column) * @octant.across_east
    + (cell.row - @origin.row) * @octant.across_south
}

pub spec fn Outlook.has(self, cell: Cell) -> Bool { @octant.has(@ring_of(cell), @across_of(cell)) }

// How far something in a cell is above the antenna, given how far it's above sea level.
pub spec fn Outlook.offset(self, elevation: Int, ring: Int, across: Int) -> Int {
  elevation - @antenna - fall(ring * @map.cell_size, @earth) - fall(across * @map.cell_size, @earth)
}

pub spec fn Outlook.ground(self, ring: Int, across: Int) -> Int {
  opaque

  @offset(@map.height(@column(ring, across), @row(ring, across)), ring, across) + @room(ring)
}

// A ray crosses a ring between this cell and the next.
pub spec fn cell_under(ray: Int, ring: Int) -> Int { (ray * ring).floor_div(parts) }

// The ground where a ray crosses a ring, in parts of a centimetre.
pub spec fn Outlook.rise(self, ray: Int, ring: Int) -> Int {
  opaque

  (cell, part) = (cell_under(ray, ring), ray * ring % parts)
  @ground(ring, cell) * (parts - part) + @ground(ring, cell + 1) * part
}

// How many parts of a cell a cell's center is past a ray, going across its ring.
pub spec fn aside(ray: Int, ring: Int, across: Int) -> Int { across * parts - ray * ring }

// Whether cell `from` of a ring touches cell `to` of the next, and the ray crosses the line between
// their centers on its way from one ring to the other.
pub spec fn crosses(ray: Int, ring: Int, from: Int, to: Int) -> Bool {
  (start, end) = (aside(ray, ring, from), aside(ray, ring + 1, to))
  -1 <= to - from <= 1 and (start < 0 < end or end < 0 < start)
}

// The ground at that crossing, and its distance in rings. Each cell counts for as much as the other
// is aside from the ray, and neither answer is divided by the sum of those weights.
pub spec fn Outlook.crossing(self, ray: Int, ring: Int, from: Int, to: Int) -> (Int, Int) {
  (near, far) = (aside(ray, ring + 1, to).abs(), aside(ray, ring, from).abs())
  (@ground(ring, from) * near + @ground(ring + 1, to) * far, ring * near + (ring + 1) * far)
}

// If the ray crosses there, the line to a point is at least as steep as that to the ground.
pub spec fn Outlook.clears_line(
  self,
  ray: Int,
  nearer: Int,
  from: Int,
  to: Int,
  ring: Int,
  top: Int,
) -> Bool {
  opaque

  (height, distance) = @crossing(ray, nearer, from, to)
  if crosses(ray, nearer, from, to) { top * distance >= height * ring }
}

// Whether a point clears all the ground that its ray meets in a nearer ring, or before the next.
pub spec fn Outlook.clears(self, ray: Int, nearer: Int, ring: Int, top: Int) -> Bool {
  opaque

  top * parts * nearer >= @rise(ray, nearer) * ring and every from in 0..nearer + 3 {
    every to in from - 1..from + 2 { @clears_line(ray, nearer, from, to, ring, top) }
  }
}

// A point sees the antenna if it clears all the ground from the first ring to just before its own.
pub spec fn Outlook.sees(self, ray: Int, ring: Int, top: Int) -> Bool {
  every nearer in 1..ring { @clears(ray, nearer, ring, top) }
}

// The pole clears all the ground on the ray, and one a centimetre shorter wouldn't.
pub spec fn Outlook.is_pole(self, ray: Int, ring: Int, top: Int, pole: Int) -> Bool {
  opaque

  pole >= 0 and @sees(ray, ring, top + pole) and (pole == 0 or not @sees(ray, ring, top + pole - 1))
}

// Whether the octant has this roof, and this is its pole.
pub spec fn Outlook.is_pole_at(self, spot: Spot, pole: Int) -> Bool {
  (ring, across) = (@ring_of(spot.cell()), @across_of(spot.cell()))
  @has(spot.cell())
    and @is_pole(rays.ray_of(ring, across), ring, @offset(spot.top, ring, across), pole)
}

// Nothing stands between a mast and its own cell.
pub spec fn is_pole_for(map: Grid, mast: Mast, earth: Earth, spot: Spot, pole: Int) -> Bool {
  if spot.cell() == mast.cell { return pole == 0 }
  any octant: Octant {
    Outlook.of(map, mast, earth, octant).toward(spot.cell(), mast.radio).is_pole_at(spot, pole)
  }
}

// This step stops a point from seeing the antenna, and no later one does.
pub spec fn Outlook.is_last_stop(self, ray: Int, step: Int, ring: Int, top: Int) -> Bool {
  opaque

  claim if result { 1 <= step < ring }

  1 <= step < ring
    and not @clears(ray, step, ring, top)
    and every later in step + 1..ring { @clears(ray, later, ring, top) }
}

// Whether the last step that would stop a shorter pole is this many metres from the roof.
pub spec fn Outlook.is_obstacle_at(self, spot: Spot, pole: Int, metres: Int) -> Bool {
  (ring, across) = (@ring_of(spot.cell()), @across_of(spot.cell()))
  shorter = @offset(spot.top, ring, across) + pole - 1
  @has(spot.cell()) and @zone is some(rule) and any step in 1..ring {
    @is_last_stop(rays.ray_of(ring, across), step, ring, shorter)
      and metres == rule.metres_from_roof(step)
  }
}

// A roof has an obstacle just if it needs a pole.
pub spec fn is_obstacle_for(
  map: Grid,
  mast: Mast,
  earth: Earth,
  spot: Spot,
  pole: Int,
  obstacle: Size?,
) -> Bool {
  opaque

  metres = obstacle else return pole == 0
  pole > 0 and any octant: Octant {
    land = Outlook.of(map, mast, earth, octant).toward(spot.cell(), mast.radio)
    land.is_obstacle_at(spot, pole, metres)
  }
}

// The shade of a cell that's in range, for a house of this height.
pub spec fn Outlook.shade(
  self,
  ray: Int,
  ring: Int,
  across: Int,
  house: Int,
  max_pole: Int,
) -> Shade {
  roof = @ground(ring, across) + house
  if @sees(ray, ring, roof) { return :in_sight }
  if @sees(ray, ring, roof + max_pole) { :needs_pole } else { :blocked }
}

pub spec fn distance_squared(one: Cell, other: Cell) -> Int {
  (east, south) = (other.column - one.column, other.row - one.row)
  east * east + south * south
}

pub spec fn Outlook.shade_at(self, cell: Cell, house: House) -> Shade {
  (ring, across) = (@ring_of(cell), @across_of(cell))
  @shade(rays.ray_of(ring, across), ring, across, house.height, house.max_pole)
}

// For the ground's colors, range is measured between the centers of cells.
pub spec fn is_shade_for(
  map: Grid,
  mast: Mast,
  earth: Earth,
  house: House,
  cell: Cell,
  code: Int,
) -> Bool {
  opaque

  if cell == mast.cell { return code == Int(Shade.in_sight) }
  if distance_squared(mast.cell, cell) * map.cell_size * map.cell_size > mast.range * mast.range {
    return code == Int(Shade.out_of_range)
  }

  any octant: Octant {
    land = Outlook.of(map, mast, earth, octant)
    land.has(cell) and code == Int(land.shade_at(cell, house))
  }
}

// So neither the wedges nor the threads can change it.
pub proof fn a_cell_has_one_shade(
  map: Grid,
  mast: Mast,
  earth: Earth,
  house: House,
  cell: Cell,
  code: Int,
  other_code: Int,
) {
  require is_shade_for(map, mast, earth, house, cell, code),
    is_shade_for(map, mast, earth, house, cell, other_code)
  claim code == other_code
}

// The ranges in `clears` leave out no line that a ray crosses.
pub proof fn every_line_is_cleared(
  land: Outlook,
  ray: Int,
  nearer: Int,
  from: Int,
  to: Int,
  ring: Int,
  top: Int,
) {
  require 0 <= ray <= parts, nearer >= 1
  claim if land.clears(ray, nearer, ring, top) {
    land.clears_line(ray, nearer, from, to, ring, top)
  }
}

pub proof fn the_earth_only_falls(nearer: Int, further: Int, cell_size: Int, earth: Earth) {
  require 0 <= nearer <= further, cell_size >= 0
  claim fall(nearer * cell_size, earth) <= fall(further * cell_size, earth)
}

// A point that sees an antenna still does if either of them is raised.
proof fn raising_keeps_sight(low: Outlook, lift: Int, ray: Int, ring: Int, top: Int, taller: Int) {
  require lift >= 0, taller >= top, low.sees(ray, ring, top)

  spec high = Outlook { ..low, antenna: low.antenna + lift }
  claim high.sees(ray, ring, taller - lift)

  prove every nearer in 1..ring { high.clears(ray, nearer, ring, taller - lift) } by {
    raising_keeps_clear(low, lift, ray, nearer, ring, top, taller)
  }
}

pub proof fn raising_keeps_clear(
  low: Outlook,
  lift: Int,
  ray: Int,
  nearer: Int,
  ring: Int,
  top: Int,
  taller: Int,
) {
  require lift >= 0, taller >= top, 1 <= nearer < ring, low.clears(ray, nearer, ring, top)

  spec high = Outlook { ..low, antenna: low.antenna + lift }
  claim high.clears(ray, nearer, ring, taller - lift)

  prove high.rise(ray, nearer) == low.rise(ray, nearer) - lift * parts
  prove every from in 0..nearer + 3 {
    every to in from - 1..from + 2 { high.clears_line(ray, nearer, from, to, ring, taller - lift) }
  } by {
    (height, distance) = low.crossing(ray, nearer, from, to)
    weight = aside(ray, nearer, from).abs() + aside(ray, nearer + 1, to).abs()

    // The crossing sinks by as much as the point does, and it's nearer.
    prove high.crossing(ray, nearer, from, to) == (height - lift * weight, distance)
    prove lift * distance <= lift * ring * weight and top * distance <= taller * distance
  }
}

// A roof's pole that sees an antenna still does if its zone is narrowed, or left out.
pub proof fn less_room_keeps_sight(
  land: Outlook,
  radio: Radio?,
  narrower: Radio?,
  spot: Spot,
  pole: Int,
) {
  spec ring = land.ring_of(spot.cell())
  spec ray = rays.ray_of(ring, land.across_of(spot.cell()))
  spec top = land.offset(spot.top, ring, land.across_of(spot.cell())) + pole
  spec wide = land.toward(spot.cell(), radio)
  spec narrow = land.toward(spot.cell(), narrower)

  require is_no_wider(narrower, radio), wide.sees(ray, ring, top)

  claim narrow.sees(ray, ring, top)

  prove every nearer in 1..ring { narrow.clears(ray, nearer, ring, top) } by {
    narrowing_adds_no_room(land, spot.cell(), radio, narrower, nearer)
    narrowing_adds_no_room(land, spot.cell(), radio, narrower, nearer + 1)
    less_room_keeps_clear(wide, narrow.zone, ray, nearer, ring, top)
  }
}

proof fn narrowing_adds_no_room(
  land: Outlook,
  cell: Cell,
  radio: Radio?,
  narrower: Radio?,
  step: Int,
) {
  spec wide = land.toward(cell, radio)
  spec narrow = land.toward(cell, narrower)

  require is_no_wider(narrower, radio), 1 <= step <= land.ring_of(cell)

  claim narrow.room(step) <= wide.room(step)
  claim identical(narrow, Outlook { ..wide, zone: narrow.zone })

  if wide.zone is some(rule) and narrower is some(tuned) {
    fresnel.a_narrower_zone_has_no_more_room(rule, tuned, step)
  }
}

proof fn less_room_keeps_clear(
  wide: Outlook,
  zone: Fresnel?,
  ray: Int,
  nearer: Int,
  ring: Int,
  top: Int,
) {
  spec narrow = Outlook { ..wide, zone }

  require 1 <= nearer < ring
  require narrow.room(nearer) <= wide.room(nearer), narrow.room(nearer + 1) <= wide.room(nearer + 1)
  require wide.clears(ray, nearer, ring, top)

  claim narrow.clears(ray, nearer, ring, top)

  (near, far) =
    (wide.room(nearer) - narrow.room(nearer), wide.room(nearer + 1) - narrow.room(nearer + 1))
  prove narrow.rise(ray, nearer) == wide.rise(ray, nearer) - near * parts
  prove every from in 0..nearer + 3 {
    every to in from - 1..from + 2 { narrow.clears_line(ray, nearer, from, to, ring, top) }
  } by {
    // The crossing sinks, and stays at the same distance.
    (height, distance) = wide.crossing(ray, nearer, from, to)
    sunk = near * aside(ray, nearer + 1, to).abs() + far * aside(ray, nearer, from).abs()
    prove narrow.crossing(ray, nearer, from, to) == (height - sunk, distance)
    prove sunk * ring >= 0
  }
}

// Raising the antenna by `lift` lowers a roof's top by as much.
proof fn improving_shortens_poles(
  low: Outlook,
  lift: Int,
  radio: Radio?,
  narrower: Radio?,
  spot: Spot,
  before: Int,
  after: Int,
) {
  spec high = Outlook { ..low, antenna: low.antenna + lift }

  require lift >= 0, is_no_wider(narrower, radio)
  require low.toward(spot.cell(), radio).is_pole_at(spot, before)
  require high.toward(spot.cell(), narrower).is_pole_at(spot, after)

  claim after <= before

  (ring, across) = (low.ring_of(spot.cell()), low.across_of(spot.cell()))
  (ray, top) = (rays.ray_of(ring, across), low.offset(spot.top, ring, across))
  narrow = low.toward(spot.cell(), narrower)
  a_zone_moves_no_roof(low, radio, spot, before)
  a_zone_moves_no_roof(high, narrower, spot, after)

  if after > before {
    less_room_keeps_sight(low, radio, narrower, spot, before)
    raising_keeps_sight(narrow, lift, ray, ring, top + before, top + after - 1)
  }
}

// A roof's ray and its top are the same with any zone.
pub proof fn a_zone_moves_no_roof(land: Outlook, radio: Radio?, spot: Spot, pole: Int) {
  spec zoned = land.toward(spot.cell(), radio)
  spec ring = land.ring_of(spot.cell())
  spec across = land.across_of(spot.cell())
  spec ray = rays.ray_of(ring, across)
  spec top = land.offset(spot.top, ring, across)

  require zoned.is_pole_at(spot, pole)

  claim land.has(spot.cell()) and pole >= 0 and zoned.sees(ray, ring, top + pole)
  claim pole == 0 or not zoned.sees(ray, ring, top + pole - 1)
}

// The octant that has the cell that's this many cells east and south of the mast.
pub spec fn octant_of(east: Int, south: Int) -> Octant {
  opaque

  claim (east == 0 and south == 0) or rays.has_cell(result, east, south)

  if east >= 0 and south < 0 {
    return if east < -south { :north_northeast } else { :east_northeast }
  }

  if east > 0 {
    return if south < east { :east_southeast } else { :south_southeast }
  }

  if south > 0 {
    return if -east < south { :south_southwest } else { :west_southwest }
  }

  if -south < -east { :west_northwest } else { :north_northwest }
}

pub proof fn a_cell_has_one_octant(one: Outlook, other: Outlook, cell: Cell) {
  require one.origin == other.origin, one.has(cell), other.has(cell)
  claim one.octant == other.octant
}

// With no radio at all, this says that no pole is shorter than the bare one.
pub proof fn a_better_mast_needs_no_taller_pole(
  map: Grid,
  mast: Mast,
  height: Height,
  radio: Radio?,
  earth: Earth,
  spot: Spot,
  before: Int,
  after: Int,
) {
  spec better = Mast { ..mast, height, radio }

  require height >= mast.height, is_no_wider(radio, mast.radio)
  require is_pole_for(map, mast, earth, spot, before), is_pole_for(map, better, earth, spot, after)

  claim after <= before

  prove every one: Octant {
    every other: Octant {
      if Outlook.of(map, mast, earth, one).toward(spot.cell(), mast.radio).is_pole_at(spot, before)
          and Outlook.of(map, better, earth, other)
            .toward(spot.cell(), radio)
            .is_pole_at(spot, after) {
        after <= before
      }
    }
  } by {
    low = Outlook.of(map, mast, earth, one)
    a_cell_has_one_octant(low, Outlook.of(map, better, earth, other), spot.cell())
    improving_shortens_poles(low, height - mast.height, mast.radio, radio, spot, before, after)
  }
}
