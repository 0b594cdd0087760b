// README.md's rules for sight, as the claims use them. Nothing here runs, and it knows nothing of
// horizons, tiles or wedges.
import ./band { House }
import ./coverage { Shade }
import ./grid { Cell, Grid }
import ./lengths { Height }
import ./rays { Octant }
import ./sight { parts }
import ./sites { Mast, Spot }
import ./view { Earth }

// One octant of the map, as seen from an antenna that's this many centimetres above sea level.
pub spec data Outlook { map: Grid, origin: Cell, antenna: Int, earth: Earth, octant: Octant }

pub spec fn Outlook.of(map: Grid, mast: Mast, earth: Earth, octant: Octant) -> Outlook {
  antenna = map.height(mast.cell.column, mast.cell.row) + mast.height
  Outlook { map, origin: mast.cell, antenna, earth, octant }
}

// In centimetres: the distance squared, over the diameter of an earth of 4/3 the true radius.
pub spec fn fall(microns: Int, earth: Earth) -> Int {
  opaque

  claim result >= 0

  if earth is :flat { 0 } else { microns * microns / 16_989_334_000_000 / 10_000 }
}

pub spec fn Outlook.column(self, ring: Int, across: Int) -> Int {
  @origin.column + ring * @octant.out_east + across * @octant.across_east
}

pub spec fn Outlook.row(self, ring: Int, across: Int) -> Int {
  @origin.row + ring * @octant.out_south + across * @octant.across_south
}

pub spec fn Outlook.ring_of(self, cell: Cell) -> Int {
  (cell.column - @origin.column) * @octant.out_east + (cell.row - @origin.row) * @octant.out_south
}

pub spec fn Outlook.across_of(self, cell: Cell) -> Int {
  (cell.column - @origin.column) * @octant.across_east
    + (cell.row - @origin.row) * @octant.across_south
}

pub spec fn Outlook.has(self, cell: Cell) -> Bool { @octant.has(@ring_of(cell), @across_of(cell)) }

// How far something in a cell is above the antenna, given how far it's above sea level.
pub spec fn Outlook.offset(self, elevation: Int, ring: Int, across: Int) -> Int {
  elevation - @antenna - fall(ring * @map.cell_size, @earth) - fall(across * @map.cell_size, @earth)
}

pub spec fn Outlook.ground(self, ring: Int, across: Int) -> Int {
  opaque

  @offset(@map.height(@column(ring, across), @row(ring, across)), ring, across)
}

// A ray crosses a ring between this cell and the next.
pub spec fn cell_under(ray: Int, ring: Int) -> Int { (ray * ring).floor_div(parts) }

// The ground where a ray crosses a ring, in parts of a centimetre.
pub spec fn Outlook.rise(self, ray: Int, ring: Int) -> Int {
  opaque

  (cell, part) = (cell_under(ray, ring), ray * ring % parts)
  @ground(ring, cell) * (parts - part) + @ground(ring, cell + 1) * part
}

// How many parts of a cell a cell's center is past a ray, going across its ring.
pub spec fn aside(ray: Int, ring: Int, across: Int) -> Int { across * parts - ray * ring }

// Whether cell `from` of a ring touches cell `to` of the next, and the ray crosses the line between
// their centers on its way from one ring to the other.
pub spec fn crosses(ray: Int, ring: Int, from: Int, to: Int) -> Bool {
  (start, end) = (aside(ray, ring, from), aside(ray, ring + 1, to))
  -1 <= to - from <= 1 and (start < 0 < end or end < 0 < start)
}

// The ground at that crossing, and its distance in rings. Each cell counts for as much as the other
// is aside from the ray, and neither answer is divided by the sum of those weights.
pub spec fn Outlook.crossing(self, ray: Int, ring: Int, from: Int, to: Int) -> (Int, Int) {
  (near, far) = (aside(ray, ring + 1, to).abs(), aside(ray, ring, from).abs())
  (@ground(ring, from) * near + @ground(ring + 1, to) * far, ring * near + (ring + 1) * far)
}

// If the ray crosses there, the line to a point is at least as steep as that to the ground.
pub spec fn Outlook.clears_line(
  self,
  ray: Int,
  nearer: Int,
  from: Int,
  to: Int,
  ring: Int,
  top: Int,
) -> Bool {
  opaque

  (height, distance) = @crossing(ray, nearer, from, to)
  if crosses(ray, nearer, from, to) { top * distance >= height * ring }
}

// Whether a point clears all the ground that its ray meets in a nearer ring, or before the next.
pub spec fn Outlook.clears(self, ray: Int, nearer: Int, ring: Int, top: Int) -> Bool {
  opaque

  top * parts * nearer >= @rise(ray, nearer) * ring and every from in 0..nearer + 3 {
    every to in from - 1..from + 2 { @clears_line(ray, nearer, from, to, ring, top) }
  }
}

// A point sees the antenna if it clears all the ground from the first ring to just before its own.
pub spec fn Outlook.sees(self, ray: Int, ring: Int, top: Int) -> Bool {
  every nearer in 1..ring { @clears(ray, nearer, ring, top) }
}

// The pole clears all the ground on the ray, and one a centimetre shorter wouldn't.
pub spec fn Outlook.is_pole(self, ray: Int, ring: Int, top: Int, pole: Int) -> Bool {
  opaque

  pole >= 0 and @sees(ray, ring, top + pole) and (pole == 0 or not @sees(ray, ring, top + pole - 1))
}

// Whether the octant has this roof, and this is its pole.
pub spec fn Outlook.is_pole_at(self, spot: Spot, pole: Int) -> Bool {
  (ring, across) = (@ring_of(spot.cell()), @across_of(spot.cell()))
  @has(spot.cell())
    and @is_pole(rays.ray_of(ring, across), ring, @offset(spot.top, ring, across), pole)
}

// Nothing stands between a mast and its own cell.
pub spec fn is_pole_for(map: Grid, mast: Mast, earth: Earth, spot: Spot, pole: Int) -> Bool {
  if spot.cell() == mast.cell { return pole == 0 }
  any octant: Octant { Outlook.of(map, mast, earth, octant).is_pole_at(spot, pole) }
}

// The shade of a cell that's in range, for a house of this height.
pub spec fn Outlook.shade(
  self,
  ray: Int,
  ring: Int,
  across: Int,
  house: Int,
  max_pole: Int,
) -> Shade {
  roof = @ground(ring, across) + house
  if @sees(ray, ring, roof) { return :in_sight }
  if @sees(ray, ring, roof + max_pole) { :needs_pole } else { :blocked }
}

pub spec fn distance_squared(one: Cell, other: Cell) -> Int {
  (east, south) = (other.column - one.column, other.row - one.row)
  east * east + south * south
}

pub spec fn Outlook.shade_at(self, cell: Cell, house: House) -> Shade {
  (ring, across) = (@ring_of(cell), @across_of(cell))
  @shade(rays.ray_of(ring, across), ring, across, house.height, house.max_pole)
}

// For the ground's colors, range is measured between the centers of cells.
pub spec fn is_shade_for(
  map: Grid,
  mast: Mast,
  earth: Earth,
  house: House,
  cell: Cell,
  code: Int,
) -> Bool {
  opaque

  if cell == mast.cell { return code == Int(Shade.in_sight) }
  if distance_squared(mast.cell, cell) * map.cell_size * map.cell_size > mast.range * mast.range {
    return code == Int(Shade.out_of_range)
  }

  any octant: Octant {
    land = Outlook.of(map, mast, earth, octant)
    land.has(cell) and code == Int(land.shade_at(cell, house))
  }
}

// So neither the wedges nor the threads can change it.
pub proof fn a_cell_has_one_shade(
  map: Grid,
  mast: Mast,
  earth: Earth,
  house: House,
  cell: Cell,
  code: Int,
  other_code: Int,
) {
  require is_shade_for(map, mast, earth, house, cell, code),
    is_shade_for(map, mast, earth, house, cell, other_code)
  claim code == other_code
}

// The ranges in `clears` leave out no line that a ray crosses.
pub proof fn every_line_is_cleared(
  land: Outlook,
  ray: Int,
  nearer: Int,
  from: Int,
  to: Int,
  ring: Int,
  top: Int,
) {
  require 0 <= ray <= parts, nearer >= 1
  claim if land.clears(ray, nearer, ring, top) {
    land.clears_line(ray, nearer, from, to, ring, top)
  }
}

pub proof fn the_earth_only_falls(nearer: Int, further: Int, cell_size: Int, earth: Earth) {
  require 0 <= nearer <= further, cell_size >= 0
  claim fall(nearer * cell_size, earth) <= fall(further * cell_size, earth)
}

// A point that sees an antenna still does if either of them is raised.
proof fn raising_keeps_sight(low: Outlook, lift: Int, ray: Int, ring: Int, top: Int, taller: Int) {
  require lift >= 0, taller >= top, low.sees(ray, ring, top)

  spec high = Outlook { ..low, antenna: low.antenna + lift }
  claim high.sees(ray, ring, taller - lift)

  prove every nearer in 1..ring { high.clears(ray, nearer, ring, taller - lift) } by {
    raising_keeps_clear(low, lift, ray, nearer, ring, top, taller)
  }
}

proof fn raising_keeps_clear(
  low: Outlook,
  lift: Int,
  ray: Int,
  nearer: Int,
  ring: Int,
  top: Int,
  taller: Int,
) {
  require lift >= 0, taller >= top, 1 <= nearer < ring, low.clears(ray, nearer, ring, top)

  spec high = Outlook { ..low, antenna: low.antenna + lift }
  claim high.clears(ray, nearer, ring, taller - lift)

  prove high.rise(ray, nearer) == low.rise(ray, nearer) - lift * parts
  prove every from in 0..nearer + 3 {
    every to in from - 1..from + 2 { high.clears_line(ray, nearer, from, to, ring, taller - lift) }
  } by {
    (height, distance) = low.crossing(ray, nearer, from, to)
    weight = aside(ray, nearer, from).abs() + aside(ray, nearer + 1, to).abs()

    // The crossing sinks by as much as the point does, and it's nearer.
    prove high.crossing(ray, nearer, from, to) == (height - lift * weight, distance)
    prove lift * distance <= lift * ring * weight and top * distance <= taller * distance
  }
}

// Raising the antenna by `lift` lowers a roof's top by as much.
proof fn raising_shortens_poles(
  low: Outlook,
  lift: Int,
  ray: Int,
  ring: Int,
  top: Int,
  before: Int,
  after: Int,
) {
  require lift >= 0, low.is_pole(ray, ring, top, before)
  require Outlook { ..low, antenna: low.antenna + lift }.is_pole(ray, ring, top - lift, after)
  claim after <= before

  if after > before {
    raising_keeps_sight(low, lift, ray, ring, top + before, top + after - 1)
  }
}

// The octant that has the cell that's this many cells east and south of the mast.
pub spec fn octant_of(east: Int, south: Int) -> Octant {
  opaque

  claim (east == 0 and south == 0) or rays.has_cell(result, east, south)

  if east >= 0 and south < 0 {
    return if east < -south { :north_northeast } else { :east_northeast }
  }

  if east > 0 {
    return if south < east { :east_southeast } else { :south_southeast }
  }

  if south > 0 {
    return if -east < south { :south_southwest } else { :west_southwest }
  }

  if -south < -east { :west_northwest } else { :north_northwest }
}

pub proof fn a_cell_has_one_octant(one: Outlook, other: Outlook, cell: Cell) {
  require one.origin == other.origin, one.has(cell), other.has(cell)
  claim one.octant == other.octant
}

pub proof fn a_taller_mast_needs_no_taller_pole(
  map: Grid,
  mast: Mast,
  height: Height,
  earth: Earth,
  spot: Spot,
  before: Int,
  after: Int,
) {
  spec raised = Mast { ..mast, height }

  require height >= mast.height
  require is_pole_for(map, mast, earth, spot, before), is_pole_for(map, raised, earth, spot, after)

  claim after <= before

  prove every one: Octant {
    every other: Octant {
      if Outlook.of(map, mast, earth, one).is_pole_at(spot, before)
          and Outlook.of(map, raised, earth, other).is_pole_at(spot, after) {
        after <= before
      }
    }
  } by {
    low = Outlook.of(map, mast, earth, one)
    a_cell_has_one_octant(low, Outlook.of(map, raised, earth, other), spot.cell())
    (ring, across) = (low.ring_of(spot.cell()), low.across_of(spot.cell()))
    (ray, top) = (rays.ray_of(ring, across), low.offset(spot.top, ring, across))
    raising_shortens_poles(low, height - mast.height, ray, ring, top, before, after)
  }
}
