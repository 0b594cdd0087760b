// One octant of a view: the height of its cells, by ring and by how far they're across.
import ./grid { Cell }
import ./heights { Ground }
import ./horizon { Beside }
import ./legs { Leg, Stretch }
import ./outlook { Outlook, cell_under, the_earth_only_falls }
import ./peaks { tile_side }
import ./rays { Direction, Octant }
import ./sight { Offset, Ring, part_bits }
import ./view { View }

// A column's or a row's number.
type CellIndex = Int where 0 <= it < grid.max_side

// The map's columns or rows, going one way from the mast's. There are `room` more of them.
pub data Axis { origin: CellIndex, step: Int where -1 <= it <= 1, room: CellIndex }

inline fn Axis.of(view: View, east: Int, south: Int) -> Axis {
  origin = if east == 0 { view.origin.row } else { view.origin.column }
  Axis { origin, step: east + south, room: view.room(east, south) }
}

spec fn Axis.is_of(self, view: View, east: Int, south: Int) -> Bool {
  @origin == (if east == 0 { view.origin.row } else { view.origin.column })
    and @step == east + south
    and @room == view.room(east, south)
}

inline fn Axis.index(self, cells: Size) -> Int { @origin + @step * min(cells, @room) }

// Add this to a distance along the axis, and tiles of every size begin at multiples of their sides.
pub inline fn Axis.tile_shift(self) -> Size {
  if @step > 0 { @origin } else { grid.max_side - 1 - @origin }
}

pub type Frame {
  pub readonly view: read View,
  pub readonly octant: Octant,
  out: Axis,
  pub readonly across: Axis,
}
  claim @out.is_of(@view, @octant.out_east, @octant.out_south)
  claim @across.is_of(@view, @octant.across_east, @octant.across_south)

pub spec fn Frame.land(self) -> Outlook { @view.outlook(@octant) }

pub inline fn Frame.new(view: View, octant: Octant) -> Frame {
  claim identical(result.view, view) and result.octant == octant

  out = Axis.of(view, octant.out_east, octant.out_south)
  Frame { view, octant, out, across: Axis.of(view, octant.across_east, octant.across_south) }
}

// Past an edge of the map, this is the last cell before it.
inline fn Frame.cell(self, ring: Ring, across: Size) -> Cell {
  claim result.column == max(min(@land().column(ring, across), @view.map.columns - 1), 0)
  claim result.row == max(min(@land().row(ring, across), @view.map.rows - 1), 0)

  (out, aside) = (@out.index(ring), @across.index(across))
  if @octant.out_east == 0 {
    Cell { column: aside, row: out }
  } else {
    Cell { column: out, row: aside }
  }
}

// How far a cell's ground is above the antenna. A ray can pass just outside the center of the map's
// last cell, so that cell's height carries on past the edge.
pub inline fn Frame.ground(self, ring: Ring, across: Size) -> Offset {
  claim result == @land().ground(ring, across)
  claim ring < @view.drops.size and across < @view.drops.size

  @view.offset(@view.map.elevation(@cell(ring, across)), ring, across)
}

// The ground that decides what a ray meets from a ring until the next, for `sight.steepest`.
pub inline fn Frame.beside(self, ray: Direction, ring: Ring) -> ([Offset; 3], [Offset; 2]) {
  claim Beside.of(result.0, result.1) == Beside.ray(@land(), ray, ring)

  cell = (ray * ring) >> part_bits
  near = [@ground(ring, cell), @ground(ring, cell + 1), @ground(ring, cell + 2)]
  (near, [@ground(ring + 1, cell), @ground(ring + 1, cell + 1)])
}

// Fills `strip` with the ground along a ring, from cell `first` on.
pub fn Frame.read_ring(self, ring: Ring, first: Size, edit strip: [Offset]) {
  claim every i, offset in strip { offset == @land().ground(ring, first + i) }

  for i, edit offset in strip { offset = @ground(ring, first + i) }
}

pub spec fn Frame.is_tiled(self, stretch: Stretch) -> Bool { @view.is_tiled(@octant, stretch) }

// Returns the longest stretch that starts with `near`, and doesn't pass `limit`.
pub inline fn Frame.stretch(self, near: Ring, limit: Ring) -> Stretch {
  claim result.near == near and result.far <= limit
  claim if limit <= @view.room(@octant.out_east, @octant.out_south) { @is_tiled(result) }

  left = tile_side - 1 - (near + @out.tile_shift()) % tile_side
  Leg { near, far: min(near + left, limit) }
}

// Cuts a leg at the edge of the largest tile that it leaves. Returns none if it stays in one.
pub inline fn Frame.halves(self, leg: Leg) -> (Leg, Leg)? {
  claim if result is some((inner, outer)) {
    inner.near == leg.near and inner.far + 1 == outer.near and outer.far == leg.far
  }

  shift = @out.tile_shift()
  (near, far) = (leg.near + shift, leg.far + shift)
  if near / tile_side == far / tile_side { return none }
  bits = (near ^ far).bit_width() - 1
  edge = ((far >> bits) << bits) - shift
  (Leg { ..leg, far: edge - 1 }, Leg { ..leg, near: edge })
}

// None of the cells beside these rays, along the leg, is further above sea level than the peak.
pub spec fn is_peak(land: Outlook, leg: Leg, first: Int, last: Int, peak: Int) -> Bool {
  opaque

  every ring in leg.near..leg.far + 2 {
    every across in cell_under(first, leg.near)..cell_under(last, leg.far) + 3 {
      land.ground(ring, across) <= land.offset(peak, ring, across)
    }
  }
}

// Returns a height that's at or above all the ground that the rays from `first` to `last` meet
// along a leg, both above sea level and above the antenna.
pub inline fn Frame.peak(self, leg: Leg, first: Direction, last: Direction) -> (Ground, Offset) {
  claim is_peak(@land(), leg, first, last, result.0)
  claim every ray in first..last + 1 { is_under(@land(), ray, leg, result.1) }

  (from, to) = ((first * leg.near) >> part_bits, (last * leg.far) >> part_bits)
  peak = @view.map.highest(@cell(leg.near, from + 1), @cell(leg.far, to + 1))
  prove from == cell_under(first, leg.near) and to == cell_under(last, leg.far)
  prove every ring in leg.near..leg.far + 2 {
    every across in from..to + 3 {
      @land().ground(ring, across) <= @land().offset(peak, ring, across)
    }
  } by {
    (map, column, row) = (@view.map, @land().column(ring, across), @land().row(ring, across))
    prove map.height(max(min(column, map.columns - 1), 0), max(min(row, map.rows - 1), 0))
        <= peak by {
      cases @octant
    }
  }

  top = @view.offset(peak, leg.near, from)
  prove every ray in first..last + 1 { is_under(@land(), ray, leg, top) } by {
    a_ray_is_under_its_peak(@land(), leg, first, last, peak, ray)
  }

  (peak, top)
}

pub spec fn is_under(land: Outlook, ray: Int, leg: Leg, top: Int) -> Bool {
  opaque

  every ring in leg.near..leg.far + 1 { Beside.ray(land, ray, ring).highest() <= top }
}

proof fn a_ray_is_under_its_peak(
  land: Outlook,
  leg: Leg,
  first: Size,
  last: Int,
  peak: Int,
  ray: Int,
) {
  require is_peak(land, leg, first, last, peak), first <= ray <= last

  spec from = cell_under(first, leg.near)
  spec top = land.offset(peak, leg.near, from)
  claim is_under(land, ray, leg, top)

  prove every ring in leg.near..leg.far + 2 {
    every across in from..cell_under(last, leg.far) + 3 { land.ground(ring, across) <= top }
  } by {
    the_earth_only_falls(leg.near, ring, land.map.cell_size, land.earth)
    the_earth_only_falls(from, across, land.map.cell_size, land.earth)
  }
}
