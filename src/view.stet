// The map as it lies around one mast: in octants and rings, and measured up from the antenna.
part proofs/view

import ./coverage { Coverage, Lattice, Shade, ShadeCode, Window }
import ./grid { Cell, Grid }
import ./legs { Stretch }
import ./lengths { microns_per_centimetre }
import ./outlook { Outlook, cell_under, fall }
import ./peaks { tile_side }
import ./rays { Across, Boundary, Direction, Octant }
import ./sight { Offset, Ring, parts }
import ./sites { Mast, Spot }

// Air bends radio waves toward the ground, which is usually allowed for by taking 4/3 of the
// earth's 6,371 km radius. This is twice that, in microns.
const radio_earth_diameter = 2 * 8_494_667 * lengths.microns_per_metre

pub type Earth = round | flat

// In centimetres. The earth falls away by 82 km over the longest range and 18 of the widest cells.
pub type Drop = i32 where 0 <= it <= 1 << 23

pub type View {
  pub readonly map: read Grid,
  pub readonly origin: Cell,
  pub readonly antenna: Int where -lengths.max_height <= it <= 2 * lengths.max_height,
  pub readonly earth: Earth,

  // How far the earth has fallen away after each number of cells in a straight line. It grows with
  // the distance squared, so a cell's is the sum of two: for its ring, and for how far it's across.
  // It goes on past the range, so that a tile's worth can be read from anywhere in it.
  pub readonly drops: List<Drop>,

  // No ground that a sweep reads is further above or below the antenna than this.
  pub readonly relief: Offset,

  // In cells. A center is in range of the center of the mast's cell if it's within the root of
  // this.
  pub readonly radius_squared: Size,

  // For each ring in range, the last cell whose center is in range of the center of the mast's.
  last_in_range: List<Size>,

  // In cells. Two points are each within 0.71 of their cells' centers, so every point in range is
  // in a cell whose center is within this of the center of the mast's.
  pub readonly outer_radius: Size,

  // The part of the map that has every point in range. Masts and roofs may be anywhere in their
  // cells, so this can reach a ring further than `last_in_range` does.
  pub readonly window: Window,
}
  claim @origin.column < @map.columns and @origin.row < @map.rows
  claim @drops.size > tile_side
    and every cells, drop in @drops { drop == fall(cells * @map.cell_size, @earth) }
  claim every row, heights in @map.ground {
    if (row - @origin.row).abs() < @drops.size {
      @antenna + 2 * @drops[@drops.size - 1] - heights.lowest <= @relief
    }
  }

  claim every ring, last in @last_in_range {
    last * last <= @radius_squared - ring * ring < (last + 1) * (last + 1)
  }
  claim @last_in_range.size * @last_in_range.size > @radius_squared
    or @last_in_range.size >= max(@map.columns, @map.rows)
  claim @radius_squared <= @outer_radius * @outer_radius

// Whether a cell is on the map, and its center is in range.
pub spec fn View.shows(self, octant: Octant, ring: Int, across: Int) -> Bool {
  opaque

  claim if result { @has(octant, ring, across) }

  ring <= @room(octant.out_east, octant.out_south)
    and 0 <= across <= @room(octant.across_east, octant.across_south)
    and ring * ring + across * across <= @radius_squared
}

pub spec fn View.first_shade(self, cell: Cell) -> Shade {
  opaque

  if cell == @origin { return :in_sight }
  if outlook.distance_squared(@origin, cell) <= @radius_squared { :blocked } else { :out_of_range }
}

pub spec fn View.outlook(self, octant: Octant) -> Outlook {
  Outlook { map: @map, origin: @origin, antenna: @antenna, earth: @earth, octant }
}

pub spec fn View.is_from(self, mast: Mast) -> Bool {
  @origin == mast.cell and @antenna == @map.height(mast.cell.column, mast.cell.row) + mast.height
}

// Whether a cell is on the map, and near enough that a point in it could be in range.
pub spec fn View.has(self, octant: Octant, ring: Int, across: Int) -> Bool {
  opaque

  ring <= @room(octant.out_east, octant.out_south)
    and 0 <= across <= @room(octant.across_east, octant.across_south)
    and ring * ring + across * across <= @outer_radius * @outer_radius
}

pub spec fn View.has_cell(self, cell: Cell) -> Bool {
  opaque

  (east, south) = (cell.column - @origin.column, cell.row - @origin.row)
  cell.column < @map.columns
    and cell.row < @map.rows
    and east * east + south * south <= @outer_radius * @outer_radius
}

pub fn View.new(map: Grid, mast: Mast, earth: Earth) -> View {
  from map
  claim identical(result.map, map) and result.origin == mast.cell and result.earth == earth
  claim result.antenna == map.height(mast.cell.column, mast.cell.row) + mast.height
  claim result.radius_squared == mast.range * mast.range / map.cell_size / map.cell_size
  claim result.outer_radius == mast.range.ceil_div(map.cell_size) + 2
  claim result.window == Window.around(mast.cell, mast.range.ceil_div(map.cell_size), map)

  // A roof in range may be a ring further out than any cell's center is, and a ray in that ring
  // reads the cell beyond it.
  last_ring = min(mast.range / map.cell_size + 1, max(map.columns, map.rows))
  radius_squared = Int(i128(mast.range) * mast.range / map.cell_size / map.cell_size)
  antenna = map.elevation(mast.cell) + mast.height
  drops: List<Drop> =
    List.filled_by(last_ring + 2 + tile_side, cells => drop_after(cells * map.cell_size, earth))
  (reach, deepest) = (drops.size, Int(drops[drops.size - 1]))

  var relief = 0
  north = max(mast.cell.row - reach, 0)
  for row in north..min(mast.cell.row + reach + 1, map.rows) {
    invariant every done in north..row { antenna + 2 * deepest - map.ground[done].lowest <= relief }

    heights = map.ground[row]
    relief = max(relief, max(heights.highest - antenna, antenna + 2 * deepest - heights.lowest))
  }

  outer_radius = mast.range.ceil_div(map.cell_size) + 2
  proof the_next_ring_is_out_of_range(mast.range, map.cell_size)
  View {
    map,
    origin: mast.cell,
    antenna,
    earth,
    drops,
    relief,
    radius_squared,
    last_in_range: List.filled_by(last_ring, ring => (radius_squared - ring * ring).isqrt()),
    outer_radius,
    window: Window.around(mast.cell, mast.range.ceil_div(map.cell_size), map),
  }
}

// Returns a lattice's cells as they are before a sweep. The mast's own is in sight, and the rest
// are blocked if their centers are in range.
pub fn View.blocked_coverage(self, take lattice: Lattice) -> Coverage {
  claim result.lattice == lattice
  claim every place, shade in result.shades {
    if lattice.is_on(@map) { shade == Int(@first_shade(lattice.cell(place))) }
  }

  width = lattice.columns.size
  var shades = List<ShadeCode>.filled(width * lattice.rows.size, Shade.out_of_range.code())
  for y, row in lattice.rows {
    invariant y * width <= shades.size
      and every place in y * width..shades.size { shades[place] == Int(Shade.out_of_range) }
    invariant every place in 0..y * width {
      if lattice.is_on(@map) { shades[place] == Int(@first_shade(lattice.cell(place))) }
    }

    @block_row(lattice.columns, row, edit shades.chunk(y, width))
  }

  Coverage { lattice, shades }
}

inline fn View.block_row(self, columns: [Size], row: Size, edit shades: [ShadeCode]) {
  proved require shades.size == columns.size,
    every shade in shades { shade == Int(Shade.out_of_range) }
  claim every x, column in columns {
    if row < @map.rows and coverage.are_rising(columns, @map.columns) {
      shades[x] == Int(@first_shade(Cell { column, row }))
    }
  } by {
    the_last_in_range_is_exact(self, (row - @origin.row).abs(), (column - @origin.column).abs())
  }

  // Roofs in this row may be in range, though no center is.
  half = @last_in_range.get((row - @origin.row).abs()) else return
  from = coverage.count_below(columns, @origin.column - half)
  to = coverage.count_below(columns, @origin.column + half + 1)
  shades[from..to].fill(Shade.blocked.code())
  if row == @origin.row and columns.find(@origin.column) is some(own) {
    shades[own] = Shade.in_sight.code()
  }
}

pub inline fn View.cell(self, octant: Octant, ring: Ring, across: Size) -> Cell {
  Cell {
    column: @origin.column + ring * octant.out_east + across * octant.across_east,
    row: @origin.row + ring * octant.out_south + across * octant.across_south,
  }
}

fn drop_after(microns: Int, earth: Earth) -> Drop {
  claim result == fall(microns, earth)

  match earth {
    :flat => 0
    :round => i32(i128(microns) * microns / radio_earth_diameter / microns_per_centimetre)
  }
}

// How many cells lie between the mast and the map's edge, in one of the four directions.
pub inline fn View.room(self, east: Int, south: Int) -> Size {
  if east > 0 { return @map.columns - 1 - @origin.column }
  if east < 0 { return @origin.column }
  if south > 0 { @map.rows - 1 - @origin.row } else { @origin.row }
}

// How many of a ring's cells, counting from the axis, are both on the map and in range.
pub fn View.cells_in_view(self, octant: Octant, ring: Ring) -> Size {
  claim every across: Size { (across < result) == @shows(octant, ring, across) }

  if ring >= @last_in_range.size or ring > @room(octant.out_east, octant.out_south) { return 0 }
  min(@last_in_range[ring], @room(octant.across_east, octant.across_south)) + 1
}

// Returns a ring past which no ray from `boundary` on has a cell in view.
pub fn View.depth(self, octant: Octant, boundary: Boundary) -> Size {
  claim result <= @room(octant.out_east, octant.out_south)
  claim not @shows(octant, result + 1, cell_under(boundary, result + 1))

  // Those rays' cells only move away from the axis as the view narrows, so this can be a search.
  var inside: Size = 0, outside: Size = @last_in_range.size
  while outside - inside > 1 {
    ring = (inside + outside) / 2
    if boundary * ring / parts < @cells_in_view(octant, ring) {
      inside = ring
    } else {
      outside = ring
    }
  }

  inside
}

// Returns a boundary past which every ray has left the map or the range by this ring.
pub fn View.edge(self, octant: Octant, ring: Ring) -> Boundary {
  claim every ray: Direction {
    if @has(octant, ring, cell_under(ray, ring)) { ray < result }
  }

  in_range = max(@outer_radius * @outer_radius - ring * ring, 0).isqrt()
  last = min(@room(octant.across_east, octant.across_south), in_range)
  min(((last + 1) * parts).ceil_div(ring), parts + 1)
}

// A ring's cell on the axis, or the last one there if the ring is off the map.
pub inline fn View.axis(self, octant: Octant, ring: Ring) -> Cell {
  @cell(octant, min(ring, @room(octant.out_east, octant.out_south)), 0)
}

// How far something in a cell is above the antenna, given how far it's above sea level.
pub inline fn View.offset(self, elevation: Int, ring: Ring, across: Size) -> Offset {
  elevation - @antenna - @drops[ring] - @drops[across]
}

// Where a roof is from the mast: its cell, that cell's ray, and how far its top is above the
// antenna.
pub data Bearing { octant: Octant, ring: Ring, across: Across, ray: Direction, top: Offset }

// Returns none for a roof in the mast's own cell, which is on no ray.
pub inline fn View.bearing(self, spot: Spot) -> Bearing? {
  claim (result is none) == (spot.cell() == @origin)
  claim if result is some(found) {
    land = @outlook(found.octant)
    land.has(spot.cell())
      and found.ring == land.ring_of(spot.cell())
      and found.across == land.across_of(spot.cell())
      and found.ray == rays.ray_of(found.ring, found.across)
      and found.top == land.offset(spot.top, found.ring, found.across)
  }

  place = try rays.place_of(Int(spot.column) - @origin.column, Int(spot.row) - @origin.row)
  (octant, ring, across) = (place.octant, place.ring, place.across)
  Bearing {
    octant,
    ring,
    across,
    ray: rays.owner(ring, across),
    top: @offset(spot.top, ring, across),
  }
}

// Whether a stretch is on the map, and lies in one row or column of tiles.
pub spec fn View.is_tiled(self, octant: Octant, stretch: Stretch) -> Bool {
  opaque

  land = @outlook(octant)
  stretch.far <= @room(octant.out_east, octant.out_south)
    and land.column(stretch.near, 0) / tile_side == land.column(stretch.far, 0) / tile_side
    and land.row(stretch.near, 0) / tile_side == land.row(stretch.far, 0) / tile_side
}
