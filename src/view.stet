// The map as it lies around one mast: in octants and rings, and measured up from the antenna.
import ./coverage { Coverage, Lattice, Window }
import ./grid { Cell, Grid }
import ./lengths
import ./rays { Boundary, Octant }
import ./sight { Offset, Ring, parts }
import ./sites { Mast }

// Air bends radio waves toward the ground, which is usually allowed for by taking 4/3 of the
// earth's 6,371 km radius. This is twice that, in microns.
const radio_earth_diameter = 2 * 8_494_667 * lengths.microns_per_metre
const microns_per_centimetre = lengths.microns_per_metre / 100

pub type Earth = round | flat

// In centimetres. The earth falls away by 59 km over the longest range.
type Drop = Int where 0 <= it <= 1 << 23

pub type View {
  map: read Grid,
  origin: Cell,
  antenna: Int where -lengths.max_height <= it <= 2 * lengths.max_height,

  // How far the earth has fallen away after each number of cells in a straight line. It grows with
  // the distance squared, so a cell's is the sum of two: for its ring, and for how far it's across.
  drops: List<Drop>,

  // For each ring in range, the last cell whose center is in range of the center of the mast's.
  last_in_range: List<Size>,

  // The part of the map that has every point in range. Masts and roofs may be anywhere in their
  // cells, so this can reach a ring further than `last_in_range` does.
  pub readonly window: Window,
}

pub fn View.new(map: Grid, mast: Mast, earth: Earth) -> View {
  from map

  // A roof in range may be a ring further out than any cell's center is, and a ray in that ring
  // reads the cell beyond it.
  last_ring = min(mast.range / map.cell_size + 1, max(map.columns, map.rows))
  radius_squared = Int(i128(mast.range) * mast.range / map.cell_size / map.cell_size)
  View {
    map,
    origin: mast.cell,
    antenna: map.elevation(mast.cell) + mast.height,
    drops: List.filled_by(last_ring + 2, cells => drop_after(cells * map.cell_size, earth)),
    last_in_range: List.filled_by(last_ring, ring => (radius_squared - ring * ring).isqrt()),
    window: Window.around(mast.cell, mast.range.ceil_div(map.cell_size), map),
  }
}

// Returns a lattice's cells as they are before a sweep. The mast's own is in sight, and the rest
// are blocked if their centers are in range.
pub fn View.blocked_coverage(self, take lattice: Lattice) -> Coverage {
  var covered = Coverage.empty(lattice)
  (columns, middle) = (covered.lattice.columns[..], @origin.column)
  for i, row in covered.lattice.rows {
    // Roofs in this row may be in range, though no center is.
    half = @last_in_range.get((row - @origin.row).abs()) else continue
    from = coverage.count_below(columns, middle - half)
    to = coverage.count_below(columns, middle + half + 1)
    edit shades = covered.shades.chunk(i, columns.size)
    shades[from..to].fill(:blocked)
    if row == @origin.row and columns.find(middle) is some(own) { shades[own] = :in_sight }
  }

  covered
}

pub fn View.cell(self, octant: Octant, ring: Ring, across: Size) -> Cell {
  Cell {
    column: @origin.column + ring * octant.out_east + across * octant.across_east,
    row: @origin.row + ring * octant.out_south + across * octant.across_south,
  }
}

fn drop_after(microns: Int, earth: Earth) -> Drop {
  match earth {
    :flat => 0
    :round => Int(i128(microns) * microns / radio_earth_diameter / microns_per_centimetre)
  }
}

// How many cells lie between the mast and the map's edge, in one of the four directions.
fn View.room(self, east: Int, south: Int) -> Size {
  if east > 0 { return @map.columns - 1 - @origin.column }
  if east < 0 { return @origin.column }
  if south > 0 { @map.rows - 1 - @origin.row } else { @origin.row }
}

// How many of a ring's cells, counting from the axis, are both on the map and in range.
pub fn View.cells_in_view(self, octant: Octant, ring: Ring) -> Size {
  if ring >= @last_in_range.size or ring > @room(octant.out_east, octant.out_south) { return 0 }
  min(@last_in_range[ring], @room(octant.across_east, octant.across_south)) + 1
}

// Returns a ring past which no ray from `boundary` on has a cell in view.
pub fn View.depth(self, octant: Octant, boundary: Boundary) -> Size {
  // Those rays' cells only move away from the axis as the view narrows, so this can be a search.
  var inside: Size = 0, outside: Size = @last_in_range.size
  while outside - inside > 1 {
    ring = (inside + outside) / 2
    if boundary * ring / parts < @cells_in_view(octant, ring) {
      inside = ring
    } else {
      outside = ring
    }
  }

  inside
}

// Fills `strip` with the ground along a ring, from cell `first` on, and returns the highest. A ray
// can pass just outside the center of the map's last cell, so that cell's height carries on past
// the edge.
pub fn View.read_ring(
  self,
  octant: Octant,
  ring: Ring,
  first: Size,
  edit strip: [Offset],
) -> Offset {
  room = @room(octant.across_east, octant.across_south)
  level = @antenna + @drops[ring]
  for i in 0..strip.size {
    across = first + i
    strip[i] = @map.elevation(@cell(octant, ring, min(across, room))) - level - @drops[across]
  }

  strip.max() else panic("a strip has cells")
}
