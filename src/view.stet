// The map as it lies around one mast: in octants and rings, and measured up from the antenna.
import ./grid { Cell, Grid }
import ./lengths
import ./rays { Octant }
import ./sight { Offset, Ring }
import ./sites { Mast }

// Air bends radio waves toward the ground, which is usually allowed for by taking 4/3 of the
// earth's 6,371 km radius. This is twice that, in microns.
const radio_earth_diameter = 2 * 8_494_667 * lengths.microns_per_metre
const microns_per_centimetre = lengths.microns_per_metre / 100

pub type Earth = round | flat

// In centimetres. The earth falls away by 59 km over the longest range.
type Drop = Int where 0 <= it <= 1 << 23

pub type View {
  map: read Grid,
  origin: Cell,
  antenna: Int where -lengths.max_height <= it <= 2 * lengths.max_height,

  // How far the earth has fallen away after each number of cells in a straight line. It grows with
  // the distance squared, so a cell's is the sum of two: for its ring, and for how far it's across.
  drops: List<Drop>,
}

pub fn View.new(map: Grid, mast: Mast, earth: Earth) -> View {
  // A roof in range may be a ring further out than any cell's center is, and a ray in that ring
  // reads the cell beyond it.
  last_ring = min(mast.range / map.cell_size + 1, max(map.columns, map.rows))
  View {
    map,
    origin: mast.cell,
    antenna: map.elevation(mast.cell) + mast.height,
    drops: List.filled_by(last_ring + 2, cells => drop_after(cells * map.cell_size, earth)),
  }
}

fn drop_after(microns: Int, earth: Earth) -> Drop {
  match earth {
    :flat => 0
    :round => Int(i128(microns) * microns / radio_earth_diameter / microns_per_centimetre)
  }
}

// How many cells lie between the mast and the map's edge, in one of the four directions.
fn View.room(self, east: Int, south: Int) -> Size {
  if east > 0 { return @map.columns - 1 - @origin.column }
  if east < 0 { return @origin.column }
  if south > 0 { @map.rows - 1 - @origin.row } else { @origin.row }
}

pub fn View.room_across(self, octant: Octant) -> Size {
  @room(octant.across_east, octant.across_south)
}

// Fills `strip` with the ground along a ring, from cell `first` on. A ray can pass just outside the
// center of the map's last cell, so that cell's height carries on past the edge.
pub fn View.read_ring(self, octant: Octant, ring: Ring, first: Size, edit strip: [Offset]) {
  columns = @map.columns
  on_axis =
    (@origin.row + ring * octant.out_south) * columns + @origin.column + ring * octant.out_east
  stride = octant.across_south * columns + octant.across_east
  room = @room_across(octant)
  level = @antenna + @drops[ring]
  for i in 0..strip.size {
    across = first + i
    strip[i] = Int(@map.ground[on_axis + min(across, room) * stride]) - level - @drops[across]
  }
}
