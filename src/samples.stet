// The cells of a lattice as they lie around one mast, so that a sweep only shades those.
import ./coverage { Lattice, Patch, Run, ShadeCode }
import ./grid { Cell }
import ./rays { Octant }
import ./sight { Ring }
import ./view { Stretch }

// In cells.
pub type Distance = i32 where 0 <= it <= grid.max_side

const spare_distances = 8

// A lattice's columns or rows, going one way from the mast.
// - `distances` has how many cells away each is, nearest first, and then a few spare ones that are
//   off the map.
// - `nearer` has, for each number of cells, how many of them are nearer than that.
// - `start` is the nearest one's offset in a Coverage's shades, and `step` leads to the next one's.
type Ruler { distances: List<Distance>, nearer: List<u32>, start: Int, step: Int }

fn Ruler.new(lines: [Size], origin: Size, sign: Int, stride: Size) -> Ruler {
  split = coverage.count_below(lines, origin + Int(sign < 0))
  var distances: List<Distance> = if sign > 0 {
    lines[split..].map(line => i32(line - origin))
  } else {
    lines[..split].reversed().map(line => i32(origin - line))
  }

  var nearer = List<u32>()
  for count, distance in distances { nearer.grow_to(Int(distance) + 1, u32(count)) }
  nearer.push(u32(distances.size))
  distances.grow_by(spare_distances, grid.max_side)
  Ruler { distances, nearer, start: (split - Int(sign < 0)) * stride, step: sign * stride }
}

inline fn Ruler.count_nearer(self, distance: Size) -> Size {
  @nearer[min(distance, @nearer.size - 1)]
}

pub type Samples { east: Ruler, west: Ruler, south: Ruler, north: Ruler }

pub fn Samples.new(lattice: Lattice, origin: Cell) -> Samples {
  Samples {
    east: Ruler.new(lattice.columns, origin.column, 1, 1),
    west: Ruler.new(lattice.columns, origin.column, -1, 1),
    south: Ruler.new(lattice.rows, origin.row, 1, lattice.columns.size),
    north: Ruler.new(lattice.rows, origin.row, -1, lattice.columns.size),
  }
}

fn Samples.ruler(self, east: Int, south: Int) -> read Ruler {
  if east > 0 { @east } else if east < 0 { @west } else if south > 0 { @south } else { @north }
}

// Collects the shades of one wedge's samples.
pub type Sampler { out: read Ruler, across: read Ruler, patch: Patch }

pub fn Sampler.new(samples: Samples, octant: Octant) -> Sampler {
  across = samples.ruler(octant.across_east, octant.across_south)
  out = samples.ruler(octant.out_east, octant.out_south)
  Sampler { out, across, patch: Patch { stride: across.step } }
}

// Returns a bit for each ring of the stretch, from its nearest, that has samples.
pub inline fn Sampler.rings_in(self, stretch: Stretch) -> u32 {
  var rings: u32 = 0
  for ring in @out.distances[@out.count_nearer(stretch.near)..@out.count_nearer(stretch.far + 1)] {
    rings |= u32(1) << (Int(ring) - stretch.near)
  }

  rings
}

// Has `shade` add the shades of a ring's samples, from cell `first` to just before `end`. It gets
// their distances across, with some to spare, and how many there are.
pub inline fn Sampler.add(
  edit self,
  ring: Ring,
  first: Size,
  end: Size,
  shade: fn([Distance], Size, edit List<ShadeCode>),
) {
  (from, to) = (@across.count_nearer(first), @across.count_nearer(end))
  if from == to { return }
  start = @out.start + @out.count_nearer(ring) * @out.step + @across.start + from * @across.step
  @patch.runs.push(Run { start, count: to - from })
  shade(@across.distances[from..], to - from, edit @patch.shades)
}

pub fn Sampler.finish(take self) -> Patch { @patch }
