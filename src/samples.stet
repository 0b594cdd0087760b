// The cells of a lattice as they lie around one mast, so that a sweep only shades those.
import ./coverage { Lattice, Patch, Run, Shade }
import ./grid { Cell }
import ./rays { Octant }
import ./sight { Ring }

// A lattice's columns or rows, going one way from the mast.
// - `distances` has how many cells away each is, nearest first.
// - `nearer` has, for each number of cells, how many of them are nearer than that.
// - `start` is the nearest one's offset in a Coverage's shades, and `step` leads to the next one's.
type Ruler { distances: List<u32>, nearer: List<u32>, start: Int, step: Int }

fn Ruler.new(lines: [Size], origin: Size, sign: Int, stride: Size) -> Ruler {
  split = coverage.count_below(lines, origin + Int(sign < 0))
  distances = if sign > 0 {
    lines[split..].map(line => u32(line - origin))
  } else {
    lines[..split].reversed().map(line => u32(origin - line))
  }

  var nearer = List<u32>()
  for count, distance in distances { nearer.grow_to(Int(distance) + 1, u32(count)) }
  Ruler { distances, nearer, start: (split - Int(sign < 0)) * stride, step: sign * stride }
}

inline fn Ruler.count_nearer(self, distance: Size) -> Size {
  if distance < @nearer.size { @nearer[distance] } else { @distances.size }
}

pub type Samples { east: Ruler, west: Ruler, south: Ruler, north: Ruler }

pub fn Samples.new(lattice: Lattice, origin: Cell) -> Samples {
  Samples {
    east: Ruler.new(lattice.columns, origin.column, 1, 1),
    west: Ruler.new(lattice.columns, origin.column, -1, 1),
    south: Ruler.new(lattice.rows, origin.row, 1, lattice.columns.size),
    north: Ruler.new(lattice.rows, origin.row, -1, lattice.columns.size),
  }
}

fn Samples.ruler(self, east: Int, south: Int) -> read Ruler {
  if east > 0 { @east } else if east < 0 { @west } else if south > 0 { @south } else { @north }
}

// Collects the shades of one wedge's samples.
pub type Sampler { out: read Ruler, across: read Ruler, patch: Patch }

pub fn Sampler.new(samples: Samples, octant: Octant) -> Sampler {
  across = samples.ruler(octant.across_east, octant.across_south)
  out = samples.ruler(octant.out_east, octant.out_south)
  Sampler { out, across, patch: Patch { stride: across.step } }
}

pub inline fn Sampler.wants(self, ring: Ring) -> Bool {
  @out.count_nearer(ring + 1) > @out.count_nearer(ring)
}

// Takes the shades of a ring's cells from `first` on, and keeps those of the samples.
pub fn Sampler.add(edit self, ring: Ring, first: Size, shades: [Shade]) {
  require @wants(ring)

  (from, to) = (@across.count_nearer(first), @across.count_nearer(first + shades.size))
  if from == to { return }
  start = @out.start + @out.count_nearer(ring) * @out.step + @across.start + from * @across.step
  @patch.runs.push(Run { start, count: to - from })
  if to - from == shades.size { return @patch.shades.extend(shades) }
  for across in @across.distances[from..to] { @patch.shades.push(shades[Int(across) - first]) }
}

pub fn Sampler.finish(take self) -> Patch { @patch }
