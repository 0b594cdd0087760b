// The cells of a lattice as they lie around one mast, so that a sweep only shades those.
part proofs/samples

import ./coverage { Lattice, Patch, Run, are_rising }
import ./grid { Cell }
import ./legs { Stretch }
import ./rays { Octant }
import ./sight { Ring }

// In cells.
pub type Distance = i32 where 0 <= it <= grid.max_side

const spare_distances = 8

// A lattice's columns or rows, going one way from the mast.
// - `distances` has how many cells away each is, nearest first, and then a few spare ones that are
//   off the map.
// - `nearer` has, for each number of cells, how many of them are nearer than that.
// - `start` is the nearest one's offset in a Coverage's shades, and `step` leads to the next one's.
type Ruler { distances: List<Distance>, nearer: List<u32>, start: Int, step: Int }
  claim @distances.size >= spare_distances
  claim are_apart(@distances, @distances.size - spare_distances)
  claim are_counts(@nearer, @distances, @distances.size - spare_distances)
  claim @nearer.last() is some(all) and all == @distances.size - spare_distances

fn Ruler.new(lines: [Size], origin: Size, sign: Int, stride: Size) -> Ruler {
  proved require are_rising(lines, grid.max_side), sign == 1 or sign == -1
  claim result.is_of(lines, origin, sign, stride)

  split = coverage.count_below(lines, origin + Int(sign < 0))
  var distances: List<Distance> = if sign > 0 {
    lines[split..].map(line => i32(line - origin))
  } else {
    lines[..split].reversed().map(line => i32(origin - line))
  }

  nearer = count_each_distance(distances)
  distances.grow_by(spare_distances, grid.max_side)
  Ruler { distances, nearer, start: (split - Int(sign < 0)) * stride, step: sign * stride }
}

fn count_each_distance(distances: [Distance]) -> List<u32> {
  proved require are_apart(distances, distances.size)
  claim are_counts(result, distances, distances.size) and result.last() == u32(distances.size)

  var nearer = List<u32>()
  for count, distance in distances {
    invariant nearer.size == if count == 0 { 0 } else { distances[count - 1] + 1 }

    nearer.grow_to(Int(distance) + 1, u32(count))
  }

  nearer.push(u32(distances.size))
  nearer
}

inline fn Ruler.count_nearer(self, distance: Size) -> Size {
  claim result <= @count() and every i in 0..@count() { (i < result) == (@distances[i] < distance) }

  @nearer[min(distance, @nearer.size - 1)]
}

pub type Samples {
  east: Ruler,
  west: Ruler,
  south: Ruler,
  north: Ruler,
  pub readonly count: Size,
  pub readonly lattice: ProofOnly<Lattice>,
  pub readonly origin: ProofOnly<Cell>,
}
  claim @east.is_of(@lattice.columns, @origin.column, 1, 1)
  claim @west.is_of(@lattice.columns, @origin.column, -1, 1)
  claim @south.is_of(@lattice.rows, @origin.row, 1, @lattice.columns.size)
  claim @north.is_of(@lattice.rows, @origin.row, -1, @lattice.columns.size)

pub fn Samples.new(lattice: Lattice, origin: Cell) -> Samples {
  proved require are_rising(lattice.columns, grid.max_side), are_rising(lattice.rows, grid.max_side)
  claim result.lattice == lattice and result.origin == origin

  Samples {
    east: Ruler.new(lattice.columns, origin.column, 1, 1),
    west: Ruler.new(lattice.columns, origin.column, -1, 1),
    south: Ruler.new(lattice.rows, origin.row, 1, lattice.columns.size),
    north: Ruler.new(lattice.rows, origin.row, -1, lattice.columns.size),
    count: lattice.columns.size * lattice.rows.size,
    lattice: proof_only(lattice),
    origin: proof_only(origin),
  }
}

fn Samples.ruler(self, east: Int, south: Int) -> read Ruler {
  if east > 0 { @east } else if east < 0 { @west } else if south > 0 { @south } else { @north }
}

// Finds one octant's samples.
pub type Sampler {
  out: read Ruler,
  across: read Ruler,
  pub readonly lattice: ProofOnly<Lattice>,
  pub readonly origin: ProofOnly<Cell>,
  pub readonly octant: Octant,
}
  claim @out.goes(@lattice, @origin, @octant.out_east, @octant.out_south)
  claim @across.goes(@lattice, @origin, @octant.across_east, @octant.across_south)

pub spec fn Sampler.stride(self) -> Int { @across.step }

pub spec fn Sampler.has_ring(self, ring: Int) -> Bool {
  any i in 0..@out.count() { @out.distances[i] == ring }
}

// The ring of the cell at one of the lattice's places, and how far it's across.
pub spec fn Sampler.ring_at(self, place: Int) -> Int {
  opaque

  along(@origin, @lattice.cell(place), @octant.out_east, @octant.out_south)
}

pub spec fn Sampler.across_at(self, place: Int) -> Int {
  opaque

  along(@origin, @lattice.cell(place), @octant.across_east, @octant.across_south)
}

pub fn Sampler.new(samples: Samples, octant: Octant) -> Sampler {
  claim result.lattice == samples.lattice
    and result.origin == samples.origin
    and result.octant == octant

  Sampler {
    out: samples.ruler(octant.out_east, octant.out_south),
    across: samples.ruler(octant.across_east, octant.across_south),
    lattice: samples.lattice,
    origin: samples.origin,
    octant,
  }
}

pub fn Sampler.empty_patch(self) -> Patch {
  claim result.stride == @stride() and result.places().size == 0 and result.shades.size == 0

  Patch { stride: @across.step }
}

// Returns a bit for each ring of the stretch, from its nearest, that has samples.
pub inline fn Sampler.rings_in(self, stretch: Stretch) -> u32 {
  claim every ring in stretch.near..stretch.far + 1 {
    has_bit(result, ring - stretch.near) == @has_ring(ring)
  }

  var rings: u32 = 0
  (from, to) = (@out.count_nearer(stretch.near), @out.count_nearer(stretch.far + 1))
  for done, ring in @out.distances[from..to] {
    invariant every bit in 0..32 {
      has_bit(rings, bit) == any i in from..from + done { @out.distances[i] == stretch.near + bit }
    }

    rings |= u32(1) << (Int(ring) - stretch.near)
  }

  rings
}

// The run has the places of just a ring's samples from cell `first` to before `end`, and `cells`
// says how far across each one is.
pub spec fn Sampler.is_run(
  self,
  ring: Int,
  first: Int,
  end: Int,
  run: Run,
  cells: [Distance],
) -> Bool {
  run.count <= cells.size
    and (every i in 0..run.count {
      place = run.start + i * @stride()
      first <= cells[i] <= cells[run.count - 1] < end
        and 0 <= place < @lattice.count()
        and @ring_at(place) == ring
        and @across_at(place) == cells[i]
    })
    and every place in 0..@lattice.count() {
      if @ring_at(place) == ring and first <= @across_at(place) < end {
        any i in 0..run.count {
          cells[i] == @across_at(place) and place == run.start + i * @stride()
        }
      }
    }
}

// Returns a ring's samples, from cell `first` to just before `end`, and their distances across,
// with some to spare.
pub inline fn Sampler.run(self, ring: Ring, first: Size, end: Size) -> (Run, [Distance]) {
  claim if @has_ring(ring) { @is_run(ring, first, end, result.0, result.1) }

  (line, from, to) =
    (@out.count_nearer(ring), @across.count_nearer(first), @across.count_nearer(end))
  start = @out.start + line * @out.step + @across.start + from * @across.step
  run = Run { start: if from == to { 0 } else { start }, count: to - from }
  proof if @has_ring(ring) {
    a_run_has_its_samples(self, ring, first, end, line, from, to, run)
  }

  (run, @across.distances[from..])
}
