// A wedge is the rays of one octant between two boundaries, with the roofs that belong to them. It
// shares nothing with any other, so a thread can sweep it alone.
part proofs/wedge

import ./horizon
import ./outlook { cell_under }
import ./rays { Boundary, Direction, Octant }
import ./sight { Offset, Ring }
import ./view { View }

// `link_index` is the roof's position among a survey's links, and `top` is how far the roof is
// above the antenna.
pub data Target { link_index: Size, ring: Ring, ray: Direction, top: Offset }

// The targets are in order of their rings, and the sweep ends with ring `depth`.
pub data Wedge { octant: Octant, from: Boundary, to: Boundary, depth: Size, targets: List<Target> }

// The target stands on the ground of a cell in the view, and has that cell's ray.
pub spec fn Target.is_in(self, view: View, octant: Octant) -> Bool {
  opaque

  @ray % (1 << rays.spacing_bits(@ring)) == 0
    and view.has(octant, @ring, cell_under(@ray, @ring))
    and horizon.is_above_ground(view.outlook(octant), @ring, @top)
}

pub spec fn are_by_ring(targets: [Target]) -> Bool {
  every j in 0..targets.size {
    every i in 0..j { targets[i].ring <= targets[j].ring }
  }
}

// What a sweep relies on.
pub spec fn Wedge.is_in(self, view: View) -> Bool {
  @octant.boundaries().0 <= @from
    and @to <= @octant.boundaries().1
    and @depth <= view.room(@octant.out_east, @octant.out_south)
    and not view.shows(@octant, @depth + 1, cell_under(@from, @depth + 1))
    and are_by_ring(@targets)
    and every target in @targets {
      target.is_in(view, @octant) and @from <= target.ray < @to and target.ring <= @depth
    }
}

fn Wedge.new(
  view: View,
  octant: Octant,
  from: Boundary,
  to: Boundary,
  take targets: List<Target>,
) -> Wedge {
  proved require octant.boundaries().0 <= from, to <= octant.boundaries().1, are_by_ring(targets)
  proved require every target in targets { target.is_in(view, octant) and from <= target.ray < to }
  claim result.is_in(view)
  claim result.octant == octant
    and result.from == from
    and result.to == to
    and result.targets == targets

  // A roof can be in range though the center of its cell isn't.
  shown = view.depth(octant, from)
  depth = max(shown, targets.last()?.ring else 0)
  proof rays_stay_out_of_view(view, octant, from, shown + 1, depth + 1)
  Wedge { octant, from, to, depth, targets }
}

// Work is counted in steps, each of which takes one ray across one ring. This many take about a
// millisecond, and leave a long wedge enough rays to make each ring worth its overhead.
pub const usual_work = 1 << 23
const steps_per_roof = 64

// The wedge has just those of an octant's targets that are on its rays.
pub spec fn is_slice(wedge: Wedge, view: View, octant: Octant, targets: [Target]) -> Bool {
  wedge.octant == octant
    and wedge.is_in(view)
    and (every target in wedge.targets { targets.has(target) })
    and every target in targets {
      if wedge.from <= target.ray < wedge.to { wedge.targets.has(target) }
    }
}

pub spec fn has_ray(wedges: [Wedge], ray: Int) -> Bool {
  any wedge in wedges { wedge.from <= ray < wedge.to }
}

// Covers an octant with wedges, and halves any that has more than `max_work`, down to a single ray.
// So they're narrow where roofs are crowded or the view is long, and wide elsewhere.
pub fn divide(
  view: View,
  octant: Octant,
  take targets: List<Target>,
  max_work: Size,
) -> List<Wedge> {
  spec first = octant.boundaries().0
  spec end = octant.boundaries().1
  proved require every target in targets {
    target.is_in(view, octant) and first <= target.ray < end
  }

  claim every piece in result { is_slice(piece, view, octant, targets) }
  claim every ray in first..end { has_ray(result, ray) }

  spec given = targets
  targets.sort_by_int(target => target.ring)
  (from, to) = octant.boundaries()
  var wedges = List<Wedge>(), waiting: List<Wedge> = [Wedge.new(view, octant, from, to, targets)]
  loop {
    invariant every piece in wedges { is_slice(piece, view, octant, given) }
    invariant every piece in waiting { is_slice(piece, view, octant, given) }
    invariant every ray in from..to { has_ray(wedges, ray) or has_ray(waiting, ray) }

    wedge = waiting.pop() else break
    fan = wedge.fan()
    if fan.count < 2 or wedge.work() <= max_work {
      wedges.push(wedge)
    } else {
      middle = fan.ray(fan.count / 2)
      proof rays_are_in_order(fan, fan.count / 2, fan.count - 1)
      waiting.push(wedge.narrowed(view, middle, wedge.to))
      waiting.push(wedge.narrowed(view, wedge.from, middle))
    }
  }

  wedges
}

fn Wedge.work(self) -> Int { @fan().count * @depth + @targets.size * steps_per_roof }

fn Wedge.narrowed(self, view: View, from: Boundary, to: Boundary) -> Wedge {
  proved require @is_in(view), @from <= from, to <= @to
  claim is_slice(result, view, @octant, @targets) and result.from == from and result.to == to

  Wedge.new(view, @octant, from, to, @targets.filter(target => from <= target.ray < to))
}

// Evenly spaced rays.
pub data Fan { first: Size, spacing_bits: Int where 0 <= it <= sight.part_bits, count: Size }

pub spec fn Fan.spacing(self) -> Int { 1 << @spacing_bits }
pub spec fn Fan.direction(self, position: Int) -> Int { @first + position * @spacing() }
pub spec fn Fan.position(self, ray: Int) -> Int { (ray - @first) >> @spacing_bits }

pub spec fn Fan.has(self, ray: Int) -> Bool {
  0 <= @position(ray) < @count and @direction(@position(ray)) == ray
}

// Whether all of its rays are multiples of `grain`.
pub spec fn Fan.is_on(self, grain: Int) -> Bool {
  grain > 0 and @first % grain == 0 and @spacing() % grain == 0
}

// Whether its rays are all the multiples of its spacing that are between two boundaries.
pub spec fn Fan.fills(self, from: Int, to: Int) -> Bool {
  opaque

  @first % @spacing() == 0
    and @first - @spacing() < from <= @first
    and to <= @direction(@count)
    and (@count == 0 or @direction(@count - 1) < to)
}

// The rays between two boundaries that are multiples of two to this power.
pub fn Fan.between(from: Boundary, to: Boundary, spacing_bits: Int) -> Fan {
  claim result.spacing_bits == spacing_bits and result.fills(from, to)

  spacing = 1 << spacing_bits
  first = from.ceil_div(spacing)
  Fan { first: first * spacing, spacing_bits, count: max(to.ceil_div(spacing) - first, 0) }
}

// The rays that the last ring uses, which include those of every earlier ring.
pub fn Wedge.fan(self) -> Fan { Fan.between(@from, @to, rays.spacing_bits(max(@depth, 1))) }

pub inline fn Fan.position_of(self, ray: Direction) -> Int { (ray - @first) >> @spacing_bits }

pub inline fn Fan.ray(self, position: Int) -> Int {
  claim result == @direction(position)

  @first + (position << @spacing_bits)
}

pub spec fn Fan.is_part_of(self, whole: Fan, from: Int, to: Int) -> Bool {
  @first == whole.direction(from) and @spacing_bits == whole.spacing_bits and @count == to - from
}

pub inline fn Fan.part(self, from: Size, to: Size) -> Fan {
  claim result.is_part_of(self, from, to)

  Fan { ..self, first: @ray(from), count: to - from }
}

// Returns the rays that this lacks, of a fan whose rays are half as far apart.
pub inline fn Fan.gaps(self, finer: Fan) -> Fan {
  starts_old = finer.first == @first
  Fan { ..self, first: finer.ray(Int(starts_old)), count: (finer.count + Int(not starts_old)) / 2 }
}

// From ring `near` to the one after `far`, the rays only meet ground that's between the cells from
// `first_cell` to `last_cell`.
pub inline fn Fan.first_cell(self, near: Ring) -> Size {
  claim result == cell_under(@first, near)

  (@first * near) >> sight.part_bits
}

pub inline fn Fan.last_cell(self, far: Ring) -> Size {
  claim result == cell_under(@direction(@count - 1), far) + 2

  ((@ray(@count - 1) * far) >> sight.part_bits) + 2
}
