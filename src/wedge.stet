// A wedge is the rays of one octant between two boundaries, with the roofs that belong to them. It
// shares nothing with any other, so a thread can sweep it alone.
import ./outlook { cell_under }
import ./rays { Boundary, Direction, Octant }
import ./sight { Offset, Ring }
import ./view { View }

// `link` is a position among the roofs in range, and `top` is how far the roof is above the
// antenna.
pub data Target { link: Size, ring: Ring, ray: Direction, top: Offset }

// The targets are in order of their rings, and the sweep ends with ring `depth`.
pub data Wedge { octant: Octant, from: Boundary, to: Boundary, depth: Size, targets: List<Target> }

fn Wedge.new(
  view: View,
  octant: Octant,
  from: Boundary,
  to: Boundary,
  take targets: List<Target>,
) -> Wedge {
  // A roof can be in range though the center of its cell isn't.
  depth = max(view.depth(octant, from), targets.last()?.ring else 0)
  Wedge { octant, from, to, depth, targets }
}

// Work is counted in steps, each of which takes one ray across one ring. This many take about a
// millisecond, and leave a long wedge enough rays to make each ring worth its overhead.
pub const usual_work = 1 << 23
const steps_per_roof = 64

// Covers an octant with wedges, and halves any that has more than `max_work`, down to a single ray.
// So they're narrow where roofs are crowded or the view is long, and wide elsewhere.
pub fn divide(
  view: View,
  octant: Octant,
  take targets: List<Target>,
  max_work: Size,
) -> List<Wedge> {
  targets.sort_by_int(target => target.ring)
  (from, to) = octant.boundaries()
  var wedges = List<Wedge>(), waiting: List<Wedge> = [Wedge.new(view, octant, from, to, targets)]
  while waiting.pop() is some(wedge) {
    fan = wedge.fan()
    if fan.count < 2 or wedge.work() <= max_work {
      wedges.push(wedge)
    } else {
      middle = fan.ray(fan.count / 2)
      waiting.push(wedge.narrowed(view, middle, wedge.to))
      waiting.push(wedge.narrowed(view, wedge.from, middle))
    }
  }

  wedges
}

fn Wedge.work(self) -> Int { @fan().count * @depth + @targets.size * steps_per_roof }

fn Wedge.narrowed(self, view: View, from: Boundary, to: Boundary) -> Wedge {
  Wedge.new(view, @octant, from, to, @targets.filter(target => from <= target.ray < to))
}

// Evenly spaced rays.
pub data Fan { first: Size, spacing_bits: Int where 0 <= it <= sight.part_bits, count: Size }

pub spec fn Fan.spacing(self) -> Int { 1 << @spacing_bits }
pub spec fn Fan.direction(self, position: Int) -> Int { @first + position * @spacing() }
pub spec fn Fan.position(self, ray: Int) -> Int { (ray - @first) >> @spacing_bits }

pub spec fn Fan.has(self, ray: Int) -> Bool {
  0 <= @position(ray) < @count and @direction(@position(ray)) == ray
}

// Whether all of its rays are multiples of `grain`.
pub spec fn Fan.is_on(self, grain: Int) -> Bool {
  grain > 0 and @first % grain == 0 and @spacing() % grain == 0
}

// The rays between two boundaries that are multiples of two to this power.
pub fn Fan.between(from: Boundary, to: Boundary, spacing_bits: Int) -> Fan {
  spacing = 1 << spacing_bits
  first = from.ceil_div(spacing)
  Fan { first: first * spacing, spacing_bits, count: max(to.ceil_div(spacing) - first, 0) }
}

// The rays that the last ring uses, which include those of every earlier ring.
pub fn Wedge.fan(self) -> Fan { Fan.between(@from, @to, rays.spacing_bits(max(@depth, 1))) }

pub inline fn Fan.position_of(self, ray: Direction) -> Int { (ray - @first) >> @spacing_bits }

pub inline fn Fan.ray(self, position: Int) -> Int {
  claim result == @direction(position)

  @first + (position << @spacing_bits)
}

pub inline fn Fan.part(self, from: Size, to: Size) -> Fan {
  Fan { ..self, first: @ray(from), count: to - from }
}

// Between these two rings, the rays pass between the cells from `first_cell` to `last_cell`.
pub inline fn Fan.first_cell(self, near: Ring) -> Size {
  claim result == cell_under(@first, near)

  (@first * near) >> sight.part_bits
}

pub inline fn Fan.last_cell(self, far: Ring) -> Size {
  claim result == cell_under(@direction(@count - 1), far) + 1

  ((@ray(@count - 1) * far) >> sight.part_bits) + 1
}
