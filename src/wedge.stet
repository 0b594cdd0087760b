// A wedge is the rays of one octant between two boundaries, with the roofs that belong to them. It
// shares nothing with any other, so a thread can sweep it alone.
import ./lengths { Height }
import ./rays { Across, Boundary, Direction, Octant }
import ./sight { Ring }

// `roof` is a position in the list of roofs.
pub data Target { roof: Size, ring: Ring, across: Across, ray: Direction, height: Height }

// The targets are in order of their rings, and the sweep ends with ring `depth`.
pub data Wedge { octant: Octant, from: Boundary, to: Boundary, depth: Size, targets: List<Target> }

pub fn Wedge.whole_octant(octant: Octant, take targets: List<Target>) -> Wedge {
  targets.sort_by_int(target => target.ring)
  (from, to) = octant.boundaries()
  Wedge { octant, from, to, depth: targets.last()?.ring else 0, targets }
}

// Evenly spaced rays.
pub data Fan { first: Size, spacing_bits: Int where 0 <= it <= sight.part_bits, count: Size }

// The rays that the last ring uses, which include those of every earlier ring.
pub fn Wedge.fan(self) -> Fan {
  spacing_bits = rays.spacing_bits(max(@depth, 1))
  spacing = 1 << spacing_bits
  first = @from.ceil_div(spacing)
  Fan { first: first * spacing, spacing_bits, count: @to.ceil_div(spacing) - first }
}

pub inline fn Fan.position_of(self, ray: Direction) -> Int { (ray - @first) >> @spacing_bits }
pub fn Fan.last(self) -> Int { @first + ((@count - 1) << @spacing_bits) }
