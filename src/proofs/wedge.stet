// Facts about evenly spaced rays.
part of wedge

pub proof fn rays_are_in_order(fan: Fan, position: Int, later: Int) {
  claim (position <= later) == (fan.direction(position) <= fan.direction(later))
}

// Every other one of its rays is one of `fan`'s, and the rest are those of `added`.
pub spec fn Fan.interleaves(self, fan: Fan, added: Fan) -> Bool {
  opaque

  every i in 0..@count {
    source = if (i % 2 == 0) == (@first == fan.first) { fan } else { added }
    i / 2 < source.count and @direction(i) == source.direction(i / 2)
  }
}

pub proof fn gaps_fill_a_fan(
  fan: Fan,
  finer: Fan,
  added: Fan,
  from: Int,
  to: Int,
  edge: Int,
  grain: Int,
) {
  require fan.fills(from, to),
    finer.fills(from, edge),
    edge <= to,
    finer.spacing_bits == fan.spacing_bits - 1
  require added.spacing_bits == fan.spacing_bits,
    added.first == finer.direction(Int(finer.first == fan.first))
  require added.count == (finer.count + Int(finer.first != fan.first)) / 2, finer.is_on(grain)
  claim finer.interleaves(fan, added) and added.is_on(grain)

  prove fan.spacing() == 2 * finer.spacing()
}

// A fan has the rays of every ring out to its reach.
pub proof fn a_fan_has_a_rings_rays(fan: Fan, from: Int, to: Int, ring: Ring, ray: Int) {
  require fan.fills(from, to), from <= ray < to
  require ring <= sight.parts >> fan.spacing_bits, ray % (1 << rays.spacing_bits(ring)) == 0
  claim fan.has(ray)

  bits = rays.spacing_bits(ring)
  prove bits >= fan.spacing_bits
  prove ray % fan.spacing() == 0
  unfold fan.fills(from, to)
}

proof fn rays_stay_out_of_view(view: View, octant: Octant, ray: Boundary, ring: Int, later: Int) {
  require 0 <= ring <= later, not view.shows(octant, ring, cell_under(ray, ring))
  claim not view.shows(octant, later, cell_under(ray, later))
}
