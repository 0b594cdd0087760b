// Sweeps one wedge outward from its mast, a ring at a time, carrying each ray's horizon.
import ./coverage { Patch, Shade }
import ./lengths { Height }
import ./rays
import ./samples { Sampler, Samples }
import ./sight { Offset, Ring, Slope, part_bits, parts }
import ./view { View }
import ./wedge { Fan, Wedge }

// The pole, in centimetres, that a roof needs to see a mast.
pub data Link { roof: Size, pole: Size }

// The typical house that cells are shaded for.
pub data House { height: Height, max_pole: Height }

// There's a patch for each lattice.
pub data Findings { links: List<Link>, patches: List<Patch> }

// How many rings a sweep crosses before it looks for its lowest horizon again.
const rings_per_refresh = 8

pub fn sweep(view: View, wedge: Wedge, house: House, lattices: [Samples]) -> Findings {
  (octant, fan) = (wedge.octant, wedge.fan())
  if fan.count == 0 { return Findings { links: [], patches: [] } }

  var samplers = lattices.map(samples => Sampler.new(samples, octant)), shades = List<Shade>()
  var links = List<Link>(), horizons = List.filled(fan.count, sight.open_sky)
  var buffer = List<Offset>.filled(fan.count + 2, 0)

  // No ray's horizon is below this. Horizons only rise, so that stays true as it gets out of date.
  var lowest = sight.open_sky, rings_crossed = 0
  for ring in 1..=wedge.depth {
    // The strip has the cells on both sides of every ray.
    first = (fan.first * ring) >> part_bits
    edit strip = buffer[..((fan.ray(fan.count - 1) * ring) >> part_bits) + 2 - first]
    highest = view.read_ring(octant, ring, first, edit strip)

    // A ring is judged before it's crossed, since only nearer ground can hide it.
    while wedge.targets.get(links.size) is some(target) and target.ring == ring {
      top = strip[target.across - first] + target.height
      pole = horizons[fan.position_of(target.ray)].pole_for(top, ring)
      links.push(Link { roof: target.roof, pole })
    }

    // Much of a hilly map is in shadow, where every cell is blocked and no horizon changes.
    if shade(lowest, highest, ring, house) is :blocked { continue }

    from = rays.first_cell(ring, wedge.from)
    to = min(rays.first_cell(ring, wedge.to), view.cells_in_view(octant, ring))
    if from < to and samplers.any(sampler => sampler.wants(ring)) {
      shades.clear()
      for across in from..to {
        horizon = horizons[fan.position_of(rays.owner(ring, across))]
        shades.push(shade(horizon, strip[across - first], ring, house))
      }

      for edit sampler in samplers {
        if sampler.wants(ring) { sampler.add(ring, from, shades) }
      }
    }

    cross_ring(edit horizons, fan, ring, strip)
    rings_crossed += 1
    if rings_crossed % rings_per_refresh == 0 { lowest = lowest_of(horizons) }
  }

  var patches = List<Patch>()
  for sampler in take samplers { patches.push(sampler.finish()) }
  Findings { links, patches }
}

fn lowest_of(horizons: [Slope]) -> Slope {
  var lowest = horizons[0]
  for horizon in horizons { lowest = lowest.lower(horizon) }
  lowest
}

inline fn shade(horizon: Slope, ground: Offset, ring: Ring, house: House) -> Shade {
  roof = ground + house.height
  if horizon.shows(roof, ring) { return :in_sight }
  if horizon.shows(roof + house.max_pole, ring) { :needs_pole } else { :blocked }
}

fn cross_ring(edit horizons: [Slope], fan: Fan, ring: Ring, strip: [Offset]) {
  var position = (fan.first * ring) % parts
  for edit horizon in horizons {
    (cell, part) = (position >> part_bits, position % parts)
    rise = strip[cell] * (parts - part) + strip[cell + 1] * part
    horizon = horizon.past(Slope { rise, run: ring })
    position += ring << fan.spacing_bits
  }
}
