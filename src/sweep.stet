// Sweeps one wedge outward from its mast, a ring at a time, carrying each ray's horizon.
import ./coverage { Patch, Run, Shade }
import ./lengths { Height }
import ./rays
import ./sight { Offset, Ring, Slope, part_bits, parts }
import ./view { View }
import ./wedge { Fan, Wedge }

// The pole, in centimetres, that a roof needs to see a mast.
pub data Link { roof: Size, pole: Size }

// The typical house that cells are shaded for.
pub data House { height: Height, max_pole: Height }

pub data Findings { links: List<Link>, patch: Patch }

pub fn sweep(view: View, wedge: Wedge, house: House) -> Findings {
  (octant, fan) = (wedge.octant, wedge.fan())
  var patch = Patch { east: octant.across_east, south: octant.across_south, runs: [], shades: [] }
  if fan.count == 0 { return Findings { links: [], patch } }

  var links = List<Link>(), horizons = List.filled(fan.count, sight.open_sky)
  var buffer = List<Offset>.filled(fan.count + 2, 0)
  for ring in 1..=wedge.depth {
    // The strip has the cells on both sides of every ray.
    first = (fan.first * ring) >> part_bits
    edit strip = buffer[..((fan.ray(fan.count - 1) * ring) >> part_bits) + 2 - first]
    view.read_ring(octant, ring, first, edit strip)

    // A ring is judged before it's crossed, since only nearer ground can hide it.
    while wedge.targets.get(links.size) is some(target) and target.ring == ring {
      top = strip[target.across - first] + target.height
      pole = horizons[fan.position_of(target.ray)].pole_for(top, ring)
      links.push(Link { roof: target.roof, pole })
    }

    from = rays.first_cell(ring, wedge.from)
    to = min(rays.first_cell(ring, wedge.to), view.cells_in_view(octant, ring))
    if from < to {
      offset = patch.shades.size
      patch.runs.push(Run { start: view.cell(octant, ring, from), count: to - from, offset })
      for across in from..to {
        horizon = horizons[fan.position_of(rays.owner(ring, across))]
        patch.shades.push(shade(horizon, strip[across - first], ring, house))
      }
    }

    cross_ring(edit horizons, fan, ring, strip)
  }

  Findings { links, patch }
}

inline fn shade(horizon: Slope, ground: Offset, ring: Ring, house: House) -> Shade {
  roof = ground + house.height
  if horizon.shows(roof, ring) { return :in_sight }
  if horizon.shows(roof + house.max_pole, ring) { :needs_pole } else { :blocked }
}

fn cross_ring(edit horizons: [Slope], fan: Fan, ring: Ring, strip: [Offset]) {
  var position = (fan.first * ring) % parts
  for edit horizon in horizons {
    (cell, part) = (position >> part_bits, position % parts)
    rise = strip[cell] * (parts - part) + strip[cell + 1] * part
    horizon = horizon.past(Slope { rise, run: ring })
    position += ring << fan.spacing_bits
  }
}
