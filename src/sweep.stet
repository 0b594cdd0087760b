// Sweeps one wedge outward from its mast, a ring at a time, carrying each ray's horizon.
import ./sight { Offset, Ring, Slope, part_bits, parts }
import ./view { View }
import ./wedge { Fan, Wedge }

// The pole, in centimetres, that a roof needs to see a mast.
pub data Link { roof: Size, pole: Size }

pub fn sweep(view: View, wedge: Wedge) -> List<Link> {
  fan = wedge.fan()
  var links = List<Link>(), horizons = List.filled(fan.count, sight.open_sky)
  var buffer = List<Offset>.filled(fan.count + 2, 0)
  for ring in 1..=wedge.depth {
    // The strip has the cells on both sides of every ray.
    first = (fan.first * ring) >> part_bits
    edit strip = buffer[..((fan.ray(fan.count - 1) * ring) >> part_bits) + 2 - first]
    view.read_ring(wedge.octant, ring, first, edit strip)

    // A ring is judged before it's crossed, since only nearer ground can hide it.
    while wedge.targets.get(links.size) is some(target) and target.ring == ring {
      top = strip[target.across - first] + target.height
      pole = horizons[fan.position_of(target.ray)].pole_for(top, ring)
      links.push(Link { roof: target.roof, pole })
    }

    cross_ring(edit horizons, fan, ring, strip)
  }

  links
}

fn cross_ring(edit horizons: [Slope], fan: Fan, ring: Ring, strip: [Offset]) {
  var position = (fan.first * ring) % parts
  for edit horizon in horizons {
    (cell, part) = (position >> part_bits, position % parts)
    rise = strip[cell] * (parts - part) + strip[cell + 1] * part
    horizon = horizon.past(Slope { rise, run: ring })
    position += ring << fan.spacing_bits
  }
}
