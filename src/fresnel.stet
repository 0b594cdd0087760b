// README.md's rule for the room around a link, as the claims use it. Nothing here runs.
import ./zone { Radio }

// The square root of a fraction, rounded up.
pub spec fn root_up(numerator: Int, denominator: Int) -> Int {
  opaque

  claim result >= 0
  claim if denominator > 0 { result * result * denominator >= numerator }
  claim result == 0 or (result - 1) * (result - 1) * denominator < numerator

  if numerator <= 0 or denominator <= 0 { return 0 }
  root = root_up(numerator - 1, denominator)
  if root * root * denominator >= numerator { root } else { root + 1 }
}

// The zone of a link to a roof that's this many steps from its mast, and this many centimetres.
pub spec data Fresnel { radio: Radio, steps: Int, distance: Int }

// `cell_size` is in microns.
pub spec fn Fresnel.of(radio: Radio, ring: Int, across: Int, cell_size: Int) -> Fresnel {
  squared = (ring * ring + across * across) * cell_size * cell_size
  Fresnel { radio, steps: ring, distance: root_up(squared, 10_000 * 10_000) }
}

// In centimetres, that's PERCENT × √(L × D × s × (n − s)) / n, where L and D are in metres.
pub spec fn Fresnel.room(self, step: Int) -> Int {
  opaque

  claim result >= 0

  root_up(@spread(step), @radio.mhz * 1_000_000 * 100 * @steps * @steps)
}

pub spec fn Fresnel.spread(self, step: Int) -> Int {
  @radio.clearance * @radio.clearance * 299_792_458 * @distance * (step * (@steps - step))
}

pub spec fn Fresnel.metres_from_roof(self, step: Int) -> Int {
  (@distance * (@steps - step)).ceil_div(100 * max(@steps, 1))
}

// Its frequency is no lower than the other's, and its clearance no greater. Or it has no zone.
pub spec fn is_no_wider(radio: Radio?, other: Radio?) -> Bool {
  one = radio else return true
  other is some(wider) and one.mhz >= wider.mhz and one.clearance <= wider.clearance
}

pub proof fn a_smaller_fraction_has_no_larger_root(
  numerator: Int,
  denominator: Int,
  larger: Int,
  smaller: Int,
) {
  require numerator <= larger, 0 < smaller <= denominator
  claim root_up(numerator, denominator) <= root_up(larger, smaller)
}

pub proof fn a_narrower_zone_has_no_more_room(wide: Fresnel, radio: Radio, step: Int) {
  require is_no_wider(radio, wide.radio),
    wide.distance >= 0,
    0 <= step <= wide.steps,
    wide.steps > 0

  spec narrow = Fresnel { ..wide, radio }
  claim narrow.room(step) <= wide.room(step)

  prove radio.clearance * radio.clearance <= wide.radio.clearance * wide.radio.clearance
  a_smaller_fraction_has_no_larger_root(
    narrow.spread(step),
    radio.mhz * 1_000_000 * 100 * wide.steps * wide.steps,
    wide.spread(step),
    wide.radio.mhz * 1_000_000 * 100 * wide.steps * wide.steps,
  )
}

pub proof fn room_grows_toward_the_middle(zone: Fresnel, step: Int, inner: Int) {
  require zone.steps > 0, zone.distance >= 0
  require step <= inner <= zone.steps / 2 or zone.steps / 2 <= inner <= step
  claim zone.room(step) <= zone.room(inner)

  prove step * (zone.steps - step) <= inner * (zone.steps - inner)

  scale = zone.radio.mhz * 1_000_000 * 100 * zone.steps * zone.steps
  a_smaller_fraction_has_no_larger_root(zone.spread(step), scale, zone.spread(inner), scale)
}
