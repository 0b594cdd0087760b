// The room that a radio link needs around its line, which is a share of its first Fresnel zone.
import ./fresnel { Fresnel, room_grows_toward_the_middle, root_up }
import ./lengths { CellSize, microns_per_centimetre }
import ./rays { Across }
import ./sight { Ring }

pub type Mhz = Int where 100 <= it <= 100_000
pub type Percent = Int where 0 <= it <= 100

pub const mhz_rule = "a whole number from 100 to 100000"
pub const usual_clearance = 60

// `clearance` is how much of the zone's radius to keep clear.
pub data Radio { mhz: Mhz, clearance: Percent }

// The link to a roof that's this many steps from its mast, and this many centimetres on the level.
pub data Zone { radio: Radio, steps: Ring, distance: Size }

pub spec fn Zone.rule(self) -> Fresnel {
  Fresnel { radio: @radio, steps: @steps, distance: @distance }
}

const light_speed = 299_792_458  // In metres a second.

pub fn Zone.new(radio: Radio, ring: Ring, across: Across, cell_size: CellSize) -> Zone {
  claim result.rule() == Fresnel.of(radio, ring, across, cell_size)

  squared = i128(ring * ring + across * across) * cell_size * cell_size
  Zone {
    radio,
    steps: ring,
    distance: root_of(squared, microns_per_centimetre * microns_per_centimetre),
  }
}

// How many centimetres higher the cells at this step count as.
pub fn Zone.room(self, step: Size) -> Size {
  require step <= @steps
  claim result == @rule().room(step)

  // The percent's hundred cancels the centimetres'. What's left is for the megahertz, and for the
  // distance being in centimetres.
  (percent, spread) = (@radio.clearance, step * (@steps - step))
  root_of(
    i128(percent * percent * light_speed) * @distance * spread,
    i128(@radio.mhz * 100_000_000) * (@steps * @steps),
  )
}

// The most room that any step from `first` to `last` has, which is at the nearest to the middle.
pub fn Zone.most_room(self, first: Size, last: Size) -> Size {
  require first <= last <= @steps
  claim every step in first..last + 1 { @rule().room(step) <= result } by {
    room_grows_toward_the_middle(@rule(), step, (@steps / 2).clamp(first, last))
  }

  @room((@steps / 2).clamp(first, last))
}

// How far a step is from the roof, rounded up to a whole metre.
pub fn Zone.metres_from_roof(self, step: Size) -> Size {
  require step <= @steps
  claim result == @rule().metres_from_roof(step)

  (@distance * (@steps - step)).ceil_div(100 * @steps)
}

// The square root of a fraction, rounded up.
inline fn root_of(numerator: i128, denominator: i128) -> Size {
  require numerator >= 0, denominator > 0
  claim result == root_up(numerator, denominator)

  if numerator == 0 { 0 } else { Int((numerator - 1) / denominator).isqrt() + 1 }
}
