// The room that a radio link needs around its line, which is a share of its first Fresnel zone.
import ./fresnel { Fresnel, room_grows_toward_the_middle, root_up }
import ./lengths { CellSize, microns_per_centimetre }
import ./rays { Across }
import ./sight { Ring }

pub type Mhz = Int where 100 <= it <= 100_000
pub type Percent = Int where 0 <= it <= 100

pub const mhz_rule = "a whole number from 100 to 100000"
pub const usual_clearance = 60

// `clearance` is how much of the zone's radius to keep clear.
pub data Radio { mhz: Mhz, clearance: Percent }

// The zone for a roof that's this many steps from its mast, and this many centimetres on the level.
// The square of a step's room is a fixed multiple of its steps from one end times those from the
// other. `width` is that multiple, rounded up to `width_bits` places.
pub type Zone { radio: Radio, pub readonly steps: Ring, distance: Size, width: Int where it >= 0 }
  claim is_rounded_up(
    @width,
    (@radio.clearance * @radio.clearance * light_speed * @distance) << width_bits,
    @radio.mhz * 100_000_000 * (@steps * @steps),
  )

const width_bits = 24

spec fn is_rounded_up(whole: Int, numerator: Int, denominator: Int) -> Bool {
  opaque

  (whole - 1) * denominator < numerator <= whole * denominator
}

pub spec fn Zone.rule(self) -> Fresnel {
  Fresnel { radio: @radio, steps: @steps, distance: @distance }
}

const light_speed = 299_792_458  // In metres a second.

pub fn Zone.new(radio: Radio, ring: Ring, across: Across, cell_size: CellSize) -> Zone {
  claim result.rule() == Fresnel.of(radio, ring, across, cell_size)

  squared = i128(ring * ring + across * across) * cell_size * cell_size
  distance = root_of(squared, microns_per_centimetre * microns_per_centimetre)
  Zone.of_length(radio, ring, distance)
}

inline fn Zone.of_length(radio: Radio, steps: Ring, distance: Size) -> Zone {
  (numerator, denominator) = exact_width(radio, steps, distance)
  width = Int((numerator * (1 << width_bits) + denominator - 1) / denominator)
  Zone { radio, steps, distance, width }
}

// The percent's hundred cancels the centimetres'. What's left is for the megahertz, and for the
// distance being in centimetres.
inline fn exact_width(radio: Radio, steps: Ring, distance: Size) -> (i128, i128) {
  percent = radio.clearance
  (
    i128(percent * percent * light_speed) * distance,
    i128(radio.mhz * 100_000_000) * (steps * steps),
  )
}

// How many centimetres higher the cells at this step count as.
pub inline fn Zone.room(self, step: Size) -> Size {
  require step <= @steps
  claim result == @rule().room(step)

  spread = step * (@steps - step)
  squared = @width * spread
  room = if squared == 0 { 0 } else { ((squared - 1) >> width_bits).isqrt() + 1 }
  proof the_width_bounds_the_room(self, step, room)

  // Rounding the width down nearly always gives the same room.
  is_exact = room == 0 or ((room - 1) * (room - 1)) << width_bits <= squared - spread
  if is_exact { room } else { @exact_room(step) }
}

fn Zone.exact_room(self, step: Size) -> Size {
  require step <= @steps
  claim result == @rule().room(step)

  (numerator, denominator) = exact_width(@radio, @steps, @distance)
  root_of(numerator * (step * (@steps - step)), denominator)
}

// Whether a step's room is sure to fit in a gap of this many centimetres. It needs no root.
pub inline fn Zone.fits(self, step: Ring, gap: Int) -> Bool {
  proved require step <= @steps
  claim if result { @rule().room(step) <= gap }

  // No room is anywhere near this wide, and its square can't overflow.
  tried = gap.clamp(0, 1 << 18)
  proof the_width_bounds_the_room(self, step, tried)
  (gap >= 0) & ((tried * tried) << width_bits >= @width * (step * (@steps - step)))
}

proof fn the_width_bounds_the_room(zone: Zone, step: Size, room: Size) {
  require step <= zone.steps

  spec spread = step * (zone.steps - step)
  spec squared = zone.width * spread
  claim if (room * room) << width_bits >= squared { zone.rule().room(step) <= room }
  claim if room > 0 and spread > 0 and ((room - 1) * (room - 1)) << width_bits <= squared - spread {
    zone.rule().room(step) >= room
  }

  numerator = zone.radio.clearance * zone.radio.clearance * light_speed * zone.distance
  denominator = zone.radio.mhz * 100_000_000 * (zone.steps * zone.steps)
  a_root_is_between(numerator, denominator, zone.width, spread, room)
  if room > 0 {
    a_root_is_between(numerator, denominator, zone.width, spread, room - 1)
  }
}

proof fn a_root_is_between(numerator: Int, denominator: Int, width: Int, spread: Int, tried: Int) {
  require denominator > 0,
    spread >= 0,
    tried >= 0,
    is_rounded_up(width, numerator << width_bits, denominator)

  spec root = root_up(numerator * spread, denominator)
  spec square = (tried * tried) << width_bits
  claim if square >= width * spread { root <= tried }
  claim if spread > 0 and square <= width * spread - spread { root > tried }

  prove if square >= width * spread { tried * tried * denominator >= numerator * spread }
  prove if spread > 0 and square <= width * spread - spread {
    tried * tried * denominator < numerator * spread
  }
}

// The most room that any step from `first` to `last` has, which is at the nearest to the middle.
pub inline fn Zone.most_room(self, first: Size, last: Size) -> Size {
  require first <= last <= @steps
  claim every step in first..last + 1 { @rule().room(step) <= result } by {
    room_grows_toward_the_middle(@rule(), step, (@steps / 2).clamp(first, last))
  }

  @room((@steps / 2).clamp(first, last))
}

// How far a step is from the roof, rounded up to a whole metre.
pub fn Zone.metres_from_roof(self, step: Size) -> Size {
  require step <= @steps
  claim result == @rule().metres_from_roof(step)

  (@distance * (@steps - step)).ceil_div(100 * @steps)
}

// The square root of a fraction, rounded up.
inline fn root_of(numerator: i128, denominator: i128) -> Size {
  require numerator >= 0, denominator > 0
  claim result == root_up(numerator, denominator)

  if numerator == 0 { 0 } else { Int((numerator - 1) / denominator).isqrt() + 1 }
}
