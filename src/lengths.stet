// Lengths are written in metres and kept as whole numbers, so that nothing depends on how a float
// was rounded. Their limits are far beyond anything on Earth, and keep every product in 64 bits.

pub const microns_per_metre = 1_000_000
pub const microns_per_centimetre = microns_per_metre / 100
pub const max_height = 20_000 * 100
const max_coordinate = 1_000_000_000 * microns_per_metre

// These two are in centimetres. An Elevation is above sea level, and a Height is above whatever
// the thing stands on.
pub type Elevation = Int where -max_height <= it <= max_height
pub type Height = Int where 0 <= it <= max_height

// These three are in microns, since an error in a cell's size adds up across the map.
pub type Coordinate = Int where -max_coordinate <= it <= max_coordinate
pub type Range = Int where 0 <= it <= 1_000_000 * microns_per_metre
pub type CellSize = Int where microns_per_metre / 100 <= it <= 10_000 * microns_per_metre

// x grows to the east, and y to the north.
pub data Point { x: Coordinate, y: Coordinate }

// What to tell someone whose number was refused.
pub const elevation_rule = "a number of metres from -20,000 to 20,000"
pub const height_rule = "a number of metres from 0 to 20,000"
pub const coordinate_rule = "a number of metres from -1,000,000,000 to 1,000,000,000"
pub const range_rule = "a number of metres from 0 to 1,000,000"
pub const cell_size_rule = "a number of metres (not degrees) from 0.01 to 10,000"

pub fn read_elevation(text: [u8]) -> Elevation? { Elevation.of(try read_scaled(text, 2)) }
pub fn read_height(text: [u8]) -> Height? { Height.of(try read_scaled(text, 2)) }
pub fn read_coordinate(text: [u8]) -> Coordinate? { Coordinate.of(try read_scaled(text, 6)) }
pub fn read_range(text: [u8]) -> Range? { Range.of(try read_scaled(text, 6)) }
pub fn read_cell_size(text: [u8]) -> CellSize? { CellSize.of(try read_scaled(text, 6)) }

// A quick `read_elevation` for the way that maps usually write one, as in -123.456. It reads from
// `start`, and also returns where the number ends. Returns none for what it can't read.
pub inline fn scan_elevation(text: [u8], start: Size) -> (Elevation, Size)? {
  is_negative = text.get(start) == '-'
  first_digit = start + Int(is_negative)
  var at = first_digit, value = 0
  while at < text.size and text[at].is_digit() and value <= max_height {
    value = 10 * value + Int(text[at] - '0')
    at += 1
  }

  if at == first_digit { return none }
  var thousandths = 1000 * value
  if text.get(at) == '.' {
    at += 1
    for weight in [100, 10, 1] {
      if not (at < text.size and text[at].is_digit()) { break }
      thousandths += weight * Int(text[at] - '0')
      at += 1
    }

    while at < text.size and text[at].is_digit() { at += 1 }
  }

  centimetres = (thousandths + 5) / 10
  (try Elevation.of(if is_negative { -centimetres } else { centimetres }), at)
}

// Writes centimetres as metres, as in 12.05.
pub fn metres(centimetres: Size) -> Text { "{centimetres / 100}.{(centimetres % 100).zero_pad(2)}" }

// Reads a number such as -12.5 or 1.25e+3, and returns it times 10^places, with a half rounded away
// from zero. Returns none if it isn't a number, or if the result would be too large.
inline fn read_scaled(text: [u8], places: u8) -> Int? {
  read_short(text, places) else read_any(text, places)
}

const powers_of_ten = [1, 10, 100, 1000, 10_000, 100_000, 1_000_000]

// A quick way to read a few digits, and perhaps a point, that need no rounding.
inline fn read_short(text: [u8], places: u8) -> Int? {
  if text.size > 12 { return none }
  var at: Size = 0, value = 0
  while at < text.size and text[at].is_digit() {
    value = 10 * value + Int(text[at] - '0')
    at += 1
  }

  if at == 0 or (at < text.size and text[at] != '.') { return none }
  fraction = text[min(at + 1, text.size)..]
  if fraction.size > places { return none }
  for byte in fraction { value = 10 * value + (try byte.to_digit(10)) }
  value * powers_of_ten[Int(places) - fraction.size]
}

fn read_any(text: [u8], places: u8) -> Int? {
  (mantissa, exponent_text) = text.cut_in(exponent_marks)
  exponent = if exponent_text is some(written) { try i32.of(try written.to_int()) } else { 0 }
  is_negative = mantissa.starts_with("-")
  unsigned = if is_negative or mantissa.starts_with("+") { mantissa[1..] } else { mantissa }
  (whole, after_point) = unsigned.cut('.')
  fraction = after_point else ""
  if whole.is_empty() and fraction.is_empty() { return none }

  // This counts down the digits that are left before the place where the number is rounded.
  var to_keep = whole.size + Int(exponent) + Int(places), value = 0
  for digits in [whole, fraction] {
    for byte in digits {
      digit = try byte.to_digit(10)
      if to_keep > 0 { value = try (try value.checked_mul(10)).checked_add(digit) }
      if to_keep == 0 and digit >= 5 { value = try value.checked_add(1) }
      to_keep -= 1
    }
  }

  while to_keep > 0 and value != 0 {
    value = try value.checked_mul(10)
    to_keep -= 1
  }

  if is_negative { -value } else { value }
}

const exponent_marks = ascii_set("eE")
