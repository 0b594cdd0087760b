// Reads a map's heights many at a time, as long as they're short, plain numbers such as -123.45.
// Nearly all are, and ascii_grid.stet has a slower reader for the rest.
import masks
import cpu/simd512
import ./heights { Ground }
import ./lengths { Elevation }

pub const max_bytes = 4096

// A cell with this many metres has no data, whatever mark the map's header gives.
pub const usual_mark = -9999

// Each byte is first replaced by a code. A digit's is its value, and any other is one of these.
const blank_code: u8 = 0x80
const point_code: u8 = 0x40
const minus_code: u8 = 0x20
const other_code: u8 = 0x10

// These have a code in every byte of a word.
const all_blanks = 0x0101_0101_0101_0101 * u64(blank_code)
const all_points = 0x0101_0101_0101_0101 * u64(point_code)
const all_minuses = 0x0101_0101_0101_0101 * u64(minus_code)

const block_bytes = 64
const word_bytes = 8
const lanes = 16

// `codes` has a block of blanks before the text's, and two after.
pub type Scratch { codes: [u8; max_bytes + 3 * block_bytes], words: List<u64> }

pub fn Scratch.new() -> Scratch {
  Scratch {
    codes: [blank_code; max_bytes + 3 * block_bytes],
    words: List.filled(max_bytes / 2 + block_bytes, 0),
  }
}

// Adds the text's heights to `ground`. Returns false, and adds none, if any word is unusual, or is
// within a centimetre of `mark` or the usual one.
pub fn read(
  text: [u8],
  mark: Elevation?,
  edit scratch: Scratch,
  edit ground: List<Ground>,
) -> Bool {
  require text.size <= max_bytes

  if not encode(text, edit scratch.codes[block_bytes..]) { return false }
  count = find_words(scratch.codes, text.size, edit scratch.words)

  // The last lanes repeat a word, so that they can't be the only ones that are unusual.
  padded = count.round_up(lanes)
  for i in count..padded { scratch.words[i] = scratch.words[0] }

  (words, size) = (scratch.words[..padded], ground.size)
  avoided = i32(mark else lengths.max_height)
  for has_two_places in [true, false] {
    is_read = if has_two_places {
      convert_two_places(words, avoided, edit ground)
    } else {
      convert_any(words, avoided, edit ground)
    }

    ground.truncate(if is_read { size + count } else { size })
    if is_read { return true }
  }

  false
}

inline fn code_of(byte: u8) -> u8 {
  match byte {
    '0'..='9' => byte - '0'
    ' ' | '\t' | '\r' | '\n' => blank_code
    '.' => point_code
    '-' => minus_code
    else => other_code
  }
}

const ascii_codes: [u8; 64] = {
  var codes = [other_code; 64]
  for byte in 0..64 { codes[byte] = code_of(u8(byte)) }
  codes
}

// Returns false if a byte can't be part of a plain number or a blank.
simd fn encode(text: [u8], edit codes: [u8]) -> Bool {
  require codes.size >= text.size + block_bytes

  simd512.enable()
  var seen = [u8(0); block_bytes], at: Size = 0
  while at + block_bytes <= text.size {
    var block = [u8(0); block_bytes]
    for k in 0..block_bytes { block[k] = text[at + k] }
    for k in 0..block_bytes { block[k] = ascii_codes[Int(min(block[k], 63))] }
    for k in 0..block_bytes { seen[k] |= block[k] }
    for k in 0..block_bytes { codes[at + k] = block[k] }
    at += block_bytes
  }

  var all: u8 = 0
  for k in 0..block_bytes { all |= seen[k] }
  for i in at..text.size {
    codes[i] = code_of(text[i])
    all |= codes[i]
  }

  codes[text.size..text.size + block_bytes].fill(blank_code)
  all & other_code == 0
}

// Stores the eight codes that end each word, and returns how many words there are.
simd fn find_words(
  codes: [u8; max_bytes + 3 * block_bytes],
  size: Size,
  edit words: [u64],
) -> Size {
  require size <= max_bytes

  simd512.enable()
  var count: Size = 0, was_blank: u64 = 1
  for start in block_bytes..size + block_bytes + 1 by block_bytes {
    blanks = masks.bitmask_x64(k => codes[start + k] >= blank_code)
    var ends = blanks & ~(blanks <<% 1 | was_blank)
    was_blank = blanks >> 63
    found = ends.count_ones()

    // Taking a fixed number of words, and overwriting any extras later, saves a branch on each.
    edit out = words[count..count + block_bytes / 2]
    for i in 0..11 { out[i] = take_word(codes, start, edit ends) }
    if found > 11 {
      for i in 11..block_bytes / 2 { out[i] = take_word(codes, start, edit ends) }
    }

    count += found
  }

  count
}

inline fn take_word(codes: [u8], start: Size, edit ends: u64) -> u64 {
  end = start + masks.first_set_bit(ends)
  ends = masks.clear_first_set_bit(ends)
  codes.load_le64(end - word_bytes)
}

simd fn convert_two_places(words: [u64], avoided: Ground, edit ground: List<Ground>) -> Bool {
  simd512.enable()
  convert(words, avoided, edit ground, word => word)
}

simd fn convert_any(words: [u64], avoided: Ground, edit ground: List<Ground>) -> Bool {
  simd512.enable()
  convert(words, avoided, edit ground, with_two_places)
}

// Gives a number with no point, or with one place, the zeros that it left out.
inline fn with_two_places(word: u64) -> u64 {
  points = word & all_points
  whole = if word >> 40 == 0 and word != u64(minus_code) {
    word <<% 24 | u64(point_code) << 16
  } else {
    0
  }

  padded = if word >> 56 == 0 { word <<% 8 } else { 0 }
  if points == 0 { whole } else if points == u64(point_code) << 8 { padded } else { word }
}

// A word is turned around, so that its last character is in the lowest byte. It then has to have
// two places, a point, up to four more digits and perhaps a minus sign.
inline fn convert(
  words: [u64],
  avoided: Ground,
  edit ground: List<Ground>,
  align: fn(u64) -> u64,
) -> Bool {
  var faults = [u64(0); lanes], gaps = [u32.max_value(); lanes], at: Size = 0
  size = ground.size
  ground.grow_by(words.size, 0)
  edit out = ground[size..][..words.size]
  while at + lanes <= words.size {
    var low = [u32(0); lanes], high = [u32(0); lanes], sign = [u32(0); lanes]
    for k in 0..lanes {
      codes = words[at + k].swap_bytes()
      blanks = codes & all_blanks
      inside = (blanks -% 1) & ~blanks  // The bits below the blank that comes before the word.
      minus = codes & inside & all_minuses
      word = align(codes & inside)

      is_too_long = inside & (1 << 63)
      stray_minus = minus & (inside >> 16)
      misshapen = (word & (all_points | (0x0f << 56))) ^ (u64(point_code) << 16)
      faults[k] |= is_too_long | stray_minus | misshapen
      low[k] = u32.wrap(word)
      high[k] = u32.wrap(word >> 24)
      sign[k] = u32.wrap(minus >> 32) | u32.wrap(minus)
    }

    var values = [i32(0); lanes]
    for k in 0..lanes {
      pairs = (high[k] & 0x000f_000f) + (high[k] >> 8 & 0x000f_000f) * 10
      places = (low[k] & 15) + (low[k] >> 8 & 15) * 10
      centimetres = i32((pairs >> 16 & 0xff) * 10_000 + ((pairs & 0xff) * 100 + places))
      values[k] = if sign[k] == 0 { centimetres } else { -centimetres }
      gaps[k] = min(gaps[k], (values[k] - avoided).abs())
      gaps[k] = min(gaps[k], (values[k] - 100 * usual_mark).abs())
    }

    for k in 0..lanes { out[at + k] = values[k] }
    at += lanes
  }

  faults.all(fault => fault == 0) and gaps.all(gap => gap > 1)
}
