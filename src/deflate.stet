// Compresses a picture's rows as a zlib stream (RFCs 1950 and 1951). It uses the fixed codes, and
// only looks for repeats of the byte before and of the row above, which is where a map has them.
import masks
import cpu/simd512

const min_match = 3
const max_match = 258
const max_distance = 32_768
const end_of_block = 256

// Bytes are compared this many at a time.
const window = 64

// The fixed codes of the bytes below this are all eight bits long, so they can be copied in bulk.
// No other byte may be compressed.
pub const byte_limit = 144

// What stands in for the row above the first, since it matches nothing.
pub const nothing: u8 = 255

// The compressor may read this many bytes past the end of a piece.
pub const spare_bytes = 2 * window

// A stream is `opening`, any number of pieces, `closing` and the data's Adler-32 checksum.
pub const opening: [u8; 2] = [0x78, 0x01]
pub const closing: [u8; 2] = [0x03, 0x00]  // The last block, which is empty.

// A match's length and distance, as they're written.
data MatchCode { bits: u32, width: u8 where it < 32 }

// `matches` has two codes for each length: for the byte before, and for the row above.
pub type Compressor { row_bytes: Size, matches: [MatchCode; 2 * (max_match + 1)], out: List<u8> }

pub fn Compressor.new(row_bytes: Size) -> Compressor {
  require row_bytes > 0

  var matches = [MatchCode { bits: 0, width: 0 }; 2 * (max_match + 1)]
  for i, distance in [1, min(row_bytes, max_distance)] {
    ending = distance_code(distance)
    for length in min_match..=max_match {
      matches[2 * length + i] = length_code(length).then(ending)
    }
  }

  Compressor { row_bytes, matches, out: [] }
}

// Bits on their way into a buffer. Between codes, fewer than eight are waiting in `word`.
type Bits { at: Size, word: u64, count: Int where 0 <= it < 8 }

inline fn Bits.put(edit self, edit out: [u8], bits: u64, width: Int) {
  require 0 <= width <= 56

  (word, count) = (@word | (bits <<% @count), @count + width)
  out.store_le64(@at, word)
  self = Bits { at: @at + (count >> 3), word: word >> (count & ~7), count: count & 7 }
}

// Adds a piece for the data from `start` to `end`. Its matches reach back to the row before
// `start`.
pub simd fn Compressor.compress(
  edit self,
  data: [u8],
  start: Size,
  end: Size,
  edit stream: List<u8>,
) {
  require @row_bytes <= start <= end, end + spare_bytes <= data.size

  simd512.enable()

  // At worst, three bytes take 25 bits.
  @out.grow_to((end - start) * 25 / 24 + 32, 0)
  edit out = @out[..]
  (row_bytes, matches) = (@row_bytes, @matches[..])
  within_reach = if row_bytes <= max_distance { u64.max_value() } else { 0 }
  var bits = Bits { at: 0, word: 0b010, count: 3 }  // A block with fixed codes.
  var at = start, literals = [u8(0); window + 8]
  while at < end {
    // These have a bit for each byte that isn't a repeat.
    past_end = if end - at < window { u64.max_value() <<% (end - at) } else { 0 }
    not_beside = differences(data, at, 1) | past_end
    not_above = differences(data, at, row_bytes) | past_end | ~within_reach
    if not_beside == 0 or not_above == 0 {
      limit = min(max_match, end - at)
      beside = if not_beside == 0 { long_match(data, at, 1, limit) } else { 0 }
      above = if not_above == 0 { long_match(data, at, row_bytes, limit) } else { 0 }
      code = matches[2 * max(beside, above) + Int(above > beside)]
      bits.put(edit out, code.bits, code.width)
      at += max(beside, above)
      continue
    }

    // `ahead` has the bits from `done` on. Keeping it as a mask shortens each pass's wait for the
    // last. A match that runs out of the window is left for the next.
    encode_literals(data[at..at + window], edit literals)
    starts = three_in_a_row(~not_beside) | three_in_a_row(~not_above)
    var ahead = u64.max_value(), done = 0
    loop {
      from_start = from_lowest(starts & ahead)
      after_beside = from_lowest(not_beside & from_start)
      after_above = from_lowest(not_above & from_start)
      ahead = after_beside & after_above
      match_start = masks.first_set_bit(from_start)
      if ahead == 0 {
        stop = max(min(if from_start == 0 { window - 2 } else { match_start }, end - at), done)
        put_literals(edit bits, edit out, literals, done, stop)
        at += stop
        break
      }

      put_literals(edit bits, edit out, literals, done, match_start)
      done = masks.first_set_bit(ahead)
      code = matches[2 * (done - match_start) + Int(after_above < after_beside)]
      bits.put(edit out, code.bits, code.width)
    }
  }

  // An empty stored block ends the piece on a byte, so that pieces can be joined.
  bits.put(edit out, symbol_codes[end_of_block].bits, symbol_codes[end_of_block].width + 3)
  bits.put(edit out, 0, (8 - bits.count) % 8)
  bits.put(edit out, 0xffff_0000, 32)
  stream.extend(out[..bits.at])
}

inline fn differences(data: [u8], at: Size, distance: Size) -> u64 {
  (here, there) = (data[at..at + window], data[at - distance..][..window])
  masks.bitmask_x64(k => here[k] != there[k])
}

// The length of a match that's known to fill its first window.
inline fn long_match(data: [u8], at: Size, distance: Size, limit: Size) -> Size {
  var length: Size = window
  while length < limit {
    found = differences(data, at + length, distance)
    if found != 0 { return min(length + masks.first_set_bit(found), limit) }
    length += window
  }

  limit
}

inline fn three_in_a_row(mask: u64) -> u64 { mask & (mask >> 1) & (mask >> 2) }

// Sets the mask's lowest set bit and all those above it.
inline fn from_lowest(mask: u64) -> u64 { mask | (0 -% mask) }

const reversed_nibbles: [u8; 16] = [0, 8, 4, 12, 2, 10, 6, 14, 1, 9, 5, 13, 3, 11, 7, 15]

inline fn encode_literals(bytes: [u8], edit codes: [u8; window + 8]) {
  if masks.bitmask_x64(k => bytes[k] >= byte_limit) != 0 { panic("a byte has no short code") }
  var row = [u8(0); window]
  for k in 0..window {
    low = reversed_nibbles[Int(bytes[k] & 15)]
    row[k] = (low << 4) | reversed_nibbles[Int(((bytes[k] >> 4) + 3) & 15)]
  }

  for k in 0..window { codes[k] = row[k] }
}

inline fn put_literals(
  edit bits: Bits,
  edit out: [u8],
  codes: [u8; window + 8],
  from: Size,
  to: Size,
) {
  var at = from
  while to - at > 7 {
    bits.put(edit out, codes.load_le64(at) & ((1 << 56) - 1), 56)
    at += 7
  }

  width = 8 * (to - at)
  bits.put(edit out, codes.load_le64(at) & ((u64(1) << width) - 1), width)
}

// A code's bits are in the order that they're written in.
data Code { bits: u16, width: u8 }

fn Code.new(value: Int, width: u8) -> Code {
  var bits: u16 = 0
  for bit in 0..Int(width) { bits = bits << 1 | u16((value >> bit) & 1) }
  Code { bits, width }
}

fn fixed_code(symbol: Int) -> Code {
  match symbol {
    0..=143 => Code(0x30 + symbol, 8)
    144..=255 => Code(0x190 + symbol - 144, 9)
    256..=279 => Code(symbol - 256, 7)
    else => Code(0xc0 + symbol - 280, 8)
  }
}

const symbol_codes: List<Code> = List.filled_by(286, symbol => fixed_code(symbol))

fn MatchCode.then(self, next: MatchCode) -> MatchCode {
  MatchCode { bits: @bits | (next.bits << @width), width: @width + next.width }
}

// A code, and then the low `extra` bits of a value as they are.
fn MatchCode.new(code: Code, value: Size, extra: Size) -> MatchCode {
  MatchCode { bits: code.bits, width: code.width }.then(MatchCode {
    bits: u32(value % (1 << extra)),
    width: u8(extra),
  })
}

// A length's symbol has its top three bits.
fn length_code(length: Size) -> MatchCode {
  if length == max_match { return MatchCode(symbol_codes[285], 0, 0) }
  value = length - min_match
  extra = max(value.bit_width() - 3, 0)
  MatchCode(symbol_codes[257 + 4 * extra + (value >> extra)], value, extra)
}

// A distance's symbol has its top two bits.
fn distance_code(distance: Size) -> MatchCode {
  value = distance - 1
  extra = max(value.bit_width() - 2, 0)
  MatchCode(Code(2 * extra + (value >> extra), 5), value, extra)
}
