// The plain version of deflate.stet, which looks at one byte at a time.
import cursor/low_bits

const min_match = 3
const max_match = 258
const max_distance = 32_768
const end_of_block = 256

// Each `piece_bytes` of the data are compressed by themselves.
pub fn compress(data: [u8], row_bytes: Size, piece_bytes: Size = 1 << 17) -> List<u8> {
  require row_bytes > 0, piece_bytes > 0

  pieces = List.filled_by(data.size.ceil_div(piece_bytes), piece => {
    start = piece * piece_bytes
    compress_piece(data[..min(start + piece_bytes, data.size)], start, row_bytes)
  })

  var out: List<u8> = [0x78, 0x01]
  for piece in pieces { out.extend(piece) }
  out.extend([0x03, 0x00])  // The last block, which is empty.
  out.put_be32(adler32(data))
  out
}

// Compresses the data from `start` on. Its matches may reach back before that.
fn compress_piece(data: [u8], start: Size, row_bytes: Size) -> List<u8> {
  var out = low_bits.Writer.new(), at = start
  out.put(0b010, 3)  // A block with fixed codes.
  while at < data.size {
    beside = match_length(data, at, 1)
    above = match_length(data, at, row_bytes)
    length = max(beside, above)
    if length < min_match {
      put_symbol(edit out, data[at])
      at += 1
    } else {
      put_length(edit out, length)
      put_distance(edit out, if length == beside { 1 } else { row_bytes })
      at += length
    }
  }

  put_symbol(edit out, end_of_block)

  // An empty stored block ends the piece on a byte, so that pieces can be joined.
  out.put(0, 3)
  out.align()
  out.put(0xffff_0000, 32)
  out.finish()
}

fn match_length(data: [u8], at: Size, distance: Size) -> Size {
  if distance > min(at, max_distance) { return 0 }
  data[at..min(at + max_match, data.size)].common_prefix(data[at - distance..]).size
}

// A code's bits are in the order that they're written in.
data Code { bits: u16, width: u8 }

fn Code.new(value: Int, width: u8) -> Code {
  var bits: u16 = 0
  for bit in 0..Int(width) { bits = bits << 1 | u16((value >> bit) & 1) }
  Code { bits, width }
}

fn fixed_code(symbol: Int) -> Code {
  match symbol {
    0..=143 => Code(0x30 + symbol, 8)
    144..=255 => Code(0x190 + symbol - 144, 9)
    256..=279 => Code(symbol - 256, 7)
    else => Code(0xc0 + symbol - 280, 8)
  }
}

const symbol_codes: List<Code> = List.filled_by(286, symbol => fixed_code(symbol))
const distance_codes: List<Code> = List.filled_by(30, symbol => Code(symbol, 5))

fn put_symbol(edit out: low_bits.Writer, symbol: Size) {
  out.put(symbol_codes[symbol].bits, symbol_codes[symbol].width)
}

// A length's symbol has its top three bits, and the rest follow as they are.
fn put_length(edit out: low_bits.Writer, length: Size) {
  if length == max_match { return put_symbol(edit out, 285) }
  value = length - min_match
  extra = max(value.bit_width() - 3, 0)
  put_symbol(edit out, 257 + 4 * extra + (value >> extra))
  out.put(value, extra)
}

// A distance's symbol has its top two bits.
fn put_distance(edit out: low_bits.Writer, distance: Size) {
  value = distance - 1
  extra = max(value.bit_width() - 2, 0)
  out.put(distance_codes[2 * extra + (value >> extra)].bits, 5)
  out.put(value, extra)
}

pub fn adler32(data: [u8]) -> u32 {
  var low = 1, high = 0
  for chunk in data.chunks(1 << 20) {
    for byte in chunk {
      low += byte
      high += low
    }

    (low, high) = (low % 65_521, high % 65_521)
  }

  u32(high << 16 | low)
}
