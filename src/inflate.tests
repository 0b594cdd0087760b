// Reads back what deflate.stet writes.
import cursor/low_bits

// These tables are from RFC 1951, section 3.2.5.
const length_bases = [
  3, 4, 5, 6, 7, 8, 9, 10, 11, 13, 15, 17, 19, 23, 27, 31, 35, 43, 51, 59, 67, 83, 99, 115, 131,
  163, 195, 227, 258,
]

const distance_bases = [
  1, 2, 3, 4, 5, 7, 9, 13, 17, 25, 33, 49, 65, 97, 129, 193, 257, 385, 513, 769, 1025, 1537, 2049,
  3073, 4097, 6145, 8193, 12_289, 16_385, 24_577,
]

// Appends more bits to a code, whose highest bit comes first.
fn read_code(edit input: low_bits.Reader, start: Int, width: Int) -> Int {
  var code = start
  for _ in 0..width { code = 2 * code + input.unsigned(1) }
  code
}

fn read_symbol(edit input: low_bits.Reader) -> Int {
  short = read_code(edit input, 0, 7)
  if short < 24 { return 256 + short }
  code = read_code(edit input, short, 1)
  if code < 192 { return code - 48 }
  if code < 200 { 280 + code - 192 } else { 144 + read_code(edit input, code, 1) - 400 }
}

// Reads fixed blocks and empty stored ones.
pub fn decompress(stream: [u8]) -> List<u8> {
  var input = low_bits.reader(stream[2..]), out = List<u8>(), is_last = false
  while not is_last {
    is_last = input.unsigned(1) == 1
    if input.unsigned(2) == 0 {
      _ = input.align()
      expect input.unsigned(32) == 0xffff_0000
      continue
    }

    loop {
      symbol = read_symbol(edit input)
      if symbol == 256 { break }
      if symbol < 256 {
        out.push(u8(symbol))
        continue
      }

      extra = if symbol < 265 or symbol == 285 { 0 } else { (symbol - 261) / 4 }
      length = length_bases[symbol - 257] + input.unsigned(extra)
      code = read_code(edit input, 0, 5)
      distance = distance_bases[code] + input.unsigned(max(code / 2 - 1, 0))
      for _ in 0..length { out.push(out[out.size - distance]) }
    }
  }

  out
}
