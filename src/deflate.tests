import ./inflate { decompress }

test "runs of bytes read back" (runs: List<(u8, u8)>, row: u8, piece: u16) {
  var data = List<u8>()
  for (byte, count) in runs { data.grow_by(count, byte) }
  expect decompress(compress(data, Int(row) + 1, Int(piece) + 1)) == data
}

test "a repeated row is matched, unless it's too far back" {
  width = each(7, 300, 32_768, 32_769)
  data = List.filled_by(2 * width, i => u8(i % width % 251))
  stream = compress(data, width)
  expect decompress(stream) == data
  expect (stream.size < 20 + width * 3 / 2) == (width <= 32_768)
}

expect adler32("Wikipedia") == 0x11e6_0398
