import ./inflate { decompress }
import ./plain_deflate

// It also expects the very bytes that the plain version gives.
fn compress_all(data: [u8], row_bytes: Size, piece_bytes: Size = 1 << 17) -> List<u8> {
  padded = concat([List.filled(row_bytes, nothing), data, List.filled(spare_bytes, u8(0))])
  var stream = copy opening[..], compressor = Compressor.new(row_bytes)
  for start in 0..data.size by piece_bytes {
    end = min(start + piece_bytes, data.size)
    compressor.compress(padded, row_bytes + start, row_bytes + end, edit stream)
  }

  stream.extend(closing)
  stream.put_be32(plain_deflate.adler32(data))
  expect stream == plain_deflate.compress(data, row_bytes, piece_bytes)
  stream
}

test "runs of bytes read back" (runs: List<(u8, u8)>, row: u8, piece: u16) {
  (kinds, longest) = each((byte_limit, 256), (byte_limit, 3), (2, 5), (2, 256))
  var data = List<u8>()
  for (byte, count) in runs { data.grow_by(Int(count) % longest, u8(Int(byte) % kinds)) }
  data = data.repeat(if longest < 256 { 9 } else { 1 })
  expect decompress(compress_all(data, Int(row) + 1, Int(piece) + 1)) == data
}

test "a repeated row is matched, unless it's too far back" {
  width = each(7, 300, 32_768, 32_769)
  data = List.filled_by(2 * width, i => u8(i % width % 139))
  stream = compress_all(data, width)
  expect decompress(stream) == data
  expect (stream.size < 20 + width * 3 / 2) == (width <= 32_768)
}
