// Writes a PNG file whose pixels are positions in a palette.
import crc
import parallel
import ./adler { Sums }
import ./deflate { Compressor }

pub type Color = [u8; 3]

// PNG's own limit on a chunk is 2 GB, which the largest picture could pass.
const chunk_bytes = 1 << 24

// The rows' bytes are compressed in pieces of this size, so that the cores can share them.
const piece_bytes = 1 << 17

pub fn encode(pixels: [u8], width: Size, palette: [Color]) -> List<u8> {
  require width > 0, pixels.size % width == 0, palette.size <= deflate.byte_limit

  var header = List<u8>()
  header.put_be32(u32(width))
  header.put_be32(u32(pixels.size / width))
  header.extend([8, 3, 0, 0, 0])  // Eight bits a pixel, from a palette, and not interlaced.

  var colors = List<u8>(), rows = List.filled(width + 1, deflate.nothing)
  for color in palette { colors.extend(color) }
  for row in pixels.chunks(width) {
    rows.push(0)  // The row has no filter.
    rows.extend(row)
  }

  end = rows.size
  rows.grow_by(deflate.spare_bytes, 0)
  pieces = parallel.filled_by((end - width - 1).ceil_div(piece_bytes), piece => {
    start = width + 1 + piece * piece_bytes
    var compressor = Compressor.new(width + 1), stream = List<u8>()
    compressor.compress(rows, start, min(start + piece_bytes, end), edit stream)
    stream
  })

  var compressed = copy deflate.opening[..]
  for piece in pieces { compressed.extend(piece) }
  compressed.extend(deflate.closing)
  compressed.put_be32(Sums.of(rows[width + 1..end]).checksum())

  var file: List<u8> = [0x89, 'P', 'N', 'G', '\r', '\n', 0x1a, '\n']
  put_chunk(edit file, "IHDR", header)
  put_chunk(edit file, "PLTE", colors)
  for part in compressed.chunks(chunk_bytes) { put_chunk(edit file, "IDAT", part) }
  put_chunk(edit file, "IEND", "")
  file
}

fn put_chunk(edit file: List<u8>, kind: Str, data: [u8]) {
  file.put_be32(u32(data.size))
  file.extend(kind)
  file.extend(data)
  file.put_be32(crc.crc32(crc.crc32(0, kind), data))
}

test "a file has its size, its palette and the standard ending" {
  file = encode([0, 1, 1, 0, 0, 1], 3, [[1, 2, 3], [4, 5, 6]])
  expect file[12..16] == "IHDR".bytes and file.be32(16) == 3 and file.be32(20) == 2
  expect file[37..41] == "PLTE".bytes and file[41..47] == [1, 2, 3, 4, 5, 6]
  expect file.ends_with([0, 0, 0, 0, 'I', 'E', 'N', 'D', 0xae, 0x42, 0x60, 0x82])
}
