// Writes a PNG file whose pixels are positions in a palette.
import crc
import parallel
import ./adler { Sums }
import ./deflate { Compressor }

pub type Color = [u8; 3]

// PNG's own limit on a chunk is 2 GB, which the largest picture could pass.
const chunk_bytes = 1 << 24
const chunk_overhead = 12

// The rows' bytes are compressed in pieces of this size, so that the cores can share them.
const piece_bytes = 1 << 17

// A core takes at most this many pieces in a row.
const max_pieces_per_part = 32

// A picture is painted a strip at a time, just before it's compressed, so it's never all in memory.
pub const strip_rows = 16

pub trait Painter {
  // `lines` has the strip's rows, each after a byte that the painter leaves alone.
  paint(edit self, strip: Size, edit lines: [u8])
}

// `sharers` is how many cores the work is divided for, which changes nothing but the speed.
pub fn encode<P: Painter + Copy>(
  painter: P,
  width: Size,
  height: Size,
  palette: [Color],
  sharers: Size,
) -> List<u8> {
  require width > 0, height > 0, sharers > 0, palette.size <= deflate.byte_limit

  size = (width + 1) * height
  part_bytes = min(size.ceil_div(sharers * piece_bytes), max_pieces_per_part) * piece_bytes
  parts = parallel.filled_by(size.ceil_div(part_bytes), part => {
    compress_part(painter, width + 1, size, part * part_bytes, min((part + 1) * part_bytes, size))
  })

  var compressed = List<u8>(), sums = Sums.empty()
  compressed.reserve_exact(parts.sum(part => part.stream.size) + 8)
  compressed.extend(deflate.opening)
  for part in take parts {
    compressed.extend(part.stream)
    sums = sums.then(part.sums)
  }

  compressed.extend(deflate.closing)
  compressed.put_be32(sums.checksum())

  var header = List<u8>(), colors = List<u8>()
  header.put_be32(u32(width))
  header.put_be32(u32(height))
  header.extend([8, 3, 0, 0, 0])  // Eight bits a pixel, from a palette, and not interlaced.
  for color in palette { colors.extend(color) }

  var file: List<u8> = [0x89, 'P', 'N', 'G', '\r', '\n', 0x1a, '\n']
  put_chunk(edit file, "IHDR", header)
  put_chunk(edit file, "PLTE", colors)
  file.reserve_exact(compressed.size + chunk_overhead * (compressed.size / chunk_bytes + 2))
  for part in compressed.chunks(chunk_bytes) { put_chunk(edit file, "IDAT", part) }
  put_chunk(edit file, "IEND", "")
  file
}

type Part { stream: List<u8>, sums: Sums }

// Compresses the rows' bytes from `from` to `to`, out of `size`.
fn compress_part<P: Painter>(
  take painter: P,
  row_bytes: Size,
  size: Size,
  from: Size,
  to: Size,
) -> Part {
  var part = Part { stream: [], sums: Sums.empty() }, compressor = Compressor.new(row_bytes)
  part.stream.reserve((to - from) / 8)
  strip_bytes = strip_rows * row_bytes

  // The buffer has the bytes from `kept` to `painted`, which start with the row above the piece.
  room = min(piece_bytes + 2 * strip_bytes, size) + 2 * row_bytes + deflate.spare_bytes
  var buffer = List.filled(room, u8(0))
  var painted = max(from - row_bytes, 0).round_down(strip_bytes), kept = painted - row_bytes
  buffer[..row_bytes].fill(deflate.nothing)
  for start in from..to by piece_bytes {
    if start > from {
      buffer.copy_items(start - row_bytes - kept, 0, painted - start + row_bytes)
      kept = start - row_bytes
    }

    end = min(start + piece_bytes, to)
    while painted < end {
      edit lines = buffer[painted - kept..min(painted + strip_bytes, size) - kept]
      for at in 0..lines.size by row_bytes { lines[at] = 0 }  // The row has no filter.
      painter.paint(painted / strip_bytes, edit lines)
      painted += lines.size
    }

    compressor.compress(buffer, start - kept, end - kept, edit part.stream)
    part.sums = part.sums.then(Sums.of(buffer[start - kept..end - kept]))
  }

  part
}

fn put_chunk(edit file: List<u8>, kind: Str, data: [u8]) {
  file.put_be32(u32(data.size))
  file.extend(kind)
  file.extend(data)
  file.put_be32(crc.crc32(crc.crc32(0, kind), data))
}
