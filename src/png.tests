import ./plain_deflate

type Pixels { pixels: List<u8>, width: Size }

Pixels is Painter {
  fn paint(edit self, strip: Size, edit lines: [u8]) {
    for row in 0..lines.size / (@width + 1) {
      lines.chunk(row, @width + 1)[1..].copy_from(@pixels.chunk(strip * strip_rows + row, @width))
    }
  }
}

test "a file has its size, its palette and the standard ending" {
  file = encode(Pixels { pixels: [0, 1, 1, 0, 0, 1], width: 3 }, 3, 2, [[1, 2, 3], [4, 5, 6]], 1)
  expect file[12..16] == "IHDR".bytes and file.be32(16) == 3 and file.be32(20) == 2
  expect file[37..41] == "PLTE".bytes and file[41..47] == [1, 2, 3, 4, 5, 6]
  expect file.ends_with([0, 0, 0, 0, 'I', 'E', 'N', 'D', 0xae, 0x42, 0x60, 0x82])
}

test "strips, pieces and parts join up into what the plain compressor gives" {
  (width, height) = each((1, 1), (1023, 640), (700, 1000), (32_768, 21))
  pixels =
    List.filled_by(width * height, i => u8((i % width / 5 + i / width / 3 * (i % 97 / 90)) % 131))
  rows = pixels.chunks(width).list().flat_map(row => concat([[u8(0)], row]))
  file = encode(Pixels { pixels, width }, width, height, [[1, 2, 3]], each(1, 4))
  expect file[56..file.size - 16] == plain_deflate.compress(rows, width + 1)
}
