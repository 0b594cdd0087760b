// Reads a picture back from its PNG file, as someone who looks at it would.
import ./inflate
import ./png { Color }

// A small map's cells are enlarged to this many pixels.
const zoom = 16

pub type DotColor = blue | purple | red

// How many cells east and south of the mast's triangle a dot is.
pub type SeenDot = (Int, Int, DotColor)

// Each row starts with a byte for its filter.
type Image { width: Int, height: Int, palette: List<u8>, rows: List<u8> }

fn Image.read(file: [u8]) -> Image {
  var chunks = Map<List<u8>, List<u8>>(), at = 8
  while file.be32(at) is some(size) {
    chunks.get_or_insert(file[at + 4..at + 8], []).extend(file[at + 8..at + 8 + size])
    at += 12 + size
  }

  Image {
    width: file.be32(16) else panic("no width"),
    height: file.be32(20) else panic("no height"),
    palette: chunks.get("PLTE") else panic("no palette"),
    rows: inflate.decompress(chunks.get("IDAT") else panic("no pixels")),
  }
}

// Returns each pixel's position in the palette, row by row from the north.
pub fn pixels(file: [u8]) -> List<u8> {
  image = Image.read(file)
  var found = List<u8>()
  for row in image.rows.chunks(image.width + 1) { found.extend(row[1..]) }
  found
}

fn Image.color_in_middle(self, column: Int, row: Int) -> Color {
  (x, y) = (column * zoom + zoom / 2, row * zoom + zoom / 2)
  at = 3 * Int(@rows[y * (@width + 1) + 1 + x])
  [@palette[at], @palette[at + 1], @palette[at + 2]]
}

// Returns the color in the middle of each cell of the top row.
pub fn top_colors(file: [u8]) -> List<Color> {
  image = Image.read(file)
  List.filled_by(image.width / zoom, column => image.color_in_middle(column, 0))
}

// Returns the dots row by row from the north. The triangle hides any in the mast's own cell.
pub fn dots(file: [u8]) -> List<SeenDot> {
  image = Image.read(file)
  var found = List<SeenDot>(), masts = List<(Int, Int)>()
  for row in 0..image.height / zoom {
    for column in 0..image.width / zoom {
      match image.color_in_middle(column, row) {
        [0, 0, 0] => masts.push((column, row))
        [16, 72, 200] => found.push((column, row, :blue))
        [160, 32, 200] => found.push((column, row, :purple))
        [212, 32, 40] => found.push((column, row, :red))
        else => {}
      }
    }
  }

  [mast] = masts else panic("a mast's picture has one triangle")
  found.map(((column, row, color)) => (column - mast.0, row - mast.1, color))
}
