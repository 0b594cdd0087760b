import random
import ./coverage { Lattice }
import ./plain_picture
import ./worlds { SmallSide, Terrain, map_of }

type Picture { zoom: Size, shrink: Size, width: Size, height: Size, pixels: List<u8> }

// Paints every strip, and joins their rows.
fn Picture.of(
  map: Grid,
  window: Window,
  covered: Coverage,
  dots: [Dot],
  masts: [Cell],
  longest: Pixels,
) -> Picture {
  layout = Layout.of(window, dots, masts, longest)
  (width, height) = (layout.width, layout.height)
  var brush = Brush.new(map, covered, layout), pixels = List<u8>()
  for top in 0..height by strip_rows {
    var lines = List.filled(min(strip_rows, height - top) * (width + 1), u8(200))
    brush.paint(top / strip_rows, edit lines)
    for line in lines.chunks(width + 1) {
      expect line[0] == 200
      pixels.extend(line[1..])
    }
  }

  Picture { zoom: layout.zoom, shrink: layout.shrink, width, height, pixels }
}

fn level_map(columns: Int, rows: Int) -> Grid {
  map_of(columns, 10, List.filled(columns * rows, 0))
}

// Draws a window that's all out of range.
fn bare(map: Grid, window: Window, dots: [Dot], masts: [Cell], longest: Pixels) -> Picture {
  Picture.of(map, window, Coverage.empty(Lattice.of(window, longest)), dots, masts, longest)
}

fn shades_of(picture: Picture) -> List<Int> {
  picture.pixels.map(pixel => Int(pixel) / light_levels)
}

test "every pixel is the plain version's" (seed: u64, terrain: Terrain, size: u8, dot_count: u8) {
  map = worlds.hilly_world(seed, terrain).map
  var rng = random.new(seed)
  center = Cell { column: rng.below(map.columns), row: rng.below(map.rows) }
  window = Window.around(center, rng.below([5, 40, 300][rng.below(3)]), map)
  longest = Int(size) + 1
  var covered = Coverage.empty(Lattice.of(window, longest))
  for i in 0..covered.shades.size { covered.shades[i] = u8(rng.below(4)) }

  cells = List.filled_by(Int(dot_count) + 2, _ => Cell {
    column: window.left + rng.below(window.columns),
    row: window.top + rng.below(window.rows),
  })

  dots = cells[2..].map(cell => Dot(cell, Service.all[rng.below(3)]))
  expect Picture.of(map, window, covered, dots, cells[..2], longest).pixels
    == plain_picture.pixels(map, window, covered, dots, cells[..2], longest)
}

test "a small window is enlarged, with north at the top" {
  window = Window { left: 1, top: 1, columns: 2, rows: 2 }
  covered = Coverage { lattice: Lattice.of(window, 5), shades: [0, 1, 2, 3] }

  picture = Picture.of(level_map(4, 4), window, covered, [], [], 5)
  expect shades_of(picture) == [0, 0, 1, 1, 0, 0, 1, 1, 2, 2, 3, 3, 2, 2, 3, 3]
}

test "a slope that faces the light is brighter than one that faces away" {
  map = map_of(5, 10, [0, 100, 200, 100, 0])
  pixels = bare(map, Window.whole(map), [], [], 5).pixels
  expect pixels[1] > pixels[2] > pixels[3]
}

test "roofs and masts are marked in the middle of their cells" {
  map = level_map(6, 1)
  dots = [Dot(Cell { column: 0, row: 0 }, :served), Dot(Cell { column: 2, row: 0 }, :unserved)]
  picture = bare(map, Window.whole(map), dots, [Cell { column: 5, row: 0 }], 96)
  expect [8, 40, 88].map(x => picture.pixels[8 * 96 + x])
    == [Ink.served, Ink.unserved, Ink.mast].map(ink => ink.pixel())
}

test "a picture fits its limit, wherever the marks are" (
  columns: SmallSide,
  rows: SmallSide,
  size: u8,
  at: u16,
) {
  map = level_map(columns, rows)
  cell = Cell { column: Int(at) % columns, row: Int(at) / columns % rows }
  longest = Int(size) / 4 + 1
  picture = bare(map, Window.whole(map), [Dot(cell, :served)], [cell], longest)
  expect 1 <= picture.width <= longest and 1 <= picture.height <= longest
  expect picture.pixels.has(Ink.mast.pixel())
}

test "a dot is on its own cell, however the window is enlarged or reduced" (
  columns: SmallSide,
  rows: SmallSide,
  size: u8,
  at: u16,
) {
  window = Window { left: 3, top: 5, columns, rows }
  (east, south) = (Int(at) % columns, Int(at) / columns % rows)
  dot = Dot(Cell { column: 3 + east, row: 5 + south }, :served)
  picture = bare(level_map(25, 25), window, [dot], [], Int(size) / 4 + 1)

  var nearest = Int.max_value()
  for i, pixel in picture.pixels {
    if pixel != Ink.served.pixel() { continue }
    gap = max(picture.gap(i % picture.width, east), picture.gap(i / picture.width, south))
    expect gap <= 3
    nearest = min(nearest, gap)
  }

  expect nearest == 0
}

// How far a pixel is from those that cover a cell, along either axis of the window.
fn Picture.gap(self, pixel: Int, cell: Int) -> Int {
  first = cell / @shrink * @zoom
  max(max(first - pixel, pixel - (first + @zoom - 1)), 0)
}

test "the palette has purple only if a dot is grazing" (service: Service) {
  (map, cell) = (level_map(1, 1), Cell { column: 0, row: 0 })
  covered = Coverage.empty(Lattice.of(Window.whole(map), 16))
  file = draw(map, Window.whole(map), covered, [Dot(cell, service)], [], 16, 1)
  at = file.find_bytes("PLTE") else panic("it has no palette")
  expect file.be32(at - 4) == if service is :grazing { 3 * 133 } else { 3 * 132 }
}
