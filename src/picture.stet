// Draws coverage as colors over a shaded relief, with north at the top.
import cpu/simd512
import ./coverage { Coverage, Pixels, Shade, ShadeCode, Window }
import ./grid { Cell, Grid }
import ./png { Color, Painter, strip_rows }
import ./relief { Level, Relief, light_levels }

pub table Service | ink: Ink {
  served          | :served
  grazing         | :grazing
  unserved        | :unserved
}

// There's one for each roof, so they're kept small.
pub type Dot { column: i32, row: i32, pub readonly service: Service }

pub inline fn Dot.new(cell: Cell, service: Service) -> Dot {
  Dot { column: i32(cell.column), row: i32(cell.row), service }
}

pub inline fn Dot.cell(self) -> Cell { Cell { column: @column, row: @row } }

const max_zoom = 16
const max_radius = 3

table tint(shade: Shade) -> Color {
  :out_of_range => [232, 230, 225]
  :blocked      => [168, 170, 184]
  :needs_pole   => [255, 214, 92]
  :in_sight     => [104, 196, 128]
}

pub table Ink | color: Color {
  served      | [16, 72, 200]
  unserved    | [212, 32, 40]
  mast        | [0, 0, 0]
  outline     | [255, 255, 255]
  grazing     | [160, 32, 200]
}

// The palette has each shade at each level of light, and then the inks.
const palette: List<Color> = Shade.all.flat_map(
  shade => List.filled_by(light_levels, level => lit(tint(shade), level))
) + Ink.all.map(ink => ink.color)

fn lit(color: Color, level: Int) -> Color {
  percent = 48 + 52 * level / (light_levels - 1)
  [
    u8(Int(color[0]) * percent / 100),
    u8(Int(color[1]) * percent / 100),
    u8(Int(color[2]) * percent / 100),
  ]
}

inline fn ground_pixel(shade: ShadeCode, level: Level) -> u8 { shade * light_levels + level }
fn Ink.pixel(self) -> u8 { u8(Shade.all.size * light_levels + Int(self)) }

// A dot or a triangle, by the pixel at its center.
data Mark { x: u16, y: u16, ink: Ink }

// A cell is `zoom` pixels wide, or else a pixel is `shrink` cells wide. One of the two is 1.
// `marks` has those that reach each strip, in the order that they're drawn, and `strip_starts` says
// where each strip's begin.
type Layout {
  window: Window,
  zoom: Size,
  shrink: Size,
  width: Size,
  height: Size,
  radius: Int where 0 <= it <= max_radius = 0,
  marks: List<Mark> = [],
  strip_starts: List<Size> = [],
}

// Returns a PNG file. `covered` has the cells that the picture shows of the window, and
// `sharers` is how many cores may be free to help.
pub fn draw(
  map: Grid,
  window: Window,
  covered: Coverage,
  dots: [Dot],
  masts: [Cell],
  longest: Pixels,
  sharers: Size,
) -> List<u8> {
  layout = Layout.of(window, dots, masts, longest)

  // The last ink is left out unless it's used, so that it changes no file of a run with zones off.
  has_grazing = dots.any(dot => dot.service is :grazing)
  colors = palette[..Int(Ink.grazing.pixel()) + Int(has_grazing)]
  png.encode(Brush.new(map, covered, layout), layout.width, layout.height, colors, sharers)
}

fn Layout.of(window: Window, dots: [Dot], masts: [Cell], longest: Pixels) -> Layout {
  require dots.all(dot => window.has(dot.cell())), masts.all(cell => window.has(cell))

  zoom = (longest / max(window.columns, window.rows)).clamp(1, max_zoom)
  shrink = window.shrink(longest)
  (width, height) = (window.columns.ceil_div(shrink) * zoom, window.rows.ceil_div(shrink) * zoom)

  // Dots get smaller as they get more numerous, so that they don't hide the map.
  radius = min((width * height / (200 * max(dots.size, 1))).isqrt(), max_radius)
  var layout = Layout { window, zoom, shrink, width, height, radius }
  var marks = dots.map(dot => layout.mark(dot.cell(), dot.service.ink))
  for cell in masts {
    marks.extend([layout.mark(cell, :outline), layout.mark(cell, :mast)])
  }

  layout.deal(marks)
  layout
}

inline fn Layout.mark(self, cell: Cell, ink: Ink) -> Mark {
  Mark { x: @pixel(cell.column - @window.left), y: @pixel(cell.row - @window.top), ink }
}

inline fn Layout.pixel(self, cells: Size) -> u16 {
  u16(Int(u32(cells) / u32(@shrink)) * @zoom + @zoom / 2)
}

// How far a mark reaches above and below its center. That's also a triangle's size.
inline fn Layout.extent(self, ink: Ink) -> (Size, Size) {
  if ink is :served | :unserved | :grazing {
    (@radius, @radius)
  } else if ink is :mast {
    (9, 4)
  } else {
    (13, 6)
  }
}

inline fn Layout.strips_of(self, mark: Mark) -> (Size, Size) {
  (above, below) = @extent(mark.ink)
  (max(Int(mark.y) - above, 0) / strip_rows, min(Int(mark.y) + below, @height - 1) / strip_rows + 1)
}

fn Layout.deal(edit self, marks: [Mark]) {
  var starts = List<Size>.filled(@height.ceil_div(strip_rows) + 1, 0)
  for mark in marks {
    (from, to) = @strips_of(mark)
    for strip in from..to { starts[strip + 1] += 1 }
  }

  for strip in 1..starts.size { starts[strip] += starts[strip - 1] }
  var dealt = List.filled(starts[starts.size - 1], Mark { x: 0, y: 0, ink: :served })
  var next = copy starts
  for mark in marks {
    (from, to) = @strips_of(mark)
    for strip in from..to {
      dealt[next[strip]] = mark
      next[strip] += 1
    }
  }

  (@marks, @strip_starts) = (dealt, starts)
}

// `pixels` has the ground's colors for row `line_row` of the lattice, and `line` has them enlarged.
// Both have a block to spare.
type Brush {
  layout: read Layout,
  covered: read Coverage,
  relief: Relief,
  levels: List<Level>,
  pixels: List<u8>,
  line: List<u8>,
  line_row: Size? = none,
}

fn Brush.new(map: Grid, covered: Coverage, layout: Layout) -> Brush {
  from map, covered, layout

  Brush {
    layout,
    covered,
    relief: Relief.new(map, covered.lattice, layout.shrink),
    levels: List.filled(covered.lattice.columns.size, 0),
    pixels: List.filled(covered.lattice.columns.size + block, 0),
    line: List.filled(layout.width + block, 0),
  }
}

Brush is Painter {
  fn paint(edit self, strip: Size, edit lines: [u8]) {
    (layout, top) = (@layout, strip * strip_rows)
    width = layout.width
    for y in 0..lines.size / (width + 1) {
      row = (top + y) / layout.zoom
      if @line_row != row {
        @relief.light(row, edit @levels)
        shades = @covered.shades.chunk(row, @levels.size)
        color_line(shades, @levels, edit @pixels[..shades.size])
        if layout.zoom > 1 { enlarge(@pixels, shades.size, layout.zoom, edit @line) }
        @line_row = row
      }

      lines.chunk(y, width + 1)[1..]
        .copy_from(if layout.zoom > 1 { @line[..width] } else { @pixels[..width] })
    }

    draw_marks(layout, strip, edit lines)
  }
}

// Pixels are enlarged this many at a time.
const block = 64

simd fn color_line(shades: [ShadeCode], levels: [Level], edit pixels: [u8]) {
  require shades.size == levels.size, pixels.size == levels.size

  for x in 0..levels.size { pixels[x] = ground_pixel(shades[x], levels[x]) }
}

// Repeats each of the first `count` pixels. Each block is painted over what the last one spilled.
simd fn enlarge(pixels: [u8], count: Size, zoom: Size, edit line: [u8]) {
  simd512.enable()
  var sources = [u8(0); block]
  for k in 0..block { sources[k] = enlargements[zoom - 1][k] }
  per_block = block / zoom
  for x in 0..count by per_block {
    var small = [u8(0); block], large = [u8(0); block]
    from = pixels[x..x + block]
    for k in 0..block { small[k] = from[k] }
    for k in 0..block { large[k] = small[Int(sources[k] & 63)] }
    edit to = line[x * zoom..][..block]
    for k in 0..block { to[k] = large[k] }
  }
}

// For each zoom, which of a block's pixels each enlarged one repeats.
const enlargements: List<List<u8>> =
  List.filled_by(max_zoom, i => List.filled_by(block, k => u8(k / (i + 1))))

// For each radius, how far a dot reaches to the side, by how far a row is from its center.
const dot_shapes: List<List<Size>> = List.filled_by(max_radius + 1, radius => {
  List.filled_by(radius + 1, down => (radius * radius + radius - down * down).isqrt())
})

fn draw_marks(layout: Layout, strip: Size, edit lines: [u8]) {
  (width, shape) = (layout.width, dot_shapes[layout.radius][..])
  rows = lines.size / (width + 1)
  for mark in layout.marks[layout.strip_starts[strip]..layout.strip_starts[strip + 1]] {
    (x, y, pixel) = (Int(mark.x), Int(mark.y) - strip * strip_rows, mark.ink.pixel())
    (above, below) = layout.extent(mark.ink)
    if above == 0 {
      lines[y * (width + 1) + 1 + x] = pixel
      continue
    }

    for row in max(y - above, 0)..min(y + below + 1, rows) {
      half = if above <= max_radius { shape[(row - y).abs()] } else { (row - y + above) * 4 / 7 }
      start = row * (width + 1) + 1
      fill_span(edit lines, start + max(x - half, 0), start + min(x + half + 1, width), pixel)
    }
  }
}

// Most spans are a few pixels of a dot, which one masked word covers.
inline fn fill_span(edit lines: [u8], from: Size, to: Size, pixel: u8) {
  if to - from >= 8 or from + 8 > lines.size { return lines[from..to].fill(pixel) }
  mask = (u64(1) << (8 * (to - from))) - 1
  lines.store_le64(
    from,
    (lines.load_le64(from) & ~mask) | ((u64(pixel) * 0x0101_0101_0101_0101) & mask),
  )
}
