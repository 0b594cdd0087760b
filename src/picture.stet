// Draws coverage as colors over a shaded relief, with north at the top.
import ./coverage { Coverage, Pixels, Shade, Window }
import ./grid { Cell, Grid }
import ./png { Color }

pub data Dot { cell: Cell, is_served: Bool }

const max_zoom = 16
const light_levels = 32

table tint(shade: Shade) -> Color {
  :out_of_range => [232, 230, 225]
  :blocked      => [168, 170, 184]
  :needs_pole   => [255, 214, 92]
  :in_sight     => [104, 196, 128]
}

table Ink  | color: Color {
  served   | [16, 72, 200]
  unserved | [212, 32, 40]
  mast     | [0, 0, 0]
  outline  | [255, 255, 255]
}

// The palette has each shade at each level of light, and then the inks.
const palette: List<Color> = Shade.all.flat_map(
  shade => List.filled_by(light_levels, level => lit(tint(shade), level))
) + Ink.all.map(ink => ink.color)

fn lit(color: Color, level: Int) -> Color {
  percent = 48 + 52 * level / (light_levels - 1)
  [
    u8(Int(color[0]) * percent / 100),
    u8(Int(color[1]) * percent / 100),
    u8(Int(color[2]) * percent / 100),
  ]
}

inline fn ground_pixel(shade: Shade, level: Int) -> u8 { u8(Int(shade) * light_levels + level) }
fn Ink.pixel(self) -> u8 { u8(Shade.all.size * light_levels + Int(self)) }

// A cell is `zoom` pixels wide, or else a pixel is `shrink` cells wide. One of the two is 1.
type Picture {
  window: Window,
  zoom: Size,
  shrink: Size,
  width: Size,
  height: Size,
  pixels: List<u8>,
}

// Returns a PNG file. `covered` has the cells that the picture shows of the window.
pub fn draw(
  map: Grid,
  window: Window,
  covered: Coverage,
  dots: [Dot],
  masts: [Cell],
  longest: Pixels,
) -> List<u8> {
  picture = Picture.of(map, window, covered, dots, masts, longest)
  png.encode(picture.pixels, picture.width, palette)
}

fn Picture.of(
  map: Grid,
  window: Window,
  covered: Coverage,
  dots: [Dot],
  masts: [Cell],
  longest: Pixels,
) -> Picture {
  require dots.all(dot => window.has(dot.cell)), masts.all(cell => window.has(cell))

  var picture = Picture.blank(window, longest)
  picture.draw_ground(map, covered)

  // Dots get smaller as they get more numerous, so that they don't hide the map.
  radius = min((picture.pixels.size / (200 * max(dots.size, 1))).isqrt(), 3)
  for dot in dots {
    picture.draw_dot(dot.cell, radius, if dot.is_served { :served } else { :unserved })
  }

  for cell in masts {
    picture.draw_triangle(cell, 13, :outline)
    picture.draw_triangle(cell, 9, :mast)
  }

  picture
}

fn Picture.blank(window: Window, longest: Pixels) -> Picture {
  cells = max(window.columns, window.rows)
  (zoom, shrink) = ((longest / cells).clamp(1, max_zoom), window.shrink(longest))
  (width, height) = (window.columns.ceil_div(shrink) * zoom, window.rows.ceil_div(shrink) * zoom)
  Picture { window, zoom, shrink, width, height, pixels: List.filled(width * height, 0) }
}

fn Picture.draw_ground(edit self, map: Grid, covered: Coverage) {
  (columns, rows) = (covered.lattice.columns[..], covered.lattice.rows[..])
  (width, zoom, reach) = (@width, @zoom, @shrink)
  @pixels.parallel_chunks(width * zoom, (start, edit lines) => {
    y = start / lines.size
    for x, shade in covered.shades.chunk(y, columns.size) {
      level = light_level(map, Cell { column: columns[x], row: rows[y] }, reach)
      lines.chunk(x, zoom).fill(ground_pixel(shade, level))
    }

    for line in 1..zoom { lines.copy_items(0, line * width, width) }
  })
}

// The light comes from the northwest, and slopes are exaggerated so that gentle hills show.
inline fn light_level(map: Grid, cell: Cell, reach: Size) -> Int {
  northwest = Cell { column: max(cell.column - reach, 0), row: max(cell.row - reach, 0) }
  southeast = Cell {
    column: min(cell.column + reach, map.columns - 1),
    row: min(cell.row + reach, map.rows - 1),
  }

  rise = F32(map.elevation(southeast) - map.elevation(northwest))
  run = F32(reach * map.cell_size) / 20_000.0  // Half of `reach`, in centimetres.
  sine = rise / (rise * rise + run * run).sqrt()
  (20.0 + sine * if sine > 0.0 { 12.0 } else { 20.0 }).to_int_clamped(0, light_levels - 1)
}

fn Picture.draw_dot(edit self, cell: Cell, radius: Size, ink: Ink) {
  for down in -radius..=radius {
    @draw_line(cell, down, (radius * radius + radius - down * down).isqrt(), ink)
  }
}

// The cell is at the triangle's center, which is `size` pixels below its tip.
fn Picture.draw_triangle(edit self, cell: Cell, size: Size, ink: Ink) {
  for down in -size..=size / 2 { @draw_line(cell, down, (down + size) * 4 / 7, ink) }
}

// Draws a level line that's centered `down` pixels below a cell, as far as it's in the picture.
fn Picture.draw_line(edit self, cell: Cell, down: Int, half_width: Size, ink: Ink) {
  x = (cell.column - @window.left) / @shrink * @zoom + @zoom / 2
  y = (cell.row - @window.top) / @shrink * @zoom + @zoom / 2 + down
  if not (0 <= y < @height) { return }
  start = y * @width
  @pixels[start + max(x - half_width, 0)..start + min(x + half_width + 1, @width)].fill(ink.pixel())
}
