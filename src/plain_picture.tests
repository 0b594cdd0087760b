// The plain version of picture.stet, which works out one pixel at a time. Pixels are positions in
// the palette: 32 levels of light for each of the four shades, and then the inks.
import ./coverage { Coverage, Window }
import ./grid { Cell, Grid }
import ./picture { Dot }

type Canvas {
  window: Window,
  zoom: Size,
  shrink: Size,
  width: Size,
  height: Size,
  pixels: List<u8>,
}

pub fn pixels(
  map: Grid,
  window: Window,
  covered: Coverage,
  dots: [Dot],
  masts: [Cell],
  longest: Int,
) -> List<u8> {
  cells = max(window.columns, window.rows)
  (zoom, shrink) = ((longest / cells).clamp(1, 16), cells.ceil_div(longest))
  (width, height) = (window.columns.ceil_div(shrink) * zoom, window.rows.ceil_div(shrink) * zoom)
  var canvas = Canvas { window, zoom, shrink, width, height, pixels: [] }
  for y in 0..height {
    for x in 0..width {
      column = window.left + min(x / zoom * shrink + shrink / 2, window.columns - 1)
      row = window.top + min(y / zoom * shrink + shrink / 2, window.rows - 1)
      shade = covered.shades[y / zoom * (width / zoom) + x / zoom]
      canvas.pixels.push(u8(Int(shade) * 32 + light_level(map, Cell { column, row }, shrink)))
    }
  }

  radius = min((width * height / (200 * max(dots.size, 1))).isqrt(), 3)
  for dot in dots {
    ink: u8 = match dot.service {
      :served => 128
      :unserved => 129
      :grazing => 132
    }

    for down in -radius..=radius {
      half = (radius * radius + radius - down * down).isqrt()
      canvas.draw_line(dot.cell(), down, half, ink)
    }
  }

  for cell in masts {
    for down in -13..=6 { canvas.draw_line(cell, down, (down + 13) * 4 / 7, 131) }
    for down in -9..=4 { canvas.draw_line(cell, down, (down + 9) * 4 / 7, 130) }
  }

  canvas.pixels
}

fn light_level(map: Grid, cell: Cell, reach: Size) -> Int {
  northwest = Cell { column: max(cell.column - reach, 0), row: max(cell.row - reach, 0) }
  southeast = Cell {
    column: min(cell.column + reach, map.columns - 1),
    row: min(cell.row + reach, map.rows - 1),
  }

  rise = F32(map.elevation(southeast) - map.elevation(northwest))
  run = F32(reach * map.cell_size) / 20_000.0  // Half of `reach`, in centimetres.
  sine = rise / (rise * rise + run * run).sqrt()
  (20.0 + sine * if sine > 0.0 { 12.0 } else { 20.0 }).to_int_clamped(0, 31)
}

// Draws a level line that's centered `down` pixels below a cell, as far as it's in the picture.
fn Canvas.draw_line(edit self, cell: Cell, down: Int, half_width: Size, pixel: u8) {
  x = (cell.column - @window.left) / @shrink * @zoom + @zoom / 2
  y = (cell.row - @window.top) / @shrink * @zoom + @zoom / 2 + down
  if not (0 <= y < @height) { return }
  start = y * @width
  @pixels[start + max(x - half_width, 0)..start + min(x + half_width + 1, @width)].fill(pixel)
}
