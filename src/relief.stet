// How brightly the ground is lit, at the cells that a picture shows.
import cpu/simd512
import ./coverage { Lattice }
import ./grid { Grid }
import ./heights { Heights, line_cells }

pub const light_levels = 32
pub type Level = u8 where it < light_levels

// A row's lowest height plus any 16 bits is sure to be one of these.
type Ground = i32 where -(1 << 22) <= it <= 1 << 22

// A cell's light depends on the ground `reach` cells to its northwest and southeast. Those are
// usually the cells that other pixels show, so `recent` keeps the last few rows that were read.
pub type Relief { map: read Grid, lattice: read Lattice, reach: Size, recent: [HeightRow; 3] }

// A row's heights at every `reach` columns, from one before the lattice's first.
type HeightRow { row: Size? = none, ground: List<Ground> = [] }

pub fn Relief.new(map: Grid, lattice: Lattice, reach: Size) -> Relief {
  from map, lattice

  Relief { map, lattice, reach, recent: [HeightRow {}, HeightRow {}, HeightRow {}] }
}

// Finds the level of each cell in one of the lattice's rows.
pub fn Relief.light(edit self, y: Size, edit levels: [Level]) {
  (map, reach, row) = (@map, @reach, @lattice.rows[y])
  (north, south) = (max(row - reach, 0), min(row + reach, map.rows - 1))
  @load(y % 3, north)
  @load((y + 2) % 3, south)
  run = F32(reach * map.cell_size) / 20_000.0  // Half of `reach`, in centimetres.
  (northwest, southeast) = (@recent[y % 3].ground[..levels.size], @recent[(y + 2) % 3].ground[2..])
  light_row(northwest, southeast, run, edit levels)

  // The last column may be nearer than `reach` to the one before it.
  column = @lattice.columns[levels.size - 1]
  rise = map.ground[south].at(min(column + reach, map.columns - 1))
    - map.ground[north].at(max(column - reach, 0))
  levels[levels.size - 1] = level_of(rise, run)
}

fn Relief.load(edit self, slot: Size, row: Size) {
  edit kept = @recent[slot]
  if kept.row == row { return }
  kept.row = row
  kept.ground.grow_to(@lattice.columns.size + 2, 0)
  later = @map.ground[min(row + @reach * if @reach == 1 { 3 } else { 1 }, @map.rows - 1)].low[..]
  read_spaced(@map.ground[row], later, @lattice.columns[0] - @reach, @reach, edit kept.ground)
}

// Columns that are off the map have the height of the nearest that isn't. The same columns of
// a `later` row are fetched meanwhile.
simd fn read_spaced(
  row: Heights,
  later: [u16],
  first: Int,
  step: grid.Side,
  edit ground: [Ground],
) {
  (low, lowest) = (row.low[..], row.lowest)
  from = min(max(-first, 0).ceil_div(step), ground.size)
  to = (low.size - first).ceil_div(step).clamp(from, ground.size)
  ground[..from].fill(row.at(0))
  ground[to..].fill(row.at(low.size - 1))

  (start, count) = (first + from * step, to - from)
  edit inside = ground[from..to]
  if not row.high.is_empty() {
    for i in 0..count { inside[i] = row.at(start + i * step) }
  } else if step == 1 {
    for at in 0..count by line_cells { later.prefetch(start + at) }
    for i, height in low[start..start + count] { inside[i] = lowest + i32(height) }
  } else {
    var at = start, i: Size = 0
    while i + 8 <= count {
      later.prefetch(at)
      later.prefetch(at + 4 * step)
      edit eight = inside[i..i + 8]
      cells = low[at..at + 7 * step + 1]
      for k in 0..8 { eight[k] = lowest + i32(cells[k * step]) }
      (at, i) = (at + 8 * step, i + 8)
    }

    for rest in i..count { inside[rest] = lowest + i32(low[start + rest * step]) }
  }
}

simd fn light_row(northwest: [Ground], southeast: [Ground], run: F32, edit levels: [Level]) {
  require northwest.size == levels.size, southeast.size == levels.size

  simd512.enable()
  for x in 0..levels.size { levels[x] = level_of(southeast[x] - northwest[x], run) }
}

// The light comes from the northwest, and slopes are exaggerated so that gentle hills show.
inline fn level_of(centimetres: i32, run: F32) -> Level {
  rise = F32(centimetres)
  sine = rise / (rise * rise + run * run).sqrt()
  u8((20.0 + sine * if sine > 0.0 { 12.0 } else { 20.0 }).to_int_clamped(0, light_levels - 1))
}
