// A band that works on sixteen rays at once. It suits a view whose rings and heights are few and
// small enough for a slope's rise to fit in 32 bits, as most are, and it's exact like any other.
part proofs/narrow_band

import cpu/simd
import ./band { Band, House, group_rays, max_rays }
import ./coverage { ShadeCode }
import ./frame { Frame }
import ./heights { Heights, line_cells }
import ./horizon { Beside, Sightline }
import ./legs { Stretch }
import ./outlook { Outlook, cell_under, fall }
import ./peaks { tile_side }
import ./rays { Octant }
import ./samples { Distance }
import ./sight { Offset, Ring, Slope }
import ./view { View }
import ./wedge { Fan }

// These rings' rays are all multiples of 64, so a centimetre needs that many times fewer parts.
const part_bits = 12
const parts = 1 << part_bits
const coarse_bits = sight.part_bits - part_bits

const max_offset = 170_000
type Near = i32 where -max_offset <= it <= max_offset
type NearRing = Int where 1 <= it <= parts

// A ray, and how far apart neighboring ones are, in parts of a cell for each ring.
type NearRay = i32 where 0 <= it <= parts
type Gap = i32 where 1 <= it <= parts

const lanes = 16
type Row = [Near; lanes]

// A strip has a cell for each ray and for their drift along the stretch, and some to spare.
const strip_cells = max_rays + 4 * lanes

// There's a strip for each of a tile's rows or columns, and for one more on each side.
const strips = tile_side + 2

// Ring `near` is in the strip at `start`, and later rings are each `step` further on.
pub type NarrowBand {
  ground: [Near; strips * strip_cells],
  drops: List<u16>,
  first: Size = 0,
  count: Size = 0,
  near: Ring = 1,
  start: Size = 0,
  step: Int = 0,
}

// Returns none unless it suits this many rings of the view.
pub fn NarrowBand.of(view: View, depth: Size) -> NarrowBand? {
  claim if result is some(narrow) {
    narrow.is_for(view) and depth <= parts and view.relief <= max_offset
  }

  drops = view.drops.first_items(depth + 2 + lanes)
  if depth > parts or view.relief > max_offset or drops[drops.size - 1] > u16.max_value() {
    return none
  }

  NarrowBand { ground: [0; strips * strip_cells], drops: drops.map(drop => u16(drop)) }
}

inline fn NarrowBand.strip(self, ring: Ring) -> [Near] {
  start = @start + (ring - @near) * @step
  @ground[start..start + strip_cells]
}

// A horizon has a slope's rise in the low half of a word, and then its ring and its run.
inline fn horizon_of(rise: i32, run: u16, ring: u16) -> u64 {
  claim rise_of(result) == rise and run_of(result) == run and ring_of(result) == ring

  u64(u32.wrap(rise)) | (u64(ring) << 32) | (u64(run) << 48)
}

inline fn rise_of(horizon: u64) -> Int { i32.wrap(horizon) }
inline fn ring_of(horizon: u64) -> Int { u16.wrap(horizon >> 32) }
inline fn run_of(horizon: u64) -> Int { i32.wrap(horizon >> 48) }

// The compiler has a quicker way to multiply halves of words, so a number that's the same in every
// lane is made one too.
inline fn in_each_lane(horizon: u64) -> [u64; 8] {
  claim every lane in result { lane == horizon }

  var row = [u64(0); 8]
  for k in 0..8 { row[k] = horizon }
  row
}

pub NarrowBand is Band {
  Horizon = u64

  spec fn line(packed: u64) -> Sightline { line_of(packed) }
  spec fn grain() -> Int { 1 << coarse_bits }
  spec fn lowest() -> Int { -max_offset }

  spec fn is_for(self, view: View) -> Bool {
    @drops.size <= view.drops.size and every i, drop in @drops { drop == view.drops[i] }
  }

  spec fn height(self, ring: Int, across: Int) -> Int {
    @ground.get(@start + (ring - @near) * @step + across - @first) else 0
  }

  // No ground in the view is below the lowest Near, so that serves for the open sky.
  inline fn open_sky() -> u64 { horizon_of(-max_offset * parts, 1, 1) }

  inline fn pack(slope: Slope) -> u64 {
    horizon_of(i32(slope.rise >> coarse_bits), u16(slope.run), u16(slope.ring))
  }

  inline fn unpack(packed: u64) -> Slope {
    Slope { rise: rise_of(packed) << coarse_bits, run: run_of(packed), ring: ring_of(packed) }
  }

  inline fn hides(horizons: [u64], _count: Size, top: Offset, ring: Ring) -> Bool {
    if top > max_offset { return false }
    line = in_each_lane(horizon_of(i32(max(top, -max_offset) * parts), u16(ring), 0))
    var least = [Int.max_value(); 8]
    group = horizons[..group_rays]
    for at in 0..group_rays by 8 {
      invariant every i in 0..at {
        least[i % 8] <= rise_of(group[i]) * ring - max(top, -max_offset) * parts * run_of(group[i])
      }

      row = group[at..at + 8]
      for k in 0..8 {
        least[k] =
          min(least[k], rise_of(row[k]) * run_of(line[k]) - rise_of(line[k]) * run_of(row[k]))
      }
    }

    var all_above = true
    for k in 0..8 { all_above &= least[k] > 0 }
    prove every i in 0..group_rays {
      if all_above and line_of(horizons[i]).run >= 1 { line_of(horizons[i]).hides(top, ring) }
    } by {
      prove least[i % 8] > 0
      hidden_in_coarse_parts(horizons[i], max(top, -max_offset), top, ring)
    }

    all_above
  }

  // This reads the map's rows itself, sixteen cells at a time, where `Frame.ground` would take one.
  inline fn load(edit self, frame: Frame, stretch: Stretch, fan: Fan) {
    (@near, @first) = (stretch.near, fan.first_cell(stretch.near))
    @count = fan.last_cell(stretch.far) + 1 - @first
    if frame.octant.out_east == 0 {
      @load_rows(frame.view, frame.octant, stretch)
    } else {
      @load_columns(frame.view, frame.octant, stretch)
    }
  }

  inline fn prefetch(self, frame: Frame, ring: Ring) {
    (view, octant) = (frame.view, frame.octant)
    (axis, count) = (view.cell(octant, ring, 0), @count + tile_side)
    if octant.out_east == 0 {
      row = view.map.ground.get(axis.row + tile_side * octant.out_south) else return
      start = axis.column
        + @first * octant.across_east
        - if octant.across_east < 0 { count } else { 0 }
      for at in 0..count + line_cells by line_cells { row.low.prefetch(start + at) }
    } else {
      // A cache line lasts for two stretches, so each takes every other row, and each ring a share.
      tile = axis.column / tile_side
      column = tile * tile_side
        + if octant.out_east > 0 { 3 * tile_side - 1 } else { -2 * tile_side }
      start = axis.row
        + @first * octant.across_south
        - if octant.across_south < 0 { count } else { 0 }
      first = (start & ~1) + tile % 2 + 2 * (axis.column % tile_side)
      for y in first..start + count by 2 * tile_side {
        if view.map.ground.get(y) is some(row) { row.low.prefetch(column) }
      }
    }
  }

  inline fn cross(self, edit horizons: [u64], fan: Fan, ring: Ring) {
    (near, far) = (@strip(ring), @strip(ring + 1))
    spacing = Gap(i32((1 << fan.spacing_bits) >> coarse_bits))
    _last = NearRay(i32(fan.ray(fan.count - 1) >> coarse_bits))  // So none is past the diagonal.
    for at in 0..fan.count by lanes {
      invariant at <= horizons.size
        and every i in at..horizons.size { horizons[i] == (old horizons)[i] }
      invariant every i in 0..min(at, fan.count) {
        if fan.is_on(1 << coarse_bits) {
          line_of(horizons[i])
            == line_of((old horizons)[i]).past(band.crossing(self, fan.direction(i), ring))
        }
      }

      ray = NearRay(i32(fan.ray(at) >> coarse_bits))
      cell = ((Int(ray) * ring) >> part_bits) - @first
      (here, next) = (near[cell..][..lanes + 2], far[cell..][..lanes + 1])
      found = steepest(here, next, ray, spacing, ring)
      prove every i in at..min(at + lanes, fan.count) {
        if fan.is_on(1 << coarse_bits) {
          band.crossing(self, fan.direction(i), ring) == in_ring(found[i - at], ring)
        }
      } by {
        a_lane_has_its_ray(fan, at, i - at)
        a_lane_has_its_ground(self, here, next, ray, spacing, i - at, ring)
      }

      raise(edit horizons[at..at + lanes], found, ring)
    }
  }

  inline fn shade(
    self,
    horizons: [u64],
    fan: Fan,
    ring: Ring,
    cells: [Distance],
    count: Size,
    house: House,
    edit shades: List<ShadeCode>,
  ) {
    simd.enable_gathers()
    strip = @strip(ring)

    (first, last) = (Distance(i32(@first)), cells[count - 1])
    scale = in_each_lane(horizon_of(pace_of(ring), u16(NearRing(ring)), 0))
    finer = Finer(rays.spacing_bits(ring) - fan.spacing_bits)
    skipped = Distance(i32(fan.first >> fan.spacing_bits))

    size = shades.size
    for at in 0..count by 8 {
      invariant shades.size == size + at and at <= cells.size
      invariant every i in 0..at {
        is_shaded(self, horizons, fan, ring, min(cells[i], last), house, shades[size + i])
      }

      var across = [Distance(0); 8], ground = [Near(0); 8]
      row = cells[at..at + 8]
      for k in 0..8 { across[k] = min(row[k], last) }
      for k in 0..8 { ground[k] = strip[Int(across[k] - first)] }
      found = horizons_of(horizons, across, scale, finer, skipped)
      codes = grade(found, ground, scale, house)
      prove every k in 0..8 {
        is_shaded(self, horizons, fan, ring, min(cells[at + k], last), house, codes[k])
      } by {
        prove across[k] == min(cells[at + k], last) and ground[k] == @height(ring, across[k])
        if band.has_ray_of(fan, ring, across[k]) {
          the_pace_finds_the_owner(ring, across[k])
          positions_agree(fan, rays.spacing_bits(ring), paced(across[k], pace_of(ring)))
        }
      }

      shades.extend(codes)
    }

    shades.truncate(size + count)
  }
}

// Does what `sight.steepest` does, for sixteen rays, but leaves their rings at 0. The cells start
// with the first ray's.
inline fn steepest(
  near: [Near],
  far: [Near],
  first: NearRay,
  spacing: Gap,
  ring: NearRing,
) -> [u64; lanes] {
  require near.size == lanes + 2, far.size == lanes + 1, spacing * ring <= parts
  claim every k, slope in result {
    ring_of(slope) == 0
      and in_ring(slope, ring) == in_lane(near, far, first, min(first + k * spacing, parts), ring)
  }

  (near0, near1, near2) = (row_at(near, 0), row_at(near, 1), row_at(near, 2))
  (far0, far1) = (row_at(far, 0), row_at(far, 1))
  var found = [u64(0); lanes]
  for k in 0..lanes {
    invariant every done in 0..k {
      ring_of(found[done]) == 0
        and in_ring(found[done], ring)
          == in_lane(near, far, first, min(first + done * spacing, parts), ring)
    }

    // Only spare lanes can be past the diagonal.
    ray = min(first + i32(k) * spacing, parts)

    // This is already below 16. The mask has the compiler look the cells up with shuffles.
    i = Int((((ray * i32(ring)) >> part_bits) - ((first * i32(ring)) >> part_bits)) & 15)
    proof a_lane_is_among_the_cells(first, spacing, k, ray, ring)
    prove i == ray * ring / parts - first * ring / parts
    found[k] = steepest_in_lane([near0[i], near1[i], near2[i]], [far0[i], far1[i]], ray, ring)
  }

  found
}

// It weighs every line, with no branch. One that the ray doesn't cross gets a slope of 0 / 0, which
// is steeper than nothing.
inline fn steepest_in_lane(near: [Near; 3], far: [Near; 2], ray: NearRay, ring: NearRing) -> u64 {
  claim ring_of(result) == 0
  claim in_ring(result, ring) == beside_at(near, far, 0).steepest(ray << coarse_bits, ring)

  out = i32(ring)
  (cell, start) = ((ray * out) >> part_bits, (ray * out) & (parts - 1))
  end = start + ray

  here = slope_if(true, near[0] * (parts - start) + near[1] * start, out)
  facing = slope_if(end > 0, near[1] * end + far[0] * (parts - start), out + cell + 1)
  leading = near[0] * (parts - end) + far[1] * start
  side = near[1] * (end - parts) + far[1] * (parts - start)
  either = slope_if(
    (start > 0) & (end != parts),
    if end > parts { side } else { leading },
    if end > parts { cell + 1 } else { out - cell },
  )
  corner =
    slope_if(end > parts, near[2] * (end - parts) + far[1] * (2 * parts - start), out + cell + 2)

  spec lines = beside_at(near, far, 0).lines(ray << coarse_bits, ring)
  prove cell == cell_under(ray << coarse_bits, ring)
    and start << coarse_bits == (ray << coarse_bits) * ring % sight.parts
  prove in_ring(here, ring) == lines.here
  prove if end > 0 { in_ring(facing, ring) == lines.facing }
  prove if start > 0 and end < parts { in_ring(either, ring) == lines.leading }
  prove if end > parts {
    in_ring(either, ring) == lines.side and in_ring(corner, ring) == lines.corner
  }

  (first, second) = (past(here, facing), past(either, corner))
  prove in_ring(first, ring) == if end > 0 { lines.here.past(lines.facing) } else { lines.here }
  prove if end > parts {
    in_ring(second, ring) == lines.side.past(lines.corner)
  } else {
    second == either
  }

  prove line_of(first).is_below(line_of(second))
    == in_ring(first, ring).is_below(in_ring(second, ring))
  prove (start > 0 and end != parts) or not line_of(first).is_below(line_of(second))
  past(first, second)
}

inline fn slope_if(is_crossed: Bool, rise: i32, run: i32) -> u64 {
  claim ring_of(result) == 0 and rise_of(result) == if is_crossed { rise } else { 0 }
  claim if not is_crossed {
    run_of(result) == 0
  } else if 0 <= run <= u16.max_value() {
    run_of(result) == run
  }

  (kept_rise, kept_run) = (if is_crossed { rise } else { 0 }, if is_crossed { run } else { 0 })
  u64(u32.wrap(kept_rise)) | (u64(u32.wrap(kept_run) <<% 16) << 32)
}

inline fn row_at(cells: [Near], at: Size) -> Row {
  require at + lanes <= cells.size
  claim every k, cell in result { cell == cells[at + k] }

  var row = [Near(0); lanes]
  for k in 0..lanes { row[k] = cells[at + k] }
  row
}

inline fn past(horizon: u64, ground: u64) -> u64 {
  claim result == if line_of(horizon).is_below(line_of(ground)) { ground } else { horizon }

  is_steeper = rise_of(ground) * run_of(horizon) > rise_of(horizon) * run_of(ground)
  if is_steeper { ground } else { horizon }
}

// Raises sixteen horizons to the ground that was found for a ring.
inline fn raise(edit row: [u64], found: [u64; lanes], ring: NearRing) {
  require row.size == lanes
  proved require every slope in found { ring_of(slope) == 0 }
  claim every k in 0..lanes {
    line_of(row[k]) == line_of((old row)[k]).past(in_ring(found[k], ring))
  }

  for k in 0..lanes {
    invariant every i in k..lanes { row[i] == (old row)[i] }

    proof adding_the_ring(found[k], u64(ring))
    row[k] = past(row[k], found[k] | (u64(ring) << 32))
  }
}

// Looks up the horizons of eight cells. Each lane of `scale` has the ring's pace as its rise, and
// the fan has skipped some rays before its first.
inline fn horizons_of(
  horizons: [u64],
  across: [Distance; 8],
  scale: [u64; 8],
  finer: Finer,
  skipped: Distance,
) -> [u64; 8] {
  claim every k in 0..8 {
    horizons.get((paced(across[k], rise_of(scale[k])) << finer) - skipped) == result[k]
  }

  var positions = [i32(0); 8], found = [u64(0); 8]
  for k in 0..8 {
    positions[k] = i32(nearest_ray(across[k], rise_of(scale[k])))
  }

  for k in 0..8 { positions[k] = (positions[k] << finer) - skipped }
  for k in 0..8 { found[k] = horizons[Int(positions[k])] }
  found
}

// Shades eight cells behind their horizons. Each lane of `scale` has the ring as its run.
inline fn grade(
  found: [u64; 8],
  ground: [Near; 8],
  scale: [u64; 8],
  house: House,
) -> [ShadeCode; 8] {
  claim every k in 0..8 {
    result[k] == Int(line_of(found[k]).shade(ground[k], run_of(scale[k]), house))
      or run_of(found[k]) < 1
  }

  (height, reach) = (i32(house.height), i32(house.height + house.max_pole))
  var codes = [Grade(1); 8], bytes = [ShadeCode(0); 8]
  for k in 0..8 {
    needed = (rise_of(found[k]) * run_of(scale[k]) + (parts - 1)) >> part_bits
    is_in_sight = Int(ground[k] + height) * run_of(found[k]) >= needed
    is_served = Int(ground[k] + reach) * run_of(found[k]) >= needed
    codes[k] = 1 + Int(is_served) + Int(is_in_sight)
  }

  for k in 0..8 { bytes[k] = u8(codes[k]) }
  bytes
}

// How many of a ring's rays there are to a cell, as a fraction. It's rounded up by so little that,
// in any NearRing, it gives each cell the same ray as `rays.owner` does.
const pace_bits = 28
type Pace = i32 where 1 << pace_bits <= it <= 1 << (pace_bits + 1)

inline fn pace_of(ring: NearRing) -> Pace {
  i32((1 << (sight.part_bits - rays.spacing_bits(ring) + pace_bits)).ceil_div(ring))
}

// Counts the ring's own rays.
inline fn nearest_ray(across: Distance, pace: Int) -> Int {
  claim result == paced(across, pace)

  (Int(across) * pace + (1 << (pace_bits - 1))) >> pace_bits
}

// A ShadeCode for a cell that's in range, in a lane as wide as a horizon's.
type Grade = Int where 1 <= it <= 3

// How many times a fan's rays have doubled since it had just those of a ring.
type Finer = Int where 0 <= it <= part_bits

// With a row's low bits added and a drop taken away, this is sure to be Near.
type Lift = i32 where 65_535 - max_offset <= it <= max_offset - 65_535

// Reads sixteen cells of a row from `column` on, less `level` and each one's drop. Those past an
// edge of the map have the height of the last.
inline fn read_row(row: Heights, column: Int, level: Int, drops: [u16; lanes]) -> Row {
  claim every k, cell in result { cell == row.height(column + k) - level - drops[k] }

  var cells = [Near(0); lanes]
  if 0 <= column <= row.low.size - lanes
      and row.high.is_empty()
      and Lift.of(Int(row.lowest) - level) is some(lift) {
    for k in 0..lanes { cells[k] = lift + i32(row.low[column + k]) - i32(drops[k]) }
  } else {
    cells = read_any_row(row, column, level, drops)
  }

  cells
}

simd fn read_any_row(row: Heights, column: Int, level: Int, drops: [u16; lanes]) -> Row {
  claim every k, cell in result { cell == row.height(column + k) - level - drops[k] }

  var cells = [i32(0); lanes], checked = [Near(0); lanes]
  if 0 <= column <= row.high.size - lanes {
    (low, high) = (row.low[column..column + lanes], row.high[column..column + lanes])
    for k in 0..lanes { cells[k] = row.lowest + (i32(high[k]) << 16) + i32(low[k]) }
  } else {
    for k in 0..lanes { cells[k] = row.at((column + k).clamp(0, row.low.size - 1)) }
  }

  for k in 0..lanes { checked[k] = cells[k] - i32(level) - i32(drops[k]) }
  checked
}

// Each ring is along one of the map's rows.
inline fn NarrowBand.load_rows(edit self, view: View, octant: Octant, stretch: Stretch) {
  proved require octant.out_east == 0, @near == stretch.near
  claim if @is_for(view) { has_ground(self, view.outlook(octant), stretch) }

  (@start, @step) = (0, strip_cells)
  spec land = view.outlook(octant)
  for ring in stretch.near..stretch.far + 2 {
    start = view.axis(octant, ring)
    (row, level) = (view.map.ground[start.row], view.antenna + view.drops[ring])
    column = start.column + @first * octant.across_east
    edit strip = @ground.chunk(ring - stretch.near, strip_cells)
    read_strip(row, column, octant.across_east > 0, level, @drops[@first..], @count, edit strip)
    prove every across in @first..@first + @count {
      if @is_for(view) { @height(ring, across) == land.ground(ring, across) }
    }
  }
}

// Reads at least `count` cells, going east or west from `column`.
inline fn read_strip(
  row: Heights,
  column: Int,
  is_east: Bool,
  level: Int,
  drops: [u16],
  count: Size,
  edit strip: [Near],
) {
  claim count <= strip.size and count <= drops.size
  claim every i in 0..count {
    strip[i] == row.height(if is_east { column + i } else { column - i }) - level - drops[i]
  }

  for at in 0..count by lanes {
    some_drops = drops[at..at + lanes]
    var lowered = [u16(0); lanes]
    edit out = strip[at..at + lanes]
    if is_east {
      for k in 0..lanes { lowered[k] = some_drops[k] }
      cells = read_row(row, column + at, level, lowered)
      for k in 0..lanes { out[k] = cells[k] }
    } else {
      for k in 0..lanes { lowered[k] = some_drops[lanes - 1 - k] }
      cells = read_row(row, column - at - (lanes - 1), level, lowered)
      for k in 0..lanes { out[k] = cells[lanes - 1 - k] }
    }
  }
}

// Each ring is along a column, so the map is read in squares, which are turned on their sides.
inline fn NarrowBand.load_columns(edit self, view: View, octant: Octant, stretch: Stretch) {
  proved require octant.out_east != 0, @near == stretch.near
  claim if @is_for(view) and view.is_tiled(octant, stretch) {
    has_ground(self, view.outlook(octant), stretch)
  }

  axis = view.cell(octant, stretch.near, 0)
  left = axis.column - axis.column % tile_side
  (@start, @step) = ((axis.column - left + 1) * strip_cells, octant.out_east * strip_cells)
  var drops = [u16(0); lanes]
  for k in 0..lanes {
    invariant every done in 0..k {
      @drops.get((left + done - view.origin.column).abs()) == drops[done]
    }

    drops[k] = @drops[(left + k - view.origin.column).abs()]
  }

  south = octant.across_south
  for at in 0..@count by lanes {
    invariant at <= strip_cells and every k in 0..lanes {
      every i in 0..at {
        cell_of(@ground, k, i) == beside_axis(view, left + k, south, @first + i) - drops[k]
      }
    }

    put_square(edit @ground, at, transposed(read_square(view, left, south, @first + at, drops)))
  }

  prove every ring in stretch.near..stretch.far + 1 {
    every across in @first..@first + @count {
      if @is_for(view) and view.is_tiled(octant, stretch) {
        @height(ring, across) == view.outlook(octant).ground(ring, across)
      }
    }
  } by {
    ground_along_a_column(view, octant, stretch, ring, across)
    k = view.outlook(octant).column(ring, 0) - left
    prove drops[k] == fall(ring * view.map.cell_size, view.earth)
    prove @height(ring, across) == cell_of(@ground, k, across - @first)
  }

  // The ring after the stretch is usually in the next tile.
  edit beyond = @ground[@start + (stretch.far + 1 - @near) * @step..][..@count]
  read_column(view, octant, stretch.far + 1, @first, edit beyond)
}

inline fn read_column(view: View, octant: Octant, ring: Ring, first: Size, edit strip: [Near]) {
  proved require octant.out_east != 0
  claim every i, cell in strip { cell == view.outlook(octant).ground(ring, first + i) }

  (axis, south) = (view.axis(octant, ring), octant.across_south)
  (room, level) = (view.room(0, south), view.antenna + view.drops[ring])
  for i, edit cell in strip {
    invariant every done in 0..i {
      strip[done] == view.outlook(octant).ground(ring, first + done)
    }

    height = view.map.ground[axis.row + min(first + i, room) * south].at(axis.column)
    cell = i32(Int(height) - level - view.drops[first + i])
    prove cell == view.outlook(octant).ground(ring, first + i) by { cases octant }
  }
}

// Reads sixteen rows, going north or south from the one that's `first` from the mast's.
inline fn read_square(
  view: View,
  left: Int,
  south: Int,
  first: Size,
  drops: [u16; lanes],
) -> [Row; lanes] {
  proved require south == 1 or south == -1
  claim every i in 0..lanes {
    every k in 0..lanes {
      result[i][k] == beside_axis(view, left + k, south, first + i) - drops[k]
    }
  }

  room = view.room(0, south)
  var square = [[Near(0); lanes]; lanes]
  for i in 0..lanes {
    invariant every done in 0..i {
      every k in 0..lanes {
        square[done][k] == beside_axis(view, left + k, south, first + done) - drops[k]
      }
    }

    across = first + i
    row = view.map.ground[view.origin.row + min(across, room) * south]
    square[i] = read_row(row, left, view.antenna + view.drops[across], drops)
  }

  square
}

// Fills part of each of the tile's own strips.
inline fn put_square(edit ground: [Near; strips * strip_cells], at: Size, square: [Row; lanes]) {
  require at + lanes <= strip_cells
  claim every k in 0..lanes {
    every i in 0..at + lanes {
      cell_of(ground, k, i) == if i < at { cell_of(old ground, k, i) } else { square[k][i - at] }
    }
  }

  for strip in 0..lanes {
    invariant every k in 0..lanes {
      every i in 0..at { cell_of(ground, k, i) == cell_of(old ground, k, i) }
    }

    edit out = ground[(strip + 1) * strip_cells + at..][..lanes]
    for k in 0..lanes { out[k] = square[strip][k] }
  }
}

inline fn transposed(square: [Row; lanes]) -> [Row; lanes] {
  claim every i in 0..lanes {
    every k in 0..lanes { result[i][k] == square[k][i] }
  }

  interleaved(interleaved(interleaved(interleaved(square))))
}

// Riffles each of the top rows with one of the bottom ones. Four of these swap rows for columns.
inline fn interleaved(square: [Row; lanes]) -> [Row; lanes] {
  claim every i in 0..lanes {
    every k in 0..lanes { result[i][k] == square[i / 2 + k % 2 * 8][i % 2 * 8 + k / 2] }
  }

  var mixed = [[Near(0); lanes]; lanes]
  for i in 0..lanes {
    (top, bottom, half) = (square[i / 2], square[i / 2 + 8], i % 2 * 8)
    for k in 0..lanes {
      mixed[i][k] = if k % 2 == 0 { top[half + k / 2] } else { bottom[half + k / 2] }
    }
  }

  mixed
}

test "the pace gives every cell of every ring its own ray" {
  for ring in 1..=parts {
    (pace, spacing_bits) = (pace_of(ring), rays.spacing_bits(ring))
    var wrong = 0
    for across in 0..=ring {
      wrong += Int(nearest_ray(i32(across), pace) << spacing_bits != rays.owner(ring, across))
    }

    expect wrong == 0
  }
}
