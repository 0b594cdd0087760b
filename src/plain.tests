// The plain version, which follows README.md's rules for one cell at a time. It has no octants,
// wedges or horizons, and calls none of the program's code but to look up a height.
import ./band { House }
import ./coverage { Coverage, Lattice, Shade, ShadeCode }
import ./grid { Cell, Grid }
import ./sites { Mast, Roof }
import ./survey { Rules }
import ./zone { Radio }

// Returns none if the roof doesn't count for this mast.
pub fn pole_for_roof(map: Grid, mast: Mast, roof: Roof, is_round: Bool) -> Int? {
  (east, north) = (i128(roof.at.x - mast.at.x), i128(roof.at.y - mast.at.y))
  if east * east + north * north > i128(mast.range) * mast.range { return none }
  spot = try roof.spot
  pole(map, mast, spot.cell(), Int(spot.top) - map.elevation(spot.cell()), is_round)
}

pub fn pole(map: Grid, mast: Mast, cell: Cell, height: Int, is_round: Bool) -> Int {
  poles_by_step(map, mast, cell, height, is_round).max() else 0
}

pub fn bare_pole(map: Grid, mast: Mast, cell: Cell, height: Int, is_round: Bool) -> Int {
  pole(map, Mast { ..mast, radio: none }, cell, height, is_round)
}

// The metres from the roof to the last step that would stop a shorter pole.
pub fn obstacle(map: Grid, mast: Mast, cell: Cell, height: Int, is_round: Bool) -> Int? {
  poles = poles_by_step(map, mast, cell, height, is_round)
  tallest = try poles.max()
  if tallest == 0 { return none }
  step = try poles.find_last_where(needed => needed > tallest - 1)
  (distance(map, mast, cell) * (poles.size - step)).ceil_div(100 * poles.size)
}

// The pole that the ground at each step calls for, there or before the next, from step 0 on.
fn poles_by_step(map: Grid, mast: Mast, cell: Cell, height: Int, is_round: Bool) -> List<Int> {
  (east, south) = (cell.column - mast.cell.column, cell.row - mast.cell.row)
  (far, aside) = (max(east.abs(), south.abs()), min(east.abs(), south.abs()))
  if far == 0 { return [] }

  var rooms = List.filled(far + 1, 0)
  if mast.radio is some(radio) {
    centimetres = distance(map, mast, cell)
    for step in 0..=far { rooms[step] = room(radio, centimetres, step, far) }
  }

  // The cell's ray goes `slant` cells aside for every `count` that it goes out.
  var count = 1
  while count < far { count *= 2 }
  slant = (2 * aside * count + far) / (2 * far)

  top = ground(map, mast, east, south, is_round) + height
  var needed = List.filled(far, 0)
  for step in 1..far {
    // The ray meets the ground between two cells, each of which counts for as much as the other is
    // aside from it. They're both at this step, or they touch and the second is at the next.
    under = slant * step / count
    for (next, from, to) in pairs {
      ends = [(step, under + from), (step + next, under + to)]
      gaps = [ends[0].1 * count - slant * ends[0].0, ends[1].1 * count - slant * ends[1].0]
      if next == 1 and gaps[0] * gaps[1] >= 0 { continue }

      var rise = 0, run = 0
      for i, (out, beside) in ends {
        (x, y) = if east.abs() >= south.abs() { (out, beside) } else { (beside, out) }
        weight = gaps[1 - i].abs()
        raised = ground(map, mast, x * east.sign(), y * south.sign(), is_round) + rooms[out]
        rise += weight * raised
        run += weight * out
      }

      needed[step] = max(needed[step], (rise * far).ceil_div(run) - top)
    }
  }

  needed
}

// In centimetres, between the centers of the cells.
fn distance(map: Grid, mast: Mast, cell: Cell) -> Int {
  east = i128(cell.column - mast.cell.column) * map.cell_size
  south = i128(cell.row - mast.cell.row) * map.cell_size
  least(found => i128(found * 10_000) * (found * 10_000) >= east * east + south * south)
}

// In centimetres, so the rule is (room × n)² ≥ PERCENT² × L × D × s × (n − s).
fn room(radio: Radio, centimetres: Int, s: Int, n: Int) -> Int {
  wanted = i128(radio.clearance * radio.clearance) * 299_792_458 * centimetres * s * (n - s)
  least(found => i128(found * n) * (found * n) * radio.mhz * 1_000_000 * 100 >= wanted)
}

// The least whole number that's enough, by doubling and then halving.
fn least(is_enough: fn(Int) -> Bool) -> Int {
  var low = -1, high = 1
  while not is_enough(high) { high *= 2 }
  while high - low > 1 {
    middle = (low + high) / 2
    if is_enough(middle) { high = middle } else { low = middle }
  }

  high
}

// The two cells beside a ray, and then every cell near it with each that it touches a step further
// out. An entry has that step, and how far each cell is aside from the one under the ray.
const pairs: List<(Int, Int, Int)> = {
  var all: List<(Int, Int, Int)> = [(0, 0, 1)]
  for from in -1..=2 {
    for to in from - 1..=from + 1 { all.push((1, from, to)) }
  }

  all
}

pub fn coverage_of(map: Grid, mast: Mast, lattice: Lattice, rules: Rules) -> Coverage {
  var shades = List<ShadeCode>()
  for row in lattice.rows {
    for column in lattice.columns {
      (east, south) = (column - mast.cell.column, row - mast.cell.row)
      squared = i128(east * east + south * south) * map.cell_size * map.cell_size
      cell = Cell { column, row }
      shades.push(
        if squared > i128(mast.range) * mast.range {
          Shade.out_of_range.code()
        } else {
          needed = bare_pole(map, mast, cell, rules.house.height, rules.earth is :round)
          shade_for(needed, rules.house)
        }
      )
    }
  }

  Coverage { lattice, shades }
}

pub fn shade_for(needed: Int, house: House) -> ShadeCode {
  shade: Shade = if needed == 0 {
    :in_sight
  } else if needed <= house.max_pole {
    :needs_pole
  } else {
    :blocked
  }

  shade.code()
}

// The ground's height above the antenna.
fn ground(map: Grid, mast: Mast, east: Int, south: Int, is_round: Bool) -> Int {
  column = (mast.cell.column + east).clamp(0, map.columns - 1)
  row = (mast.cell.row + south).clamp(0, map.rows - 1)
  antenna = map.elevation(mast.cell) + mast.height
  curve = if is_round { drop(east * map.cell_size) + drop(south * map.cell_size) } else { 0 }
  map.elevation(Cell { column, row }) - antenna - curve
}

// The distance squared over the earth's diameter, from microns to centimetres.
fn drop(microns: Int) -> Int { Int(i128(microns) * microns / 16_989_334_000_000 / 10_000) }
