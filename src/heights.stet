// One row of the map's heights. Unless they differ by 655 m or more, they take two bytes each.
import ./lengths

// An Elevation, in half the space.
pub type Ground = i32 where -lengths.max_height <= it <= lengths.max_height

// How many of a row's heights are in a line of the processor's cache.
pub const line_cells = 32

// Each height is kept as how far it's above the lowest. `low` has the low 16 bits of that, and
// `high` has the rest, or is empty if they'd all be 0.
pub type Heights {
  pub readonly lowest: Ground,
  pub readonly highest: Ground,
  pub readonly low: List<u16>,
  pub readonly high: List<u8>,
}

// A column that's off the map has the height of the nearest that isn't.
pub spec fn Heights.height(self, column: Int) -> Int {
  claim result >= @lowest

  nearest = max(min(column, @low.size - 1), 0)
  Int(@lowest) + Int(@high.get(nearest) else 0) * 65_536 + Int(@low.get(nearest) else 0)
}

pub simd fn Heights.of(ground: [Ground]) -> Heights {
  require ground.size > 0
  claim result.low.size == ground.size
  claim every column, height in ground { result.height(column) == height }

  var lowest = ground[0], highest = ground[0]
  for at, height in ground {
    invariant every i in 0..at { lowest <= ground[i] <= highest }

    (lowest, highest) = (min(lowest, height), max(highest, height))
  }

  var low = List<u16>(), high = List<u8>()
  low.reserve_exact(ground.size)
  for at, height in ground {
    invariant low.size == at and every i in 0..at { low[i] == (ground[i] - lowest) % 65_536 }

    low.push(u16.wrap(height - lowest))
  }

  if highest - lowest > u16.max_value() { high = ground.map(height => u8((height - lowest) >> 16)) }
  Heights { lowest, highest, low, high }
}

pub inline fn Heights.at(self, column: Size) -> Ground {
  claim column < @low.size and result == @height(column)

  high: i32 = if @high.is_empty() { 0 } else { @high[column] }
  @lowest + (high << 16) + i32(@low[column])
}

pub fn Heights.list(self) -> List<Ground> { List.filled_by(@low.size, column => @at(column)) }

test "heights read back" (first: Ground, rest: List<Ground>) {
  expect Heights.of([first] + rest).list() == [first] + rest
}

test "a third byte is only kept where it's needed" {
  ground: List<Ground> = [-500, each(65_035, 65_036)]
  heights = Heights.of(ground)
  expect heights.list() == ground and heights.high.is_empty() == (ground[1] == 65_035)
}
