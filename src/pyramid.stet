// The peaks of ever larger tiles, so that four of them cover any rectangle of the map.
import ./heights { Ground }
import ./peaks { Peaks }

// The first level has this many columns and rows of tiles. Each of the others has tiles that are
// twice as wide as those of the one before.
pub type Pyramid { levels: List<Peaks>, pub readonly columns: Size, pub readonly rows: Size }
  claim @levels.size > 0
  claim every level, peaks in @levels { covers(peaks, level, @levels[0], @columns, @rows) }

spec fn covers(coarse: Peaks, level: Size, fine: Peaks, columns: Int, rows: Int) -> Bool {
  every row in 0..rows {
    every column in 0..columns {
      fine.peak(column, row) <= coarse.peak(column >> level, row >> level)
    }
  }
}

// The last of these has one tile for the largest map.
const level_count = 15

pub fn Pyramid.of(take finest: Peaks, columns: Size, rows: Size) -> Pyramid {
  require columns > 0, rows > 0
  claim identical(result.finest(), finest) and result.columns == columns and result.rows == rows

  spec given = finest
  var levels: List<Peaks> = [finest]
  for level in 0..level_count - 1 {
    invariant levels.size == level + 1 and identical(levels[0], given)
    invariant every done, peaks in levels { covers(peaks, done, given, columns, rows) }

    coarser = levels[level].coarser(((columns - 1) >> level) + 1, ((rows - 1) >> level) + 1)
    prove every row in 0..rows {
      every column in 0..columns {
        given.peak(column, row) <= coarser.peak(column >> (level + 1), row >> (level + 1))
      }
    } by {
      halving_again(column, columns, level)
      halving_again(row, rows, level)
    }

    levels.push(coarser)
  }

  Pyramid { levels, columns, rows }
}

pub inline fn Pyramid.finest(self) -> read Peaks { @levels[0] }

// No tile of the first level is higher than this, in a rectangle that includes its sides.
pub inline fn Pyramid.highest(self, left: Size, right: Size, top: Size, bottom: Size) -> Ground {
  proved require left <= right < @columns, top <= bottom < @rows
  claim every row in top..bottom + 1 {
    every column in left..right + 1 { @finest().peak(column, row) <= result }
  }

  level = (max(max(right - left, bottom - top), 1) - 1).bit_width()
  found =
    @levels[level].highest_corner(left >> level, right >> level, top >> level, bottom >> level)
  prove every row in top..bottom + 1 {
    every column in left..right + 1 { @finest().peak(column, row) <= found }
  } by {
    two_tiles_are_enough(left, column, right, level)
    two_tiles_are_enough(top, row, bottom, level)
  }

  found
}

proof fn halving_again(line: Size, count: Size, level: Size) {
  require line < count, level < level_count
  claim line >> level <= (count - 1) >> level and line >> (level + 1) == (line >> level) / 2
}

proof fn two_tiles_are_enough(first: Size, line: Size, last: Size, level: Size) {
  require level < 64, first <= line <= last <= first + (1 << level)
  claim line >> level == first >> level or line >> level == last >> level
}
