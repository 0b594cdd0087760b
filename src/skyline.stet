// The peaks of the tiles that a stretch crosses, as seen from the antenna.
//
// `Frame.peak` bounds any one leg from scratch. A sweep asks about every group of rays in every
// stretch, so it's quicker for it to load one row of tiles, which the groups share.
part proofs/skyline

import ./frame { Frame }
import ./legs { Stretch }
import ./outlook
import ./peaks { tile_side }
import ./rays { Octant }
import ./sight { Offset }
import ./view { View }

pub type Skyline { tiles: List<Offset> = [], first_tile: Size = 0, shift: Size = 0 }

pub fn Skyline.new() -> Skyline { Skyline {} }

// The peak that was loaded for the tile that has the cells this far across.
pub spec fn Skyline.above(self, across: Int) -> Int {
  @tiles.get((across + @shift) / tile_side - @first_tile) else 0
}

// Finds the peaks for the cells from `first` to `last` across.
pub fn Skyline.load(edit self, frame: Frame, stretch: Stretch, first: Size, last: Size) {
  claim every ring in stretch.near..stretch.far + 2 {
    every across in first..last + 1 {
      if frame.is_tiled(stretch) { frame.land().ground(ring, across) <= @above(across) }
    }
  } by {
    no_ground_is_above_its_tile(frame.view, frame.octant, stretch, ring, across)
  }

  (view, octant) = (frame.view, frame.octant)
  axis = view.cell(octant, stretch.near, 0)
  @shift = frame.across.tile_shift() % tile_side
  prove @shift == shift_of(view, octant)
  @first_tile = (first + @shift) / tile_side
  last_on_map = (frame.across.room + @shift) / tile_side
  level = view.antenna + view.drops[stretch.near]

  @tiles.clear()
  for tile in @first_tile..(last + @shift) / tile_side + 1 {
    invariant @tiles.size == tile - @first_tile
    invariant every i, top in @tiles {
      top == top_of_tile(view, octant, stretch.near, @first_tile + i)
    }

    steps = min(tile, last_on_map)
    column = axis.column / tile_side + steps * octant.across_east
    row = axis.row / tile_side + steps * octant.across_south
    view.map.peaks.finest().prefetch(column + 2 * octant.out_east, row + 2 * octant.out_south)
    nearest = max(tile * tile_side - @shift, 0)
    peak = Int(view.map.peaks.finest().at(column, row)) - level - view.drops[nearest]
    @tiles.push(peak)
  }
}

// No ground in the stretch, from cell `first` to cell `last`, is higher than this.
pub inline fn Skyline.highest(self, first: Size, last: Size) -> Offset {
  claim every across in first..last + 1 { @above(across) <= result }

  (from, to) =
    ((first + @shift) / tile_side - @first_tile, (last + @shift) / tile_side - @first_tile)
  var highest = @tiles[from]
  for i, peak in @tiles[from + 1..to + 1] {
    invariant every tile in from..from + 1 + i { @tiles[tile] <= highest }

    highest = max(highest, peak)
  }

  highest
}
