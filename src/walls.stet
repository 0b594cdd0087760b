// No ray passes through an unbroken wall, whatever its shape. Nothing here runs.
part proofs/walls

import ./grid { Cell, Grid }
import ./outlook { Outlook, cell_under, distance_squared, is_pole_for }
import ./rays { Octant }
import ./sight { parts }
import ./sites { Mast, Spot }
import ./zone { Radio }

// Some cells, and a height above sea level that the wall around them is higher than.
pub spec data Yard { cells: Set<Cell>, level: Int }

spec fn is_on(map: Grid, cell: Cell) -> Bool { cell.column < map.columns and cell.row < map.rows }

// The yard has the mast's cell and those next to it, and any other cell that shares a side with it
// is wall. So the wall's cells need only touch at corners, and it may end at the map's edges.
pub spec fn Yard.encloses(self, map: Grid, origin: Cell) -> Bool {
  opaque

  (every cell: Cell {
    if is_on(map, cell) and distance_squared(origin, cell) <= 2 { @cells.has(cell) }
  })
    and every cell: Cell {
      every next: Cell {
        if @cells.has(cell) and is_on(map, next) and distance_squared(cell, next) == 1 {
          @cells.has(next) or map.height(next.column, next.row) > @level
        }
      }
    }
}

pub proof fn a_wall_hides_a_roof(yard: Yard, map: Grid, mast: Mast, spot: Spot, pole: Int) {
  require yard.encloses(map, mast.cell), is_on(map, mast.cell), is_on(map, spot.cell())
  require map.height(mast.cell.column, mast.cell.row) + mast.height <= yard.level
  require spot.top >= map.height(spot.column, spot.row), is_pole_for(map, mast, :flat, spot, pole)

  claim yard.cells.has(spot.cell()) or spot.top + pole > yard.level

  prove every octant: Octant {
    if Outlook.of(map, mast, :flat, octant).toward(spot.cell(), mast.radio).is_pole_at(spot, pole)
        and spot.top + pole <= yard.level {
      yard.cells.has(spot.cell())
    }
  } by {
    a_roof_in_sight_is_inside(yard, Outlook.of(map, mast, :flat, octant), mast.radio, spot, pole)
  }
}
