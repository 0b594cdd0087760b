// Why no ground is above a skyline.
part of skyline

// How many cells of the axis's tile come before it, going across.
spec fn shift_of(view: View, octant: Octant) -> Int {
  offset = (if octant.across_east == 0 { view.origin.row } else { view.origin.column }) % tile_side
  if octant.across_east + octant.across_south > 0 { offset } else { tile_side - 1 - offset }
}

// A tile's peak, as if it were in the corner where the earth has fallen least.
spec fn top_of_tile(view: View, octant: Octant, near: Int, tile: Int) -> Int {
  opaque

  (land, shift) = (view.outlook(octant), shift_of(view, octant))
  steps = min(tile, (view.room(octant.across_east, octant.across_south) + shift) / tile_side)
  column = land.column(near, 0) / tile_side + steps * octant.across_east
  row = land.row(near, 0) / tile_side + steps * octant.across_south
  land.offset(view.map.peaks.finest().peak(column, row), near, max(tile * tile_side - shift, 0))
}

proof fn no_ground_is_above_its_tile(
  view: View,
  octant: Octant,
  stretch: Stretch,
  ring: Int,
  across: Int,
) {
  require view.is_tiled(octant, stretch), stretch.near <= ring <= stretch.far + 1, across >= 0

  spec tile = (across + shift_of(view, octant)) / tile_side
  claim view.outlook(octant).ground(ring, across) <= top_of_tile(view, octant, stretch.near, tile)

  (land, map) = (view.outlook(octant), view.map)
  outlook.the_earth_only_falls(stretch.near, ring, map.cell_size, view.earth)
  outlook.the_earth_only_falls(
    max(tile * tile_side - shift_of(view, octant), 0),
    across,
    map.cell_size,
    view.earth,
  )

  // The ring after the stretch touches its last.
  inner = min(ring, stretch.far)
  (column, row) =
    (nearest(land.column(inner, across), map.columns), nearest(land.row(inner, across), map.rows))
  (x, y) =
    (nearest(land.column(ring, across), map.columns), nearest(land.row(ring, across), map.rows))
  prove column - 1 <= x <= column + 1 and row - 1 <= y <= row + 1 by { cases octant }
  prove map.ground[y].height(x) <= peaks.highest_beside(map.ground[y], column)
  a_cell_is_in_its_tile(view, octant, stretch, inner, across)
}

// The nearest of the map's `count` rows or columns.
spec fn nearest(line: Int, count: Int) -> Int { max(min(line, count - 1), 0) }

proof fn a_cell_is_in_its_tile(
  view: View,
  octant: Octant,
  stretch: Stretch,
  ring: Int,
  across: Int,
) {
  require view.is_tiled(octant, stretch), stretch.near <= ring <= stretch.far, across >= 0

  spec land = view.outlook(octant)
  spec shift = shift_of(view, octant)
  spec steps = min(
    (across + shift) / tile_side,
    (view.room(octant.across_east, octant.across_south) + shift) / tile_side,
  )
  claim nearest(land.column(ring, across), view.map.columns) / tile_side
    == land.column(stretch.near, 0) / tile_side + steps * octant.across_east

  claim nearest(land.row(ring, across), view.map.rows) / tile_side
    == land.row(stretch.near, 0) / tile_side + steps * octant.across_south
}
