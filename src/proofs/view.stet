// Facts about the map around a mast.
part of view

proof fn radius_is_within(range: lengths.Range, size: lengths.CellSize) {
  claim range * range / size / size <= (range.ceil_div(size) + 2) * (range.ceil_div(size) + 2)

  cells = range.ceil_div(size)
  prove 0 <= range <= cells * size
  prove range * range <= (cells * size) * (cells * size)
  prove range * range / size <= cells * cells * size
  prove range * range / size / size <= cells * cells
}

pub proof fn no_ground_is_below_the_relief(view: View, octant: Octant, ring: Int, across: Int) {
  require 0 <= ring < view.drops.size, 0 <= across < view.drops.size
  claim view.outlook(octant).ground(ring, across) >= -view.relief

  outlook.the_earth_only_falls(ring, view.drops.size - 1, view.map.cell_size, view.earth)
  outlook.the_earth_only_falls(across, view.drops.size - 1, view.map.cell_size, view.earth)
  prove (view.outlook(octant).row(ring, across) - view.origin.row).abs() < view.drops.size by {
    cases octant
  }

  unfold view.outlook(octant).ground(ring, across)
}

// How many cells of the axis's tile come before it, going across.
spec fn shift_of(view: View, octant: Octant) -> Int {
  offset = (if octant.across_east == 0 { view.origin.row } else { view.origin.column }) % tile_side
  if octant.across_east + octant.across_south > 0 { offset } else { tile_side - 1 - offset }
}

// A tile's peak, as if it were in the corner where the earth has fallen least.
spec fn top_of_tile(view: View, octant: Octant, near: Int, tile: Int) -> Int {
  opaque

  (land, shift) = (view.outlook(octant), shift_of(view, octant))
  steps = min(tile, (view.room(octant.across_east, octant.across_south) + shift) / tile_side)
  column = land.column(near, 0) / tile_side + steps * octant.across_east
  row = land.row(near, 0) / tile_side + steps * octant.across_south
  land.offset(view.map.peaks.peak(column, row), near, max(tile * tile_side - shift, 0))
}

proof fn no_ground_is_above_its_tile(
  view: View,
  octant: Octant,
  stretch: Stretch,
  ring: Int,
  across: Int,
) {
  require view.is_tiled(octant, stretch), stretch.near <= ring <= stretch.far, across >= 0

  spec tile = (across + shift_of(view, octant)) / tile_side
  claim view.outlook(octant).ground(ring, across) <= top_of_tile(view, octant, stretch.near, tile)

  (land, map) = (view.outlook(octant), view.map)
  outlook.the_earth_only_falls(stretch.near, ring, map.cell_size, view.earth)
  outlook.the_earth_only_falls(
    max(tile * tile_side - shift_of(view, octant), 0),
    across,
    map.cell_size,
    view.earth,
  )
  column = max(min(land.column(ring, across), map.columns - 1), 0)
  row = max(min(land.row(ring, across), map.rows - 1), 0)
  prove map.height(land.column(ring, across), land.row(ring, across))
    == map.ground[row].height(column)
  prove map.ground[row].height(column) <= map.peaks.peak(column / tile_side, row / tile_side)
  steps = min(
    tile,
    (view.room(octant.across_east, octant.across_south) + shift_of(view, octant)) / tile_side,
  )
  unfold view.is_tiled(octant, stretch)
  prove column / tile_side
      == land.column(stretch.near, 0) / tile_side + steps * octant.across_east by {
    cases octant
  }

  prove row / tile_side == land.row(stretch.near, 0) / tile_side + steps * octant.across_south by {
    cases octant
  }
}
