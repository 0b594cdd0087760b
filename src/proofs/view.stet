// Facts about the map around a mast.
part of view

proof fn radius_is_within(range: lengths.Range, size: lengths.CellSize) {
  claim range * range / size / size <= (range.ceil_div(size) + 2) * (range.ceil_div(size) + 2)

  cells = range.ceil_div(size)
  prove 0 <= range <= cells * size
  prove range * range <= (cells * size) * (cells * size)
  prove range * range / size <= cells * cells * size
  prove range * range / size / size <= cells * cells
}

pub proof fn no_ground_is_below_the_relief(view: View, octant: Octant, ring: Int, across: Int) {
  require 0 <= ring < view.drops.size, 0 <= across < view.drops.size
  claim view.outlook(octant).ground(ring, across) >= -view.relief

  outlook.the_earth_only_falls(ring, view.drops.size - 1, view.map.cell_size, view.earth)
  outlook.the_earth_only_falls(across, view.drops.size - 1, view.map.cell_size, view.earth)
  prove (view.outlook(octant).row(ring, across) - view.origin.row).abs() < view.drops.size by {
    cases octant
  }

  unfold view.outlook(octant).ground(ring, across)
}
