// Facts about the map around a mast.
part of view

pub proof fn no_ground_is_below_the_relief(view: View, octant: Octant, ring: Int, across: Int) {
  require 0 <= ring < view.drops.size, 0 <= across < view.drops.size
  claim view.outlook(octant).ground(ring, across) >= -view.relief

  outlook.the_earth_only_falls(ring, view.drops.size - 1, view.map.cell_size, view.earth)
  outlook.the_earth_only_falls(across, view.drops.size - 1, view.map.cell_size, view.earth)
}

pub proof fn nearer_cells_are_in_view(
  view: View,
  octant: Octant,
  ring: Int,
  across: Int,
  nearer: Int,
  less: Int,
) {
  require view.has(octant, ring, across), 0 <= nearer <= ring, 0 <= less <= across
  claim view.has(octant, nearer, less)
  claim if view.shows(octant, ring, across) { view.shows(octant, nearer, less) }
}

pub proof fn points_in_range_are_in_view(view: View, mast: Mast, cell: Cell, point: lengths.Point) {
  spec map = view.map

  require view.origin == mast.cell, view.outer_radius == mast.range.ceil_div(map.cell_size) + 2
  require mast.is_on(map), map.has_in(cell, point), mast.reaches(point)

  claim view.has_cell(cell)

  // This many whole cells lie between the two points, each way.
  (east, south) = (cell.column - mast.cell.column, cell.row - mast.cell.row)
  (columns, rows) = (max(east.abs() - 1, 0), max(south.abs() - 1, 0))
  (x, y) = ((point.x - mast.at.x).abs(), (point.y - mast.at.y).abs())
  whole_cells_are_in_range(columns, rows, x, y, mast.range, map.cell_size)
  one_more_cell_each_way(east, south, columns, rows, mast.range.ceil_div(map.cell_size))
}

proof fn whole_cells_are_in_range(columns: Int, rows: Int, x: Int, y: Int, range: Int, size: Int) {
  require size > 0, range >= 0, columns >= 0, rows >= 0
  require columns * size <= x, rows * size <= y, x * x + y * y <= range * range

  spec radius = range.ceil_div(size)
  claim columns * columns + rows * rows <= radius * radius

  prove (columns * size) * (columns * size) <= x * x
  prove (rows * size) * (rows * size) <= y * y
  prove range <= radius * size
  prove range * range <= (radius * size) * (radius * size)
}

proof fn one_more_cell_each_way(east: Int, south: Int, columns: Int, rows: Int, radius: Int) {
  require columns >= 0, rows >= 0, radius >= 0, columns * columns + rows * rows <= radius * radius
  require east.abs() <= columns + 1, south.abs() <= rows + 1
  claim east * east + south * south <= (radius + 2) * (radius + 2)

  prove columns <= radius and rows <= radius
}

proof fn the_next_ring_is_out_of_range(range: lengths.Range, size: lengths.CellSize) {
  spec ring = range / size + 1
  claim ring * ring > range * range / size / size

  prove range < ring * size
  prove range * range < (ring * size) * (ring * size)
}

pub proof fn whole_squares_are_enough(squares: Int, range: lengths.Range, size: lengths.CellSize) {
  claim (squares <= range * range / size / size) == (squares * size * size <= range * range)
}

proof fn the_last_in_range_is_exact(view: View, ring: Int, across: Int) {
  require ring >= 0, across >= 0
  claim ring >= max(view.map.columns, view.map.rows)
    or (ring * ring + across * across <= view.radius_squared)
      == (view.last_in_range.get(ring) is some(last) and across <= last)
}
