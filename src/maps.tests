// The text of small maps for tests. Each has its corner at 0,0.

// `rows` has the heights in metres, from the north. `mark` is the header's for no data.
pub fn map_with(cell_metres: Str, rows: [Text], mark: Int? = none) -> Text {
  size = "ncols {rows[0].words().count()}\nnrows {rows.size}"
  place = "xllcorner 0\nyllcorner 0\ncellsize {cell_metres}"
  mark_line: Text = if mark is some(number) { "NODATA_value {number}\n" } else { "" }
  "{size}\n{place}\n{mark_line}{rows.join("\n")}\n"
}

pub fn level_map(columns: Int, rows: Int, cell_metres: Int) -> Text {
  map_with("{cell_metres}", List.filled(rows, "0 ".repeat(columns)))
}

// Level ground in 10 m cells, with a wall. Its cells are counted from the southwest.
pub fn walled_map(
  columns: Int,
  rows: Int,
  wall_metres: Int,
  is_wall: fn(Int, Int) -> Bool,
) -> Text {
  heights = List.filled_by(columns * rows, i => {
    "{if is_wall(i % columns, rows - 1 - i / columns) { wall_metres } else { 0 }}"
  })

  map_with("10", heights.chunks(columns).map(row => row.join(" ")))
}
