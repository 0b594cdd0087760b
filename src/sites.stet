// The masts and the roofs, and where they stand on the map.
import ./customers { Customers }
import ./grid { Cell, Grid }
import ./labels { Labels }
import ./lengths { Height, Point, Range }
import ./zone { Radio }

// `height` is the antenna's, above the map. It has a `radio` only if zones are on.
pub data Mast {
  name: Text,
  at: Point,
  cell: Cell,
  height: Height,
  range: Range,
  radio: Radio? = none,
}

// A roof's cell, and its top in centimetres above sea level. There are many, so they're kept small.
pub data Spot { column: CellIndex, row: CellIndex, top: Top }

// A column's or a row's number.
type CellIndex = i32 where 0 <= it < grid.max_side
type Top = i32 where -lengths.max_height <= it <= 2 * lengths.max_height

pub inline fn Spot.cell(self) -> Cell { Cell { column: @column, row: @row } }

// A roof that's off the map has no spot, and neither has one in a hole.
pub data Roof { at: Point, spot: Spot? }

// The mast as it would be with zones off.
pub spec fn Mast.bare(self) -> Mast { Mast { ..self, radio: none } }

pub spec fn Mast.is_on(self, map: Grid) -> Bool {
  map.has_in(@cell, @at) and not map.has_hole(@cell)
}

// A roof has a spot just if it's in a cell that has data. It's in that cell, and not underground.
pub spec fn Roof.is_placed_on(self, map: Grid) -> Bool {
  opaque

  if @spot is some(spot) {
    map.has_in(spot.cell(), @at)
      and not map.has_hole(spot.cell())
      and spot.top >= map.height(spot.column, spot.row)
  } else {
    not map.has(@at) or any cell: Cell { map.has_in(cell, @at) and map.has_hole(cell) }
  }
}

pub spec fn are_placed(roofs: [Roof], map: Grid) -> Bool {
  every roof in roofs { roof.is_placed_on(map) }
}

// `height` is above the map too.
pub inline fn Roof.on(map: Grid, at: Point, height: Height) -> Roof {
  claim result.at == at and result.is_placed_on(map)
  claim if result.spot is some(spot) { spot.top == map.height(spot.column, spot.row) + height }

  cell = map.cell_at(at) else return Roof { at, spot: none }
  if map.is_hole(cell) { return Roof { at, spot: none } }
  top = i32(map.elevation(cell) + height)
  Roof { at, spot: Spot { column: i32(cell.column), row: i32(cell.row), top } }
}

// The roofs in the order of their file. They have `mounts` just if it has that column.
pub data Roofs { list: List<Roof> = [], names: Labels = Labels(), mounts: Labels? = none }

pub fn Roofs.add(edit self, name: Str, mount: Str, roof: Roof) {
  @list.push(roof)
  @names.push(name)
  if edit @mounts is some(mounts) { mounts.push(mount) }
}

// Without mounts, no name is repeated.
pub fn Roofs.customers(self) -> Customers {
  if @mounts is none { Customers.one_per_roof(@list.size) } else { Customers.by_name(@names) }
}

// Range is measured on the level between the two positions as given, and not between their cells.
pub fn Mast.reaches(self, point: Point) -> Bool {
  claim result == ((point.x - @at.x).power(2) + (point.y - @at.y).power(2) <= @range.power(2))
  claim if result {
    (point.x - @at.x).abs() <= @range and (point.y - @at.y).abs() <= @range
  }

  east = i128(point.x - @at.x)
  north = i128(point.y - @at.y)
  east * east + north * north <= i128(@range) * @range
}
