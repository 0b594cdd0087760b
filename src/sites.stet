// The masts and the roofs, and the CSV files that list them.
import csv
import ./customers { Customers }
import ./ditto
import ./grid { Cell, Grid }
import ./labels { Labels }
import ./lengths { Height, Point, Range }
import ./spaces { trim }
import ./zone { Mhz, Percent, Radio }

// `height` is the antenna's, above the map. It has a `radio` only if zones are on.
pub data Mast {
  name: Text,
  at: Point,
  cell: Cell,
  height: Height,
  range: Range,
  radio: Radio? = none,
}

// A roof's cell, and its top in centimetres above sea level. There are many, so they're kept small.
pub data Spot { column: Line, row: Line, top: Top }

type Line = i32 where 0 <= it < grid.max_side
type Top = i32 where -lengths.max_height <= it <= 2 * lengths.max_height

pub inline fn Spot.cell(self) -> Cell { Cell { column: @column, row: @row } }

// A roof that's off the map has no spot, and neither has one in a hole.
pub data Roof { at: Point, spot: Spot? }

// The mast as it would be with zones off.
pub spec fn Mast.bare(self) -> Mast { Mast { ..self, radio: none } }

pub spec fn Mast.is_on(self, map: Grid) -> Bool {
  map.has_in(@cell, @at) and not map.has_hole(@cell)
}

// A roof has a spot just if it's in a cell that has data. It's in that cell, and not underground.
pub spec fn Roof.is_placed_on(self, map: Grid) -> Bool {
  opaque

  if @spot is some(spot) {
    map.has_in(spot.cell(), @at)
      and not map.has_hole(spot.cell())
      and spot.top >= map.height(spot.column, spot.row)
  } else {
    not map.has(@at) or any cell: Cell { map.has_in(cell, @at) and map.has_hole(cell) }
  }
}

pub spec fn are_placed(roofs: [Roof], map: Grid) -> Bool {
  every roof in roofs { roof.is_placed_on(map) }
}

// `height` is above the map too.
pub inline fn Roof.on(map: Grid, at: Point, height: Height) -> Roof {
  claim result.at == at and result.is_placed_on(map)
  claim if result.spot is some(spot) { spot.top == map.height(spot.column, spot.row) + height }

  cell = map.cell_at(at) else return Roof { at, spot: none }
  if map.is_hole(cell) { return Roof { at, spot: none } }
  top = i32(map.elevation(cell) + height)
  Roof { at, spot: Spot { column: i32(cell.column), row: i32(cell.row), top } }
}

// The roofs in the order of their file. They have `mounts` just if it has that column.
pub data Roofs { list: List<Roof> = [], names: Labels = Labels(), mounts: Labels? = none }

pub fn Roofs.add(edit self, name: Str, roof: Roof) {
  @list.push(roof)
  @names.push(name)
}

// Without mounts, no name is repeated.
pub fn Roofs.customers(self) -> Customers {
  if @mounts is none { Customers.one_per_roof(@list.size) } else { Customers.by_name(@names) }
}

// Range is measured on the level between the two positions as given, and not between their cells.
pub fn Mast.reaches(self, point: Point) -> Bool {
  claim result == ((point.x - @at.x).power(2) + (point.y - @at.y).power(2) <= @range.power(2))
  claim if result {
    (point.x - @at.x).abs() <= @range and (point.y - @at.y).abs() <= @range
  }

  east = i128(point.x - @at.x)
  north = i128(point.y - @at.y)
  east * east + north * north <= i128(@range) * @range
}

pub data Problem { line: Size, message: Text }

// If zones are on, every mast has a radio.
pub data Masts { list: List<Mast>, has_zones: Bool }

// `mhz` is for the masts whose rows have none.
pub fn read_masts(
  text: Str,
  map: Grid,
  mhz: Mhz? = none,
  clearance: Percent = zone.usual_clearance,
) -> Masts {
  claim if succeeds {
    every mast in result.list { mast.is_on(map) }
  }

  wanted = ["name", "x", "y", "height", "range"]
  (columns, list) = read_rows(text, wanted, optional: ["mhz"], (take name, row) => {
    at = position(row)
    Mast {
      name,
      at,
      cell: mast_cell(row, map, at),
      height: height(row),
      range: lengths.read_range(field(row, "range"))
        else fail bad_field(row, "range", lengths.range_rule),
      radio: frequency(row, mhz).map(found => Radio { mhz: found, clearance }),
    }
  })

  Masts { list, has_zones: mhz is not none or columns.has("mhz") }
}

fn mast_cell(row: Row, map: Grid, at: Point) -> Cell {
  cell = map.cell_at(at) else fail Problem { line: row.line, message: "the mast is off the map" }
  if map.is_hole(cell) {
    fail Problem { line: row.line, message: "the mast is in a cell that has no data" }
  }

  cell
}

pub fn read_roofs(text: Str, map: Grid) -> Roofs {
  claim if succeeds { are_placed(result.list, map) }

  var mounts = Labels()
  wanted = ["name", "x", "y", "height"]
  (columns, rows) = read_rows(text, wanted, optional: ["mount"], (take name, row) => {
    if row.columns.has("mount") { mounts.push(field(row, "mount")) }
    at = position(row)
    (name, Roof.on(map, at, height(row)))
  })

  prove every (_, roof) in rows { roof.is_placed_on(map) }
  var roofs = Roofs { mounts: if columns.has("mount") { mounts } else { none } }
  for (name, roof) in rows { roofs.add(name, roof) }
  roofs
}

// One row's cells, under their columns' names.
type Row { columns: [Text], cells: [Text], line: Size }

// Returns the columns' names, and a site for each row. Sites' names have to differ, unless the
// column `mount` is read, and tells them apart.
fn read_rows<T: Owned>(
  text: Str,
  wanted: [Str],
  optional: [Str],
  read_row: fn(take Text, Row) -> T fails Problem,
) -> (List<Text>, List<T>) {
  var columns = List<Text>(), sites = List<T>(), names = Set<Text>(), places = Set<(Text, Text)>()
  ditto_line = ditto.first_line(text)
  {
    var reader = csv.reader(text, ',')
    if next_row(edit reader, ditto_line) { columns = reader.row.map(column_name) }
    check_header(columns, reader.line, wanted, optional)
    has_mounts = optional.has("mount") and columns.has("mount")
    while next_row(edit reader, ditto_line) {
      row = Row { columns, cells: reader.row, line: reader.line }
      if row.cells.size != columns.size {
        fail csv.ParseError { line: row.line, kind: :wrong_cell_count }
      }

      name = field(row, "name")
      if has_mounts {
        place: (Text, Text) = (name, field(row, "mount"))
        if name.is_empty() {
          fail Problem { line: row.line, message: "name can't be blank" }
        }

        if places.has(place) {
          fail bad_field(row, "mount", "unique among the rows with this name")
        }

        places.add(place)
      } else {
        if name.is_empty() or names.has(name) {
          fail bad_field(row, "name", "unique, and not blank")
        }

        names.add(name)
      }

      sites.push(read_row(name, row))
    }
  } catch csv.ParseError(e) {
    fail Problem { line: e.line, message: "{e.kind.message()}" }
  }

  (columns, sites)
}

// A ditto mark may also leave its quote open, or have it closed by the start of a quoted cell.
fn next_row(edit reader: csv.Reader, ditto_line: Size?) -> Bool {
  line = ditto_line else return reader.next()
  message = "a quote runs on into the next line; if it's a ditto mark, write the cell out"
  has_row = reader.next() catch e {
    if e.line >= line { fail Problem { line, message } }
    fail e
  }

  if reader.line == line { fail Problem { line, message } }
  has_row
}

// Only the columns that are wanted or optional have to differ.
fn check_header(columns: [Text], line: Size, wanted: [Str], optional: [Str]) {
  for column in wanted {
    match columns.count(name => name == column) {
      0 => fail Problem { line, message: "there's no column called {column}" }
      1 => {}
      else => fail csv.ParseError { line, kind: :duplicate_column }
    }
  }

  for column in optional {
    if columns.count(name => name == column) > 1 {
      fail Problem { line, message: "there's more than one column called {column}" }
    }
  }
}

pub fn column_name(heading: Str) -> Text { trim(heading).lower_ascii() }

fn field(row: Row, column: Str) -> Str {
  at = row.columns.find_where(name => name == column)
    else panic("the header was checked for every column")
  trim(row.cells[at])
}

fn bad_field(row: Row, column: Str, rule: Str) -> Problem {
  Problem { line: row.line, message: "{column} must be {rule}" }
}

fn position(row: Row) -> Point { Point { x: coordinate(row, "x"), y: coordinate(row, "y") } }

fn coordinate(row: Row, column: Str) -> lengths.Coordinate {
  lengths.read_coordinate(field(row, column))
    else fail bad_field(row, column, lengths.coordinate_rule)
}

fn height(row: Row) -> Height {
  lengths.read_height(field(row, "height")) else fail bad_field(row, "height", lengths.height_rule)
}

// Returns none if zones are off.
fn frequency(row: Row, usual: Mhz?) -> Mhz? {
  if not row.columns.has("mhz") { return usual }
  text = field(row, "mhz")
  if text.is_empty() {
    return usual else fail Problem { line: row.line, message: "mhz is blank, and there's no --mhz" }
  }

  number = text.to_int() else fail bad_field(row, "mhz", zone.mhz_rule)
  Mhz.of(number) else fail bad_field(row, "mhz", zone.mhz_rule)
}
