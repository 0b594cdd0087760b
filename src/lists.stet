// Reads the list of masts and the list of roofs, and says what's wrong with one that's refused.
import ./grid { Cell, Grid }
import ./labels { Labels }
import ./lengths { Height, Point }
import ./sheet { Problem, Sheet }
import ./sites { Mast, Roof, Roofs, are_placed }
import ./zone { Mhz, Percent, Radio }

// If zones are on, every mast has a radio.
pub data Masts { list: List<Mast>, has_zones: Bool }

const name_rule = "unique, and not blank"

// `mhz` is for the masts whose rows have none.
pub fn read_masts(
  text: Str,
  map: Grid,
  mhz: Mhz? = none,
  clearance: Percent = zone.usual_clearance,
) -> Masts {
  claim if succeeds {
    every mast in result.list { mast.is_on(map) }
  }

  var sheet = Sheet.open(text, ["name", "x", "y", "height", "range"], optional: ["mhz"])
  var list = List<Mast>(), names = Set<Text>()
  while sheet.next_row() {
    name = sheet.cell("name")
    if name.is_empty() or not names.add(name) { fail sheet.bad_cell("name", name_rule) }
    at = position(sheet)
    list.push(Mast {
      name,
      at,
      cell: mast_cell(sheet, map, at),
      height: height(sheet),
      range: lengths.read_range(sheet.cell("range"))
        else fail sheet.bad_cell("range", lengths.range_rule),
      radio: frequency(sheet, mhz).map(found => Radio { mhz: found, clearance }),
    })
  }

  Masts { list, has_zones: mhz is not none or sheet.has("mhz") }
}

fn mast_cell(sheet: Sheet, map: Grid, at: Point) -> Cell {
  cell = map.cell_at(at) else fail sheet.problem("the mast is off the map")
  if map.is_hole(cell) { fail sheet.problem("the mast is in a cell that has no data") }
  cell
}

// Returns none if zones are off.
fn frequency(sheet: Sheet, usual: Mhz?) -> Mhz? {
  if not sheet.has("mhz") { return usual }
  text = sheet.cell("mhz")
  if text.is_empty() {
    return usual else fail sheet.problem("mhz is blank, and there's no --mhz")
  }

  number = text.to_int() else fail sheet.bad_cell("mhz", zone.mhz_rule)
  Mhz.of(number) else fail sheet.bad_cell("mhz", zone.mhz_rule)
}

// No two rows may have the same name and mount. Without that column, every mount is blank.
pub fn read_roofs(text: Str, map: Grid) -> Roofs {
  claim if succeeds { are_placed(result.list, map) }

  var sheet = Sheet.open(text, ["name", "x", "y", "height"], optional: ["mount"])
  has_mounts = sheet.has("mount")
  var roofs = Roofs { mounts: if has_mounts { Labels() } else { none } }
  var places = Set<(Text, Text)>()
  while sheet.next_row() {
    (name, mount) = (sheet.cell("name"), if has_mounts { sheet.cell("mount") } else { "" })
    if name.is_empty() or not places.add((name, mount)) { fail bad_place(sheet) }
    at = position(sheet)
    roofs.add(name, mount, Roof.on(map, at, height(sheet)))
  }

  roofs
}

// Words the refusal of a roof whose name is blank, or whose place has been listed already.
fn bad_place(sheet: Sheet) -> Problem {
  if not sheet.has("mount") { return sheet.bad_cell("name", name_rule) }
  if sheet.cell("name").is_empty() { return sheet.problem("name can't be blank") }
  sheet.bad_cell("mount", "unique among the rows with this name")
}

fn position(sheet: Sheet) -> Point {
  Point { x: coordinate(sheet, "x"), y: coordinate(sheet, "y") }
}

fn coordinate(sheet: Sheet, column: Str) -> lengths.Coordinate {
  lengths.read_coordinate(sheet.cell(column))
    else fail sheet.bad_cell(column, lengths.coordinate_rule)
}

fn height(sheet: Sheet) -> Height {
  lengths.read_height(sheet.cell("height")) else fail sheet.bad_cell("height", lengths.height_rule)
}
