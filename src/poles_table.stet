// The text of poles.csv, which has a row for each roof.
import csv
import ./clearance { Detail }
import ./lengths { metres }
import ./ranking { Offer }
import ./sites { Mast }

pub type Status = in_sight | needs_pole | grazing | blocked | out_of_range | off_map

// `detail` is about the best mast, and is only written if zones are on. `mount` is only written if
// the roofs' file has that column.
pub data Row {
  roof: Str,
  status: Status,
  best: Offer?,
  ranked: Offer?,
  detail: Detail?,
  mount: Str,
}

// The masts, and whether all of their names can be written as they are.
pub type Table { masts: [Mast], are_masts_bare: Bool, has_zones: Bool, has_mounts: Bool }

pub fn Table.new(masts: [Mast], has_zones: Bool, has_mounts: Bool) -> Table {
  are_masts_bare = are_bare(0, masts.size, mast => masts[mast].name[..])
  Table { masts, are_masts_bare, has_zones, has_mounts }
}

pub fn Table.header(self) -> Text {
  zone_columns = if @has_zones { ",bare_pole,obstacle" } else { "" }
  mount_column = if @has_mounts { ",mount" } else { "" }
  "roof,status,best_mast,best_pole,ranked_mast,ranked_pole{zone_columns}{mount_column}\n"
}

// Returns the rows from `from` to `to`. Unless a name or a mount needs quotes, or could be taken
// for a formula, the cells are simply joined.
pub fn Table.text(self, from: Size, to: Size, row_at: fn(Size) -> Row) -> Text {
  is_all_bare = @are_masts_bare
    and are_bare(from, to, index => row_at(index).roof)
    and (not @has_mounts or are_bare(from, to, index => row_at(index).mount))
  if not is_all_bare { return @escaped_text(from, to, row_at) }

  var out = ""
  out.reserve(64 * (to - from))
  for index in from..to {
    row = row_at(index)
    out.add("{row.roof},{row.status.name}")
    for offer in [row.best, row.ranked] {
      if offer is some(found) {
        out.add(",{@masts[found.mast].name},{found.pole / 100}.")
        out.push(digits[found.pole / 10 % 10])
        out.push(digits[found.pole % 10])
      } else {
        out.add(",,")
      }
    }

    if @has_zones {
      for cell in detail_cells(row.detail) { out.add(",{cell}") }
    }

    if @has_mounts { out.add(",{row.mount}") }
    out.push('\n')
  }

  out
}

const digits: [Ascii; 10] = ['0', '1', '2', '3', '4', '5', '6', '7', '8', '9']

// Asks the CSV library, whose rules these are. Whatever it does to a name makes the text longer.
inline fn are_bare(from: Size, to: Size, name_at: fn(Size) -> Str) -> Bool {
  var out = csv.Writer.for_people(',', line_ending: :lf), size = 0
  for index in from..to {
    name = name_at(index)
    if name.is_empty() { continue }  // A blank is only quoted if it's a whole row, as it is here.
    out.write_cell(name)
    out.end_row()
    size += name.size + 1
  }

  out.take_text().size == size
}

fn Table.escaped_text(self, from: Size, to: Size, row_at: fn(Size) -> Row) -> Text {
  var out = csv.Writer.for_people(',', line_ending: :lf)
  for index in from..to {
    row = row_at(index)
    out.write_cell(row.roof)
    out.write_cell(row.status.name)
    write_offer(edit out, row.best, @masts)
    write_offer(edit out, row.ranked, @masts)
    if @has_zones {
      for cell in detail_cells(row.detail) { out.write_cell(cell) }
    }

    if @has_mounts { out.write_cell(row.mount) }
    out.end_row()
  }

  out.take_text()
}

fn write_offer(edit out: csv.Writer, offer: Offer?, masts: [Mast]) {
  if offer is some(found) {
    out.write_cell(masts[found.mast].name)
    out.write_cell(metres(found.pole))
  } else {
    out.write_cell("")
    out.write_cell("")
  }
}

fn detail_cells(detail: Detail?) -> [Text; 2] {
  found = detail else return ["", ""]
  [metres(found.bare_pole), if found.obstacle is some(distance) { "{distance}" } else { "" }]
}
