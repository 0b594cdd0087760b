// Reads a list of roofs on all cores, as long as it has no quotes, no repeated headings and no
// mistakes. lists.stet reads any other, and says what's wrong with it.
import csv
import masks
import parallel
import xxh
import sorted/numbers
import ./grid { Grid }
import ./labels { Labels }
import ./lengths { Height, Point }
import ./sheet
import ./sites { Roof, Roofs }
import ./spaces

// How many cells a row has, and which of them are wanted.
type Columns { count: Size, name: Size, x: Size, y: Size, height: Size, mount: Size? }

fn Columns.no_roofs(self, capacity: Size) -> Roofs {
  Roofs { names: Labels(capacity), mounts: @mount.map(_ => Labels(capacity)) }
}

// `hashes` has one for each roof, of its name and any mount.
type Piece { roofs: Roofs, hashes: List<u64> }

// This many pieces are parsed at a time, so that the list is never in memory twice.
const batch_pieces = 32

pub fn read(text: Str, map: Grid, piece_bytes: Size = 1 << 15) -> Roofs? {
  claim if result is some(found) { sites.are_placed(found.list, map) }

  header_size = (try text.find('\n')) + 1
  columns = try read_header(text[..header_size])
  var texts = List<Str>(), rest = text[header_size..]
  while not rest.is_empty() {
    least = min(piece_bytes, rest.size - 1)
    size = min(least + rest.bytes[least..].find_or_end('\n') + 1, rest.size)
    texts.push(rest[..size])
    rest = rest[size..]
  }

  breaks = parallel.map(texts, lines => lines.count("\n")).sum()
  most = min(breaks, text.size / "a,1,1,1\n".size) + 1
  var roofs = columns.no_roofs(most), hashes = List<u64>()
  roofs.list.reserve_exact(most)
  hashes.reserve_exact(most)
  for batch in texts.chunks(batch_pieces) {
    invariant sites.are_placed(roofs.list, map)

    for found in parallel.map(batch, lines => read_piece(lines, columns, map)) {
      piece = try found
      roofs.list.extend(piece.roofs.list)
      roofs.names.extend(piece.roofs.names)
      if edit roofs.mounts is some(mounts) {
        mounts.extend(piece.roofs.mounts else panic("every piece has the same columns"))
      }

      hashes.extend(piece.hashes)
    }
  }

  // Two roofs with one hash are taken for the same, which only costs the time of the full reader.
  numbers.sort_u64s(edit hashes)
  for i in 1..hashes.size {
    if hashes[i] == hashes[i - 1] { return none }
  }

  roofs
}

fn read_header(line: Str) -> Columns? {
  if has_stray_return(line.bytes) { return none }
  var row = csv.named_reader(line, ',') catch _ { return none }
  row.rename_columns(sheet.column_name) catch _ { return none }
  Columns {
    count: row.names.size,
    name: try row.names.find("name"),
    x: try row.names.find("x"),
    y: try row.names.find("y"),
    height: try row.names.find("height"),
    mount: row.names.find("mount"),
  }
}

fn read_piece(text: Str, columns: Columns, map: Grid) -> Piece? {
  claim if result is some(piece) { sites.are_placed(piece.roofs.list, map) }

  if text.has('"') or has_stray_return(text.bytes) { return none }
  ends = cell_ends(text.bytes)
  most = ends.size / columns.count
  var roofs = columns.no_roofs(most)
  var hashes = List<u64>(), sites_read = List<(Point, Height)>()
  hashes.reserve_exact(most)
  sites_read.reserve_exact(most)

  // `ends[at]` is the line break before the row.
  var at: Size = 0
  while at + 1 < ends.size {
    (start, first_end) = (ends[at] + 1, ends[at + 1])
    if text.get(first_end) != ',' {
      if not (first_end == start or text[start..min(first_end + 1, text.size)] == "\r\n") {
        return none
      }

      at += 1
      continue
    }

    row = try ends.slice(at, at + columns.count + 1)
    if not is_one_line(text.bytes, row) { return none }
    name = cell(text, row, columns.name)
    if name.is_empty() { return none }
    x = try lengths.read_coordinate(cell(text, row, columns.x))
    y = try lengths.read_coordinate(cell(text, row, columns.y))
    sites_read.push((Point { x, y }, try lengths.read_height(cell(text, row, columns.height))))
    roofs.names.push(name)
    var hash = xxh.xxh64(name)
    if columns.mount is some(column) and edit roofs.mounts is some(mounts) {
      mount = cell(text, row, column)
      mounts.push(mount)
      hash = xxh.xxh64(mount, seed: hash)
    }

    hashes.push(hash)
    at += columns.count
  }

  // This has a loop to itself, so that many of the map's heights can be on their way at once.
  roofs.list = sites_read.map(((point, height)) => Roof.on(map, point, height))
  Piece { roofs, hashes }
}

// A carriage return may only come just before a line feed.
fn has_stray_return(text: [u8]) -> Bool {
  var rest = text
  while rest.find('\r') is some(at) {
    if rest.get(at + 1) != '\n' { return true }
    rest = rest[at + 1..]
  }

  false
}

// Returns -1, and then where each comma and line break is, and the end of a last line that has
// none.
simd fn cell_ends(text: [u8]) -> List<Int> {
  var ends: List<Int> = [-1], at: Size = 0
  ends.reserve(text.size / 8)
  while at + 32 <= text.size {
    var found: u64 = masks.bitmask_x32(k => text[at + k] == ',' or text[at + k] == '\n')
    while found != 0 {
      ends.push(at + masks.first_set_bit(found))
      found = masks.clear_first_set_bit(found)
    }

    at += 32
  }

  for i in at..text.size {
    if text[i] is ',' | '\n' { ends.push(i) }
  }

  if not text.ends_with("\n") { ends.push(text.size) }
  ends
}

inline fn is_one_line(text: [u8], row: [Int]) -> Bool {
  row[1..row.size - 1].all(end => text.get(end) == ',') and text.get(row[row.size - 1]) != ','
}

inline fn cell(text: Str, row: [Int], column: Size) -> Str {
  spaces.trim(text[row[column] + 1..row[column + 1]])
}
