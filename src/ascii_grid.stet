// Reads a height map in the Esri ASCII grid format: a header of names and values, and then a height
// for each cell, row by row from the north. The heights are parsed on all cores as they arrive.
import cores
import io
import ./grid { Grid, Ground, Side }
import ./lengths { CellSize, Coordinate, Elevation }

const header_bytes = 1 << 16
const blank = ascii_set(" \t\r\n")

pub type Problem =
  | missing(key: Text)
  | repeated(key: Text)
  | bad_value(key: Text, rule: Text)
  | bad_height(row: Int, column: Int)
  | no_data(row: Int, column: Int)
  | too_few(found: Int, expected: Int)
  | too_many(expected: Int)

pub fn Problem.message(self) -> Text {
  match self {
    :missing(key) => "expected an Esri ASCII grid, whose header gives {key}"
    :repeated(key) => "the header gives {key} twice"
    :bad_value(key, rule) => "{key} must be {rule}"
    :bad_height(row, column) => "row {row}, column {column} must be {lengths.elevation_rule}"
    :no_data(row, column) =>
      "row {row}, column {column} has no data; give such cells a height with --fill"
    :too_few(found, expected) => "it ends after {found} of its {expected} heights"
    :too_many(expected) => "it has more than the {expected} heights that its header gives"
  }
}

// A cell with no data gets the height `fill`. With none it's refused, since it could hide a hill.
pub fn read(take reader: io.Reader, fill: Elevation?, piece_bytes: Size = 1 << 18) -> Grid {
  size = buffer_words(edit reader, header_bytes)
  (header, header_size) = Header.parse(reader.buffered()[..size])
  reader.skip(header_size)

  // A header can't claim more memory than the file could fill.
  cell_count = header.columns * header.rows
  var empty = List<Ground>()
  empty.reserve(min(cell_count, (reader.size() else 0) / 2))

  (ground, _) = cores.fold_stream(
    reader,
    (edit source) => next_piece(edit source, piece_bytes),
    :in_order,
    empty,
    (take text) => parse_piece(text, header.no_data, fill),
    (edit so_far, take piece) => append_piece(edit so_far, piece, header),
  )

  if ground.size < cell_count { fail Problem.too_few(ground.size, cell_count) }
  Grid {
    columns: header.columns,
    rows: header.rows,
    west: header.west,
    south: header.south,
    cell_size: header.cell_size,
    ground,
  }
}

// Buffers about `wanted` bytes, and returns how many of them can be taken without cutting a word.
fn buffer_words(edit reader: io.Reader, wanted: Size) -> Size {
  var size = wanted
  loop {
    available = reader.fill(size + 1)
    if available <= size { return available }
    if reader.buffered()[size..].find_in(blank) is some(offset) { return size + offset + 1 }
    size = available
  }
}

fn next_piece(edit reader: io.Reader, wanted: Size) -> List<u8>? {
  size = buffer_words(edit reader, wanted)
  if size == 0 { return none }
  piece = copy reader.buffered()[..size]
  reader.skip(size)
  piece
}

// Returns the next word and moves past it. At the end of the text, the word is empty.
fn next_word(text: [u8], edit at: Size) -> [u8] {
  start = text.skip(at, blank)
  at = start + text[start..].find_in_or_end(blank)
  text[start..at]
}

type Key = ncols | nrows | xllcorner | xllcenter | yllcorner | yllcenter | cellsize | nodata_value

type Header {
  columns: Side,
  rows: Side,
  west: Int,
  south: Int,
  cell_size: CellSize,
  no_data: List<u8>?,
}

// Also returns the header's size in bytes.
fn Header.parse(text: [u8]) -> (Header, Size) {
  var values = Map<Key, List<u8>>(), at: Size = 0
  loop {
    var after = at
    key = Key.from_name(next_word(text, edit after).utf8_lossy().lower_ascii()) else break
    if values.has(key) { fail Problem.repeated(key.name) }
    values[key] = next_word(text, edit after)
    at = after
  }

  columns = side(values, :ncols)
  rows = side(values, :nrows)
  cell_size = lengths.read_cell_size(required(values, :cellsize))
    else fail Problem.bad_value("cellsize", lengths.cell_size_rule)
  west = edge(values, :xllcorner, :xllcenter, cell_size)
  south = edge(values, :yllcorner, :yllcenter, cell_size)
  (Header { columns, rows, west, south, cell_size, no_data: values.get(:nodata_value) }, at)
}

fn required(values: Map<Key, List<u8>>, key: Key) -> List<u8> {
  values.get(key) else fail Problem.missing(key.name)
}

fn side(values: Map<Key, List<u8>>, key: Key) -> Side {
  if required(values, key).to_int() is some(count) and Side.of(count) is some(valid) {
    return valid
  }

  fail Problem.bad_value(key.name, "a whole number from 1 to {grid.max_side.with_commas()}")
}

fn coordinate(values: Map<Key, List<u8>>, key: Key) -> Coordinate {
  lengths.read_coordinate(required(values, key))
    else fail Problem.bad_value(key.name, lengths.coordinate_rule)
}

// A header gives either the outer corner of the southwest cell, or its center.
fn edge(values: Map<Key, List<u8>>, corner: Key, center: Key, cell_size: CellSize) -> Int {
  if not values.has(center) { return coordinate(values, corner) }
  if values.has(corner) {
    fail Problem.bad_value(center.name, "left out if there's {corner.name}")
  }

  coordinate(values, center) - cell_size / 2
}

// A piece doesn't know where it is in the map, so it ends at a bad word and leaves the report to
// `append_piece`.
type Piece { ground: List<Ground>, stopped_at: BadWord? }
type BadWord = bad_height | no_data

fn parse_piece(text: [u8], no_data: [u8]?, fill: Elevation?) -> Piece {
  var ground = List<Ground>(), at: Size = 0
  ground.reserve(text.size / 2 + 1)
  mark_elevation = if no_data is some(mark) { lengths.read_elevation(mark) } else { none }
  loop {
    // Nearly every word is a plain number that's nothing like the mark, and then one blank.
    while lengths.scan_elevation(text, at) is some((elevation, end)) {
      if not (end < text.size and blank.has(text[end])) { break }
      if mark_elevation is some(mark) and (elevation - mark).abs() <= 1 { break }
      ground.push(i32(elevation))
      at = end + 1
    }

    // The rest are extra blanks, and words that need the full reader.
    if at < text.size and blank.has(text[at]) {
      at = text.skip(at, blank)
      continue
    }

    word = next_word(text, edit at)
    if word.is_empty() { return Piece { ground, stopped_at: none } }
    if no_data is some(mark) and is_same_number(word, mark) {
      ground.push(i32(fill else return Piece { ground, stopped_at: :no_data }))
    } else {
      elevation = lengths.read_elevation(word) else return Piece { ground, stopped_at: :bad_height }
      ground.push(i32(elevation))
    }
  }
}

// The mark for no data may be written as -9999 in the header and as -9999.0 in a cell. It may also
// be nan, or the lowest F32 with any number of digits.
fn is_same_number(word: [u8], mark: [u8]) -> Bool {
  word == mark or (word.to_f32() is some(value) and mark.to_f32() == value)
}

fn append_piece(edit ground: List<Ground>, piece: Piece, header: Header) {
  cell_count = header.columns * header.rows
  found = ground.size + piece.ground.size
  if found + Int(piece.stopped_at is not none) > cell_count { fail Problem.too_many(cell_count) }
  if piece.stopped_at is some(word) {
    (row, column) = (found / header.columns + 1, found % header.columns + 1)
    match word {
      :bad_height => fail Problem.bad_height(row, column)
      :no_data => fail Problem.no_data(row, column)
    }
  }

  ground.extend(piece.ground)
}
