// Reads a height map in the Esri ASCII grid format: a header of names and values, and then a height
// for each cell, row by row from the north. The heights are parsed on all cores as they arrive.
import bitset { BitSet }
import cores
import io
import ./grid { Grid, Side }
import ./heights { Ground, Heights }
import ./lengths { CellSize, Coordinate, Elevation }
import ./quick_heights { Scratch, usual_mark }

const header_bytes = 1 << 16

// A piece is read this much at a time, so that it's still in the cache when it's parsed.
const read_bytes = 1 << 16

const blank = ascii_set(" \t\r\n")

pub type Problem =
  | missing(key: Text)
  | repeated(key: Text)
  | bad_value(key: Text, rule: Text)
  | bad_height(row: Int, column: Int)
  | no_data(row: Int, column: Int)
  | too_few(found: Int, expected: Int)
  | too_many(expected: Int)

pub fn Problem.message(self) -> Text {
  match self {
    :missing(key) => "expected an Esri ASCII grid, whose header gives {key}"
    :repeated(key) => "the header gives {key} twice"
    :bad_value(key, rule) => "{key} must be {rule}"
    :bad_height(row, column) => "row {row}, column {column} must be {lengths.elevation_rule}"
    :no_data(row, column) =>
      "row {row}, column {column} has no data; give such cells a height with --fill"
    :too_few(found, expected) => "it ends after {found} of its {expected} heights"
    :too_many(expected) => "it has more than the {expected} heights that its header gives"
  }
}

// A cell with no data gets the height `fill`. With none it's refused, since it could hide a hill.
pub fn read(file: io.File, fill: Elevation?, piece_bytes: Size = 1 << 20) -> Grid {
  var reader = file.reader()
  size = buffer_words(edit reader, header_bytes)
  (header, header_size) = Header.parse(reader.buffered()[..size])
  reader.skip(header_size)

  no_data = NoData.new(header.no_data, fill)
  (found, _) = cores.fold_stream(
    reader,
    (edit source) => next_piece(edit source, piece_bytes),
    :in_order,
    Rows { columns: header.columns },
    (take piece) => read_piece(file, piece, header.columns, no_data),
    (edit so_far, take rows) => append_piece(edit so_far, rows, header),
  )

  if found.done.size < header.rows {
    fail Problem.too_few(found.cell_count(), header.columns * header.rows)
  }

  Grid.new(header.columns, header.west, header.south, header.cell_size, found.done, found.holes)
}

// Buffers about `wanted` bytes, and returns how many of them can be taken without cutting a word.
fn buffer_words(edit reader: io.Reader, wanted: Size) -> Size {
  var size = wanted
  loop {
    available = reader.fill(size + 1)
    if available <= size { return available }
    if reader.buffered()[size..].find_in(blank) is some(offset) { return size + offset + 1 }
    size = available
  }
}

// Returns how many bytes are left of the line that `from` is in, counting from the reader's
// position. If there's no line break within `limit` more bytes, it settles for the end of a word.
fn buffer_line(edit reader: io.Reader, from: Size, limit: Size) -> Size {
  var size = from
  while size <= from + limit {
    available = reader.fill(size + 1)
    if available <= size { return available }
    if reader.buffered()[size..].find('\n') is some(offset) { return size + offset + 1 }
    size = available
  }

  buffer_words(edit reader, size)
}

// Whole words of the file. The core that parses them also reads them, unless they come from a pipe.
type Piece = between(from: Size, to: Size) | text(List<u8>)

// Pieces end at line breaks where they can, since a line is usually a row.
fn next_piece(edit reader: io.Reader, wanted: Size) -> Piece? {
  if reader.fill(1) == 0 { return none }
  if reader.size() is none {
    size = buffer_line(edit reader, wanted / 4, wanted / 4)
    text = copy reader.buffered()[..size]
    reader.skip(size)
    return :text(text)
  }

  from = reader.position()
  _ = reader.seek(from + wanted)
  reader.skip(buffer_line(edit reader, 0, wanted / 4))
  :between(from, reader.position())
}

// A piece doesn't know where it is in the map. So it guesses that it starts a row, ends at a bad
// word, and leaves the rest to `append_piece`.
fn read_piece(file: io.File, piece: Piece, columns: Side, no_data: NoData) -> Rows {
  var rows = Rows { columns }, scratch = Scratch.new()
  match piece {
    :text(text) => rows.parse(text, no_data, edit scratch)
    :between(from, to) => {
      var buffer = List<u8>.filled(min(read_bytes, to - from), 0), at = from
      while at < to and rows.stopped_at is none {
        size = min(buffer.size, to - at)
        if file.read_at(at, edit buffer[..size]) < size { fail file.error(:busy) }
        used = if at + size == to { size } else { whole_words(buffer[..size]) }
        rows.parse(buffer[..used], no_data, edit scratch)
        at += used
        if used == 0 { buffer.grow_by(buffer.size, 0) }
      }
    }
  }

  rows
}

// Returns how much of the text comes before a word that may have been cut short.
fn whole_words(text: [u8]) -> Size { (text.find_last_where(byte => blank.has(byte)) else -1) + 1 }

// Returns the next word and moves past it. At the end of the text, the word is empty.
fn next_word(text: [u8], edit at: Size) -> [u8] {
  start = text.skip(at, blank)
  at = start + text[start..].find_in_or_end(blank)
  text[start..at]
}

type Key = ncols | nrows | xllcorner | xllcenter | yllcorner | yllcenter | cellsize | nodata_value

type Header {
  columns: Side,
  rows: Side,
  west: Int,
  south: Int,
  cell_size: CellSize,
  no_data: List<u8>,
}

// Also returns the header's size in bytes.
fn Header.parse(text: [u8]) -> (Header, Size) {
  var values = Map<Key, List<u8>>(), at: Size = 0
  loop {
    var after = at
    key = Key.from_name(next_word(text, edit after).utf8_lossy().lower_ascii()) else break
    if values.has(key) { fail Problem.repeated(key.name) }
    values[key] = next_word(text, edit after)
    at = after
  }

  columns = side(values, :ncols)
  rows = side(values, :nrows)
  cell_size = lengths.read_cell_size(required(values, :cellsize))
    else fail Problem.bad_value("cellsize", lengths.cell_size_rule)
  west = edge(values, :xllcorner, :xllcenter, cell_size)
  south = edge(values, :yllcorner, :yllcenter, cell_size)
  no_data = values.get(:nodata_value) else "{usual_mark}".into_bytes()
  (Header { columns, rows, west, south, cell_size, no_data }, at)
}

fn required(values: Map<Key, List<u8>>, key: Key) -> List<u8> {
  values.get(key) else fail Problem.missing(key.name)
}

fn side(values: Map<Key, List<u8>>, key: Key) -> Side {
  if required(values, key).to_int() is some(count) and Side.of(count) is some(valid) {
    return valid
  }

  fail Problem.bad_value(key.name, "a whole number from 1 to {grid.max_side.with_commas()}")
}

fn coordinate(values: Map<Key, List<u8>>, key: Key) -> Coordinate {
  lengths.read_coordinate(required(values, key))
    else fail Problem.bad_value(key.name, lengths.coordinate_rule)
}

// A header gives either the outer corner of the southwest cell, or its center.
fn edge(values: Map<Key, List<u8>>, corner: Key, center: Key, cell_size: CellSize) -> Int {
  if not values.has(center) { return coordinate(values, corner) }
  if values.has(corner) {
    fail Problem.bad_value(center.name, "left out if there's {corner.name}")
  }

  coordinate(values, center) - cell_size / 2
}

// The header's mark for a cell with no data, what that word stands for, and the height to give the
// cell. The usual mark counts as well, since a map may be joined from several sources.
type NoData { word: List<u8>, elevation: Elevation?, extreme: Extreme?, fill: Elevation? }

fn NoData.new(word: [u8], fill: Elevation?) -> NoData {
  NoData { word, elevation: lengths.read_elevation(word), extreme: extreme_of(word), fill }
}

// The mark may be written as -9999 in the header and as -9999.0 in a cell, or as nan and as -nan.
fn NoData.is_mark(self, word: [u8]) -> Bool {
  word == @word
    or (word.to_f32() is some(value) and (value == F32(usual_mark) or @word.to_f32() == value))
    or (@extreme is some(extreme) and extreme_of(word) == extreme)
}

// Whether a word that's read as this height might be a mark.
inline fn NoData.is_near_mark(self, elevation: Elevation) -> Bool {
  (elevation - 100 * usual_mark).abs() <= 1
    or (@elevation is some(mark) and (elevation - mark).abs() <= 1)
}

// Maps of floats often use one of these for their mark, and round it to any number of digits.
type Extreme = nan | lowest | highest

// Either float's largest value is at least this, once it's rounded to two digits or more.
const extreme_size = 3.4e38

fn extreme_of(word: [u8]) -> Extreme? {
  if word.to_inf_or_nan() is some(value) and value.is_nan() { return :nan }
  size = (try word.utf8()).parse_float().abs() catch e {
    if e is :too_large { F64.infinity() } else { return none }
  }

  if size < extreme_size { return none }
  if word.starts_with("-") { :lowest } else { :highest }
}

type BadWord = bad_height | no_data

// Heights in the order that they were read, with those that don't fill a row yet in `rest`.
// `holes` has the positions, in that order, of those that were filled.
type Rows {
  columns: Side,
  done: List<Heights> = [],
  rest: List<Ground> = [],
  holes: BitSet = BitSet(),
  stopped_at: BadWord? = none,
}

fn Rows.cell_count(self) -> Size { @done.size * @columns + @rest.size }

fn Rows.parse(edit self, text: [u8], no_data: NoData, edit scratch: Scratch) {
  var rest = text
  while not rest.is_empty() and @stopped_at is none {
    part = rest.first_items(quick_heights.max_bytes)
    size = if part.size == rest.size { rest.size } else { whole_words(part) }
    if size > 0 and quick_heights.read(rest[..size], no_data.elevation, edit scratch, edit @rest) {
      rest = rest[size..]
    } else {
      end = part.size + rest[part.size..].find_in_or_end(blank)
      @stopped_at = @parse_words(rest[..end], no_data)
      rest = rest[end..]
    }

    if @rest.size >= @columns { @pack_rows() }
  }
}

fn Rows.pack_rows(edit self) {
  full = @rest.size - @rest.size % @columns
  for row in @rest[..full].chunks(@columns) { @done.push(Heights.of(row)) }
  @rest.remove_range(0, full)
}

// Adds heights until the text ends, or until a word isn't one.
fn Rows.parse_words(edit self, text: [u8], no_data: NoData) -> BadWord? {
  var at: Size = 0
  loop {
    // Nearly every word is a plain number that's nothing like a mark, and then one blank.
    while lengths.scan_elevation(text, at) is some((elevation, end)) {
      if not (end < text.size and blank.has(text[end])) { break }
      if no_data.is_near_mark(elevation) { break }
      @rest.push(i32(elevation))
      at = end + 1
    }

    // The rest are extra blanks, and words that need the full reader.
    if at < text.size and blank.has(text[at]) {
      at = text.skip(at, blank)
      continue
    }

    word = next_word(text, edit at)
    if word.is_empty() { return none }
    if no_data.is_mark(word) {
      fill = no_data.fill else return :no_data
      @holes.add(@cell_count())
      @rest.push(i32(fill))
    } else {
      elevation = lengths.read_elevation(word) else return :bad_height
      @rest.push(i32(elevation))
    }
  }
}

fn append_piece(edit so_far: Rows, take piece: Rows, header: Header) {
  cell_count = header.columns * header.rows
  found = so_far.cell_count() + piece.cell_count()
  if found + Int(piece.stopped_at is not none) > cell_count { fail Problem.too_many(cell_count) }
  if piece.stopped_at is some(word) {
    (row, column) = (found / header.columns + 1, found % header.columns + 1)
    match word {
      :bad_height => fail Problem.bad_height(row, column)
      :no_data => fail Problem.no_data(row, column)
    }
  }

  for hole in piece.holes.iter() { so_far.holes.add(so_far.cell_count() + hole) }

  // If the piece didn't start a row after all, its rows are cut again.
  if so_far.rest.is_empty() {
    so_far.done.append(take piece.done)
  } else {
    for row in piece.done { so_far.rest.append(row.list()) }
  }

  so_far.rest.extend(piece.rest)
  so_far.pack_rows()
}
