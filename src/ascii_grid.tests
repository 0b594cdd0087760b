import system { FakeDisk }
import ./worlds { heights_of }

with Fs, Disk, FileInfo, FileControl = FakeDisk.new()

fn read_text(text: [u8], fill: Elevation? = none, piece_bytes: Size = 4) -> Grid {
  io.save("map", text)
  read(io.open("map"), fill, piece_bytes)
}

const header = "ncols 3\nnrows 2\nxllcorner 100\nyllcorner -200\ncellsize 2.5\n"

test "a header and heights are read, however the lines are broken" {
  map = read_text(header + each("1 2 3\n4 5 -6.5\n", " 1\t2\r\n3 4  5 -6.5"))
  expect (map.columns, map.rows, map.cell_size) == (3, 2, 2_500_000)
  expect (map.west, map.south) == (100_000_000, -200_000_000)
  expect heights_of(map) == [100, 200, 300, 400, 500, -650]
}

test "a header may be in capitals, and may give the center of a cell" {
  map = read_text("NROWS 1\nNCOLS 1\nCELLSIZE 10\nXLLCENTER 5\nYLLCENTER 0\n7")
  expect (map.west, map.south) == (0, -5_000_000)
}

test "a cell with no data is refused, unless there's a height to fill it with" {
  (mark, word) = each(
    ("-9999", "-9999"),
    ("-9999", "-9999.00"),
    ("0", "0.0"),
    ("nan", "nan"),
    ("nan", "-nan"),
    ("NaN", "nan"),
    ("-3.4028234663852885981e+38", "-3.4028235e+38"),
    ("-3.4e+38", "-3.3999999521443642e+38"),
    ("-3.40282e+38", "-3.4028234663852886e+38"),
    ("-1.7976931348623157e+308", "-1.797693134862315708e+308"),
  )

  text = "{header}NODATA_value {mark}\n1 2 3\n0.001 {word} 6\n"
  expect read_text(text) fails Problem.no_data(2, 2)
  expect heights_of(read_text(text, fill: 77)) == [100, 200, 300, 0, 77, 600]
}

test "if the header gives no mark for no data, it's -9999" {
  text = "{header}1 2 3\n4 -9999 6\n"
  expect read_text(text) fails Problem.no_data(2, 2)
  expect heights_of(read_text(text, fill: 77)) == [100, 200, 300, 400, 77, 600]
}

test "a bad header is refused" {
  expect read_text("") fails Problem.missing("ncols")
  expect read_text(header.replace("yllcorner -200", "")) fails Problem.missing("yllcorner")
  expect read_text("{header}ncols 3") fails Problem.repeated("ncols")
  expect read_text("{header}xllcenter 3") fails Problem.bad_value("xllcenter", _)
  expect read_text(header.replace("3", each("0", "262145", "x"))) fails Problem.bad_value(
    "ncols",
    _,
  )
  expect read_text(header.replace("2.5", "0.00027")) fails Problem.bad_value("cellsize", _)
}

test "bad heights, or the wrong number of them, are refused" {
  expect read_text("{header}1 2 3 {each("x", "4,5", "-32768")} 5 6") fails Problem.bad_height(2, 1)
  expect read_text("{header}1 2 3 4 5") fails Problem.too_few(5, 6)
  expect read_text("{header}1 2 3 4 5 6 {each("7", "x")}") fails Problem.too_many(6)
}

test "heights read back wherever the pieces end" (first: Ground, rest: List<Ground>, size: u8) {
  ground = [first] + rest
  words = ground.map(cell => "{if cell < 0 { "-" } else { "" }}{lengths.metres(Int(cell).abs())}")
  place = "xllcorner 0 yllcorner 0 cellsize 1"
  text = "ncols {ground.size} nrows 1 {place} {words.join(" ")}"

  // A generated height may be the mark of a hole. Filled to that height, it reads back all the
  // same.
  expect heights_of(read_text(text, worlds.hole_mark, size)) == ground
}

// These heights are all above 0, and below 999 m.
fn long_ground(count: Size) -> List<Ground> {
  List.filled_by(count, i => i32(i * 7919 % 90_000 + 1))
}

fn words_for(ground: [Ground]) -> List<Text> { ground.map(cell => lengths.metres(cell)) }

// Most of a long map goes through the quick reader.
fn long_map(words: [Text], columns: Size, line_words: Size, mark_line: Str = "") -> Text {
  lines = words.chunks(line_words).map(line => line.join(" ")).join("\n")
  size = "ncols {columns} nrows {words.size / columns}"
  "{size} xllcorner 0 yllcorner 0 cellsize 1\n{mark_line}\n{lines}"
}

// A cell of a map that's 100 by 20.
type Position = Int where 0 <= it < 100 * 20

fn long_map_with(word: Str, at: Position, mark_line: Str) -> Text {
  var words = words_for(long_ground(100 * 20))
  words[at] = word
  long_map(words, 100, 100, mark_line)
}

test "a long map reads back, whether or not its lines are its rows" {
  ground = long_ground(300 * 120)
  text = long_map(words_for(ground), 300, each(300, 7, 1000, ground.size))
  expect heights_of(read_text(text, piece_bytes: each(20_000, 1 << 20))) == ground
}

test "one missing or unreadable height is refused, anywhere in a long map" (position: u16) {
  (mark, word) = each(
    ("-9999", "-9999"),
    ("-9999", "-9999.00"),
    ("999", "999.00"),
    ("-9999", "1x.00"),
    ("-9999", "20000.01"),
    ("-9999", "1.2.30"),
    ("-9999", "-"),
  )
  at = Int(position) % (100 * 20)
  text = long_map_with(word, at, "nodata_value {mark}")
  (row, column) = (at / 100 + 1, at % 100 + 1)
  expected: Problem = if word.starts_with(mark) {
    :no_data(row, column)
  } else {
    :bad_height(row, column)
  }

  _ = read_text(text, piece_bytes: 5000) catch Problem(problem) {
    expect problem == expected
    return
  }

  panic("the map was accepted")
}

// Wherever this word is in a long map, it's refused as a hole, or it alone gets the fill.
fn expect_hole(mark_line: Str, word: Str, at: Position, fill: Elevation) {
  var ground = long_ground(100 * 20)
  ground[at] = i32(fill)
  text = long_map_with(word, at, mark_line)
  expect read_text(text, piece_bytes: 5000) fails Problem.no_data(at / 100 + 1, at % 100 + 1)
  expect heights_of(read_text(text, fill, 5000)) == ground
}

test "just the cells with no data are holes, wherever the lines and pieces end" (
  first: [Bool; 3],
  rest: List<[Bool; 3]>,
  size: u8,
) {
  is_hole = ([first] + rest).flat_map(row => row.map(cell => cell))
  words = is_hole.map(cell => if cell { "-9999" } else { "7" })
  lines = words.chunks(each(2, 3)).map(line => line.join(" ")).join("\n")
  text = "ncols 3 nrows {rest.size + 1} xllcorner 0 yllcorner 0 cellsize 1\n{lines}"
  map = read_text(text, 700, size)
  for i, expected in is_hole {
    expect map.is_hole(grid.Cell { column: i % 3, row: i / 3 }) == expected
  }
}

// Ways to write a whole number.
table Spelling | ending: Str {
  bare         | ""
  one_place    | ".0"
  two_places   | ".00"
  many_places  | ".000000"
  exponent     | "00e-2"
}

// These are below all of that map's ground.
type Mark = Int where -100_000 <= it <= 0

test "a hole is never taken for ground, however the map gives its mark" (
  given: (Mark, Spelling)?,
  in_cell: Spelling,
  at: Position,
  fill: Elevation,
) {
  if given is some((mark, in_header)) {
    expect_hole("NODATA_value {mark}{in_header.ending}", "{mark}{in_cell.ending}", at, fill)
  } else {
    expect_hole("", "-9999{in_cell.ending}", at, fill)
  }
}

// What a map of floats may use for its mark.
type FloatMark = nan | lowest_f32 | highest_f32 | lowest_f64 | highest_f64

// How a program prints one. Only a NaN's sign is up to the program.
data Style { places: Int where 1 <= it <= 16, is_upper: Bool, has_sign: Bool }

// Rounds seventeen digits, and puts a point after the first.
fn Style.mantissa(self, digits: Int) -> Text {
  unit = 10.pow(16 - @places)
  rounded = "{(digits + unit / 2) / unit}"
  "{rounded[..1]}.{rounded[1..]}"
}

fn FloatMark.written(self, style: Style) -> Text {
  f32 = "{style.mantissa(34_028_234_663_852_886)}e+38"
  f64 = "{style.mantissa(17_976_931_348_623_157)}e+308"
  word: Text = match self {
    :nan => if style.has_sign { "-nan" } else { "nan" }
    :lowest_f32 => "-{f32}"
    :highest_f32 => f32
    :lowest_f64 => "-{f64}"
    :highest_f64 => f64
  }

  if style.is_upper { word.upper_ascii() } else { word }
}

test "a float's mark is a hole, however the header and the cell spell it" (
  mark: FloatMark,
  in_header: Style,
  in_cell: Style,
  at: Position,
  fill: Elevation,
) {
  expect_hole("NODATA_value {mark.written(in_header)}", mark.written(in_cell), at, fill)
}

// What a header may say of its mark.
type Given = nothing | whole(Mark, Spelling) | float(FloatMark, Style) | garbled(List<u8>)

fn Given.line(self) -> Text {
  match self {
    :nothing => ""
    :whole(mark, spelling) => "NODATA_value {mark}{spelling.ending}"
    :float(mark, style) => "NODATA_value {mark.written(style)}"
    :garbled(bytes) => "NODATA_value ?{bytes.filter(byte => not blank.has(byte)).utf8_lossy()}"
  }
}

test "-9999 is never taken for ground, whatever the header says" (
  given: Given,
  in_cell: Spelling,
  at: Position,
  fill: Elevation,
) {
  expect_hole(given.line(), "-9999{in_cell.ending}", at, fill)
}

test "-9999 is a hole wherever its point is, and heights beside it are ground" {
  word = each("-9999.", "-09999", "-9.999E+03", "-.9999e4", "-99990e-1", "-9999.0000001")
  text = "{header}NODATA_value 7\n-9999.01 -9998.99 9999\n{word} 7 6\n"
  expect read_text(text) fails Problem.no_data(2, 1)
  expect heights_of(read_text(text, fill: 77)) == [-999_901, -999_899, 999_900, 77, 77, 600]
}

test "a bad height isn't filled just because the mark is no height either" (
  mark: FloatMark,
  style: Style,
) {
  word = each("x", "nanx", "-32768", "1e30", if mark is :nan { "-3.4e38" } else { "nan" })
  text = "{header}NODATA_value {mark.written(style)}\n1 2 3\n4 {word} 6\n"
  expect read_text(text, fill: 77) fails Problem.bad_height(2, 2)
}

test "a word may be longer than the buffer" {
  text = "{header}1 2 3.{"0".repeat(3 * read_bytes)} 4 5 6"
  expect heights_of(read_text(text, piece_bytes: 1 << 20)) == [100, 200, 300, 400, 500, 600]
}

// Changes one byte of a valid map, or cuts it short there.
test "a damaged map is read or refused, and never causes a panic" (position: u16, new_byte: u8?) {
  var text = copy "{header}nodata_value -9\n1 2.5 -9\n4e1 5 -6\n".bytes
  index = Int(position) % text.size
  if new_byte is some(byte) { text[index] = byte } else { text.truncate(index) }
  _ = read_text(text, fill: 0) catch Problem(_) { return }
}
