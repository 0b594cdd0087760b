test "metres are read exactly, and rounded to the nearest centimetre" {
  expect read_elevation("12") == 1200
  expect read_elevation("+.5") == 50
  expect read_elevation("7.") == 700
  expect read_elevation("1.005") == 101
  expect read_elevation("-1.005") == -101
  expect read_elevation("1.00499999999999999999999999") == 100
  expect read_coordinate("4512345.678901") == 4_512_345_678_901
}

test "a number may have an exponent" {
  expect read_elevation("1.25e+3") == 125_000
  expect read_elevation("5E-3") == 1
  expect read_elevation("5e-4") == 0
  expect read_elevation("0e2000000000") == 0
}

test "a length that isn't a number is refused" {
  text = each("", "-", ".", "1.2.3", "--1", "1e", "e5", "nan", "1,5", " 1", "1.001x", "9e99")
  expect read_elevation(text) is none
}

test "each kind of length has its limits" {
  expect read_elevation("-20000") == -2_000_000 and read_elevation("20000.01") is none
  expect read_height("0") == 0 and read_height("-0.01") is none
  expect read_range("1000000") is not none and read_range("1000000.000001") is none
  expect read_cell_size("0.01") == 10_000 and read_cell_size("0.000277") is none
  expect read_coordinate("99999999999999999999999") is none
}

test "what's written reads back" (height: Height) { expect read_height(metres(height)) == height }

test "the quick reader agrees with the full one" (
  whole: u16,
  fraction: List<u8>,
  is_negative: Bool,
) {
  digits = fraction.map(byte => "{byte % 10}").join("")
  text = "{if is_negative { "-" } else { "" }}{whole}{each("", ".{digits}")}"
  expect scan_elevation("1 {text}{each("", " 2")}", 2)
    == read_elevation(text).map(elevation => (elevation, 2 + text.size))
}

test "the quick reader leaves unusual numbers alone" {
  expect scan_elevation(each("", "-", "+1", ".5", "nan", "99999999999999999999999"), 0) is none
  expect scan_elevation("1e3", 0) == (100, 1)
}

test "a short number is read as any other would be" (letters: List<u8>) {
  text = letters.first_items(13).map(letter => "0123456789..-e"[Int(letter) % 14])
  places = each(u8(2), u8(6))
  expect read_scaled(text, places) == read_any(text, places)
  expect read_short("999999999999", places) == 999_999_999_999 * 10.pow(places)
}
