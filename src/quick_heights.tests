import sim

fn quick(text: [u8], mark: Elevation? = none) -> List<Ground>? {
  var ground: List<Ground> = [7], scratch = Scratch.new()
  is_read = read(text, mark, edit scratch, edit ground)
  expect ground[0] == 7 and (is_read or ground.size == 1)
  if is_read { copy ground[1..] } else { none }
}

fn plain(text: [u8]) -> List<Ground>? {
  var ground = List<Ground>()
  for word in text.split_in(ascii_set(" \t\r\n")) {
    if not word.is_empty() { ground.push(i32(try lengths.read_elevation(word))) }
  }

  ground
}

test "the quick reader reads the usual ways of writing a height" {
  expect quick("123.45 -0.07\r\n9999.99\t-999.99  .25 ") == [12_345, -7, 999_999, -99_999, 25]
  expect quick("1 -23 4.5 -678.9 1234 0.00") == [100, -2300, 450, -67_890, 123_400, 0]
  expect quick(each("", " \n")) == []
}

test "the quick reader leaves the mark for no data, and heights beside it, to the full reader" {
  expect quick("1.00 -99.00", each(-9901, -9900, -9899)) is none
  expect quick("1.00 -99.00", each(-9902, -9898)) == [100, -9900]
}

test "the quick reader leaves -9999 to the full reader, whatever the mark" {
  expect quick(each("1 -9999", "1.00 -9999.0"), each(none, 0)) is none
  expect quick("-9998 -9999.1") == [-999_800, -999_910]
}

test "the quick reader reads any short word as the full one would, or not at all" {
  letters = "17.- "
  var scratch = Scratch.new()
  for number in 0..letters.size.pow(6) {
    text = List.filled_by(6, i => letters[number / letters.size.pow(i) % letters.size])
    var ground = List<Ground>()
    if read(text, none, edit scratch, edit ground) { expect plain(text) == ground }
  }
}

fn any_word() -> Text {
  digits = "{Sim.below(1_000_000_000)}000000"
  sign = sim.one_of(["", "", "-"])
  "{sign}{digits[..Sim.below(7)]}{sim.one_of(["", ".", ".", "."])}{digits[3..3 + Sim.below(4)]}"
}

test "one word of any kind among usual ones is read right, or not at all" (
  heights: List<i16>,
  position: u8,
  stray: u8?,
) {
  var words = heights.first_items(400).map(height => "{F64(height) / 100.0}")
  expect quick(words.join(" ")) == heights.first_items(400).map(height => i32(height))

  words.insert(Int(position) % (words.size + 1), any_word())
  var text = copy words.join(sim.one_of([" ", "\r\n"])).bytes
  if stray is some(byte) { text.insert(Sim.below(text.size + 1), byte) }
  if quick(text) is some(ground) { expect plain(text) == ground }
}

test "a word of eight bytes or more is left alone, whatever it ends with" {
  expect quick(each("100123.45", "00123.45", "-1234.56", "1.000123.45", "10000", "10000.5")) is none
}

test "a full text of the shortest words fits" {
  expect quick("1 ".repeat(max_bytes / 2)) == List.filled(max_bytes / 2, i32(100))
}
