import ./quick_roofs
import ./sites { Spot }

const metre = lengths.microns_per_metre

// Two cells of 10 m, side by side.
const map = Grid.of(2, 10 * metre, [0, 0])

test "columns are found by name, and others are ignored" {
  text = "\u{feff}Range, Y ,X,owner,Height,Name\r\n500, 2 ,12.5,Ann,30,\"Mill, east\"\r\n"
  expect read_masts(text, map).list == [
    Mast {
      name: "Mill, east",
      at: Point { x: 12_500_000, y: 2 * metre },
      cell: Cell { column: 1, row: 0 },
      height: 3000,
      range: 500 * metre,
    },
  ]
}

test "columns that are ignored may have the same name" {
  text = "name,x,y,height,phone,{each("phone", "Phone")}\nAnn,1,2,5,0123,0456\n"
  expect read_roofs(text, map) == read_roofs("name,x,y,height\nAnn,1,2,5\n", map)
}

// There are few, so that they repeat.
table Extra | heading: Str | cell: Str {
  note      | "note"       | "a"
  upper     | " NOTE"      | "7"
  unnamed   | ""           | ""
  similar   | "x2"         | "-1"
  quoted    | `"a, b"`     | `"c, d"`
}

test "no extra columns change what's read, wherever they are" (extras: List<(Extra, u8)>) {
  var headings: List<Text> = ["name", "x", "y", "height", "range"]
  var cells: List<Text> = ["Ann", "1", "2", "5", "9"]
  plain = "{headings.join(",")}\n{cells.join(",")}\n"
  for (extra, position) in extras {
    at = Int(position) % (headings.size + 1)
    headings.insert(at, extra.heading)
    cells.insert(at, extra.cell)
  }

  text = "{headings.join(",")}\n{cells.join(",")}\n"
  expect read_masts(text, map) == read_masts(plain, map)
  expect read_roofs(text, map) == read_roofs(plain, map)
  if quick_roofs.read(text, map) is some(roofs) { expect roofs == read_roofs(plain, map) }
}

// What someone may write in an extra column.
table Note     | cell: Str                     | is_ditto: Bool {
  empty        | ""                            | false
  word         | "High St"                     | false
  address      | "\"1 High St,\r\n, Upton\n\"" | false
  quote        | "\"\"\"\""                    | false
  quoted_line  | "\"\"\",\nUpton\""            | false
  comma        | "\", Upton\""                 | false
  ditto        | "\""                          | true
  spaced_ditto | "\" \t\u{a0}\u{200b}"         | true
}

// Each row has a note at either end, and so does the header.
test "each row is its own site, or the list is refused at its first ditto mark" (
  headings: (Note, Note),
  notes: List<(Note, Note)>,
  is_crlf: Bool,
) {
  var text = "", plain = "", ditto_line: Int? = none
  for i, (first, last) in [headings] + notes {
    if ditto_line is none and (first.is_ditto or last.is_ditto) {
      ditto_line = text.count("\n") + 1
    }

    row: Text = if i == 0 { "name,x,y,height,range" } else { "Site {i},1,2,{i},9" }
    plain.add("{row}\n")

    // A mark that's closed on its own line joins no rows.
    text.add("{first.cell},{row},{if first.is_ditto { "" } else { last.cell }}")
    text.add(if is_crlf { "\r\n" } else { "\n" })
    if ditto_line is some(expected) {
      expect read_masts(text, map) fails Problem { line, message }
        and line == expected
        and message.contains("ditto")
      expect read_roofs(text, map) fails Problem { line, message }
        and line == expected
        and message.contains("ditto")
      expect quick_roofs.read(text, map) is none
    } else {
      expect read_masts(text, map) == read_masts(plain, map)
      expect read_roofs(text, map) == read_roofs(plain, map)
    }
  }
}

test "a quoted heading is refused like a cell, whatever its line break" {
  heading = each("\",\n\"", "\"\r\n\"", "\" ,\r\"", "\",\"\"a\nb\"")
  text = "name,x,y,height,{heading}\nAnn,1,2,5,\n"
  expect read_roofs(text, map) fails Problem { line: 1, message } and message.contains("ditto")
  expect quick_roofs.read(text, map) is none
}

test "a roof may be off the map, but a mast may not" {
  text = "name,x,y,height,range\na,1,1,5,9\nb,20,1,5,9\n"
  expect read_roofs(text, map).list.map(roof => roof.spot)
    == [Spot { column: 0, row: 0, top: 500 }, none]
  expect read_masts(text, map) fails Problem { line: 3, message: "the mast is off the map" }
}

test "a bad row is refused, with its line" {
  row = each("a,2,2,5,9", " ,1,1,5,9", "b,x,1,5,9", "b,1,,5,9", "b,1,1,-5,9", "b,1,1,5,-9", "b,1")
  expect read_masts("name,x,y,height,range\na,1,1,5,9\n{row}\n", map) fails Problem { line: 3, .. }
}

test "no kind of space makes a name new, or keeps it from being blank" {
  space = each(" ", "\t", "\u{a0}", "\u{2009}", "\u{3000}")
  name = each(space, "Ann{space}", "{space}Ann")
  text = "name,x,y,height,range\nAnn,1,1,5,9\n{name},1,1,5,9\n"
  expect read_masts(text, map) fails Problem { line: 3, .. }
  expect read_roofs(text, map) fails Problem { line: 3, .. }
  expect quick_roofs.read(text, map) is none
}

test "any kind of space around a heading or a cell is dropped" {
  text = "name_,_x,y,height\n_Ann_,1_,_2,5\n".replace("_", each(" ", "\u{a0}", "\u{3000}"))
  expected = read_roofs("name,x,y,height\nAnn,1,2,5\n", map)
  expect read_roofs(text, map) == expected and quick_roofs.read(text, map) == expected
}

table Space   | text: Str {
  plain       | " "
  tab         | "\t"
  no_break    | "\u{a0}"
  wide        | "\u{3000}"
  zero_width  | "\u{200b}"
  word_joiner | "\u{2060}"
  order_mark  | "\u{feff}"
}

test "no mix of spaces around any heading or cell changes what's read" (
  added: List<(Space, u8, Bool)>,
) {
  var cells: List<Text> = [
    "name", "x", "y", "height", "range", "mhz", "mount",
    "Ann", "1", "2", "5", "9", "900", "",
  ]

  plain = "{cells[..7].join(",")}\n{cells[7..].join(",")}\n"
  for (space, position, is_before) in added {
    at = Int(position) % cells.size
    cells[at] = if is_before { "{space.text}{cells[at]}" } else { "{cells[at]}{space.text}" }
  }

  text = "{cells[..7].join(",")}\n{cells[7..].join(",")}\n"
  expect read_masts(text, map) == read_masts(plain, map)
  expect read_roofs(text, map) == read_roofs(plain, map)
  expect quick_roofs.read(text, map) == read_roofs(plain, map)
}

test "every kind of space stays inside a name, and is refused outside quotes" {
  space = each(Space.all).text
  text = "name,x,y,height\nA{space}nn,1,2,5\n"
  expect read_roofs(text, map).names.at(0) == "A{space}nn"
  expect quick_roofs.read(text, map) == read_roofs(text, map)

  quoted = each("{space}\"Ann\"", "\"Ann\"{space}")
  expect read_roofs("name,x,y,height\n{quoted},1,2,5\n", map) fails Problem { line: 2, .. }
}

test "a row must have as many cells as the header, even for columns that are ignored" {
  text = "name,x,y,height,note\n{each("a,1,1,5", "a,1,1,5,b,c")}\n"
  expect read_roofs(text, map) fails Problem {
    line: 2,
    message: "a row has a different number of cells than the header",
  }
}

test "a header must have each column once" {
  text = each("", "name,x,y\n", "name,x,y,height,X\n")
  expect read_roofs(text, map) fails Problem { line: 1, .. }
}

test "a roof at exactly the range is reached, and one a micron further isn't" {
  mast = read_masts("name,x,y,height,range\na,1,1,5,5\n", map).list[0]
  expect mast.reaches(Point { x: 4 * metre, y: -3 * metre })
  expect not mast.reaches(Point { x: 4 * metre + 1, y: -3 * metre })
}

test "a mast has its own frequency, or else the usual one" {
  text = "name,x,y,height,range, MHz \na,1,1,5,9,100\nb,1,1,5,9, \nc,1,1,5,9, 100000\n"
  expect read_masts(text, map, 900, 7).list.map(mast => mast.radio)
    == [100, 900, 100_000].map(mhz => some(Radio { mhz, clearance: 7 }))
}

test "zones are on if there's a column or a usual frequency, even with no masts" {
  (column, usual) = (each("", ",mhz"), each(none, some(900)))
  expect read_masts("name,x,y,height,range{column}\n", map, usual).has_zones
    == (column != "" or usual is not none)
}

test "a bad frequency is refused, though there's a usual one" {
  cell = each("99", "100001", "-900", "5.8", "5800.0", "6e3", "5800 MHz", "99999999999999999999")
  expect read_masts("name,x,y,height,range,mhz\na,1,1,5,9,{cell}\n", map, 900) fails Problem {
    line: 2,
    message: "mhz must be a whole number from 100 to 100000",
  }
}

test "the masts may have only one column of frequencies, and the roofs' are ignored" {
  text = "name,x,y,height,range,mhz,MHZ\na,1,1,5,9,x,\n"
  expect read_masts(text, map) fails Problem {
    line: 1,
    message: "there's more than one column called mhz",
  }

  expect read_roofs(text, map) == read_roofs("name,x,y,height\na,1,1,5\n", map)
}

test "a roof's mount is any text, without the spaces around it" {
  text = "name, Mount ,x,y,height\na,\u{a0}Barn ,1,1,5\nb, ,1,1,5\nc,\"silo, top\",1,1,5\n"
  mounts = read_roofs(text, map).mounts else panic("the file has the column")
  expect [0, 1, 2].map(roof => "{mounts.at(roof)}") == ["Barn", "", "silo, top"]
}

test "the roofs may have only one column of mounts, and the masts' are ignored" {
  text = "name,x,y,height,range,mount,MOUNT\na,1,1,5,9,house,barn\n"
  expect read_roofs(text, map) fails Problem {
    line: 1,
    message: "there's more than one column called mount",
  }

  expect quick_roofs.read(text, map) is none
  expect read_masts(text, map) == read_masts("name,x,y,height,range\na,1,1,5,9\n", map)
}

// There are few, so that they repeat, and some would be alike if they were joined.
table Word | cell: Str  | trimmed: Str {
  blank    | ""         | ""
  space    | " "        | ""
  one      | "a"        | "a"
  padded   | "\u{a0}a " | "a"
  upper    | "A"        | "A"
  two      | "aa"       | "aa"
}

test "with mounts, just a blank name or a repeated place is refused" (rows: List<(Word, Word)>) {
  var text = "name,x,y,height,mount\n", places = List<(Text, Text)>()
  for (name, mount) in rows {
    longer = "{text}{name.cell},1,1,5,{mount.cell}\n"
    place: (Text, Text) = (name.trimmed, mount.trimmed)
    if name.trimmed == "" or places.has(place) {
      expect read_roofs(longer, map) fails Problem { line, .. } and line == places.size + 2
      expect quick_roofs.read(longer, map) is none
    } else {
      text = longer
      places.push(place)
      expect quick_roofs.read(text, map) == read_roofs(text, map)
    }
  }
}
