import ./worlds { map_of, mast_at }

fn expect_same(name: Str, pole: Size) {
  mast = mast_at(map_of(1, 1, [0]), 0, 0, 0)
  masts = [mast, Mast { ..mast, name }]
  detail = Detail { bare_pole: pole / 2, obstacle: if pole % 3 == 0 { none } else { pole } }
  rows = [
    Row {
      roof: name,
      status: :blocked,
      best: Offer { mast: 0, pole },
      ranked: none,
      detail,
      mount: "",
    },
    Row {
      roof: "Ann",
      status: :in_sight,
      best: none,
      ranked: Offer { mast: 1, pole },
      detail: none,
      mount: "barn",
    },
  ]

  for has_zones in [false, true] {
    for has_mounts in [false, true] {
      table = Table.new(masts, has_zones, has_mounts)
      for row in rows { expect_same_row(table, row) }
    }

    // Here only the mount may need escaping.
    expect_same_row(Table.new([mast], has_zones, true), Row { ..rows[0], roof: "Ann", mount: name })
  }
}

fn expect_same_row(table: Table, row: Row) {
  expect table.text(0, 1, _ => row) == table.escaped_text(0, 1, _ => row)
}

test "every short name is written as the CSV library would write it" {
  letters = "aE01_ -.=,"
  for number in 1..10_000 {
    expect_same("{number}".bytes.map(digit => letters[Int(digit - '0')]).utf8_lossy(), number)
  }
}

test "a name that a spreadsheet might misread is written as the CSV library would" (pole: Size) {
  name = each(
    "ID",
    "ID3",
    "sep",
    "TRUE",
    "007",
    "1e5",
    "3-4",
    "MAR12",
    "12345678901234567890",
    "House 12",
  )
  expect_same(name, pole)
}

test "any name is written as the CSV library would write it" (name: Text, pole: Size) {
  expect_same(name, pole)
}

test "ordinary names are bare, and so is a blank mount" {
  names = ["House 12", "roof-7", "007", "Café", ""]
  expect are_bare(0, names.size, i => names[i])
}
