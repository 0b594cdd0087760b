// Roofs at the end of a mast's range, and at the edges of the map.
import server/scenarios
import ../maps { level_map, map_with }
import ./tool { dots_in, hill_summary, pole_rows, run_on, with_tool }

test "a roof in range has a row and a dot, though its cell's center is out of range"
    with scenarios {
  with_tool(() => {
    expect run_on(level_map(7, 3, 10), ["Hill,32,15,10,25"], ["Farm,8,15,5"]) == hill_summary(1)
    expect pole_rows() == ["Farm,in_sight,Hill,0.00,Hill,0.00"]
    expect dots_in("mast-1.png") == [(-3, 0, :blue)]
  })
}

test "a roof at the north end of the range has a dot" with scenarios {
  with_tool(() => {
    expect run_on(level_map(3, 7, 10), ["Hill,15,38,10,25"], ["Farm,15,62,5"]) == hill_summary(1)
    expect dots_in("mast-1.png") == [(0, -3, :blue)]
  })
}

test "a roof at exactly the range has a dot, and one just beyond it has none" with scenarios {
  with_tool(() => {
    expect run_on(level_map(7, 3, 10), ["Hill,38,15,10,25"], ["Farm,63,15,5", "Barn,63.01,15,5"])
      == hill_summary(1, out_of_range: 1)
    expect dots_in("mast-1.png") == [(3, 0, :blue)]

    expect run_on(level_map(7, 3, 10), ["Hill,38,15,10,25"], ["Barn,63.01,15,5"])
      == hill_summary(0, out_of_range: 1)
    expect dots_in("mast-1.png") == []
  })
}

test "a blocked roof at the end of the range has a red dot" with scenarios {
  strip = map_with("30", ["0 0 12 0 0 0 0 0 0"])
  with_tool(() => {
    expect run_on(strip, ["Hill,135,15,10,110"], ["West,26,15,5", "East,244,15,5"])
      == hill_summary(1, blocked: 1)
    expect pole_rows() == ["West,blocked,Hill,9.00,,", "East,in_sight,Hill,0.00,Hill,0.00"]
    expect dots_in("mast-1.png") == [(-4, 0, :red), (4, 0, :blue)]
  })
}

test "roofs at the end of the range have dots on all four sides" with scenarios {
  around: List<Text> = ["West,26,135,5", "East,244,135,5", "North,135,244,5", "South,135,26,5"]
  with_tool(() => {
    expect run_on(level_map(9, 9, 30), ["Hill,135,135,10,110"], around) == hill_summary(4)
    expect dots_in("mast-1.png") == [(0, -4, :blue), (-4, 0, :blue), (4, 0, :blue), (0, 4, :blue)]
  })
}

test "a range that's shorter than a cell reaches roofs in the next cells" with scenarios {
  with_tool(() => {
    expect run_on(
      level_map(5, 5, 30),
      ["Hill,61,61,10,20", "Mill,89,89,10,20"],
      ["Farm,55,55,5", "Barn,95,95,5", "Inn,95,80,5"],
    ) == """
      rank  mast  new  total  alone  picture
         1  Mill    2      2      2  mast-2.png
         2  Hill    1      3      1  mast-1.png

      roofs: 3 in_sight, 0 needs_pole, 0 blocked, 0 out_of_range, 0 off_map

      """
    expect dots_in("mast-1.png") == [(-1, 1, :blue)]
    expect dots_in("mast-2.png") == [(1, -1, :blue), (1, 0, :blue)]
  })
}

test "a map that gives its corner cell's center has its west and south edges, and no others"
    with scenarios {
  land = "NROWS 2\nNCOLS 3\nCELLSIZE 10\nXLLCENTER 105\nYLLCENTER -15\n0 0 0\n0 10.005 0\n"
  homes: List<Text> = [
    "A,120,-20,10.02", "B,129.99,-10.01,10.01", "C,130,-20,5", "D,100,0,5", "E,99.99,-20,5",
  ]
  with_tool(() => {
    expect run_on(land, ["Hill,100,-20,10,1000"], homes, "--flat")
      == hill_summary(1, needs_pole: 1, off_map: 3)
  })
}
