// Cells that have no data, with and without --fill.
import server/scenarios { write_file }
import ../maps { map_with }
import ./tool { dots_in, expect_refused, hill_summary, pole_rows, run_on, with_tool }

test "a cell of -9999 is refused, though the header gives another mark" with scenarios {
  with_tool(() => {
    write_file("map", map_with("10", ["0 0 -9999 0 0"], mark: -32768))
    write_file("masts", "name,x,y,height,range\nHill,5,5,10,1000\n")
    write_file("roofs", "name,x,y,height\nFarm,45,5,5\n")
    expect_refused(
      "map masts roofs",
      "map: row 1, column 3 has no data; give such cells a height with --fill",
    )
  })
}

test "--fill fills both -9999 and the header's own mark" with scenarios {
  strip = map_with("10", ["0 -9999.0 0 0 0 -32768 0"], mark: -32768)
  with_tool(() => {
    expect run_on(strip, ["Hill,35,5,10,1000"], ["West,5,5,5", "East,65,5,5"], "--fill 30")
      == hill_summary(0, blocked: 2)
    expect pole_rows() == ["West,blocked,Hill,35.00,,", "East,blocked,Hill,35.00,,"]
  })
}

test "a roof in a hole is off the map, and doesn't stand on the fill" with scenarios {
  land = map_with("10", ["100 100 150 100 -9999"])
  homes: List<Text> = ["Farm,45,5,5", "Mill,35,5,5", "Inn,15,5,5"]
  with_tool(() => {
    expect run_on(land, ["Hill,5,5,10,1000"], homes, "--flat --fill 1000")
      == hill_summary(1, blocked: 1, off_map: 1)
    expect pole_rows()
      == ["Farm,off_map,,,,", "Mill,blocked,Hill,65.00,,", "Inn,in_sight,Hill,0.00,Hill,0.00"]
    for name in ["mast-1.png", "coverage.png"] {
      expect dots_in(name) == [(1, 0, :blue), (3, 0, :red)]
    }
  })
}

test "a mast in a hole is refused, and nothing is written" with scenarios {
  with_tool(() => {
    write_file("map", map_with("10", ["-9999 100 150 100 100"]))
    write_file("masts", "name,x,y,height,range\nEast,35,5,10,1000\nHill,5,5,10,1000\n")
    expect_refused(
      "map masts roofs --flat --fill 1000",
      "masts: line 3: the mast is in a cell that has no data",
    )
  })
}

test "real ground at the fill's height is no hole" with scenarios {
  land = map_with("10", ["0 -32768 0 0 -9999.0"], mark: -32768)
  homes: List<Text> = ["Farm,10,5,5,house", "Farm,20,5,5,barn", "Mill,39.99,5,5,", "Inn,45,5,5,"]
  with_tool(() => {
    expect run_on(land, ["Hill,5,5,10,25"], homes, "--flat --fill 0 --mhz 5800", has_mounts: true)
      == """
        rank  mast  new  total  alone  picture
           1  Hill    1      1      1  mast-1.png

        roofs: 1 in_sight, 0 needs_pole, 0 grazing, 0 blocked, 1 out_of_range, 2 off_map

        """
  })
}
