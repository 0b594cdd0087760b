// Fresnel zones: the poles, statuses and columns that they give, and their options.
import server/scenarios { read_file, read_file_bytes, run_command, write_file }
import ../maps { map_with }
import ../seen
import ./tool { dots_in, expect_nothing_written, expect_refused, map, pole_rows, run_on, with_tool }

test "with zones, a pole keeps its room over a hill" with scenarios {
  homes: List<Text> = [
    "A,2500,500,16.12", "B,2500,500,16.11", "C,2500,500,13.12",
    "D,2500,500,13.11", "E,2500,500,7", "F,2500,500,6.99",
  ]

  with_tool(() => {
    expect run_on(
      map_with("1000", ["0 10 0"]),
      ["Hill,500,500,10,5000"],
      homes,
      "--flat --mhz 5800",
    ) == """
      rank  mast  new  total  alone  picture
         1  Hill    3      3      3  mast-1.png

      roofs: 1 in_sight, 2 needs_pole, 2 grazing, 1 blocked, 0 out_of_range, 0 off_map

      """
    expect read_file("out/poles.csv") == """
      roof,status,best_mast,best_pole,ranked_mast,ranked_pole,bare_pole,obstacle
      A,in_sight,Hill,0.00,Hill,0.00,0.00,
      B,needs_pole,Hill,0.01,Hill,0.01,0.00,1000
      C,needs_pole,Hill,3.00,Hill,3.00,0.00,1000
      D,grazing,Hill,3.01,,,0.00,1000
      E,grazing,Hill,9.12,,,3.00,1000
      F,blocked,Hill,9.13,,,3.01,1000

      """
  })
}

test "a mast with a narrower zone may be the best, though it's lower" with scenarios {
  land = map_with("1000", ["0 10 0 10 0"])
  both: List<Text> = ["West,500,500,12,5000,900", "East,4500,500,10,5000,"]
  homes: List<Text> = ["Farm,2500,500,14", "Barn,2500,500,9"]
  with_tool(() => {
    expect run_on(land, both, homes, "--flat --mhz 5800", has_mhz: true) == """
      rank  mast  new  total  alone  picture
         1  East    1      1      1  mast-2.png
         2  West    0      1      0  mast-1.png

      roofs: 0 in_sight, 1 needs_pole, 1 grazing, 0 blocked, 0 out_of_range, 0 off_map

      """
    expect pole_rows()
      == ["Farm,needs_pole,East,2.12,East,2.12,0.00,1000", "Barn,grazing,East,7.12,,,1.00,1000"]
  })
}

test "room is kept at the crossings between steps, on a round earth" with scenarios {
  land = map_with("500", ["0 0 0 0 0", "0 0 0 0 12", "0 0 0 12 0", "0 0 12 0 0"])
  homes: List<Text> = ["Farm,2250,750,9", "Barn,2250,1750,5", "Inn,1750,1750,1"]
  options = "--clearance 100 --max-pole 8"
  with_tool(() => {
    expect run_on(land, ["Hill,250,250,20,5000,2400"], homes, options, has_mhz: true) == """
      rank  mast  new  total  alone  picture
         1  Hill    2      2      2  mast-1.png

      roofs: 0 in_sight, 2 needs_pole, 1 grazing, 0 blocked, 0 out_of_range, 0 off_map

      """
    expect pole_rows() == [
      "Farm,grazing,Hill,10.04,,,0.00,1031",
      "Barn,needs_pole,Hill,2.82,Hill,2.82,0.00,625",
      "Inn,needs_pole,Hill,0.63,Hill,0.63,0.00,708",
    ]
  })
}

test "with a clearance of 0, poles are bare, but bare_pole, obstacle and grazing still appear"
    with scenarios {
  land = map_with("12.5", ["0 12 0 16 0 0 0"])
  homes: List<Text> = ["Farm,56,6,17", "Next,18,6,0", "Far,81,6,5", "Gone,-1,6,5"]
  with_tool(() => {
    expect run_on(land, ["Hill,6,6,10,65"], homes, "--flat --mhz 100 --clearance 0") == """
      rank  mast  new  total  alone  picture
         1  Hill    2      2      2  mast-1.png

      roofs: 1 in_sight, 1 needs_pole, 0 grazing, 0 blocked, 1 out_of_range, 1 off_map

      """
    expect pole_rows() == [
      "Farm,needs_pole,Hill,1.00,Hill,1.00,1.00,13",
      "Next,in_sight,Hill,0.00,Hill,0.00,0.00,",
      "Far,out_of_range,,,,,,",
      "Gone,off_map,,,,,,",
    ]
  })
}

test "a roof is grazing if any mast has a bare pole for it, and not just the best" with scenarios {
  land = map_with("1000", ["0 10 0 12 0"])
  both: List<Text> = ["West,500,500,10,5000,900", "East,4500,500,10,5000,60000"]
  with_tool(() => {
    expect run_on(land, both, ["Farm,2500,500,9"], "--flat", has_mhz: true) == """
      rank  mast  new  total  alone  picture
         1  West    0      0      0  mast-1.png
         2  East    0      0      0  mast-2.png

      roofs: 0 in_sight, 0 needs_pole, 1 grazing, 0 blocked, 0 out_of_range, 0 off_map

      """
    expect pole_rows() == ["Farm,grazing,East,6.90,,,5.00,1000"]

    // A mast's own picture judges by that mast alone.
    expect dots_in("mast-1.png") == [(2, 0, :purple)] and dots_in("mast-2.png") == [(-2, 0, :red)]
    whole = read_file_bytes("out/coverage.png") else panic("it wasn't written")
    expect seen.top_colors(whole)[2] == [160, 32, 200]
  })
}

test "a column of frequencies turns zones on, even with no masts" with scenarios {
  with_tool(() => {
    expect run_on(map, [], ["Ann,15,5,5"], "--clearance 50", has_mhz: true).contains("0 grazing")
    expect pole_rows() == ["Ann,out_of_range,,,,,,"]
  })
}

test "a bad frequency or clearance is refused, and nothing is written" with scenarios {
  (cell, options, message) = each(
    ("", "", "masts: line 3: mhz is blank, and there's no --mhz"),
    ("5.8", "--mhz 5800", "masts: line 3: mhz must be a whole number from 100 to 100000"),
    ("900", "--mhz 99", "--mhz"),
    ("900", "--mhz 100001", "--mhz"),
    ("900", "--mhz 5800.0", "--mhz"),
    ("900", "--clearance 101", "--clearance"),
    ("900", "--clearance -1", "--clearance"),
    ("900", "--clearance 0.6", "--clearance"),
  )

  with_tool(() => {
    write_file("masts", "name,x,y,height,range,mhz\nHill,5,5,10,50,5800\nMill,15,5,10,50,{cell}\n")
    result = run_command("map masts roofs -o out {options}")
    expect (result.exit_code, result.stdout) == (2, "") and result.stderr.contains(message)
    expect_nothing_written()
  })
}

test "--clearance is refused with zones off" with scenarios {
  with_tool(() => {
    expect_refused(
      "map masts roofs --clearance 60",
      "--clearance needs a frequency; give --mhz, or a column called mhz",
    )
  })
}
