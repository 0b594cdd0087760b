// The command's tables: each roof's poles, and the ranking. command/ has its other tests.
import server/scenarios { CommandResult, read_file, run_command, write_file }
import ./command/tool { best_poles, hill_summary, map, pole_rows, run_on, with_tool }
import ./maps { level_map, map_with }

fn poles_line(arguments: Str, line: Int) -> Text {
  expect run_command("map masts roofs -o out {arguments}").exit_code == 0
  (read_file("out/poles.csv") else "").lines()[line]
}

test "the command writes each roof's pole and the ranking" with scenarios {
  with_tool(() => {
    expect run_command("map masts roofs -o out") == CommandResult {
      stdout: """
        rank  mast   new  total  alone  picture
           1  East     2      2      2  mast-3.png
           2  West     1      3      1  mast-1.png
           3  Spare    0      3      1  mast-2.png

        roofs: 3 in_sight, 0 needs_pole, 0 blocked, 1 out_of_range, 1 off_map

        """,
    }

    expect read_file("out/poles.csv") == """
      roof,status,best_mast,best_pole,ranked_mast,ranked_pole
      Ann,in_sight,West,0.00,West,0.00
      "Bo, Jr",in_sight,East,0.00,East,0.00
      "'=Cy","in_sight","Spare","0.00","East","0.00"
      Di,out_of_range,,,,
      Ed,off_map,,,,

      """
    expect read_file("out/ranking.csv") == """
      rank,mast,new,total,alone,picture
      1,East,2,2,2,mast-3.png
      2,West,1,3,1,mast-1.png
      3,Spare,0,3,1,mast-2.png

      """
  })
}

test "of masts that add nobody, the earlier is ranked higher" with scenarios {
  four: List<Text> = ["Twin,15,5,10,10", "Wide,20,5,10,15", "Edge,75,5,10,10", "Spare,70,5,10,5"]
  homes: List<Text> = ["A,5,5,5", "B,15,5,5", "C,25,5,5", "D,35,5,5", "E,65,5,5", "F,75,5,5"]
  with_tool(() => {
    expect run_on(level_map(8, 1, 10), four, homes) == """
      rank  mast   new  total  alone  picture
         1  Wide     4      4      4  mast-2.png
         2  Edge     2      6      2  mast-3.png
         3  Twin     0      6      3  mast-1.png
         4  Spare    0      6      2  mast-4.png

      roofs: 6 in_sight, 0 needs_pole, 0 blocked, 0 out_of_range, 0 off_map

      """
  })
}

test "there may be no masts, or no roofs" with scenarios {
  with_tool(() => {
    write_file(each("masts", "roofs"), "name,x,y,height,range\n")
    result = run_command("map masts roofs -o out")
    expect result.exit_code == 0 and result.stdout.contains("0 in_sight, 0 needs_pole, 0 blocked")
  })
}

test "a roof is served if its pole is no taller than the limit" with scenarios {
  with_tool(() => {
    write_file("masts", "name,x,y,height,range\nWest,5,5,10,45\n")
    expect poles_line("--max-pole 12.5", 2) == `"Bo, Jr",needs_pole,West,12.50,West,12.50`
    expect poles_line("--max-pole 12.49", 2) == `"Bo, Jr",blocked,West,12.50,,`
  })
}

test "the tallest pole is 3 m by default" with scenarios {
  with_tool(() => {
    _ = run_on(map, ["West,5,5,10,45"], ["Ann,35,5,14.5", "Bo,35,5,14.49"])
    expect pole_rows() == ["Ann,needs_pole,West,3.00,West,3.00", "Bo,blocked,West,3.01,,"]
  })
}

test "a pole over the curve of the earth is right to the centimetre" with scenarios {
  homes: List<Text> = [
    "A,25000,5000,11.78", "B,25000,5000,11.77", "C,25000,5000,8.78", "D,25000,5000,8.77",
  ]
  with_tool(() => {
    expect run_on(level_map(3, 1, 10_000), ["Hill,5000,5000,0,20000"], homes)
      == hill_summary(1, needs_pole: 2, blocked: 1)
    expect best_poles() == "0.00 0.01 3.00 3.01"
  })
}

test "--fill gives a height to missing cells, and --flat leaves out the curve" with scenarios {
  with_tool(() => {
    write_file("map", map_with("1e4", ["0 -1 0"], mark: -1))
    write_file("masts", "name,x,y,height,range\nWest,0,0,0,20000\n")
    write_file("roofs", "name,x,y,height\nAnn,20000,0,0\n")
    expect poles_line("--fill 1 --flat", 1) == "Ann,needs_pole,West,2.00,West,2.00"
    expect poles_line("--fill 1", 1) == "Ann,blocked,West,13.78,,"
  })
}

test "a mast's name isn't a formula in either table" with scenarios {
  with_tool(() => {
    _ = run_on(map, ["=West,5,5,10,45"], ["Ann,15,5,5"])
    for name in ["out/poles.csv", "out/ranking.csv"] {
      table = read_file(name) else panic("{name} wasn't written")
      expect table.count("'=West") == table.count("=West") > 0
    }
  })
}

test "a formula after a comma or a semicolon gets a ' inside its name or mount" with scenarios {
  with_tool(() => {
    homes: List<Text> = [`Ann,15,5,5,"house,+2m"`, "Bo;=1,15,5,5,"]
    expect run_on(level_map(3, 1, 10), ["Hill,5,5,10,1000"], homes, has_mounts: true)
      == hill_summary(2)
    expect pole_rows()[0].ends_with(`,"house,'+2m"`) and pole_rows()[1].starts_with(`"Bo;'=1",`)
  })
}

test "the order in which the cores finish their masts changes nothing" with scenarios {
  with_tool(() => {
    printed = run_command("map masts roofs -o first --pixels 8")
    simulate(only: [], () => {
      expect run_command("map masts roofs -o out --pixels 8") == printed
    })

    expect printed.exit_code == 0 and read_file("out/poles.csv") == read_file("first/poles.csv")
  })
}
