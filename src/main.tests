// These tests run the real main on a simulated machine.
import server/scenarios { CommandResult, read_file, read_file_bytes, run_command, write_file }
import ./seen { SeenDot }

// A strip of land from west to east, with a hill between x = 20 and x = 30.
const map = "ncols 8\nnrows 1\nxllcorner 0\nyllcorner 0\ncellsize 10\n0 0 15 0 0 0 0 0\n"
const masts = "name,x,y,height,range\nWest,5,5,10,45\nSpare,55,5,10,10\nEast,55,5,20,22\n"
const roofs = """
  name,x,y,height
  Ann,15,5,5
  "Bo, Jr",35,5,5
  =Cy,45,5,5
  Di,79,5,5
  Ed,80,5,5
  """

fn with_tool(scene: fn()) {
  files: [(Str, [u8]); 3] = [("map", map), ("masts", masts), ("roofs", roofs)]
  scenarios.run(main, autostart: false, files: files, scene)
}

test "it writes each roof's pole and the ranking" with scenarios {
  with_tool(() => {
    expect run_command("map masts roofs -o out") == CommandResult {
      stdout: """
        rank  mast   new  total  alone  picture
           1  East     2      2      2  mast-3.png
           2  West     1      3      1  mast-1.png
           3  Spare    0      3      1  mast-2.png

        roofs: 3 in_sight, 0 needs_pole, 0 blocked, 1 out_of_range, 1 off_map

        """,
    }

    expect read_file("out/poles.csv") == """
      roof,status,best_mast,best_pole,ranked_mast,ranked_pole
      Ann,in_sight,West,0.00,West,0.00
      "Bo, Jr",in_sight,East,0.00,East,0.00
      "'=Cy","in_sight","Spare","0.00","East","0.00"
      Di,out_of_range,,,,
      Ed,off_map,,,,

      """
    expect read_file("out/ranking.csv") == """
      rank,mast,new,total,alone,picture
      1,East,2,2,2,mast-3.png
      2,West,1,3,1,mast-1.png
      3,Spare,0,3,1,mast-2.png

      """
  })
}

test "it draws the whole map, and each mast's surroundings" with scenarios {
  with_tool(() => {
    expect run_command("map masts roofs -o out --pixels 40").exit_code == 0
    sizes = ["coverage", "mast-1", "mast-2", "mast-3"].map(name => {
      file = read_file_bytes("out/{name}.png") else []
      "{file.be32(16) else 0} by {file.be32(20) else 0}"
    })

    expect sizes == ["40 by 5", "40 by 8", "39 by 13", "40 by 8"]
  })
}

fn dots_in(name: Str) -> List<SeenDot> {
  seen.dots(read_file_bytes("out/{name}") else panic("{name} wasn't written"))
}

test "a roof's dot is blue if the picture's own mast serves it, and red if not" with scenarios {
  with_tool(() => {
    expect run_command("map masts roofs -o out").exit_code == 0
    expect dots_in("mast-1.png") == [(1, 0, :blue), (3, 0, :red), (4, 0, :red)]
    expect dots_in("mast-3.png") == [(-2, 0, :blue), (-1, 0, :blue)]
  })
}

fn poles_line(arguments: Str, line: Int) -> Text {
  expect run_command("map masts roofs -o out {arguments}").exit_code == 0
  (read_file("out/poles.csv") else "").lines()[line]
}

test "a roof is served if its pole is no taller than the limit" with scenarios {
  with_tool(() => {
    write_file("masts", "name,x,y,height,range\nWest,5,5,10,45\n")
    expect poles_line("--max-pole 12.5", 2) == `"Bo, Jr",needs_pole,West,12.50,West,12.50`
    expect poles_line("--max-pole 12.49", 2) == `"Bo, Jr",blocked,West,12.50,,`
  })
}

test "--fill gives a height to missing cells, and --flat leaves out the curve" with scenarios {
  with_tool(() => {
    write_file("map", "ncols 3 nrows 1 xllcorner 0 yllcorner 0 cellsize 1e4 nodata_value -1 0 -1 0")
    write_file("masts", "name,x,y,height,range\nWest,0,0,0,20000\n")
    write_file("roofs", "name,x,y,height\nAnn,20000,0,0\n")
    expect poles_line("--fill 1 --flat", 1) == "Ann,needs_pole,West,2.00,West,2.00"
    expect poles_line("--fill 1", 1) == "Ann,blocked,West,13.78,,"
  })
}

test "there may be no masts, or no roofs" with scenarios {
  with_tool(() => {
    write_file(each("masts", "roofs"), "name,x,y,height,range\n")
    result = run_command("map masts roofs -o out")
    expect result.exit_code == 0 and result.stdout.contains("0 in_sight, 0 needs_pole, 0 blocked")
  })
}

test "bad input is refused, and nothing is written" with scenarios {
  (arguments, message) = each(
    ("nowhere masts roofs", "nowhere: no such file or folder"),
    ("masts masts roofs", "masts: expected an Esri ASCII grid, whose header gives ncols"),
    ("map roofs roofs", "roofs: line 1: there's no column called range"),
    ("map masts latin", "latin: it isn't UTF-8 text"),
  )

  with_tool(() => {
    write_file("latin", [u8(0xe9)])
    expect run_command("{arguments} -o out")
      == CommandResult { exit_code: 2, stderr: "rooftops: {message}\n" }
    expect read_file("out/poles.csv") is none
  })
}

test "an input is never overwritten, and an output that can't be written is reported"
    with scenarios {
  with_tool(() => {
    write_file("poles.csv", roofs)
    expect run_command("map masts poles.csv -o .") == CommandResult {
      exit_code: 2,
      stderr: "rooftops: poles.csv: the output would overwrite it\n",
    }

    expect read_file("poles.csv") == roofs
    expect run_command("map masts roofs -o map/out").exit_code == 3
  })
}
