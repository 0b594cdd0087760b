// These tests run the real main on a simulated machine. command/ has more, by subject.
import io
import sim
import server/scenarios { CommandResult, read_file, read_file_bytes, run_command, write_file }
import ./command/tool {
  best_poles, dots_in, expect_nothing_written, expect_refused, hill_summary, map, masts, pole_rows,
  refusal, roofs, run_on, with_tool,
}
import ./grid { Grid }
import ./jobs { Job }
import ./lengths
import ./maps { level_map, map_with }
import ./plain
import ./plain_command
import ./seen { SeenDot }
import ./worlds { SmallSide, Terrain, random_world }

test "it writes each roof's pole and the ranking" with scenarios {
  with_tool(() => {
    expect run_command("map masts roofs -o out") == CommandResult {
      stdout: """
        rank  mast   new  total  alone  picture
           1  East     2      2      2  mast-3.png
           2  West     1      3      1  mast-1.png
           3  Spare    0      3      1  mast-2.png

        roofs: 3 in_sight, 0 needs_pole, 0 blocked, 1 out_of_range, 1 off_map

        """,
    }

    expect read_file("out/poles.csv") == """
      roof,status,best_mast,best_pole,ranked_mast,ranked_pole
      Ann,in_sight,West,0.00,West,0.00
      "Bo, Jr",in_sight,East,0.00,East,0.00
      "'=Cy","in_sight","Spare","0.00","East","0.00"
      Di,out_of_range,,,,
      Ed,off_map,,,,

      """
    expect read_file("out/ranking.csv") == """
      rank,mast,new,total,alone,picture
      1,East,2,2,2,mast-3.png
      2,West,1,3,1,mast-1.png
      3,Spare,0,3,1,mast-2.png

      """
  })
}

test "a zero-width space after a heading doesn't hide its column" with scenarios {
  with_tool(() => {
    write_file("map", map_with("1000", ["0 10 0"]))
    write_file(
      "masts",
      "name,x,y,height,range,mhz\u{200b}\n\u{2060} Hill \u{200b},500,500,10,5000,5800\n",
    )
    write_file("roofs", "name,x,y,height\nFarm,2500,500,13.11\n")
    expect run_command("map masts roofs --out out --flat").exit_code == 0
    expect pole_rows() == ["Farm,grazing,Hill,3.01,,,0.00,1000"]
  })
}

test "a zero-width space makes another customer only if it's inside the name" with scenarios {
  with_tool(() => {
    write_file(
      "roofs",
      "name,x,y,height\nAnn,15,5,5\nA\u{200b}nn,15,5,5\n\u{feff}Ann\u{200b},45,5,5\n",
    )
    expect_refused("map masts roofs --flat", "roofs: line 4: name must be unique, and not blank")
  })
}

test "ditto marks that would join two rows are refused, and nothing is written" with scenarios {
  (file, text) = each(
    ("roofs", "name,street,x,y,height\nAnn,High St,15,5,5\nBo,\",45,5,5\nCy,\",15,5,5\n"),
    (
      "masts",
      "name,x,y,height,range,owner\r\nHill,5,5,10,1000,Council\r\nMill,15,5,10,1000,\" \r\nSilo,35,5,10,1000,\"\r\n",
    ),
  )

  message = "a quote runs on into the next line; if it's a ditto mark, write the cell out"
  with_tool(() => {
    write_file(file, text)
    expect_refused("map masts roofs --flat", "{file}: line 3: {message}")
  })
}

test "a quoted cell may have several lines, be a quote or begin with a comma" with scenarios {
  with_tool(() => {
    write_file("map", map_with("10", ["0 0 50 0 0"]))
    write_file("masts", "name,x,y,height,range\nHill,5,5,10,1000\n")
    write_file(
      "roofs",
      "name,street,x,y,height\nAnn,\"1 High St,\nUpton\",15,5,5\nBo,\"\"\"\",45,5,5\nCy,\", Upton\",15,5,5\n",
    )
    expect run_command("map masts roofs --out out --flat")
      == CommandResult { stdout: hill_summary(2, blocked: 1) }
  })
}

// These pictures are read back, so they're kept small.
type TinySide = Int where 1 <= it <= 9

test "a mast's picture shows just the roofs in its range, each in its own cell" (
  seed: u64,
  columns: TinySide,
  rows: TinySide,
  terrain: Terrain,
) with scenarios {
  world = random_world(seed, columns, rows, terrain)
  var expected = List<SeenDot>()
  for roof in world.roofs {
    pole = plain.pole_for_roof(world.map, world.mast, roof, true) else continue
    cell = (roof.spot else continue).cell()
    (east, south) = (cell.column - world.mast.cell.column, cell.row - world.mast.cell.row)
    if (east, south) != (0, 0) {
      expected.push((east, south, if pole <= 300 { :blue } else { :red }))
    }
  }

  with_tool(() => {
    _ = run_job(jobs.job_of(world, 1600))
    expect dots_in("mast-1.png") == expected
  })
}

test "accepted input gives every table and picture, at any size" (
  seed: u64,
  columns: SmallSide,
  rows: SmallSide,
  terrain: Terrain,
  size: u8,
) with scenarios {
  world = random_world(seed, columns, rows, terrain)
  longest = Int(size) / 4 + 1
  with_tool(() => {
    _ = run_job(jobs.job_of(world, longest))
    expect pole_rows().size == world.roofs.size and read_file("out/ranking.csv") is not none
    for name in ["mast-1.png", "coverage.png"] {
      file = read_file_bytes("out/{name}") else []
      expect file.be32(16) is some(width) and 1 <= width <= longest
      expect file.be32(20) is some(height) and 1 <= height <= longest
    }
  })
}

fn run_job(job: Job) -> Text {
  (mast_rows, roof_rows) = (job.mast_rows(), job.roof_rows())
  run_on(job.map_text(), mast_rows, roof_rows, job.options(), job.has_mhz_column(), job.has_mounts)
}

fn expect_plain_outputs(job: Job) {
  expected = plain_command.outputs(job)
  with_tool(() => {
    expect run_job(job).lines().last() == expected.tally
    expect pole_rows() == expected.pole_rows
    expect read_file("out/ranking.csv") == expected.ranking
    for name, pixels in expected.pictures {
      expect seen.pixels(read_file_bytes("out/{name}") else panic("{name} wasn't written"))
        == pixels
    }
  })
}

test "with several masts, every table and picture is the plain version's" (
  seed: u64,
  columns: SmallSide,
  rows: SmallSide,
  terrain: Terrain,
) with scenarios {
  expect_plain_outputs(
    jobs.random_job(seed, random_world(seed, columns, rows, terrain).map, terrain)
  )
}

test "on hills, every table and picture is the plain version's" (seed: u64, terrain: Terrain)
    with scenarios {
  set_time_limit(120s)
  expect_plain_outputs(jobs.random_job(seed, worlds.hilly_world(seed, terrain).map, terrain))
}

test "with zones, every table and picture is the plain version's" (
  seed: u64,
  columns: SmallSide,
  rows: SmallSide,
  terrain: Terrain,
) with scenarios {
  job = jobs.random_job(seed, random_world(seed, columns, rows, terrain).map, terrain)
  expect_plain_outputs(jobs.with_zones(job, seed))
}

test "on hills with zones, every table and picture is the plain version's" (
  seed: u64,
  terrain: Terrain,
) with scenarios {
  set_time_limit(120s)
  job = jobs.random_job(seed, worlds.hilly_world(seed, terrain).map, terrain)
  expect_plain_outputs(jobs.with_zones(job, seed))
}

fn job_with_mounts(seed: u64, land: Grid, terrain: Terrain, has_zones: Bool) -> Job {
  job = jobs.with_mounts(jobs.random_job(seed, land, terrain), seed)
  if has_zones { jobs.with_zones(job, seed) } else { job }
}

test "with mounts, every table and picture is the plain version's" (
  seed: u64,
  columns: SmallSide,
  rows: SmallSide,
  terrain: Terrain,
  has_zones: Bool,
) with scenarios {
  land = random_world(seed, columns, rows, terrain).map
  expect_plain_outputs(job_with_mounts(seed, land, terrain, has_zones))
}

test "a row gets the status, best mast and best pole that it would get by itself" (
  seed: u64,
  columns: SmallSide,
  rows: SmallSide,
  terrain: Terrain,
  has_zones: Bool,
  chosen: u8,
) with scenarios {
  job = job_with_mounts(seed, random_world(seed, columns, rows, terrain).map, terrain, has_zones)
  if job.roofs.is_empty() { return }
  roof = Int(chosen) % job.roofs.size
  with_tool(() => {
    _ = run_job(job)
    among_others = pole_rows()[roof]
    _ = run_job(Job { ..job, roofs: [job.roofs[roof]] })
    alone = pole_rows()[0]
    expect alone.split(',').list()[..4] == among_others.split(',').list()[..4]
  })
}

fn job_with_holes(seed: u64, land: Grid, terrain: Terrain, has_zones: Bool) -> Job {
  jobs.with_holes(job_with_mounts(seed, land, terrain, has_zones), seed)
}

test "with holes, every table and picture is the plain version's" (
  seed: u64,
  columns: SmallSide,
  rows: SmallSide,
  terrain: Terrain,
  has_zones: Bool,
) with scenarios {
  land = random_world(seed, columns, rows, terrain).map
  expect_plain_outputs(job_with_holes(seed, land, terrain, has_zones))
}

test "filling holes higher never shortens a pole, or gives a roof a mast" (
  seed: u64,
  side: SmallSide,
  terrain: Terrain,
  has_zones: Bool,
  lift: lengths.Height,
) with scenarios {
  job = job_with_holes(seed, random_world(seed, side, side, terrain).map, terrain, has_zones)
  fill = job.fill else panic("a job with holes has a fill")
  with_tool(() => {
    poles = [fill, min(fill + lift, lengths.max_height)].map(height => {
      _ = run_job(job.filled_with(height))
      best_poles().split(' ').map(pole => pole.to_float() else F64.infinity())
    })

    for roof, pole in poles[0] { expect poles[1][roof] >= pole }
  })
}

test "a mast's name isn't a formula in either table" with scenarios {
  with_tool(() => {
    _ = run_on(map, ["=West,5,5,10,45"], ["Ann,15,5,5"])
    for name in ["out/poles.csv", "out/ranking.csv"] {
      table = read_file(name) else panic("{name} wasn't written")
      expect table.count("'=West") == table.count("=West") > 0
    }
  })
}

test "the order in which the cores finish their masts changes nothing" with scenarios {
  with_tool(() => {
    printed = run_command("map masts roofs -o first --pixels 8")
    simulate(only: [], () => {
      expect run_command("map masts roofs -o out --pixels 8") == printed
    })

    expect printed.exit_code == 0 and read_file("out/poles.csv") == read_file("first/poles.csv")
  })
}

fn poles_line(arguments: Str, line: Int) -> Text {
  expect run_command("map masts roofs -o out {arguments}").exit_code == 0
  (read_file("out/poles.csv") else "").lines()[line]
}

test "a roof is served if its pole is no taller than the limit" with scenarios {
  with_tool(() => {
    write_file("masts", "name,x,y,height,range\nWest,5,5,10,45\n")
    expect poles_line("--max-pole 12.5", 2) == `"Bo, Jr",needs_pole,West,12.50,West,12.50`
    expect poles_line("--max-pole 12.49", 2) == `"Bo, Jr",blocked,West,12.50,,`
  })
}

test "the tallest pole is 3 m by default" with scenarios {
  with_tool(() => {
    _ = run_on(map, ["West,5,5,10,45"], ["Ann,35,5,14.5", "Bo,35,5,14.49"])
    expect pole_rows() == ["Ann,needs_pole,West,3.00,West,3.00", "Bo,blocked,West,3.01,,"]
  })
}

test "--fill gives a height to missing cells, and --flat leaves out the curve" with scenarios {
  with_tool(() => {
    write_file("map", map_with("1e4", ["0 -1 0"], mark: -1))
    write_file("masts", "name,x,y,height,range\nWest,0,0,0,20000\n")
    write_file("roofs", "name,x,y,height\nAnn,20000,0,0\n")
    expect poles_line("--fill 1 --flat", 1) == "Ann,needs_pole,West,2.00,West,2.00"
    expect poles_line("--fill 1", 1) == "Ann,blocked,West,13.78,,"
  })
}

test "there may be no masts, or no roofs" with scenarios {
  with_tool(() => {
    write_file(each("masts", "roofs"), "name,x,y,height,range\n")
    result = run_command("map masts roofs -o out")
    expect result.exit_code == 0 and result.stdout.contains("0 in_sight, 0 needs_pole, 0 blocked")
  })
}

test "bad input is refused, and nothing is written" with scenarios {
  (arguments, message) = each(
    ("nowhere masts roofs", "nowhere: no such file or folder"),
    ("masts masts roofs", "masts: expected an Esri ASCII grid, whose header gives ncols"),
    ("map roofs roofs", "roofs: line 1: there's no column called range"),
    ("map masts latin", "latin: it isn't UTF-8 text"),
  )

  with_tool(() => {
    write_file("latin", [u8(0xe9)])
    expect_refused(arguments, message)
  })
}

// Runs the command, and makes a change just before one of its file operations, if it has that many.
fn run_with_change(operation: Int, change: concurrent fn()) -> CommandResult {
  sim.pause_at_file_operation(
    operation,
    1m,
    () => run_command("map masts roofs -o out{operation} --pixels 8"),
    _ => change(),
  ).0
}

fn refused_as_changed(file: Str) -> CommandResult {
  refusal("{file}: it has changed since it was read")
}

// The first file operation after the command has read its three inputs and checked that they
// haven't changed. Tests make a change before each operation up to this one. The first shows that
// it's 24.
const after_reading = 24

test "a change to the last input is noticed until reading ends, and no later" with scenarios {
  (operation, exit_code) = each((after_reading - 1, 2), (after_reading, 0))
  with_tool(() => {
    expect run_with_change(operation, () => write_file("roofs", "")).exit_code == exit_code
  })
}

test "a wall that's moved while the map is read is never missed" with scenarios {
  (wall, level) = ("150.000 ".repeat(100), "100.000 ".repeat(100))
  maps = [98, 2].map(at => map_with("1", List.filled_by(100, row => if row == at {
    wall
  } else {
    level
  })))

  operation = each(1..=after_reading)
  with_tool(() => {
    write_file("map", maps[0])
    write_file("masts", "name,x,y,height,range\nHill,5,99,10,110\n")
    write_file("roofs", "name,x,y,height\nR,5,0,5\n")
    result = run_with_change(operation, () => write_file("map", maps[1]))
    expect result.stdout == hill_summary(0, blocked: 1) or result == refused_as_changed("map")
  })
}

// Each of these changes the tables. The first keeps the file's size.
fn edits_of(file: Str) -> List<Text> {
  match file {
    "map" => ["11", "11.0", "9"].map(size => map.replace("10", size))
    "masts" => ["Wast", "Western", "W"].map(name => masts.replace("West", name))
    else => ["Amy", "Annie", "A"].map(name => roofs.replace("Ann", name))
  }
}

test "an input is refused if it changes while it's read, and not if it does before or after"
    with scenarios {
  set_time_limit(120s)
  (file, original) = each(("map", map), ("masts", masts), ("roofs", roofs))
  edited = edits_of(file)[each(0..3)]
  with_tool(() => {
    tables = [edited[..], original].map(text => {
      write_file(file, text)
      expect run_command("map masts roofs -o whole --pixels 8").exit_code == 0
      read_file("whole/poles.csv")
    })

    var outcomes = List<Text?>()
    for operation in 1..=after_reading {
      write_file(file, original)
      result = run_with_change(operation, () => write_file(file, edited))
      outcomes.push(read_file("out{operation}/poles.csv"))
      if result.exit_code != 0 {
        expect result == refused_as_changed(file)
        expect_nothing_written("out{operation}")
      }
    }

    outcomes.dedup()
    expect outcomes == [tables[0], none, tables[1]]
  })
}

test "an input may be replaced by renaming while it's read" with scenarios {
  (file, text) = each(("map", map), ("masts", masts), ("roofs", roofs))
  with_tool(() => {
    expected = run_command("map masts roofs -o whole --pixels 8")
    for operation in 1..=after_reading {
      write_file("new", text + "\n".repeat(operation))
      expect run_with_change(operation, () => {
        scenarios.main_host()
          .run_function(() => io.rename("new", "./{file}") catch e { panic("{e}") })
      }) == expected

      expect read_file("new") is none
    }
  })
}

test "an input is never overwritten, and an output that can't be written is reported"
    with scenarios {
  with_tool(() => {
    write_file("poles.csv", roofs)
    expect run_command("map masts poles.csv -o .")
      == refusal("poles.csv: the output would overwrite it")

    expect read_file("poles.csv") == roofs
    result = run_command("map masts roofs -o map/out")
    expect (result.exit_code, result.stdout) == (3, "") and result.stderr.contains("map")
  })
}

test "neither the map nor the list of masts is overwritten" with scenarios {
  (contents, arguments) = each((map, "ranking.csv masts roofs"), (masts, "map ranking.csv roofs"))
  with_tool(() => {
    write_file("ranking.csv", contents)
    expect run_command("{arguments} -o .") == refusal("ranking.csv: the output would overwrite it")

    expect read_file("ranking.csv") == contents
  })
}

test "one mast's picture that can't be saved stops the run, whichever core has it" with scenarios {
  name = each("mast-1.png", "mast-2.png", "mast-3.png")
  with_tool(() => {
    write_file(name, roofs)
    expect run_command("map masts {name} -o .") == refusal("{name}: the output would overwrite it")

    expect read_file(name) == roofs and read_file("poles.csv") is none
  })
}

test "of masts that add nobody, the earlier is ranked higher" with scenarios {
  four: List<Text> = ["Twin,15,5,10,10", "Wide,20,5,10,15", "Edge,75,5,10,10", "Spare,70,5,10,5"]
  homes: List<Text> = ["A,5,5,5", "B,15,5,5", "C,25,5,5", "D,35,5,5", "E,65,5,5", "F,75,5,5"]
  with_tool(() => {
    expect run_on(level_map(8, 1, 10), four, homes) == """
      rank  mast   new  total  alone  picture
         1  Wide     4      4      4  mast-2.png
         2  Edge     2      6      2  mast-3.png
         3  Twin     0      6      3  mast-1.png
         4  Spare    0      6      2  mast-4.png

      roofs: 6 in_sight, 0 needs_pole, 0 blocked, 0 out_of_range, 0 off_map

      """
  })
}

test "a pole over the curve of the earth is right to the centimetre" with scenarios {
  homes: List<Text> = [
    "A,25000,5000,11.78", "B,25000,5000,11.77", "C,25000,5000,8.78", "D,25000,5000,8.77",
  ]
  with_tool(() => {
    expect run_on(level_map(3, 1, 10_000), ["Hill,5000,5000,0,20000"], homes)
      == hill_summary(1, needs_pole: 2, blocked: 1)
    expect best_poles() == "0.00 0.01 3.00 3.01"
  })
}

test "a formula after a comma or a semicolon gets a ' inside its name or mount" with scenarios {
  with_tool(() => {
    homes: List<Text> = [`Ann,15,5,5,"house,+2m"`, "Bo;=1,15,5,5,"]
    expect run_on(level_map(3, 1, 10), ["Hill,5,5,10,1000"], homes, has_mounts: true)
      == hill_summary(2)
    expect pole_rows()[0].ends_with(`,"house,'+2m"`) and pole_rows()[1].starts_with(`"Bo;'=1",`)
  })
}

test "a row of empty cells is refused, and so is a map with a byte-order mark" with scenarios {
  (file, text, message) = each(
    ("roofs", "name,x,y,height\nAnn,15,5,5\n,,,\n", "line 3: name must be unique, and not blank"),
    ("map", "\u{feff}{map}", "expected an Esri ASCII grid, whose header gives ncols"),
  )

  with_tool(() => {
    write_file(file, text)
    expect_refused("map masts roofs", "{file}: {message}")
  })
}
