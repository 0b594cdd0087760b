// Inputs that change during a run, and outputs that can't be written.
import io
import sim
import server/scenarios { CommandResult, read_file, run_command, write_file }
import ../maps { map_with }
import ./tool { expect_nothing_written, hill_summary, map, masts, refusal, roofs, with_tool }

// The first file operation after the command has read its three inputs and checked that they
// haven't changed. Tests make a change before each operation up to this one. The first shows that
// it's 24.
const after_reading = 24

// Runs the command, and makes a change just before one of its file operations, if it has that many.
fn run_with_change(operation: Int, change: concurrent fn()) -> CommandResult {
  sim.pause_at_file_operation(
    operation,
    1m,
    () => run_command("map masts roofs -o out{operation} --pixels 8"),
    _ => change(),
  ).0
}

fn refused_as_changed(file: Str) -> CommandResult {
  refusal("{file}: it has changed since it was read")
}

// Each of these changes the tables. The first keeps the file's size.
fn edits_of(file: Str) -> List<Text> {
  match file {
    "map" => ["11", "11.0", "9"].map(size => map.replace("10", size))
    "masts" => ["Wast", "Western", "W"].map(name => masts.replace("West", name))
    else => ["Amy", "Annie", "A"].map(name => roofs.replace("Ann", name))
  }
}

test "a change to the last input is noticed until reading ends, and no later" with scenarios {
  (operation, exit_code) = each((after_reading - 1, 2), (after_reading, 0))
  with_tool(() => {
    expect run_with_change(operation, () => write_file("roofs", "")).exit_code == exit_code
  })
}

test "a wall that's moved while the map is read is never missed" with scenarios {
  (wall, level) = ("150.000 ".repeat(100), "100.000 ".repeat(100))
  maps = [98, 2].map(at => map_with("1", List.filled_by(100, row => if row == at {
    wall
  } else {
    level
  })))

  operation = each(1..=after_reading)
  with_tool(() => {
    write_file("map", maps[0])
    write_file("masts", "name,x,y,height,range\nHill,5,99,10,110\n")
    write_file("roofs", "name,x,y,height\nR,5,0,5\n")
    result = run_with_change(operation, () => write_file("map", maps[1]))
    expect result.stdout == hill_summary(0, blocked: 1) or result == refused_as_changed("map")
  })
}

test "an input is refused if it changes while it's read, and not if it does before or after"
    with scenarios {
  set_time_limit(120s)
  (file, original) = each(("map", map), ("masts", masts), ("roofs", roofs))
  edited = edits_of(file)[each(0..3)]
  with_tool(() => {
    tables = [edited[..], original].map(text => {
      write_file(file, text)
      expect run_command("map masts roofs -o whole --pixels 8").exit_code == 0
      read_file("whole/poles.csv")
    })

    var outcomes = List<Text?>()
    for operation in 1..=after_reading {
      write_file(file, original)
      result = run_with_change(operation, () => write_file(file, edited))
      outcomes.push(read_file("out{operation}/poles.csv"))
      if result.exit_code != 0 {
        expect result == refused_as_changed(file)
        expect_nothing_written("out{operation}")
      }
    }

    outcomes.dedup()
    expect outcomes == [tables[0], none, tables[1]]
  })
}

test "an input may be replaced by renaming while it's read" with scenarios {
  (file, text) = each(("map", map), ("masts", masts), ("roofs", roofs))
  with_tool(() => {
    expected = run_command("map masts roofs -o whole --pixels 8")
    for operation in 1..=after_reading {
      write_file("new", text + "\n".repeat(operation))
      expect run_with_change(operation, () => {
        scenarios.main_host()
          .run_function(() => io.rename("new", "./{file}") catch e { panic("{e}") })
      }) == expected

      expect read_file("new") is none
    }
  })
}

test "an input is never overwritten, and an output that can't be written is reported"
    with scenarios {
  with_tool(() => {
    write_file("poles.csv", roofs)
    expect run_command("map masts poles.csv -o .")
      == refusal("poles.csv: the output would overwrite it")

    expect read_file("poles.csv") == roofs
    result = run_command("map masts roofs -o map/out")
    expect (result.exit_code, result.stdout) == (3, "") and result.stderr.contains("map")
  })
}

test "neither the map nor the list of masts is overwritten" with scenarios {
  (contents, arguments) = each((map, "ranking.csv masts roofs"), (masts, "map ranking.csv roofs"))
  with_tool(() => {
    write_file("ranking.csv", contents)
    expect run_command("{arguments} -o .") == refusal("ranking.csv: the output would overwrite it")

    expect read_file("ranking.csv") == contents
  })
}

test "one mast's picture that can't be saved stops the run, whichever core has it" with scenarios {
  name = each("mast-1.png", "mast-2.png", "mast-3.png")
  with_tool(() => {
    write_file(name, roofs)
    expect run_command("map masts {name} -o .") == refusal("{name}: the output would overwrite it")

    expect read_file(name) == roofs and read_file("poles.csv") is none
  })
}
