// Walls that are one cell thick.
import server/scenarios
import ../maps { walled_map }
import ./tool { best_poles, hill_summary, run_on, with_tool }

test "a wall whose cells touch only at corners hides what's behind it" with scenarios {
  land = walled_map(22, 22, 30, (column, row) => column + row == 21)
  homes: List<Text> = ["Farm,205,205,5", "Barn,215,205,5", "Inn,115,115,5", "Mill,105,105,5"]
  with_tool(() => {
    expect run_on(land, ["Hill,5,5,10,1000"], homes) == hill_summary(1, blocked: 3)
    expect best_poles() == "43.10 43.75 25.96 0.00"
  })
}

test "a wall is met halfway between two steps, on all four diagonals" with scenarios {
  land = walled_map(9, 9, 16, (column, row) => (column - 4).abs() + (row - 4).abs() == 3)
  homes: List<Text> = [
    "NE,75,75,5", "NW,15,75,5", "SE,75,15,5", "SW,15,15,5",
    "NE low,75,75,4.99", "NW low,15,75,4.99", "SE low,75,15,4.99", "SW low,15,15,4.99",
  ]

  with_tool(() => {
    expect run_on(land, ["Hill,45,45,10,1000"], homes, "--max-pole 17")
      == hill_summary(0, needs_pole: 4, blocked: 4)
    expect best_poles() == "17.00 17.00 17.00 17.00 17.01 17.01 17.01 17.01"
  })
}

test "a ray meets the top of a wall that it crosses from the side" with scenarios {
  land = walled_map(5, 4, 16, (_, row) => row == 2)
  with_tool(() => {
    expect run_on(land, ["Hill,5,5,10,1000"], ["Farm,45,35,5", "Barn,45,35,4.99"], "--max-pole 14")
      == hill_summary(0, needs_pole: 1, blocked: 1)
    expect best_poles() == "14.00 14.01"
  })
}

test "a ray meets the top of a diagonal wall that leads away from the mast" with scenarios {
  land = walled_map(5, 4, 20, (column, row) => column - row == 2)
  with_tool(() => {
    expect run_on(land, ["Hill,5,5,10,1000"], ["Farm,45,15,5", "Barn,45,15,4.99"], "--max-pole 20")
      == hill_summary(0, needs_pole: 1, blocked: 1)
    expect best_poles() == "20.00 20.01"
  })
}

test "walls beside a ray, or before its first step, hide nothing" with scenarios {
  land = walled_map(7, 3, 30, (column, row) => (column == 0) == (row == 1))
  with_tool(() => {
    expect run_on(land, ["Hill,15,15,10,1000"], ["Lane,65,15,5", "Next,5,25,5"]) == hill_summary(2)
    expect best_poles() == "0.00 0.00"
  })
}
