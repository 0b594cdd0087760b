// The pictures' sizes, dots and colors.
import server/scenarios { read_file_bytes, run_command }
import ../maps { level_map, map_with }
import ../seen
import ./tool { dots_in, run_on, with_tool }

fn color_name(color: [u8; 3]) -> Text {
  (red, green, blue) = (Int(color[0]), Int(color[1]), Int(color[2]))
  if green > max(red, blue) + 40 { return "green" }
  if min(red, green) > blue + 80 { return "yellow" }
  if min(red, min(green, blue)) > 170 { return "pale" }
  if blue > max(red, green) { "slate" } else { "{red},{green},{blue}" }
}

test "the command draws the whole map, and each mast's surroundings" with scenarios {
  with_tool(() => {
    expect run_command("map masts roofs -o out --pixels 40").exit_code == 0
    sizes = ["coverage", "mast-1", "mast-2", "mast-3"].map(name => {
      file = read_file_bytes("out/{name}.png") else []
      "{file.be32(16) else 0} by {file.be32(20) else 0}"
    })

    expect sizes == ["40 by 5", "36 by 6", "39 by 13", "36 by 6"]
  })
}

test "a picture measures at most 1600 pixels by default" with scenarios {
  (columns, width) = each((1600, 1600), (1601, 801))
  with_tool(() => {
    _ = run_on(level_map(columns, 1, 10), [], [])
    expect (read_file_bytes("out/coverage.png") else []).be32(16) is some(found) and found == width
  })
}

test "a roof's dot is blue if the picture's own mast serves it, and red if not" with scenarios {
  with_tool(() => {
    expect run_command("map masts roofs -o out").exit_code == 0
    expect dots_in("mast-1.png") == [(1, 0, :blue), (3, 0, :red), (4, 0, :red)]
    expect dots_in("mast-3.png") == [(-2, 0, :blue), (-1, 0, :blue)]
  })
}

test "ground is green in sight, yellow with a pole, slate if blocked and pale out of range"
    with scenarios {
  strip = map_with("100", ["0 0 10 5 4 1 1"])
  with_tool(() => {
    _ = run_on(strip, ["Hill,50,50,10,500"], [], "--flat")
    colors = seen.top_colors(read_file_bytes("out/coverage.png") else panic("it wasn't written"))
    expect colors[3..].map(color => color_name(color)) == ["green", "yellow", "slate", "pale"]
  })
}

test "the typical house is 5 m tall by default" with scenarios {
  // Behind the hill, the line of sight is 5 m and then 5.01 m above the ground.
  strip = map_with("10", ["0 0 0 10 5 4.99"])
  with_tool(() => {
    pictures = ["", "--house 5", "--house 4.99", "--house 5.01"].map(option => {
      _ = run_on(strip, ["Hill,5,5,10,100"], [], option)
      read_file_bytes("out/coverage.png")
    })

    expect pictures.map(file => file == pictures[0]) == [true, true, false, false]
  })
}
