// Runs the real main on a simulated machine, and reads what it wrote. This folder has the tests of
// the whole command, by subject, and main.tests has those of its tables.
import io
import server/scenarios { CommandResult, read_file, read_file_bytes, run_command, write_file }
import ../main
import ../maps { map_with }
import ../seen { SeenDot }

// A strip of land from west to east, with a hill between x = 20 and x = 30.
pub const map = map_with("10", ["0 0 15 0 0 0 0 0"])
pub const masts = "name,x,y,height,range\nWest,5,5,10,45\nSpare,55,5,10,10\nEast,55,5,20,22\n"
pub const roofs = """
  name,x,y,height
  Ann,15,5,5
  "Bo, Jr",35,5,5
  =Cy,45,5,5
  Di,79,5,5
  Ed,80,5,5
  """

pub fn with_tool(scene: fn()) {
  files: [(Str, [u8]); 3] = [("map", map), ("masts", masts), ("roofs", roofs)]
  scenarios.run(main.main, autostart: false, files: files, scene)
}

// Runs the command on these files, which it has to accept, and returns what it prints.
pub fn run_on(
  map_text: Str,
  mast_rows: [Text],
  roof_rows: [Text],
  options: Str = "",
  has_mhz: Bool = false,
  has_mounts: Bool = false,
) -> Text {
  write_file("map", map_text)
  write_file(
    "masts",
    "name,x,y,height,range{if has_mhz { ",mhz" } else { "" }}\n" + mast_rows.join("\n"),
  )
  mount_column = if has_mounts { ",mount" } else { "" }
  write_file("roofs", "name,x,y,height{mount_column}\n" + roof_rows.join("\n"))
  result = run_command("map masts roofs --out out {options}")
  expect (result.exit_code, result.stderr) == (0, "")
  result.stdout
}

pub fn refusal(message: Str) -> CommandResult {
  CommandResult { exit_code: 2, stderr: "rooftops: {message}\n" }
}

// Not even the output's folder is made.
pub fn expect_nothing_written(folder: Str = "out") {
  expect not scenarios.main_host().run_function(() => io.exists("./{folder}"))
}

// The command has to refuse these arguments with just this message, and write nothing.
pub fn expect_refused(arguments: Str, message: Str) {
  expect run_command("{arguments} -o out") == refusal(message)
  expect_nothing_written()
}

pub fn pole_rows() -> List<Text> {
  (read_file("out/poles.csv") else panic("poles.csv wasn't written")).lines()[1..]
    .map(row => "{row}")
}

pub fn best_poles() -> Text {
  pole_rows().map(row => "{row.split(',').get(3) else panic("a row is too short")}").join(" ")
}

pub fn dots_in(name: Str) -> List<SeenDot> {
  seen.dots(read_file_bytes("out/{name}") else panic("{name} wasn't written"))
}

// What's printed when Hill is the only mast.
pub fn hill_summary(
  in_sight: Int,
  needs_pole: Int = 0,
  blocked: Int = 0,
  out_of_range: Int = 0,
  off_map: Int = 0,
) -> Text {
  served = in_sight + needs_pole
  """
    rank  mast  new  total  alone  picture
       1  Hill    {served}      {served}      {served}  mast-1.png

    roofs: {in_sight} in_sight, {needs_pole} needs_pole, {blocked} blocked, {out_of_range} out_of_range, {off_map} off_map

    """
}
