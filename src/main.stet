// rooftops MAP MASTS ROOFS --out FOLDER
//
// Reads and checks all of the input, surveys and draws the masts on all cores, and then writes the
// tables.
import cli
import cores
import io
import parallel
import system
import ./ascii_grid
import ./band { House }
import ./clearance { Detail }
import ./coverage { Coverage, Lattice, Pixels, Window }
import ./grid { Grid }
import ./lists
import ./picture
import ./plan { Plan }
import ./quick_roofs
import ./roof_index { RoofIndex }
import ./sheet
import ./sites { Mast, Roofs }
import ./survey { Link, Rules }
import ./zone { Mhz, Percent }

type ElevationMetres = Decimal(2) where -20_000 <= it <= 20_000
type HeightMetres = Decimal(2) where 0 <= it <= 20_000

// Finds which roofs can see a wireless mast, and the pole that each needs. Lengths are in metres.
data Options {
  map: cli.File,               // heights, as an Esri ASCII grid
  masts: cli.File,             // CSV with the columns name, x, y, height, range and perhaps mhz
  roofs: cli.File,             // CSV with the columns name, x, y, height and perhaps mount
  out: cli.File,               // the folder to write in
  max_pole: HeightMetres = 3,  // the tallest pole that an installer will put up
  house: HeightMetres = 5,     // the height of the typical roof that the pictures are drawn for
  pixels: Pixels = 1600,       // the most that a picture measures on a side
  fill: ElevationMetres?,      // the height of cells with no data, which are otherwise refused
  flat: Bool,                  // leave out the curve of the earth
  mhz: Mhz?,                   // keep room for Fresnel zones, at this frequency if a mast has none
  clearance: Percent?,         // how much of a zone's radius to keep clear, 60 by default
}

Options is cli.Cli {
  map as "MAP",
  masts as "MASTS",
  roofs as "ROOFS",
  out as "-o --out FOLDER",
  max_pole as "--max-pole METRES",
  house as "--house METRES",
  fill as "--fill METRES",
  clearance as "--clearance PERCENT"
}

type BadInput { message: Text }

type Inputs { map: Grid, masts: List<Mast>, roofs: Roofs, has_zones: Bool }
  claim every mast in @masts { mast.is_on(@map) }
  claim sites.are_placed(@roofs.list, @map)

// Huge pages make a large map quicker to sweep, and would only cost a small one memory.
const large_map_bytes = 1 << 27

fn read_inputs(options: Options) -> Inputs {
  file = io.open(options.map.path())
  if file.stat().size >= large_map_bytes { cores.use_huge_pages() }
  fill = options.fill.map(metres => metres.units)
  map = read_unchanged(file, () => ascii_grid.read(file, fill)) catch ascii_grid.Problem(problem) {
    fail BadInput { message: "{options.map.text()}: {problem.message()}" }
  }

  clearance = options.clearance else zone.usual_clearance
  masts = read_sites(options.masts, text => lists.read_masts(text, map, options.mhz, clearance))
  if options.clearance is not none and not masts.has_zones {
    fail BadInput { message: "--clearance needs a frequency; give --mhz, or a column called mhz" }
  }

  roofs =
    read_sites(options.roofs, text => quick_roofs.read(text, map) else lists.read_roofs(text, map))
  Inputs { map, masts: take masts.list, roofs, has_zones: masts.has_zones }
}

// A file that's edited while it's read may give parts of two versions. That's reported even if the
// read fails, since neither version need have the fault that it found.
fn read_unchanged<T: Owned, E>(file: io.File, read_it: fn() -> T fails E) -> T {
  before = file.stat()
  contents = read_it() catch e {
    check_unchanged(file, before)
    fail e
  }

  check_unchanged(file, before)
  contents
}

// A pipe's time changes as it's written to.
fn check_unchanged(file: io.File, before: io.Stat) {
  now = file.stat()
  if now.kind is :file and (now.size != before.size or now.modified != before.modified) {
    fail file.error(:changed)
  }
}

fn read_sites<T: Owned>(file: cli.File, parse: fn(Str) -> T fails sheet.Problem) -> T {
  opened = io.open(file.path())
  bytes = read_unchanged(opened, () => opened.read_all())
  text = bytes.utf8() else fail BadInput { message: "{file.text()}: it isn't UTF-8 text" }
  parse(text) catch problem {
    fail BadInput { message: "{file.text()}: line {problem.line}: {problem.message}" }
  }
}

// An input can't be made again, so no output may replace one.
fn output_path(options: Options, name: Str) -> Path {
  path: Path = "{options.out.path()}/{name}"
  for input in [options.map, options.masts, options.roofs] {
    if io.is_same_file(input.path(), path) {
      fail BadInput { message: "{input.text()}: the output would overwrite it" }
    }
  }

  path
}

// Outputs aren't synced, since another run can make them again.
fn save(options: Options, name: Str, contents: [u8]) {
  io.save(output_path(options, name), contents, durable: false)
}

// What's kept of a mast's survey once its picture is saved.
type Kept { links: List<Link>, details: List<Detail>?, share: Coverage }
  claim survey.are_in_order(@links)

// Each core takes a mast at a time, and saves its picture. One that has no mast left joins the
// others in sweeping their wedges.
fn survey_masts(inputs: Inputs, options: Options) -> (Plan, Coverage) {
  (map, roofs, pixels) = (inputs.map, inputs.roofs.list[..], options.pixels)
  house = House { height: options.house.units, max_pole: options.max_pole.units }
  rules = Rules { earth: if options.flat { :flat } else { :round }, house, pixels }
  index = RoofIndex.new(roofs, map)
  whole = Window.whole(map)
  sharers = (2 * cores.count()).ceil_div(max(inputs.masts.size, 1))
  cores.fold(
    List.filled_by(inputs.masts.size, number => number),
    :in_order,
    (
      Plan.new(roofs.size, house.max_pole, inputs.has_zones),
      Coverage.empty(Lattice.of(whole, pixels)),
    ),
    number => {
      mast = inputs.masts[number]
      found = survey.survey(map, mast, index, rules)
      dots = plan.dots_for(found, house.max_pole)
      file = picture.draw(map, found.window, found.own, dots, [mast.cell], pixels, sharers)
      save(options, plan.picture_name(number), file)
      Kept { links: take found.links, details: take found.details, share: take found.share }
    },
    (edit so_far, take kept) => {
      so_far.0.add(kept.links, kept.details)
      so_far.1.improve(kept.share)
    },
  )
}

fn draw_whole_map(
  inputs: Inputs,
  gathered: Plan,
  overall: Coverage,
  pixels: Pixels,
  sharers: Size,
) -> List<u8> {
  (dots, masts) = (gathered.all_dots(inputs.roofs.list), inputs.masts.map(mast => mast.cell))
  picture.draw(inputs.map, Window.whole(inputs.map), overall, dots, masts, pixels, sharers)
}

fn write_outputs(inputs: Inputs, options: Options) {
  (masts, roofs) = (inputs.masts, inputs.roofs)
  io.make_folders(options.out.path())
  (gathered, overall) = survey_masts(inputs, options)
  sharers = 2 * cores.count()
  (ranked, whole_map) = parallel.both_complete(
    () => gathered.ranking(roofs.customers()),
    () => draw_whole_map(inputs, gathered, overall, options.pixels, sharers),
  )

  save(options, "coverage.png", whole_map)
  io.save_with(output_path(options, "poles.csv"), durable: false, add => {
    gathered.write_poles(ranked, masts, roofs, add)
  })

  save(options, "ranking.csv", gathered.ranking_csv(ranked, masts))
  io.with_stdout(add => add(gathered.summary(ranked, masts, roofs.list)))
}

fn report(exit_code: u8, message: Str) -> u8 {
  io.report(exit_code, "rooftops: {system.unquoted_line(message)}")
}

fn main() -> u8 {
  options = cli.read<Options>("rooftops") catch e { return cli.report(e) }
  inputs = read_inputs(options) catch e {
    return match e {
      BadInput(bad) => report(2, bad.message)
      io.Error(error) => report(2, "{error.unquoted()}")
    }
  }

  write_outputs(inputs, options) catch e {
    return match e {
      BadInput(bad) => report(2, bad.message)
      io.Error(error) => report(3, "{error.unquoted()}")
    }
  }

  0
}
