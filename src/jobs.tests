// Whole inputs for the command: a map, several masts, roofs and options.
import random
import ./band { House }
import ./coverage { Pixels }
import ./grid { Cell, Grid }
import ./lengths { Point, metres }
import ./survey { Rules }
import ./worlds { Terrain, World, metre }

// Masts are called M0, M1 and so on, and customers R0, R1 and so on.
pub data MastRow { at: Point, height: Int, range: Int, mhz: Int? = none }
pub data RoofRow { customer: Int, at: Point, height: Int, mount: Text = "" }

// `mhz`, `clearance` and `fill` are the options, if they're given. The map has the fill in `holes`.
pub data Job {
  map: Grid,
  masts: List<MastRow>,
  roofs: List<RoofRow>,
  rules: Rules,
  mhz: Int? = none,
  clearance: Int? = none,
  has_mounts: Bool = false,
  fill: Int? = none,
  holes: Set<Cell> = Set(),
}

// A world's one mast and its roofs, with the default house and pole on a round earth.
pub fn job_of(world: World, pixels: Pixels) -> Job {
  (map, mast) = (world.map, world.mast)
  roofs = List.filled_by(world.roofs.size, customer => {
    roof = world.roofs[customer]
    height = worlds.height_of(map, roof.spot else panic("a world's roofs are on its map"))
    RoofRow { customer, at: roof.at, height }
  })

  rules = Rules { earth: :round, house: House { height: 500, max_pole: 300 }, pixels }
  Job {
    map,
    masts: [MastRow { at: mast.at, height: mast.height, range: mast.range }],
    roofs,
    rules,
  }
}

// Ranges overlap, some masts are twins so that they tie, and some roofs are just off the map.
pub fn random_job(seed: u64, land: Grid, terrain: Terrain) -> Job {
  var rng = random.new(seed)
  (west, south) = (rng.below(2000 * metre) - 1000 * metre, rng.below(2000 * metre) - 1000 * metre)
  map = worlds.moved(land, west, south)
  spread = terrain.spread

  var masts = List<MastRow>()
  for _ in 0..2 + rng.below(3) {
    range = rng.below(max(map.columns, map.rows) * map.cell_size)
    masts.push(MastRow { at: anywhere(map, 0, edit rng), height: rng.below(spread + 1), range })
  }

  if rng.below(3) == 0 { masts.push(masts[rng.below(masts.size)]) }

  var roofs = List<RoofRow>()
  for customer in 0..rng.below(120) {
    roofs.push(RoofRow {
      customer,
      at: anywhere(map, map.cell_size / 4, edit rng),
      height: rng.below(spread / 4 + 1),
    })
  }

  house = House { height: rng.below(spread / 4 + 2), max_pole: rng.below(spread / 2 + 2) }
  rules = Rules {
    earth: if rng.below(2) == 0 { :flat } else { :round },
    house,
    pixels: 40 + rng.below(120),
  }

  Job { map, masts, roofs, rules }
}

// Turns zones on by the option, the column or both.
pub fn with_zones(take job: Job, seed: u64) -> Job {
  var rng = random.new(seed)
  if rng.below(3) > 0 { job.mhz = any_mhz(edit rng) }
  if rng.below(3) > 0 { job.clearance = rng.below(101) }
  for edit mast in job.masts {
    if job.mhz is none or rng.below(3) == 0 { mast.mhz = any_mhz(edit rng) }
  }

  job
}

// Shares the roofs among a few customers or many. Each one's first mount is blank.
pub fn with_mounts(take job: Job, seed: u64) -> Job {
  var rng = random.new(seed)
  var listed = List.filled(1 + rng.below(job.roofs.size + 1), 0)
  for edit roof in job.roofs {
    roof.customer = rng.below(listed.size)
    roof.mount = if listed[roof.customer] == 0 { "" } else { "barn {listed[roof.customer]}" }
    listed[roof.customer] += 1
  }

  job.has_mounts = true
  job
}

// Takes the data from some cells, but not the masts'. The fill is the height of one that keeps it.
pub fn with_holes(take job: Job, seed: u64) -> Job {
  var rng = random.new(seed)
  kept = job.masts.filter_map(mast => job.map.cell_at(mast.at))
  for _ in 0..rng.below(job.map.columns * job.map.rows) {
    cell = Cell { column: rng.below(job.map.columns), row: rng.below(job.map.rows) }
    if not kept.has(cell) { job.holes.add(cell) }
  }

  job.filled_with(job.map.elevation(kept[0]))
}

pub fn Job.filled_with(self, fill: lengths.Elevation) -> Job {
  var ground = worlds.heights_of(@map)
  for cell in @holes { ground[cell.row * @map.columns + cell.column] = i32(fill) }
  map = worlds.moved(Grid.of(@map.columns, @map.cell_size, ground), @map.west, @map.south)
  Job { ..self, map, fill }
}

// Most are low, since those have the widest zones.
fn any_mhz(edit rng: random.Rng) -> Int { 100 + rng.below([10, 1000, 99_901][rng.below(3)]) }

pub fn Job.has_mhz_column(self) -> Bool { @masts.any(mast => mast.mhz is not none) }

// A point that's on the map, or within `margin` of it.
fn anywhere(map: Grid, margin: Int, edit rng: random.Rng) -> Point {
  Point {
    x: map.west - margin + rng.below(map.columns * map.cell_size + 2 * margin),
    y: map.south - margin + rng.below(map.rows * map.cell_size + 2 * margin),
  }
}

pub fn Job.map_text(self) -> Text {
  corner = "xllcorner {@map.west}e-6 yllcorner {@map.south}e-6"
  var text = "ncols {@map.columns} nrows {@map.rows} {corner} cellsize {@map.cell_size}e-6\n"
  for row, heights in @map.ground {
    for column, height in heights.list() {
      text.add(
        if @holes.has(Cell { column, row }) { "-9999 " } else { "{worlds.written(height)} " }
      )
    }

    text.push('\n')
  }

  text
}

pub fn Job.mast_rows(self) -> List<Text> {
  List.filled_by(@masts.size, i => {
    mast = @masts[i]
    row = "M{i},{mast.at.x}e-6,{mast.at.y}e-6,{metres(mast.height)},{mast.range}e-6"
    if @has_mhz_column() { "{row},{mast.mhz.map(mhz => "{mhz}") else ""}" } else { row }
  })
}

pub fn Job.roof_rows(self) -> List<Text> {
  @roofs.map(roof => {
    row = "R{roof.customer},{roof.at.x}e-6,{roof.at.y}e-6,{metres(roof.height)}"
    if @has_mounts { "{row},{roof.mount}" } else { row }
  })
}

pub fn Job.options(self) -> Text {
  (house, flat) = (@rules.house, if @rules.earth is :flat { " --flat" } else { "" })
  heights = "--house {metres(house.height)} --max-pole {metres(house.max_pole)}"
  var text = "{heights} --pixels {@rules.pixels}{flat}"
  if @fill is some(fill) { text.add(" --fill={fill}e-2") }
  if @mhz is some(mhz) { text.add(" --mhz {mhz}") }
  if @clearance is some(percent) { text.add(" --clearance {percent}") }
  text
}
