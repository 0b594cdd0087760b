// The plain version of the whole command, from README.md and NOTES.md. It tries every mast with
// every roof and every pixel, and counts again for each place in the ranking.
import ./coverage { Coverage, Lattice, ShadeCode, Window }
import ./grid { Cell, Grid }
import ./jobs { Job, RoofRow }
import ./lengths { Point }
import ./picture { Dot, Service }
import ./plain
import ./plain_picture
import ./sites { Mast }
import ./zone { Radio }

// `tally` is the last line that's printed, and `pictures` has each file's pixels.
pub data Outputs {
  pole_rows: List<Text>,
  ranking: Text,
  tally: Text,
  pictures: Map<Text, List<u8>>,
}

// `poles` has a list for each mast, with a pole for each roof that's on the map and in its range.
type Model {
  job: read Job,
  masts: List<Mast>,
  poles: List<List<Int?>>,
  bare_poles: List<List<Int?>>,
}

pub fn outputs(job: Job) -> Outputs {
  masts = job.masts.map(row => {
    cell = cell_of(job, row.at) else panic("a job's masts are on its map")
    radio = (row.mhz else job.mhz).map(mhz => Radio { mhz, clearance: job.clearance else 60 })
    Mast { name: "", at: row.at, cell, height: row.height, range: row.range, radio }
  })

  poles = masts.map(mast => job.roofs.map(roof => pole_for(job, mast, roof)))
  bare_poles =
    masts.map(mast => job.roofs.map(roof => pole_for(job, Mast { ..mast, radio: none }, roof)))
  model = Model { job, masts, poles, bare_poles }
  (order, ranking) = model.ranking()
  roofs = numbers(job.roofs.size)
  var statuses: List<Text> = ["in_sight", "needs_pole", "blocked", "out_of_range", "off_map"]
  if model.has_zones() { statuses.insert(2, "grazing") }
  counts = statuses.map(status => "{roofs.count(roof => model.status(roof) == status)} {status}")
  Outputs {
    pole_rows: roofs.map(roof => model.pole_row(roof, order)),
    ranking,
    tally: "roofs: {counts.join(", ")}",
    pictures: model.pictures(),
  }
}

fn numbers(count: Size) -> List<Int> { List.filled_by(count, i => i) }

// A point in a hole is off the map.
fn cell_of(job: Job, at: Point) -> Cell? {
  map = job.map
  (x, y, size) = (at.x - map.west, at.y - map.south, map.cell_size)
  if x < 0 or y < 0 or x >= map.columns * size or y >= map.rows * size { return none }
  cell = Cell { column: x / size, row: map.rows - 1 - y / size }
  if job.holes.has(cell) { none } else { cell }
}

fn pole_for(job: Job, mast: Mast, roof: RoofRow) -> Int? {
  (east, north) = (i128(roof.at.x - mast.at.x), i128(roof.at.y - mast.at.y))
  if east * east + north * north > i128(mast.range) * mast.range { return none }
  plain.pole(job.map, mast, try cell_of(job, roof.at), roof.height, job.rules.earth is :round)
}

fn Model.serves(self, mast: Int, roof: Int) -> Bool {
  @poles[mast][roof] is some(pole) and pole <= @job.rules.house.max_pole
}

fn Model.has_zones(self) -> Bool { @job.has_mhz_column() or @job.mhz is not none }

// None of these masts serves the roof, but one would with a bare pole.
fn Model.is_grazing(self, masts: [Int], roof: Int) -> Bool {
  not masts.any(mast => @serves(mast, roof))
    and masts.any(
      mast => @bare_poles[mast][roof] is some(pole) and pole <= @job.rules.house.max_pole
    )
}

// The customers who have a roof that the mast serves.
fn Model.customers(self, mast: Int) -> Set<Int> {
  served = numbers(@job.roofs.size).filter(roof => @serves(mast, roof))
  Set.of(served.map(roof => @job.roofs[roof].customer))
}

// Returns the masts from the first down, and the text of ranking.csv.
fn Model.ranking(self) -> (List<Int>, Text) {
  customers = numbers(@masts.size).map(mast => @customers(mast))
  var order = List<Int>(), text = "rank,mast,new,total,alone,picture\n", total = 0
  while order.size < @masts.size {
    var best = 0, most = -1
    for mast in 0..@masts.size {
      gain =
        customers[mast].count(customer => not order.any(above => customers[above].has(customer)))
      if not order.has(mast) and gain > most { (best, most) = (mast, gain) }
    }

    order.push(best)
    total += most
    alone = customers[best].size
    text.add("{order.size},M{best},{most},{total},{alone},mast-{best + 1}.png\n")
  }

  (order, text)
}

fn Model.shortest_pole(self, roof: Int) -> Int? { @poles.filter_map(poles => poles[roof]).min() }

fn Model.status(self, roof: Int) -> Text {
  if cell_of(@job, @job.roofs[roof].at) is none { return "off_map" }
  pole = @shortest_pole(roof) else return "out_of_range"
  if pole == 0 { return "in_sight" }
  if @is_grazing(numbers(@masts.size), roof) { return "grazing" }
  if pole <= @job.rules.house.max_pole { "needs_pole" } else { "blocked" }
}

fn Model.pole_row(self, roof: Int, order: [Int]) -> Text {
  best = @poles.find_where(poles => poles[roof] is not none and poles[roof] == @shortest_pole(roof))
  ranked = order.first_where(mast => @serves(mast, roof))
  listed = @job.roofs[roof]
  var row = "R{listed.customer},{@status(roof)},{@offer(best, roof)},{@offer(ranked, roof)}"
  if @has_zones() { row.add(",{@in_the_way(best, roof)}") }
  if @job.has_mounts { row.add(",{listed.mount}") }
  row
}

fn Model.in_the_way(self, best: Int?, roof: Int) -> Text {
  mast = best else return ","
  (map, row) = (@job.map, @job.roofs[roof])
  bare = @bare_poles[mast][roof] else panic("the best mast is in range")
  cell = cell_of(@job, row.at) else panic("a roof with a pole is on the map")
  obstacle = plain.obstacle(map, @masts[mast], cell, row.height, @job.rules.earth is :round)
  "{bare / 100}.{(bare % 100).zero_pad(2)},{obstacle.map(metres => "{metres}") else ""}"
}

fn Model.offer(self, chosen: Int?, roof: Int) -> Text {
  mast = chosen else return ","
  pole = @poles[mast][roof] else panic("a chosen mast is in range")
  "M{mast},{pole / 100}.{(pole % 100).zero_pad(2)}"
}

fn Model.pictures(self) -> Map<Text, List<u8>> {
  (map, roofs) = (@job.map, numbers(@job.roofs.size))
  var pictures = Map<Text, List<u8>>()
  whole = Window { left: 0, top: 0, columns: map.columns, rows: map.rows }
  pictures["coverage.png"] = @picture(whole, numbers(@masts.size), roofs)
  for number, mast in @masts {
    (cell, reach) = (mast.cell, mast.range.ceil_div(map.cell_size))
    columns = numbers(map.columns).filter(column => (column - cell.column).abs() <= reach)
    rows = numbers(map.rows).filter(row => (row - cell.row).abs() <= reach)
    window = Window { left: columns[0], top: rows[0], columns: columns.size, rows: rows.size }
    in_range = roofs.filter(roof => @poles[number][roof] is not none)
    pictures["mast-{number + 1}.png"] = @picture(window, [number], in_range)
  }

  pictures
}

fn Model.service(self, masts: [Int], roof: Int) -> Service {
  if @is_grazing(masts, roof) { return :grazing }
  if masts.any(mast => @serves(mast, roof)) { :served } else { :unserved }
}

// Each cell has the best shade that any of these masts gives it.
fn Model.picture(self, window: Window, masts: [Int], roofs: [Int]) -> List<u8> {
  (map, rules) = (@job.map, @job.rules)
  shrink = max(window.columns, window.rows).ceil_div(rules.pixels)
  lattice = Lattice {
    columns: shown(window.left, window.columns, shrink),
    rows: shown(window.top, window.rows, shrink),
  }

  var shades = List<ShadeCode>.filled(lattice.columns.size * lattice.rows.size, 0)
  for mast in masts {
    for i, shade in plain.coverage_of(map, @masts[mast], lattice, rules).shades {
      shades[i] = max(shades[i], shade)
    }
  }

  dots = roofs.filter_map(roof => {
    cell_of(@job, @job.roofs[roof].at).map(cell => Dot(cell, @service(masts, roof)))
  })

  cells = masts.map(mast => @masts[mast].cell)
  plain_picture.pixels(map, window, Coverage { lattice, shades }, dots, cells, rules.pixels)
}

// The columns or rows that are in the middle of their pixels.
fn shown(first: Size, count: Size, shrink: Size) -> List<Size> {
  var lines = List<Size>()
  for start in 0..count by shrink { lines.push(first + min(start + shrink / 2, count - 1)) }
  lines
}
