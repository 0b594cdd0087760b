// Maps, masts and roofs for tests.
import random
import ./grid { Cell, Grid }
import ./heights { Ground }
import ./lengths { Point }
import ./sites { Mast, Roof }

pub const metre = 1_000_000

// The height, in centimetres, that marks a hole in any map.
pub const hole_mark = -999_900

// Writes real ground for a map. At -9999 m, it needs a further digit so as not to be a hole.
pub fn written(height: Int) -> Text {
  if height == hole_mark { return "-9999.004" }
  "{if height < 0 { "-" } else { "" }}{lengths.metres(height.abs())}"
}

pub fn map_of(columns: Int, cell_metres: Int, ground: [Ground]) -> Grid {
  Grid.of(columns, cell_metres * metre, ground)
}

pub fn moved(map: Grid, west: Int, south: Int) -> Grid {
  Grid.new(map.columns, west, south, map.cell_size, map.ground)
}

// Row by row from the north.
pub fn heights_of(map: Grid) -> List<Ground> { map.ground.flat_map(row => row.list()) }

pub fn center(map: Grid, column: Int, row: Int) -> Point {
  size = map.cell_size
  Point { x: column * size + size / 2, y: (map.rows - 1 - row) * size + size / 2 }
}

pub fn mast_at(map: Grid, column: Int, row: Int, height: Int) -> Mast {
  at = center(map, column, row)
  Mast { name: "mast", at, cell: Cell { column, row }, height, range: 1_000_000 * metre }
}

pub fn roof_at(map: Grid, column: Int, row: Int, height: Int) -> Roof {
  Roof.on(map, center(map, column, row), height)
}

// How far a roof is above the map.
pub fn height_of(map: Grid, spot: sites.Spot) -> Int { Int(spot.top) - map.elevation(spot.cell()) }

pub data World { map: Grid, mast: Mast, roofs: List<Roof> }

pub type SmallSide = Int where 1 <= it <= 20

// How far heights vary, in centimetres. Level ground gives ties, mountains are around the limits of
// two-byte heights and of the narrow band, and cliffs give large products.
pub table Terrain | spread: Int {
  level           | 1
  rolling         | 1500
  mountains       | 120_000
  cliffs          | 2_000_000
}

// Every cell has a roof somewhere in it, and the mast's range often ends within the map.
pub fn random_world(seed: u64, columns: SmallSide, rows: SmallSide, terrain: Terrain) -> World {
  var rng = random.new(seed)
  spread = terrain.spread
  ground: List<Ground> =
    List.filled_by(columns * rows, _ => i32(rng.below(2 * spread + 1) - spread))
  map = map_of(columns, [1, 300, 10_000][rng.below(3)], ground)

  var roofs = List<Roof>()
  for i in 0..columns * rows {
    roof = roof_at(map, i % columns, i / columns, rng.below(spread))
    roofs.push(Roof { ..roof, at: nearby(roof.at, map, edit rng) })
  }

  mast = mast_at(map, rng.below(columns), rng.below(rows), rng.below(spread))
  range = rng.below((columns + rows) * map.cell_size)
  World { map, mast: Mast { ..mast, at: nearby(mast.at, map, edit rng), range }, roofs }
}

// Any point in the cell that has this center.
fn nearby(point: Point, map: Grid, edit rng: random.Rng) -> Point {
  size = map.cell_size
  Point { x: point.x - size / 2 + rng.below(size), y: point.y - size / 2 + rng.below(size) }
}

// Hills on a map that's long enough for rays to be added and to pass over tiles, with a mast that
// may be near any edge. Following rays one at a time is slow, so only a few cells have roofs.
pub fn hilly_world(seed: u64, terrain: Terrain) -> World {
  var rng = random.new(seed)
  sides = [300 + rng.below(500), 1 + rng.below(90)]
  (columns, rows) = if rng.below(2) == 0 { (sides[0], sides[1]) } else { (sides[1], sides[0]) }
  (hill, rough) = (terrain.spread / 3, terrain.spread / [3, 300][rng.below(2)])
  (length, breadth, phase) = (20 + rng.below(100), 20 + rng.below(100), rng.below(1000))
  ground: List<Ground> = List.filled_by(columns * rows, i => {
    (x, y) = (i % columns + phase, i / columns + phase)
    i32(ridge(x + y / 3, length, hill) + ridge(y + x / 4, breadth, hill) - rng.below(rough + 1))
  })

  map = map_of(columns, [1, 30, 300][rng.below(3)], ground)
  var roofs = List<Roof>()
  for _ in 0..150 {
    roof = roof_at(map, rng.below(columns), rng.below(rows), rng.below(hill / 10 + 1))
    roofs.push(Roof { ..roof, at: nearby(roof.at, map, edit rng) })
  }

  mast = mast_at(map, rng.below(columns), rng.below(rows), rng.below(2 * hill + 1))
  World { map, mast: Mast { ..mast, range: (200 + rng.below(600)) * map.cell_size - 1 }, roofs }
}

fn ridge(at: Int, period: Int, height: Int) -> Int {
  (2 * (at % period) - period).abs() * height / period
}
