// Generated jobs, most of which are compared with the plain version of the command.
import server/scenarios { read_file, read_file_bytes }
import ../grid { Grid }
import ../jobs { Job }
import ../lengths
import ../plain
import ../plain_command
import ../seen { SeenDot }
import ../worlds { SmallSide, Terrain, random_world }
import ./tool { best_poles, dots_in, pole_rows, roofs, run_on, with_tool }

// These pictures are read back, so they're kept small.
type TinySide = Int where 1 <= it <= 9

fn run_job(job: Job) -> Text {
  (mast_rows, roof_rows) = (job.mast_rows(), job.roof_rows())
  run_on(job.map_text(), mast_rows, roof_rows, job.options(), job.has_mhz_column(), job.has_mounts)
}

fn expect_plain_outputs(job: Job) {
  expected = plain_command.outputs(job)
  with_tool(() => {
    expect run_job(job).lines().last() == expected.tally
    expect pole_rows() == expected.pole_rows
    expect read_file("out/ranking.csv") == expected.ranking
    for name, pixels in expected.pictures {
      expect seen.pixels(read_file_bytes("out/{name}") else panic("{name} wasn't written"))
        == pixels
    }
  })
}

fn job_with_mounts(seed: u64, land: Grid, terrain: Terrain, has_zones: Bool) -> Job {
  job = jobs.with_mounts(jobs.random_job(seed, land, terrain), seed)
  if has_zones { jobs.with_zones(job, seed) } else { job }
}

fn job_with_holes(seed: u64, land: Grid, terrain: Terrain, has_zones: Bool) -> Job {
  jobs.with_holes(job_with_mounts(seed, land, terrain, has_zones), seed)
}

test "with several masts, every table and picture is the plain version's" (
  seed: u64,
  columns: SmallSide,
  rows: SmallSide,
  terrain: Terrain,
) with scenarios {
  expect_plain_outputs(
    jobs.random_job(seed, random_world(seed, columns, rows, terrain).map, terrain)
  )
}

test "on hills, every table and picture is the plain version's" (seed: u64, terrain: Terrain)
    with scenarios {
  set_time_limit(120s)
  expect_plain_outputs(jobs.random_job(seed, worlds.hilly_world(seed, terrain).map, terrain))
}

test "with zones, every table and picture is the plain version's" (
  seed: u64,
  columns: SmallSide,
  rows: SmallSide,
  terrain: Terrain,
) with scenarios {
  job = jobs.random_job(seed, random_world(seed, columns, rows, terrain).map, terrain)
  expect_plain_outputs(jobs.with_zones(job, seed))
}

test "on hills with zones, every table and picture is the plain version's" (
  seed: u64,
  terrain: Terrain,
) with scenarios {
  set_time_limit(120s)
  job = jobs.random_job(seed, worlds.hilly_world(seed, terrain).map, terrain)
  expect_plain_outputs(jobs.with_zones(job, seed))
}

test "with mounts, every table and picture is the plain version's" (
  seed: u64,
  columns: SmallSide,
  rows: SmallSide,
  terrain: Terrain,
  has_zones: Bool,
) with scenarios {
  land = random_world(seed, columns, rows, terrain).map
  expect_plain_outputs(job_with_mounts(seed, land, terrain, has_zones))
}

test "with holes, every table and picture is the plain version's" (
  seed: u64,
  columns: SmallSide,
  rows: SmallSide,
  terrain: Terrain,
  has_zones: Bool,
) with scenarios {
  land = random_world(seed, columns, rows, terrain).map
  expect_plain_outputs(job_with_holes(seed, land, terrain, has_zones))
}

test "a row gets the status, best mast and best pole that it would get by itself" (
  seed: u64,
  columns: SmallSide,
  rows: SmallSide,
  terrain: Terrain,
  has_zones: Bool,
  chosen: u8,
) with scenarios {
  job = job_with_mounts(seed, random_world(seed, columns, rows, terrain).map, terrain, has_zones)
  if job.roofs.is_empty() { return }
  roof = Int(chosen) % job.roofs.size
  with_tool(() => {
    _ = run_job(job)
    among_others = pole_rows()[roof]
    _ = run_job(Job { ..job, roofs: [job.roofs[roof]] })
    alone = pole_rows()[0]
    expect alone.split(',').list()[..4] == among_others.split(',').list()[..4]
  })
}

test "filling holes higher never shortens a pole, or gives a roof a mast" (
  seed: u64,
  side: SmallSide,
  terrain: Terrain,
  has_zones: Bool,
  lift: lengths.Height,
) with scenarios {
  job = job_with_holes(seed, random_world(seed, side, side, terrain).map, terrain, has_zones)
  fill = job.fill else panic("a job with holes has a fill")
  with_tool(() => {
    poles = [fill, min(fill + lift, lengths.max_height)].map(height => {
      _ = run_job(job.filled_with(height))
      best_poles().split(' ').map(pole => pole.to_float() else F64.infinity())
    })

    for roof, pole in poles[0] { expect poles[1][roof] >= pole }
  })
}

test "a mast's picture shows just the roofs in its range, each in its own cell" (
  seed: u64,
  columns: TinySide,
  rows: TinySide,
  terrain: Terrain,
) with scenarios {
  world = random_world(seed, columns, rows, terrain)
  var expected = List<SeenDot>()
  for roof in world.roofs {
    pole = plain.pole_for_roof(world.map, world.mast, roof, true) else continue
    cell = (roof.spot else continue).cell()
    (east, south) = (cell.column - world.mast.cell.column, cell.row - world.mast.cell.row)
    if (east, south) != (0, 0) {
      expected.push((east, south, if pole <= 300 { :blue } else { :red }))
    }
  }

  with_tool(() => {
    _ = run_job(jobs.job_of(world, 1600))
    expect dots_in("mast-1.png") == expected
  })
}

test "accepted input gives every table and picture, at any size" (
  seed: u64,
  columns: SmallSide,
  rows: SmallSide,
  terrain: Terrain,
  size: u8,
) with scenarios {
  world = random_world(seed, columns, rows, terrain)
  longest = Int(size) / 4 + 1
  with_tool(() => {
    _ = run_job(jobs.job_of(world, longest))
    expect pole_rows().size == world.roofs.size and read_file("out/ranking.csv") is not none
    for name in ["mast-1.png", "coverage.png"] {
      file = read_file_bytes("out/{name}") else []
      expect file.be32(16) is some(width) and 1 <= width <= longest
      expect file.be32(20) is some(height) and 1 <= height <= longest
    }
  })
}
