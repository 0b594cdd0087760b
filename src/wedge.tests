import ./worlds { map_of, mast_at }

const one_cell = map_of(1, 10, [0])

// No cells are in view, so only the targets give a wedge any work.
fn empty_view() -> View { View.new(one_cell, mast_at(one_cell, 0, 0, 0), :flat) }

fn target_at(ring: Ring, across: rays.Across) -> Target {
  Target { link_index: 0, ring, ray: rays.owner(ring, across), top: 0 }
}

test "only the crowded part of an octant is divided finely" {
  village = List.filled_by(400, i => target_at(60 + i % 4, i / 100))
  wedges = divide(empty_view(), :north_northeast, village + [target_at(60, 50)], 20_000)
  expect wedges.map(wedge => wedge.targets.size) == [200, 200, 0, 0, 0, 1]
  expect wedges.map(wedge => (wedge.to - wedge.from) * 64 / sight.parts) == [2, 2, 4, 8, 16, 32]
}

test "rays that soon leave the map aren't carried further" {
  map = map_of(1024, 10, List.filled(2 * 1024, 0))
  wedges = divide(View.new(map, mast_at(map, 0, 0, 0), :flat), :east_southeast, [], 2048)
  expect wedges[0].depth == 1023
  expect wedges.sum(wedge => wedge.work()) < 4 * map.columns * map.rows
}

test "wedges cover their octant, and each is small enough or one ray" (
  octant: Octant,
  cells: List<(u8, u8)>,
  max_work: u16,
) {
  targets = cells.map(((a, b)) => target_at(Int(max(a, b)) + 2, Int(min(a, b)) + 1))
  wedges = divide(empty_view(), octant, targets, max_work)
  expect (wedges[0].from, wedges[wedges.size - 1].to) == octant.boundaries()
  for i in 1..wedges.size { expect wedges[i].from == wedges[i - 1].to }
  expect wedges.sum(wedge => wedge.targets.size) == targets.size
  expect wedges.all(wedge => wedge.work() <= max_work or wedge.fan().count == 1)
}
