// Why coarser parts and halves of words give the same answers as whole numbers do.
part of narrow_band

spec fn line_of(packed: u64) -> Sightline {
  Sightline { rise: rise_of(packed) << coarse_bits, run: run_of(packed), ring: ring_of(packed) }
}

spec fn in_ring(packed: u64, ring: Int) -> Sightline { Sightline { ..line_of(packed), ring } }

proof fn adding_the_ring(packed: u64, ring: u64) {
  require ring_of(packed) == 0, ring <= parts
  claim rise_of(packed | (ring << 32)) == rise_of(packed) by bits
  claim run_of(packed | (ring << 32)) == run_of(packed) by bits
  claim ring_of(packed | (ring << 32)) == ring by bits
}

proof fn hidden_in_coarse_parts(packed: u64, top: Int, lower: Int, ring: Int) {
  require run_of(packed) >= 1, lower <= top, rise_of(packed) * ring > top * parts * run_of(packed)
  claim line_of(packed).hides(lower, ring)
}

spec fn beside_at(near: [Near], far: [Near], at: Int) -> Beside {
  Beside {
    near: (near.get(at) else 0, near.get(at + 1) else 0, near.get(at + 2) else 0),
    far: (far.get(at) else 0, far.get(at + 1) else 0),
  }
}

// The steepest ground for a ray, among cells that start with those of the ray `first`.
spec fn in_lane(near: [Near], far: [Near], first: Int, ray: Int, ring: Int) -> Sightline {
  opaque

  beside_at(near, far, ray * ring / parts - first * ring / parts).steepest(ray << coarse_bits, ring)
}

proof fn a_lane_has_its_ray(fan: Fan, at: Int, lane: Int) {
  require fan.is_on(1 << coarse_bits), at + lane < fan.count

  spec ray = (fan.direction(at) >> coarse_bits) + lane * (fan.spacing() >> coarse_bits)
  claim fan.direction(at + lane) == ray << coarse_bits
  claim ray <= fan.direction(fan.count - 1) >> coarse_bits
}

proof fn a_lane_is_among_the_cells(first: Int, spacing: Int, lane: Int, ray: Int, ring: Int) {
  require 0 <= first <= ray <= first + lane * spacing,
    0 <= lane < lanes,
    ring >= 1,
    spacing * ring <= parts
  claim 0 <= ray * ring / parts - first * ring / parts < lanes
}

proof fn a_lane_has_its_ground(
  narrow: NarrowBand,
  near: [Near],
  far: [Near],
  first: Int,
  spacing: Int,
  lane: Int,
  ring: Int,
) {
  require first >= 0, spacing >= 1, 0 <= lane < lanes, ring >= 1, spacing * ring <= parts
  require near.size == lanes + 2, far.size == lanes + 1
  require every k, cell in near { cell == narrow.height(ring, first * ring / parts + k) }
  require every k, cell in far { cell == narrow.height(ring + 1, first * ring / parts + k) }

  spec ray = first + lane * spacing
  claim band.crossing(narrow, ray << coarse_bits, ring) == in_lane(near, far, first, ray, ring)

  a_lane_is_among_the_cells(first, spacing, lane, ray, ring)
}

spec fn has_ground(narrow: NarrowBand, land: Outlook, stretch: Stretch) -> Bool {
  every ring in stretch.near..stretch.far + 2 {
    every across in narrow.first..narrow.first + narrow.count {
      narrow.height(ring, across) == land.ground(ring, across)
    }
  }
}

// This counts the tile's own strips.
spec fn cell_of(ground: [Near], strip: Int, at: Int) -> Int {
  ground.get((strip + 1) * strip_cells + at) else 0
}

// A cell's ground, lowered for how far it's north or south of the mast, but not yet for its column.
spec fn beside_axis(view: View, column: Int, south: Int, across: Int) -> Int {
  opaque

  view.map.height(column, view.origin.row + across * south)
    - view.antenna
    - fall(across * view.map.cell_size, view.earth)
}

proof fn ground_along_a_column(
  view: View,
  octant: Octant,
  stretch: Stretch,
  ring: Int,
  across: Int,
) {
  require octant.out_east != 0, view.is_tiled(octant, stretch), stretch.near <= ring <= stretch.far

  spec land = view.outlook(octant)
  spec column = land.column(ring, 0)
  claim column / tile_side == land.column(stretch.near, 0) / tile_side and column >= 0
  claim (column - view.origin.column).abs() == ring
  claim land.ground(ring, across)
    == beside_axis(view, column, octant.across_south, across)
      - fall(ring * view.map.cell_size, view.earth)
}

spec fn is_shaded(
  narrow: NarrowBand,
  horizons: [u64],
  fan: Fan,
  ring: Ring,
  across: Distance,
  house: House,
  code: Int,
) -> Bool {
  opaque

  if band.has_ray_of(fan, ring, across) {
    horizons.get(fan.position(rays.owner(ring, across))) is some(packed)
      and (run_of(packed) < 1
        or code == Int(line_of(packed).shade(narrow.height(ring, across), ring, house)))
  }
}

spec fn paced(across: Int, pace: Int) -> Int {
  opaque

  (across * pace + (1 << (pace_bits - 1))) >> pace_bits
}

proof fn the_pace_finds_the_owner(ring: NearRing, across: Int) {
  require 0 <= across <= ring
  claim paced(across, pace_of(ring)) << rays.spacing_bits(ring) == rays.owner(ring, across)

  bits = rays.spacing_bits(ring)
  (count, ray) = (1 << (sight.part_bits - bits), rays.owner(ring, across) >> bits)
  prove -ring < 2 * (ray * ring - across * count) <= ring by { cases bits }
  rounding_up_is_harmless(ring, across, count, pace_of(ring), ray)
}

// The pace is out by less than 1/ring for each cell, which never adds up to a tie between two rays.
proof fn rounding_up_is_harmless(ring: NearRing, across: Int, count: Int, pace: Int, ray: Int) {
  require 0 <= across <= ring, -ring < 2 * (ray * ring - across * count) <= ring
  require 0 <= pace * ring - (count << pace_bits) < ring
  claim paced(across, pace) == ray

  // The whole error is far below the half that's added for rounding.
  prove 0 <= across * (pace * ring - (count << pace_bits)) <= parts * parts

  rest = across * pace + (1 << (pace_bits - 1)) - (ray << pace_bits)
  prove 0 <= rest * ring < ring << pace_bits
}

proof fn positions_agree(fan: Fan, bits: Int, ray: Int) {
  require fan.spacing_bits <= bits <= sight.part_bits, fan.has(ray << bits)
  claim fan.position(ray << bits)
    == (ray << (bits - fan.spacing_bits)) - (fan.first >> fan.spacing_bits)
}
