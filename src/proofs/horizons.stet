// Why a sweep's horizons stay right as it passes over shadows, drops rays and adds them.
part of sweep

spec fn are_horizons<B: Band>(
  land: Outlook,
  horizons: [B.Horizon],
  fan: Fan,
  crossed: Int,
  known: Int,
) -> Bool {
  fan.count <= horizons.size and every i in 0..fan.count {
    is_horizon(land, fan.direction(i), B.line(horizons[i]), crossed, known)
  }
}

spec fn are_later_groups_kept<B: Band>(before: [B.Horizon], after: [B.Horizon], fan: Fan) -> Bool {
  before.size == after.size
    and every i in fan.count.round_up(group_rays)..after.size { identical(after[i], before[i]) }
}

spec fn Sweep.is_ready(self, fan: Fan, stretch: Stretch) -> Bool {
  fan.is_on(B.grain()) and is_loaded(@band, @land(), stretch, fan)
}

proof fn a_band_can_carry<B: Band>(fan: Fan, from: Int, to: Int) {
  require fan.fills(from, to), fan.spacing() >= B.grain()
  claim fan.is_on(B.grain())
}

proof fn a_band_can_hold<B: Band>(land: Outlook, ray: Int, ring: Int) {
  require ray >= 0, ray % B.grain() == 0, ring >= 0
  claim horizon.to_ground(land, ray, ring).rise % B.grain() == 0
}

proof fn a_band_has_a_rays_ground<B: Band>(
  band: B,
  land: Outlook,
  stretch: Stretch,
  fan: Fan,
  i: Int,
  ring: Int,
) {
  require is_loaded(band, land, stretch, fan),
    0 <= i < fan.count,
    stretch.near <= ring <= stretch.far

  spec cell = cell_under(fan.direction(i), ring)
  claim band.height(ring, cell) == land.ground(ring, cell)
    and band.height(ring, cell + 1) == land.ground(ring, cell + 1)
  claim crossing(band, fan.direction(i), ring) == horizon.to_ground(land, fan.direction(i), ring)

  a_ray_stays_among_its_fans_cells(stretch, fan, i, ring)
}

// All the rays are across the stretch, apart from those of the spans from `index` on.
spec fn are_across<B: Band>(
  land: Outlook,
  horizons: [B.Horizon],
  fan: Fan,
  stretch: Stretch,
  lit: [Span],
  index: Size,
  known: Int,
) -> Bool {
  opaque

  claim if result and index >= lit.size {
    are_horizons<B>(land, horizons, fan, stretch.far + 1, max(known, stretch.far + 1))
  }

  fan.count <= horizons.size and every i in 0..fan.count {
    crossed = if is_lit(lit, index, i) { stretch.near } else { stretch.far + 1 }
    is_horizon(land, fan.direction(i), B.line(horizons[i]), crossed, max(known, crossed))
  }
}

proof fn unlit_rays_are_across<B: Band>(
  land: Outlook,
  horizons: [B.Horizon],
  fan: Fan,
  stretch: Stretch,
  margin: Int,
  lit: [Span],
  known: Int,
) {
  require margin >= 0, are_horizons<B>(land, horizons, fan, stretch.near, max(known, stretch.near))
  require are_unlit_in_shadow<B>(land, horizons, fan, stretch, margin, lit, fan.count)
  claim are_across<B>(land, horizons, fan, stretch, lit, 0, known)

  prove every i in 0..fan.count {
    is_lit(lit, 0, i)
      or is_horizon(
        land,
        fan.direction(i),
        B.line(horizons[i]),
        stretch.far + 1,
        max(known, stretch.far + 1),
      )
  } by {
    horizon.passing_over_shadow(
      land,
      fan.direction(i),
      B.line(horizons[i]),
      stretch.near,
      stretch.far,
      margin,
      stretch.far + 1,
      known,
    )
  }
}

proof fn a_span_is_waiting<B: Band>(
  land: Outlook,
  horizons: [B.Horizon],
  fan: Fan,
  part: Fan,
  stretch: Stretch,
  lit: [Span],
  index: Size,
  known: Int,
) {
  require index < lit.size,
    are_spans(lit, fan.count),
    part.is_part_of(fan, lit[index].from, lit[index].to)
  require are_across<B>(land, horizons, fan, stretch, lit, index, known)
  claim fan.count <= horizons.size
    and are_horizons<B>(
      land,
      horizons[lit[index].from..],
      part,
      stretch.near,
      max(known, stretch.near),
    )
}

proof fn a_span_is_across<B: Band>(
  land: Outlook,
  before: [B.Horizon],
  after: [B.Horizon],
  fan: Fan,
  part: Fan,
  stretch: Stretch,
  lit: [Span],
  index: Size,
  known: Int,
) {
  require index < lit.size,
    are_spans(lit, fan.count),
    part.is_part_of(fan, lit[index].from, lit[index].to)

  spec from = lit[index].from

  require are_across<B>(land, before, fan, stretch, lit, index, known),
    fan.count <= before.size,
    after.size == before.size
  require every i in 0..from { identical(after[i], before[i]) }
  require are_later_groups_kept<B>(before[from..], after[from..], part)
  require are_horizons<B>(land, after[from..], part, stretch.far + 1, max(known, stretch.far + 1))

  claim are_across<B>(land, after, fan, stretch, lit, index + 1, known)
}

// No ray between these boundaries is in view in this ring or a later one.
spec fn are_gone(view: View, octant: Octant, from: Int, to: Int, ring: Int) -> Bool {
  every later in ring..grid.max_side + 1 {
    every ray in from..to { not view.has(octant, later, cell_under(ray, later)) }
  }
}

proof fn rays_stay_gone(
  view: View,
  octant: Octant,
  narrowed: Boundary,
  edge: Boundary,
  end: Boundary,
  ring: Ring,
) {
  require are_gone(view, octant, edge, end, ring)
  require every ray in narrowed..edge { not view.has(octant, ring, cell_under(ray, ring)) }
  claim are_gone(view, octant, narrowed, end, ring)

  prove every later in ring..grid.max_side + 1 {
    every ray in narrowed..edge { not view.has(octant, later, cell_under(ray, later)) }
  } by {
    cells_move_outward(ray, ring, ray, later)
  }
}

proof fn dropping_rays<B: Band>(
  land: Outlook,
  horizons: [B.Horizon],
  wider: Fan,
  fan: Fan,
  from: Int,
  to: Int,
  edge: Int,
  ring: Int,
) {
  require wider.fills(from, to),
    fan.fills(from, edge),
    edge <= to,
    fan.spacing_bits == wider.spacing_bits
  require are_horizons<B>(land, horizons, wider, ring, ring)
  claim are_horizons<B>(land, horizons, fan, ring, ring)

  unfold wider.fills(from, to)
  unfold fan.fills(from, edge)
  prove fan.first == wider.first and fan.count <= wider.count
}
