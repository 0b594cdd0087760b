// Why ceilings, and horizons that are found in any order, judge a point as all of its ground would.
part of lookout

// No ground that the ray meets from ring `from` until ring `end` is above the line.
spec fn tops(land: Outlook, ray: Int, line: Sightline, from: Int, end: Int) -> Bool {
  every ring in from..end { not line.is_below(to_ground(land, ray, ring)) }
}

spec fn is_ceiling(land: Outlook, fan: Fan, beam: Int, ceiling: SoFar) -> Bool {
  opaque

  every i in beam * beam_rays..min((beam + 1) * beam_rays, fan.count) {
    tops(land, fan.direction(i), Sightline.of(ceiling.slope), 1, ceiling.end)
  }
}

spec fn are_ceilings(land: Outlook, fan: Fan, ceilings: [SoFar]) -> Bool {
  every beam, ceiling in ceilings { is_ceiling(land, fan, beam, ceiling) }
}

spec fn are_horizons(land: Outlook, fan: Fan, horizons: [SoFar]) -> Bool {
  horizons.size == fan.count and every i, each in horizons {
    is_horizon(land, fan.direction(i), Sightline.of(each.slope), each.end, each.end)
  }
}

// The line has only risen, to top these rings' ground, and it touches some before ring `known`.
spec fn has_crossed(
  land: Outlook,
  ray: Int,
  before: Sightline,
  after: Sightline,
  from: Int,
  end: Int,
  known: Int,
) -> Bool {
  not after.is_below(before)
    and tops(land, ray, after, from, end)
    and is_horizon(land, ray, after, 1, known)
}

proof fn slopes_are_in_order(low: Sightline, middle: Sightline, high: Sightline) {
  require low.run >= 1, middle.run >= 1, high.run >= 1
  require not middle.is_below(low), not high.is_below(middle)
  claim not high.is_below(low)
}

proof fn a_steeper_line_tops_too(
  land: Outlook,
  ray: Size,
  line: Sightline,
  steeper: Sightline,
  from: Ring,
  end: Int,
) {
  require tops(land, ray, line, from, end),
    line.run >= 1,
    steeper.run >= 1,
    not steeper.is_below(line)
  claim tops(land, ray, steeper, from, end)
}

proof fn a_peak_gives_a_ceiling(land: Outlook, ray: Size, line: Sightline, leg: Leg, top: Int) {
  require is_under(land, ray, leg, top),
    line == Sightline.to(top * parts, if top > 0 { leg.near } else { leg.far + 1 })
  claim tops(land, ray, line, leg.near, leg.far + 1)

  prove every ring in leg.near..leg.far + 1 { not line.is_below(to_ground(land, ray, ring)) } by {
    horizon.low_cells_raise_nothing(Beside.ray(land, ray, ring), line, ray, ring, top, top)
  }
}

proof fn joining_ceilings(
  land: Outlook,
  ray: Size,
  inner: Slope,
  outer: Slope,
  middle: Ring,
  end: Int,
) {
  require tops(land, ray, Sightline.of(inner), 1, middle),
    tops(land, ray, Sightline.of(outer), middle, end)

  spec line = Sightline.of(inner.past(outer))
  claim tops(land, ray, line, 1, end)

  a_steeper_line_tops_too(land, ray, Sightline.of(inner), line, 1, middle)
  a_steeper_line_tops_too(land, ray, Sightline.of(outer), line, middle, end)
}

proof fn adding_a_ring(
  land: Outlook,
  ray: Size,
  before: Sightline,
  slope: Slope,
  ground: Slope,
  from: Ring,
  ring: Ring,
  known: Int,
) {
  require has_crossed(land, ray, before, Sightline.of(slope), from, ring, known), before.run >= 1
  require Sightline.of(ground) == to_ground(land, ray, ring), ring < known

  spec after = Sightline.of(slope.past(ground))
  claim has_crossed(land, ray, before, after, from, ring + 1, known)

  a_steeper_line_tops_too(land, ray, Sightline.of(slope), after, from, ring)
}

proof fn a_horizon_tops_its_ground(land: Outlook, ray: Int, line: Sightline, end: Int, later: Int) {
  require is_horizon(land, ray, line, end, end), end <= later
  claim tops(land, ray, line, 1, end) and is_horizon(land, ray, line, 1, later)
}

proof fn adding_a_leg(land: Outlook, ray: Size, before: Sightline, after: Sightline, leg: Leg) {
  require before.run >= 1, tops(land, ray, before, 1, leg.near)
  require has_crossed(land, ray, before, after, leg.near, leg.far + 1, leg.far + 1)
  claim is_horizon(land, ray, after, leg.far + 1, leg.far + 1)
}

proof fn a_point_over_a_ceiling_sees(
  land: Outlook,
  ray: Direction,
  line: Sightline,
  end: Int,
  ring: Ring,
  top: Int,
) {
  require tops(land, ray, line, 1, end), line.run >= 1, ring <= end
  claim line.hides(top, ring) or land.sees(ray, ring, top)

  if not line.hides(top, ring) {
    prove every nearer in 1..ring { land.clears(ray, nearer, ring, top) } by {
      horizon.the_steepest_decides(land, ray, nearer, ring, top)
    }
  }
}

proof fn an_earlier_horizon_hides(
  land: Outlook,
  ray: Direction,
  line: Sightline,
  end: Int,
  ring: Ring,
  top: Int,
  lower: Int,
) {
  require is_horizon(land, ray, line, end, end),
    1 < end <= ring,
    line.hides(top, ring),
    lower <= top
  claim not land.sees(ray, ring, lower)

  horizon.lower_is_hidden_too(line, top, lower, ring)
  horizon.the_steepest_decides(land, ray, line.ring, ring, lower)
  if horizon.is_sky(land, line) { prove line.rise <= land.rise(ray, 1) }
}
