// Why a sweep gives each of its targets the right pole.
part of sweep

proof fn the_pole_over_the_horizon(land: Outlook, target: Target, slope: Slope, pole: Size) {
  require horizon.is_above_ground(land, target.ring, target.top)
  require is_horizon(land, target.ray, Sightline.of(slope), target.ring, target.ring)
  require sight.clears((target.top + pole) * parts, target.ring, slope)
  require pole == 0 or not sight.clears((target.top + pole - 1) * parts, target.ring, slope)
  claim land.is_pole(target.ray, target.ring, target.top, pole)

  (ray, ring, top) = (target.ray, target.ring, target.top + pole)
  horizon.the_horizon_decides(land, ray, Sightline.of(slope), ring, top)
  if pole > 0 {
    horizon.the_horizon_decides(land, ray, Sightline.of(slope), ring, top - 1)
  }
}

// The list has only grown, and by right poles for these targets.
spec fn are_added(
  land: Outlook,
  targets: [Target],
  before: [(Size, Size)],
  after: [(Size, Size)],
) -> Bool {
  before.size <= after.size
    and (every i in 0..before.size { after[i] == before[i] })
    and every i in before.size..after.size { is_right(land, targets, after[i].0, after[i].1) }
}

spec fn are_in_stretch(land: Outlook, targets: [Target], stretch: Stretch) -> Bool {
  are_by_ring(targets) and every target in targets {
    stretch.near <= target.ring <= stretch.far
      and horizon.is_above_ground(land, target.ring, target.top)
  }
}

// The fan would have every target's ray, if it went on far enough each way.
spec fn are_in_step(targets: [Target], fan: Fan) -> Bool {
  every target in targets { fan.direction(fan.position(target.ray)) == target.ray }
}

proof fn targets_are_found_in_a_part(targets: [Target], part: Fan, fan: Fan, span: Span) {
  require part.is_part_of(fan, span.from, span.to), every target in targets { fan.has(target.ray) }
  claim every target in targets {
    part.position(target.ray) == fan.position(target.ray) - span.from
      and part.direction(part.position(target.ray)) == target.ray
  }
}

// Those of the first `count` targets that are on the fan have poles, and the rest aren't before
// this ring.
spec fn are_passed(
  targets: [Target],
  count: Size,
  fan: Fan,
  ring: Int,
  poles: [(Size, Size)],
) -> Bool {
  count <= targets.size
    and (every i in 0..count {
      if 0 <= fan.position(targets[i].ray) < fan.count { has_pole(poles, targets[i].link_index) }
    })
    and every i in count..targets.size { targets[i].ring >= ring }
}

// The first `count` targets have poles, and the rest aren't before this ring.
spec fn are_judged(
  land: Outlook,
  targets: [Target],
  count: Size,
  ring: Int,
  poles: [(Size, Size)],
) -> Bool {
  opaque

  count <= targets.size
    and (every found in poles { is_right(land, targets, found.0, found.1) })
    and (every i in 0..count { has_pole(poles, targets[i].link_index) })
    and every i in count..targets.size { targets[i].ring >= ring }
}

spec fn is_end_of_stretch(targets: [Target], start: Size, end: Size, stretch: Stretch) -> Bool {
  start <= end <= targets.size
    and (every i in start..end { targets[i].ring <= stretch.far })
    and (end == targets.size or targets[end].ring > stretch.far)
}

proof fn targets_are_carried(
  view: View,
  piece: Wedge,
  fan: Fan,
  edge: Int,
  stretch: Stretch,
  start: Size,
  end: Size,
  poles: [(Size, Size)],
) {
  spec land = view.outlook(piece.octant)

  require piece.is_in(view), fan.fills(piece.from, edge), stretch.far <= parts >> fan.spacing_bits
  require are_gone(view, piece.octant, edge, piece.to, stretch.near)
  require are_judged(land, piece.targets, start, stretch.near, poles)
  require is_end_of_stretch(piece.targets, start, end, stretch)

  claim are_in_stretch(land, piece.targets[start..end], stretch)
  claim every target in piece.targets[start..end] { fan.has(target.ray) }

  prove every target in piece.targets[start..end] {
    fan.has(target.ray) and horizon.is_above_ground(land, target.ring, target.top)
  } by {
    a_fan_has_a_rings_rays(fan, piece.from, edge, target.ring, target.ray)
  }
}
