// Why a survey's wedges, between them, judge every roof in range.
part of survey

spec fn stands_in(view: View, spot: Spot) -> Bool {
  view.has_cell(spot.cell()) and spot.top >= view.map.height(spot.column, spot.row)
}

spec fn keeps_room(view: View, mast: Mast, spot: Spot, pole: Int, detail: Detail) -> Bool {
  opaque

  outlook.is_pole_for(view.map, mast, view.earth, spot, pole)
    and detail.is_for(view.map, mast, view.earth, spot, pole)
}

spec fn is_target_for(view: View, octant: Octant, spot: Spot, target: Target) -> Bool {
  opaque

  land = view.outlook(octant)
  (ring, across) = (land.ring_of(spot.cell()), land.across_of(spot.cell()))
  octant.has(ring, across)
    and target.ring == ring
    and target.ray == rays.ray_of(ring, across)
    and target.top == land.offset(spot.top, ring, across)
}

spec fn are_targets_for(view: View, octant: Octant, spots: [Spot], targets: [Target]) -> Bool {
  every target in targets {
    target.link_index < spots.size and is_target_for(view, octant, spots[target.link_index], target)
  }
}

spec fn has_link(targets: [Target], link_index: Int) -> Bool {
  any target in targets { target.link_index == link_index }
}

spec fn is_swept(wedges: [Wedge], link_index: Int) -> Bool {
  any piece in wedges { has_link(piece.targets, link_index) }
}

proof fn roofs_in_range_are_in_view(view: View, mast: Mast, roof: Roof) {
  spec map = view.map
  spec radius = mast.range.ceil_div(map.cell_size)

  require mast.is_on(map), roof.is_placed_on(map), mast.reaches(roof.at), view.origin == mast.cell
  require view.outer_radius == radius + 2, view.window == Window.around(mast.cell, radius, map)

  claim if roof.spot is some(spot) { view.window.has(spot.cell()) and stands_in(view, spot) }

  if roof.spot is some(spot) {
    points_in_range_are_in_view(view, mast, spot.cell(), roof.at)
    prove (Int(spot.column) - mast.cell.column).abs() <= radius
    prove (Int(spot.row) - mast.cell.row).abs() <= radius
  }
}

proof fn a_target_is_in_view(view: View, octant: Octant, spot: Spot, target: Target) {
  require stands_in(view, spot), is_target_for(view, octant, spot, target)
  claim target.is_in(view, octant) and octant.boundaries().0 <= target.ray < octant.boundaries().1

  land = view.outlook(octant)
  (ring, across) = (land.ring_of(spot.cell()), land.across_of(spot.cell()))
  rays.a_ray_passes_its_cell(octant, ring, across)
  prove view.has(octant, ring, across)
  nearer_cells_are_in_view(view, octant, ring, across, ring, outlook.cell_under(target.ray, ring))

  prove target.top >= land.ground(ring, across)
}

proof fn targets_are_in_view(view: View, octant: Octant, spots: [Spot], targets: [Target]) {
  require are_targets_for(view, octant, spots, targets),
    every spot in spots { stands_in(view, spot) }
  claim every target in targets {
    target.is_in(view, octant) and octant.boundaries().0 <= target.ray < octant.boundaries().1
  } by {
    a_target_is_in_view(view, octant, spots[target.link_index], target)
  }
}

spec fn is_pole_in(view: View, spot: Spot, pole: Int) -> Bool {
  opaque

  claim if spot.cell() == view.origin { result == (pole == 0) }

  if spot.cell() == view.origin { return pole == 0 }
  any octant: Octant { view.outlook(octant).is_pole_at(spot, pole) }
}

spec fn are_all_judged(view: View, spots: [Spot], findings: [Findings]) -> Bool {
  (every found in findings {
    every pole in found.poles {
      pole.0 < spots.size and is_pole_in(view, spots[pole.0], pole.1)
    }
  })
    and every link_index, spot in spots {
      spot.cell() == view.origin
        or any found in findings { judging.has_pole(found.poles, link_index) }
    }
}

// The links for the mast's own cell are right, and so are those in the first `count` findings.
spec fn are_settled(
  view: View,
  spots: [Spot],
  before: [Link],
  links: [Link],
  findings: [Findings],
  count: Int,
) -> Bool {
  links.size == spots.size
    and before.size == spots.size
    and count <= findings.size
    and every i, link in links {
      link.roof == before[i].roof
        and if spots[i].cell() == view.origin
            or (any done in 0..count { judging.has_pole(findings[done].poles, i) }) {
              is_pole_in(view, spots[i], link.pole)
            }
    }
}

proof fn a_targets_pole_is_its_roofs(
  view: View,
  spots: [Spot],
  piece: Wedge,
  link_index: Size,
  pole: Int,
) {
  require are_targets_for(view, piece.octant, spots, piece.targets)
  require judging.is_right(view.outlook(piece.octant), piece.targets, link_index, pole)
  claim link_index < spots.size and is_pole_in(view, spots[link_index], pole)
}

proof fn wedges_judge_every_roof(view: View, spots: [Spot], wedges: [Wedge], findings: [Findings]) {
  require every piece in wedges { are_targets_for(view, piece.octant, spots, piece.targets) }
  require every link_index, spot in spots {
    spot.cell() == view.origin or is_swept(wedges, link_index)
  }

  require findings.size == wedges.size
  require every i, found in findings {
    judging.are_poles_for(view.outlook(wedges[i].octant), wedges[i].targets, found.poles)
  }

  claim are_all_judged(view, spots, findings)

  prove every i, found in findings {
    every pole in found.poles {
      pole.0 < spots.size and is_pole_in(view, spots[pole.0], pole.1)
    }
  } by {
    a_targets_pole_is_its_roofs(view, spots, wedges[i], pole.0, pole.1)
  }
}

proof fn a_view_has_its_masts_outlook(view: View, mast: Mast, spot: Spot, pole: Int) {
  require view.is_from(mast), is_pole_in(view, spot, pole)
  claim outlook.is_pole_for(view.map, mast.bare(), view.earth, spot, pole)
}

proof fn better_masts_have_no_worse_links(
  map: Grid,
  mast: Mast,
  better: Mast,
  earth: Earth,
  roofs: [Roof],
  before: [Link],
  after: [Link],
) {
  about are_links_for(map, mast, earth, roofs, before),
    are_links_for(map, better, earth, roofs, after)
  spec height = better.height
  spec radio = better.radio

  require height >= mast.height, is_no_wider(radio, mast.radio)
  require better == Mast { ..mast, height, radio }
  require are_links_for(map, mast, earth, roofs, before),
    are_links_for(map, better, earth, roofs, after)

  claim are_no_worse(after, before)

  prove every link in before {
    every raised in after {
      if raised.roof == link.roof { raised.pole <= link.pole }
    }
  } by {
    if roofs[link.roof].spot is some(spot) {
      outlook.a_better_mast_needs_no_taller_pole(
        map, mast, height, radio, earth, spot, link.pole, raised.pole,
      )
    }
  }
}

proof fn walls_keep_links_out(
  map: Grid,
  mast: Mast,
  earth: Earth,
  roofs: [Roof],
  links: [Link],
  yard: walls.Yard,
) {
  about are_links_for(map, mast, earth, roofs, links), are_kept_out(yard, roofs, links)

  require mast.is_on(map), sites.are_placed(roofs, map), earth is :flat
  require yard.encloses(map, mast.cell), are_links_for(map, mast, earth, roofs, links)
  require map.height(mast.cell.column, mast.cell.row) + mast.height <= yard.level

  claim are_kept_out(yard, roofs, links)

  prove every link in links {
    roofs[link.roof].spot is some(spot)
      and (yard.cells.has(spot.cell()) or spot.top + link.pole > yard.level)
  } by {
    if roofs[link.roof].spot is some(spot) {
      walls.a_wall_hides_a_roof(yard, map, mast, spot, link.pole)
    }
  }
}
