// Why a survey's wedges, between them, judge every roof in range.
part of survey

spec fn stands_in(view: View, spot: Spot) -> Bool {
  view.has_cell(spot.cell()) and spot.top >= view.map.height(spot.column, spot.row)
}

spec fn is_target_for(view: View, octant: Octant, spot: Spot, target: Target) -> Bool {
  opaque

  land = view.outlook(octant)
  (ring, across) = (land.ring_of(spot.cell()), land.across_of(spot.cell()))
  octant.has(ring, across)
    and target.ring == ring
    and target.ray == rays.ray_of(ring, across)
    and target.top == land.offset(spot.top, ring, across)
}

spec fn are_targets_for(view: View, octant: Octant, spots: [Spot], targets: [Target]) -> Bool {
  every target in targets {
    target.link < spots.size and is_target_for(view, octant, spots[target.link], target)
  }
}

spec fn has_link(targets: [Target], link: Int) -> Bool {
  any target in targets { target.link == link }
}

spec fn is_swept(wedges: [Wedge], link: Int) -> Bool {
  any piece in wedges { has_link(piece.targets, link) }
}

proof fn roofs_in_range_are_in_view(view: View, mast: Mast, roof: sites.Roof) {
  spec map = view.map
  spec radius = mast.range.ceil_div(map.cell_size)

  require mast.is_on(map), roof.is_placed_on(map), mast.reaches(roof.at), view.origin == mast.cell
  require view.outer_radius == radius + 2, view.window == Window.around(mast.cell, radius, map)

  claim if roof.spot is some(spot) { view.window.has(spot.cell()) and stands_in(view, spot) }

  if roof.spot is some(spot) {
    points_in_range_are_in_view(view, mast, spot.cell(), roof.at)
    prove (Int(spot.column) - mast.cell.column).abs() <= radius
    prove (Int(spot.row) - mast.cell.row).abs() <= radius
  }
}

proof fn a_target_is_in_view(view: View, octant: Octant, spot: Spot, target: Target) {
  require stands_in(view, spot), is_target_for(view, octant, spot, target)
  claim target.is_in(view, octant) and octant.boundaries().0 <= target.ray < octant.boundaries().1

  land = view.outlook(octant)
  (ring, across) = (land.ring_of(spot.cell()), land.across_of(spot.cell()))
  unfold is_target_for(view, octant, spot, target)
  rays.a_ray_passes_its_cell(octant, ring, across)
  prove view.has(octant, ring, across) by { cases octant }
  nearer_cells_are_in_view(view, octant, ring, across, ring, outlook.cell_under(target.ray, ring))
  prove land.column(ring, across) == spot.column and land.row(ring, across) == spot.row by {
    cases octant
  }

  prove target.top >= land.ground(ring, across)
}

proof fn targets_are_in_view(view: View, octant: Octant, spots: [Spot], targets: [Target]) {
  require are_targets_for(view, octant, spots, targets),
    every spot in spots { stands_in(view, spot) }
  claim every target in targets {
    target.is_in(view, octant) and octant.boundaries().0 <= target.ray < octant.boundaries().1
  } by {
    a_target_is_in_view(view, octant, spots[target.link], target)
  }
}
