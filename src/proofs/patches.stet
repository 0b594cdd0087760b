// Why a survey's patches, between them, give every cell of a picture its shade.
part of survey

spec fn is_covered(wedges: [Wedge], octant: Octant) -> Bool {
  every ray in octant.boundaries().0..octant.boundaries().1 {
    any piece in wedges { piece.octant == octant and piece.from <= ray < piece.to }
  }
}

spec fn is_shade_in(view: View, house: House, cell: grid.Cell, code: Int) -> Bool {
  opaque

  if view.first_shade(cell) != :blocked { return code == Int(view.first_shade(cell)) }
  any octant: Octant {
    view.outlook(octant).has(cell) and code == Int(view.outlook(octant).shade_at(cell, house))
  }
}

spec fn is_coverage_in(view: View, house: House, covered: Coverage) -> Bool {
  every place, shade in covered.shades {
    is_shade_in(view, house, covered.lattice.cell(place), shade)
  }
}

spec fn are_all_shaded(
  view: View,
  house: House,
  lattice: Lattice,
  wedges: [Wedge],
  findings: [Findings],
  picture: Picture,
) -> Bool {
  findings.size == wedges.size and every i, piece in wedges {
    Chart { view, octant: piece.octant, house, lattice }.is_patch_for(
      findings[i].patches.of(picture),
      piece.from,
      piece.to,
    )
  }
}

// Whether one of the first `count` findings has a shade for this place.
spec fn is_patched(findings: [Findings], picture: Picture, count: Int, place: Int) -> Bool {
  any i in 0..min(count, findings.size) { findings[i].patches.of(picture).places().has(place) }
}

spec fn are_painted(
  view: View,
  house: House,
  lattice: Lattice,
  shades: [coverage.ShadeCode],
  findings: [Findings],
  picture: Picture,
  count: Int,
) -> Bool {
  every place, shade in shades {
    cell = lattice.cell(place)
    if is_patched(findings, picture, count, place) {
      is_shade_in(view, house, cell, shade)
    } else {
      shade == Int(view.first_shade(cell))
    }
  }
}

proof fn a_chart_has_its_cells_in_range(chart: Chart, place: Int) {
  require chart.lattice.is_on(chart.view.map), 0 <= place < chart.lattice.count()

  spec cell = chart.lattice.cell(place)
  spec land = chart.view.outlook(chart.octant)
  claim chart.has(place) == (land.has(cell) and chart.view.first_shade(cell) == :blocked)
  claim chart.shade(place) == land.shade_at(cell, chart.house)

  prove cell.column < chart.view.map.columns and cell.row < chart.view.map.rows
  (ring, across) = (land.ring_of(cell), land.across_of(cell))
  prove chart.ring(place) == ring and chart.across(place) == across
  prove ring * ring + across * across == outlook.distance_squared(land.origin, cell)
}

proof fn painting_a_patch(
  view: View,
  house: House,
  lattice: Lattice,
  before: [coverage.ShadeCode],
  after: [coverage.ShadeCode],
  wedges: [Wedge],
  findings: [Findings],
  picture: Picture,
  at: Size,
) {
  require lattice.is_on(view.map),
    at < findings.size,
    are_all_shaded(view, house, lattice, wedges, findings, picture)

  spec patch = findings[at].patches.of(picture)

  require are_painted(view, house, lattice, before, findings, picture, at)
  require coverage.is_painted(before, after, patch.places(), patch.shades, patch.places().size)

  claim are_painted(view, house, lattice, after, findings, picture, at + 1)

  chart = Chart { view, octant: wedges[at].octant, house, lattice }
  prove every i, place in patch.places() {
    is_shade_in(view, house, lattice.cell(place), patch.shades[i])
  } by {
    a_chart_has_its_cells_in_range(chart, place)
  }
}

proof fn an_unpatched_cell_keeps_its_shade(
  view: View,
  house: House,
  lattice: Lattice,
  wedges: [Wedge],
  findings: [Findings],
  picture: Picture,
  place: Int,
) {
  require lattice.is_on(view.map),
    0 <= place < lattice.count(),
    every octant: Octant { is_covered(wedges, octant) }
  require are_all_shaded(view, house, lattice, wedges, findings, picture),
    not is_patched(findings, picture, findings.size, place)

  spec cell = lattice.cell(place)
  claim is_shade_in(view, house, cell, Int(view.first_shade(cell)))

  if view.first_shade(cell) == :blocked {
    octant = outlook.octant_of(cell.column - view.origin.column, cell.row - view.origin.row)
    chart = Chart { view, octant, house, lattice }
    a_chart_has_its_cells_in_range(chart, place)
    prove chart.has(place) and 1 <= chart.ring(place) <= grid.max_side
    rays.a_ray_passes_its_cell(octant, chart.ring(place), chart.across(place))
    prove is_covered(wedges, octant)
    prove chart.shade(place) == :blocked
  }
}

proof fn a_view_has_its_masts_coverage(view: View, mast: Mast, rules: Rules, covered: Coverage) {
  spec map = view.map

  require view.origin == mast.cell,
    view.antenna == map.height(mast.cell.column, mast.cell.row) + mast.height
  require view.earth == rules.earth,
    view.radius_squared == mast.range * mast.range / map.cell_size / map.cell_size
  require is_coverage_in(view, rules.house, covered)

  claim is_coverage_for(map, mast, rules, covered)

  prove every octant: Octant {
    identical(view.outlook(octant), outlook.Outlook.of(map, mast, rules.earth, octant))
  }

  prove every place, shade in covered.shades {
    outlook.is_shade_for(map, mast, rules.earth, rules.house, covered.lattice.cell(place), shade)
  } by {
    cell = covered.lattice.cell(place)
    whole_squares_are_enough(outlook.distance_squared(mast.cell, cell), mast.range, map.cell_size)
    unfold is_shade_in(view, rules.house, cell, shade)
  }
}
