// Why a sweep only passes over ground that's hidden.
part of sweep

proof fn cells_move_outward(ray: Int, ring: Int, later_ray: Int, later_ring: Int) {
  require 0 <= ray <= later_ray, 0 <= ring <= later_ring
  claim cell_under(ray, ring) <= cell_under(later_ray, later_ring)
}

// A fan's rays pass between these cells in a stretch.
spec fn first_cell(fan: Fan, stretch: Stretch) -> Int { cell_under(fan.first, stretch.near) }

spec fn last_cell(fan: Fan, stretch: Stretch) -> Int {
  cell_under(fan.direction(fan.count - 1), stretch.far) + 2
}

proof fn a_ray_stays_among_its_fans_cells(stretch: Stretch, fan: Fan, i: Int, ring: Int) {
  require 0 <= i < fan.count, stretch.near <= ring <= stretch.far
  claim first_cell(fan, stretch)
    <= cell_under(fan.direction(i), ring)
    <= last_cell(fan, stretch) - 2
}

spec fn is_under(land: Outlook, skyline: Skyline, stretch: Stretch, fan: Fan) -> Bool {
  opaque

  every ring in stretch.near..stretch.far + 2 {
    every across in first_cell(fan, stretch)..last_cell(fan, stretch) + 1 {
      land.ground(ring, across) <= skyline.above(across)
    }
  }
}

// The highest of the cells beside a ray, from a ring to the next.
spec fn beside(land: Outlook, ray: Int, ring: Int) -> Int {
  horizon.Beside.ray(land, ray, ring).highest()
}

proof fn a_ray_is_under_its_groups_peak(
  land: Outlook,
  skyline: Skyline,
  stretch: Stretch,
  fan: Fan,
  i: Int,
  group: Fan,
  k: Int,
  peak: Int,
) {
  require is_under(land, skyline, stretch, fan)
  require 0 <= i < fan.count, 0 <= k < group.count, group.direction(k) == fan.direction(i)
  require every across in first_cell(group, stretch)..last_cell(group, stretch) + 1 {
    skyline.above(across) <= peak
  }

  claim every ring in stretch.near..stretch.far + 1 {
    beside(land, fan.direction(i), ring) <= peak
  } by {
    a_ray_stays_among_its_fans_cells(stretch, fan, i, ring)
    a_ray_stays_among_its_fans_cells(stretch, group, k, ring)
  }
}

proof fn a_hidden_peak_is_in_shadow(
  land: Outlook,
  ray: Int,
  line: Sightline,
  stretch: Stretch,
  peak: Int,
  margin: Int,
) {
  spec top = peak + margin

  require every ring in stretch.near..stretch.far + 1 { beside(land, ray, ring) <= peak }
  require line.run >= 1, line.hides(top, if top > 0 { stretch.near } else { stretch.far + 1 })

  claim is_shadow(land, ray, line, stretch.near, stretch.far, margin)

  prove every ring in stretch.near..stretch.far + 1 {
    lower = beside(land, ray, ring) + margin
    line.hides(lower, ring) and line.hides(lower, ring + 1)
  } by {
    horizon.hidden_all_along(line, top, stretch.near, stretch.far + 1, ring)
    horizon.hidden_all_along(line, top, stretch.near, stretch.far + 1, ring + 1)
    horizon.lower_is_hidden_too(line, top, beside(land, ray, ring) + margin, ring)
    horizon.lower_is_hidden_too(line, top, beside(land, ray, ring) + margin, ring + 1)
  }
}

// Spans are whole groups of a fan's rays, in order.
spec fn are_spans(lit: [Span], count: Int) -> Bool {
  (every span in lit {
    span.from < span.to <= count
      and span.from % group_rays == 0
      and (span.to % group_rays == 0 or span.to == count)
  })
    and every j in 0..lit.size {
      every i in 0..j { lit[i].to <= lit[j].from }
    }
}

// Whether a span from `first` on has this position.
spec fn is_lit(lit: [Span], first: Size, position: Int) -> Bool {
  any i in first..lit.size { lit[i].from <= position < lit[i].to }
}

// No horizon that a sweep carries has a run below 1.
spec fn is_ray_in_shadow<B: Band>(
  land: Outlook,
  horizons: [B.Horizon],
  fan: Fan,
  i: Int,
  stretch: Stretch,
  margin: Int,
) -> Bool {
  if not (0 <= i < horizons.size) { return false }
  line = B.line(horizons[i])
  line.run < 1 or is_shadow(land, fan.direction(i), line, stretch.near, stretch.far, margin)
}

spec fn are_unlit_in_shadow<B: Band>(
  land: Outlook,
  horizons: [B.Horizon],
  fan: Fan,
  stretch: Stretch,
  margin: Int,
  lit: [Span],
  count: Int,
) -> Bool {
  every i in 0..count {
    is_lit(lit, 0, i) or is_ray_in_shadow<B>(land, horizons, fan, i, stretch, margin)
  }
}
