// Why a sweep gives each of its samples the right shade, and leaves out only those that are
// blocked.
part of sweep

spec fn Sweep.chart(self, picture: Picture) -> Chart {
  Chart {
    view: @frame.view,
    octant: @frame.octant,
    house: @house,
    lattice: @samplers.of(picture).lattice,
  }
}

spec fn Sweep.can_add_to(self, patches: ByPicture<Patch>) -> Bool {
  every picture: Picture {
    patches.of(picture).stride == @samplers.of(picture).stride()
      and @chart(picture).agrees_with(patches.of(picture))
  }
}

// The patches have grown to cover the rays between two boundaries, from ring `near` to before
// `end`.
spec fn Sweep.has_shaded(
  self,
  before: ByPicture<Patch>,
  after: ByPicture<Patch>,
  from: Int,
  to: Int,
  near: Int,
  end: Int,
) -> Bool {
  every picture: Picture {
    @chart(picture).has_grown(before.of(picture), after.of(picture))
      and @chart(picture).are_done(after.of(picture), from, to, near, end)
  }
}

spec fn Sweep.are_wanted(self, wanted: ByPicture<u32>, stretch: Stretch) -> Bool {
  every picture: Picture {
    every ring in stretch.near..stretch.far + 1 {
      has_bit(wanted.of(picture), ring - stretch.near) == @samplers.of(picture).has_ring(ring)
    }
  }
}

// The fan has all of an octant's rays between two boundaries, for every ring out to this one.
spec fn serves(fan: Fan, octant: Octant, from: Int, to: Int, ring: Int) -> Bool {
  fan.fills(from, to)
    and octant.boundaries().0 <= from
    and to <= octant.boundaries().1
    and ring <= parts >> fan.spacing_bits
}

proof fn a_part_fills_its_boundaries(fan: Fan, part: Fan, span: Span, from: Int, edge: Int) {
  require fan.fills(from, edge),
    part.is_part_of(fan, span.from, span.to),
    span.from < span.to <= fan.count
  claim part.fills(part.first, min(part.direction(part.count), edge)) and from <= part.first
  claim every i in span.from..span.to {
    part.first <= fan.direction(i) < part.direction(part.count)
  }
}

proof fn a_sample_is_beside_its_ray(chart: Chart, place: Int) {
  require chart.has(place)

  spec ring = chart.ring(place)
  spec cell = cell_under(chart.ray(place), ring)
  claim 1 <= ring <= grid.max_side and chart.ray(place) % (1 << rays.spacing_bits(ring)) == 0
  claim 0 <= cell <= chart.across(place) <= cell + 1 and chart.view.has(chart.octant, ring, cell)

  rays.a_ray_passes_its_cell(chart.octant, ring, chart.across(place))
}

proof fn the_horizon_gives_the_shade(chart: Chart, place: Int, line: Line) {
  spec land = chart.view.outlook(chart.octant)
  spec ring = chart.ring(place)
  spec ground = land.ground(ring, chart.across(place))

  require chart.has(place), is_horizon(land, chart.ray(place), line, ring, ring)

  claim chart.shade(place) == line.shade(ground, ring, chart.house)

  roof = ground + chart.house.height
  horizon.the_horizon_decides(land, chart.ray(place), line, ring, roof)
  horizon.the_horizon_decides(land, chart.ray(place), line, ring, roof + chart.house.max_pole)
}

proof fn a_sample_in_shadow_is_blocked(chart: Chart, place: Int, line: Line, stretch: Stretch) {
  spec land = chart.view.outlook(chart.octant)
  spec margin = chart.house.height + chart.house.max_pole

  require chart.has(place), stretch.near <= chart.ring(place) <= stretch.far
  require is_horizon(land, chart.ray(place), line, stretch.near, stretch.near)
  require is_shadow(land, chart.ray(place), line, stretch.near, stretch.far, margin)

  claim chart.shade(place) == :blocked

  (ray, ring) = (chart.ray(place), chart.ring(place))
  a_sample_is_beside_its_ray(chart, place)
  horizon.passing_over_shadow(land, ray, line, stretch.near, stretch.far, margin, ring, 0)
  the_horizon_gives_the_shade(chart, place, line)
  (top, ground) = (beside(land, ray, ring) + margin, land.ground(ring, chart.across(place)))
  horizon.lower_is_hidden_too(line, top, ground + margin, ring)
}

// The stretch's samples are done, apart from those on the spans from `index` on.
spec fn are_shaded(
  chart: Chart,
  patch: Patch,
  fan: Fan,
  from: Int,
  to: Int,
  stretch: Stretch,
  lit: [Span],
  index: Size,
) -> Bool {
  opaque

  claim if result and index >= lit.size {
    chart.are_done(patch, from, to, stretch.near, stretch.far + 1)
  }

  every place in 0..chart.lattice.count() {
    ray = chart.ray(place)
    if chart.has(place) and from <= ray < to and stretch.near <= chart.ring(place) <= stretch.far {
      chart.is_done(patch, place) or (fan.has(ray) and is_lit(lit, index, fan.position(ray)))
    }
  }
}

proof fn unlit_samples_are_blocked<B: Band>(
  chart: Chart,
  patch: Patch,
  horizons: [B.Horizon],
  fan: Fan,
  from: Int,
  to: Int,
  stretch: Stretch,
  lit: [Span],
) {
  spec land = chart.view.outlook(chart.octant)
  spec margin = chart.house.height + chart.house.max_pole

  require serves(fan, chart.octant, from, to, stretch.far)
  require are_horizons<B>(land, horizons, fan, stretch.near, stretch.near)
  require are_unlit_in_shadow<B>(land, horizons, fan, stretch, margin, lit, fan.count)

  claim are_shaded(chart, patch, fan, from, to, stretch, lit, 0)

  prove every place in 0..chart.lattice.count() {
    if chart.has(place)
        and from <= chart.ray(place) < to
        and stretch.near <= chart.ring(place) <= stretch.far {
      fan.has(chart.ray(place))
        and (chart.shade(place) == :blocked or is_lit(lit, 0, fan.position(chart.ray(place))))
    }
  } by {
    a_fan_has_a_rings_rays(fan, from, to, chart.ring(place), chart.ray(place))
    a_sample_in_shadow_is_blocked(
      chart,
      place,
      B.line(horizons[fan.position(chart.ray(place))]),
      stretch,
    )
  }
}

proof fn a_span_is_shaded(
  chart: Chart,
  before: Patch,
  after: Patch,
  fan: Fan,
  part: Fan,
  from: Int,
  to: Int,
  stretch: Stretch,
  lit: [Span],
  index: Size,
) {
  require index < lit.size,
    are_shaded(chart, before, fan, from, to, stretch, lit, index),
    chart.has_grown(before, after)
  require every i in lit[index].from..lit[index].to {
    part.first <= fan.direction(i) < part.direction(part.count)
  }

  require chart.are_done(
    after,
    part.first,
    min(part.direction(part.count), to),
    stretch.near,
    stretch.far + 1,
  )
  claim are_shaded(chart, after, fan, from, to, stretch, lit, index + 1)
}

spec fn is_sampler_for(sampler: Sampler, chart: Chart) -> Bool {
  sampler.lattice == chart.lattice
    and sampler.origin == chart.view.origin
    and sampler.octant == chart.octant
}

proof fn a_sampler_agrees_with_its_chart(sampler: Sampler, chart: Chart) {
  require is_sampler_for(sampler, chart)
  claim every place in 0..chart.lattice.count() {
    sampler.ring_at(place) == chart.ring(place) and sampler.across_at(place) == chart.across(place)
  }

  claim every place in 0..chart.lattice.count() {
    if chart.has(place) { sampler.has_ring(chart.ring(place)) }
  } by {
    samples.a_samples_ring_is_wanted(sampler, place)
  }
}

// These are just the cells of a ring that are in view, and on the fan's rays between two
// boundaries.
spec fn are_cells_of(
  view: View,
  octant: Octant,
  fan: Fan,
  start: Int,
  end: Int,
  ring: Int,
  from: Int,
  to: Int,
) -> Bool {
  (every across in from..to {
    octant.has(ring, across)
      and view.shows(octant, ring, across)
      and fan.has(rays.ray_of(ring, across))
  })
    and every across in 0..ring + 1 {
      if view.shows(octant, ring, across) and start <= rays.ray_of(ring, across) < end {
        from <= across < to
      }
    }
}

proof fn a_band_gives_the_shade<B: Band>(
  band: B,
  chart: Chart,
  place: Int,
  horizons: [B.Horizon],
  fan: Fan,
  stretch: Stretch,
) {
  spec land = chart.view.outlook(chart.octant)
  spec ring = chart.ring(place)
  spec across = chart.across(place)
  spec position = fan.position(chart.ray(place))

  require chart.has(place), fan.has(chart.ray(place)), stretch.near <= ring <= stretch.far
  require is_loaded(band, land, stretch, fan), are_horizons<B>(land, horizons, fan, ring, ring)

  claim rays.owner(ring, across) == chart.ray(place) and B.line(horizons[position]).run >= 1
  claim chart.shade(place)
    == B.line(horizons[position]).shade(band.height(ring, across), ring, chart.house)

  a_band_has_a_rays_ground(band, land, stretch, fan, position, ring)
  the_horizon_gives_the_shade(chart, place, B.line(horizons[position]))
}

// The patch has one more run, with the right shades.
spec fn has_run(chart: Chart, before: Patch, after: Patch, run: coverage.Run) -> Bool {
  after.runs == before.runs + [run]
    and after.stride == before.stride
    and after.shades.size == before.shades.size + run.count
    and (every i, shade in before.shades { after.shades[i] == shade })
    and every i in 0..run.count {
      place = run.start + i * before.stride
      chart.has(place) and after.shades[before.shades.size + i] == Int(chart.shade(place))
    }
}

proof fn adding_a_run(chart: Chart, before: Patch, after: Patch, run: coverage.Run) {
  require chart.agrees_with(before), has_run(chart, before, after, run)
  claim chart.has_grown(before, after)
  claim every i in 0..run.count { after.places().has(run.start + i * before.stride) }

  coverage.one_more_run(before, after, run)
  unfold chart.agrees_with(before)
  size = before.shades.size
  prove every i in 0..run.count { after.places()[size + i] == run.start + i * before.stride }
}

proof fn no_sample_is_gone(chart: Chart, from: Int, to: Int, ring: Int) {
  require are_gone(chart.view, chart.octant, from, to, ring)
  claim every place in 0..chart.lattice.count() {
    if chart.has(place) and from <= chart.ray(place) < to { chart.ring(place) < ring }
  } by {
    a_sample_is_beside_its_ray(chart, place)
  }
}

proof fn no_sample_is_deeper(chart: Chart, piece: Wedge) {
  require piece.is_in(chart.view), piece.octant == chart.octant
  claim every place in 0..chart.lattice.count() {
    if chart.has(place) and piece.from <= chart.ray(place) { chart.ring(place) <= piece.depth }
  } by {
    (ring, next) = (chart.ring(place), piece.depth + 1)
    a_sample_is_beside_its_ray(chart, place)
    nearer_cells_are_in_view(
      chart.view,
      chart.octant,
      ring,
      chart.across(place),
      next,
      cell_under(piece.from, next),
    )
  }
}
