// Why a sweep gives each of its samples the right shade, and leaves out only those that are
// blocked.
part of sweep

proof fn a_part_fills_its_boundaries(fan: Fan, part: Fan, span: Span, from: Int, edge: Int) {
  require fan.fills(from, edge),
    part.is_part_of(fan, span.from, span.to),
    span.from < span.to <= fan.count
  claim part.fills(part.first, min(part.direction(part.count), edge)) and from <= part.first
  claim every i in span.from..span.to {
    part.first <= fan.direction(i) < part.direction(part.count)
  }
}

proof fn the_horizon_gives_the_shade(
  land: Outlook,
  ring: Ring,
  across: Int,
  house: House,
  line: Sightline,
) {
  spec ray = rays.ray_of(ring, across)
  spec ground = land.ground(ring, across)

  require 0 <= across <= ring, is_horizon(land, ray, line, ring, ring)

  claim shade_in(land, ring, across, house) == line.shade(ground, ring, house)

  roof = ground + house.height
  horizon.the_horizon_decides(land, ray, line, ring, roof)
  horizon.the_horizon_decides(land, ray, line, ring, roof + house.max_pole)
}

proof fn a_sample_in_shadow_is_blocked(
  chart: Chart,
  place: Int,
  line: Sightline,
  stretch: Stretch,
) {
  spec land = chart.view.outlook(chart.octant)
  spec margin = chart.house.height + chart.house.max_pole

  require chart.has(place), stretch.near <= chart.ring(place) <= stretch.far
  require is_horizon(land, chart.ray(place), line, stretch.near, stretch.near)
  require is_shadow(land, chart.ray(place), line, stretch.near, stretch.far, margin)

  claim chart.shade(place) == :blocked

  (ray, ring) = (chart.ray(place), chart.ring(place))
  a_sample_is_beside_its_ray(chart, place)
  horizon.passing_over_shadow(land, ray, line, stretch.near, stretch.far, margin, ring, 0)
  the_horizon_gives_the_shade(land, ring, chart.across(place), chart.house, line)
  (top, ground) = (beside(land, ray, ring) + margin, land.ground(ring, chart.across(place)))
  horizon.lower_is_hidden_too(line, top, ground + margin, ring)
}

// The stretch's samples are done, apart from those on the spans from `index` on.
spec fn are_shaded(
  chart: Chart,
  patch: Patch,
  fan: Fan,
  from: Int,
  to: Int,
  stretch: Stretch,
  lit: [Span],
  index: Size,
) -> Bool {
  opaque

  claim if result and index >= lit.size {
    chart.are_done(patch, from, to, stretch.near, stretch.far + 1)
  }

  every place in 0..chart.lattice.count() {
    ray = chart.ray(place)
    if chart.has(place) and from <= ray < to and stretch.near <= chart.ring(place) <= stretch.far {
      chart.is_done(patch, place) or (fan.has(ray) and is_lit(lit, index, fan.position(ray)))
    }
  }
}

proof fn unlit_samples_are_blocked<B: Band>(
  chart: Chart,
  patch: Patch,
  horizons: [B.Horizon],
  fan: Fan,
  from: Int,
  to: Int,
  stretch: Stretch,
  lit: [Span],
) {
  spec land = chart.view.outlook(chart.octant)
  spec margin = chart.house.height + chart.house.max_pole

  require serves(fan, chart.octant, from, to, stretch.far)
  require are_horizons<B>(land, horizons, fan, stretch.near, stretch.near)
  require are_unlit_in_shadow<B>(land, horizons, fan, stretch, margin, lit, fan.count)

  claim are_shaded(chart, patch, fan, from, to, stretch, lit, 0)

  prove every place in 0..chart.lattice.count() {
    if chart.has(place)
        and from <= chart.ray(place) < to
        and stretch.near <= chart.ring(place) <= stretch.far {
      fan.has(chart.ray(place))
        and (chart.shade(place) == :blocked or is_lit(lit, 0, fan.position(chart.ray(place))))
    }
  } by {
    a_fan_has_a_rings_rays(fan, from, to, chart.ring(place), chart.ray(place))
    a_sample_in_shadow_is_blocked(
      chart,
      place,
      B.line(horizons[fan.position(chart.ray(place))]),
      stretch,
    )
  }
}

proof fn a_span_is_shaded(
  chart: Chart,
  before: Patch,
  after: Patch,
  fan: Fan,
  part: Fan,
  from: Int,
  to: Int,
  stretch: Stretch,
  lit: [Span],
  index: Size,
) {
  require index < lit.size,
    are_shaded(chart, before, fan, from, to, stretch, lit, index),
    chart.has_grown(before, after)
  require every i in lit[index].from..lit[index].to {
    part.first <= fan.direction(i) < part.direction(part.count)
  }

  require chart.are_done(
    after,
    part.first,
    min(part.direction(part.count), to),
    stretch.near,
    stretch.far + 1,
  )
  claim are_shaded(chart, after, fan, from, to, stretch, lit, index + 1)
}

proof fn a_band_gives_the_shades<B: Band>(
  band: B,
  land: Outlook,
  ring: Ring,
  house: House,
  horizons: [B.Horizon],
  fan: Fan,
  stretch: Stretch,
) {
  require stretch.near <= ring <= stretch.far
  require is_loaded(band, land, stretch, fan), are_horizons<B>(land, horizons, fan, ring, ring)
  claim every across in 0..ring + 1 {
    ray = rays.ray_of(ring, across)
    if fan.has(ray) {
      line = B.line(horizons[fan.position(ray)])
      line.run >= 1
        and shade_in(land, ring, across, house)
          == line.shade(band.height(ring, across), ring, house)
    }
  } by {
    ray = rays.ray_of(ring, across)
    if fan.has(ray) {
      a_band_has_a_rays_ground(band, land, stretch, fan, fan.position(ray), ring)
      the_horizon_gives_the_shade(land, ring, across, house, B.line(horizons[fan.position(ray)]))
    }
  }
}

proof fn no_sample_is_gone(chart: Chart, from: Int, to: Int, ring: Int) {
  require are_gone(chart.view, chart.octant, from, to, ring)
  claim every place in 0..chart.lattice.count() {
    if chart.has(place) and from <= chart.ray(place) < to { chart.ring(place) < ring }
  } by {
    a_sample_is_beside_its_ray(chart, place)
  }
}
