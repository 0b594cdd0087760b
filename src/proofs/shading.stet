// Why shading a ring adds its samples to a patch, each with the right shade.
part of shading

pub spec fn Shading.chart(self, picture: Picture) -> Chart {
  Chart {
    view: @frame.view,
    octant: @frame.octant,
    house: @house,
    lattice: @samplers.of(picture).lattice,
  }
}

pub spec fn Shading.can_add_to(self, patches: ByPicture<Patch>) -> Bool {
  every picture: Picture {
    patches.of(picture).stride == @samplers.of(picture).stride()
      and @chart(picture).agrees_with(patches.of(picture))
  }
}

// The patches have grown to cover the rays between two boundaries, from ring `near` to before
// `end`.
pub spec fn Shading.has_shaded(
  self,
  before: ByPicture<Patch>,
  after: ByPicture<Patch>,
  from: Int,
  to: Int,
  near: Int,
  end: Int,
) -> Bool {
  every picture: Picture {
    @chart(picture).has_grown(before.of(picture), after.of(picture))
      and @chart(picture).are_done(after.of(picture), from, to, near, end)
  }
}

pub spec fn Shading.are_wanted(self, wanted: ByPicture<u32>, stretch: Stretch) -> Bool {
  every picture: Picture {
    every ring in stretch.near..stretch.far + 1 {
      has_bit(wanted.of(picture), ring - stretch.near) == @samplers.of(picture).has_ring(ring)
    }
  }
}

// The fan has all of an octant's rays between two boundaries, for every ring out to this one.
pub spec fn serves(fan: Fan, octant: Octant, from: Int, to: Int, ring: Int) -> Bool {
  fan.fills(from, to)
    and octant.boundaries().0 <= from
    and to <= octant.boundaries().1
    and ring <= parts >> fan.spacing_bits
}

pub proof fn a_sample_is_beside_its_ray(chart: Chart, place: Int) {
  require chart.has(place)

  spec ring = chart.ring(place)
  spec cell = cell_under(chart.ray(place), ring)
  claim 1 <= ring <= grid.max_side and chart.ray(place) % (1 << rays.spacing_bits(ring)) == 0
  claim 0 <= cell <= chart.across(place) <= cell + 1 and chart.view.has(chart.octant, ring, cell)

  rays.a_ray_passes_its_cell(chart.octant, ring, chart.across(place))
}

spec fn is_sampler_for(sampler: Sampler, chart: Chart) -> Bool {
  sampler.lattice == chart.lattice
    and sampler.origin == chart.view.origin
    and sampler.octant == chart.octant
}

proof fn a_sampler_agrees_with_its_chart(sampler: Sampler, chart: Chart) {
  require is_sampler_for(sampler, chart)
  claim every place in 0..chart.lattice.count() {
    sampler.ring_at(place) == chart.ring(place) and sampler.across_at(place) == chart.across(place)
  }

  claim every place in 0..chart.lattice.count() {
    if chart.has(place) { sampler.has_ring(chart.ring(place)) }
  } by {
    samples.a_samples_ring_is_wanted(sampler, place)
  }
}

// These are just the cells of a ring that are in view, and on the fan's rays between two
// boundaries.
spec fn are_cells_of(
  view: View,
  octant: Octant,
  fan: Fan,
  start: Int,
  end: Int,
  ring: Int,
  from: Int,
  to: Int,
) -> Bool {
  (every across in from..to {
    octant.has(ring, across)
      and view.shows(octant, ring, across)
      and fan.has(rays.ray_of(ring, across))
  })
    and every across in 0..ring + 1 {
      if view.shows(octant, ring, across) and start <= rays.ray_of(ring, across) < end {
        from <= across < to
      }
    }
}

// The patch has one more run, with the right shades.
spec fn has_run(chart: Chart, before: Patch, after: Patch, run: coverage.Run) -> Bool {
  after.runs == before.runs + [run]
    and after.stride == before.stride
    and after.shades.size == before.shades.size + run.count
    and (every i, shade in before.shades { after.shades[i] == shade })
    and every i in 0..run.count {
      place = run.start + i * before.stride
      chart.has(place) and after.shades[before.shades.size + i] == Int(chart.shade(place))
    }
}

proof fn adding_a_run(chart: Chart, before: Patch, after: Patch, run: coverage.Run) {
  require chart.agrees_with(before), has_run(chart, before, after, run)
  claim chart.has_grown(before, after)
  claim every i in 0..run.count { after.places().has(run.start + i * before.stride) }

  coverage.one_more_run(before, after, run)
  unfold chart.agrees_with(before)
  size = before.shades.size
  prove every i in 0..run.count { after.places()[size + i] == run.start + i * before.stride }
}

pub proof fn no_sample_is_deeper(chart: Chart, piece: Wedge) {
  require piece.is_in(chart.view), piece.octant == chart.octant
  claim every place in 0..chart.lattice.count() {
    if chart.has(place) and piece.from <= chart.ray(place) { chart.ring(place) <= piece.depth }
  } by {
    (ring, next) = (chart.ring(place), piece.depth + 1)
    a_sample_is_beside_its_ray(chart, place)
    nearer_cells_are_in_view(
      chart.view,
      chart.octant,
      ring,
      chart.across(place),
      next,
      cell_under(piece.from, next),
    )
  }
}

pub spec fn shade_in(land: Outlook, ring: Int, across: Int, house: House) -> Shade {
  land.shade(rays.ray_of(ring, across), ring, across, house.height, house.max_pole)
}

// The ring's first `count` of these cells are on the fan's rays, and none is past the last of them.
pub spec fn are_on_rays(fan: Fan, ring: Int, cells: [Distance], count: Size) -> Bool {
  count <= cells.size and every i in 0..count {
    cells[i] <= min(cells[count - 1], ring) and fan.has(rays.ray_of(ring, cells[i]))
  }
}

pub spec fn are_shades_added(
  land: Outlook,
  ring: Int,
  cells: [Distance],
  count: Size,
  house: House,
  before: [ShadeCode],
  after: [ShadeCode],
) -> Bool {
  count <= cells.size
    and after.size == before.size + count
    and (every i in 0..before.size { after[i] == before[i] })
    and every i in 0..count {
      after[before.size + i] == Int(shade_in(land, ring, cells[i], house))
    }
}
