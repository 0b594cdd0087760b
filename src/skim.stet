// Judges just a wedge's roofs and samples, without carrying its rays. In open country few rays are
// in shadow, so a sweep reads nearly every cell, though a large map's pictures show few of them.
part of sweep

// A sample costs about as much as it does to carry a wide band's ray across this many rings.
const steps_per_sample = 4

// Unless more than one cell in this many is lit, a sweep is quicker however few the samples are.
const least_lit = 3

// Guesses whether skimming is quicker, from how much is lit of a few cells on the middle ray.
fn is_worth_skimming(view: View, wedge: Wedge, house: House, samples: ByPicture<Samples>) -> Bool {
  frame = Frame.new(view, wedge.octant)
  var steepest = sight.open_sky, tried = 0, lit = 0
  for ring in 1..wedge.depth by peaks.tile_side {
    ground = frame.ground(ring, ((wedge.from + wedge.to) / 2 * ring) >> part_bits)
    tried += 1
    lit += Int(steepest.shows(ground + house.height + house.max_pole, ring))
    steepest = steepest.past(Slope.to(ground * parts, ring))
  }

  cells = view.window.columns * view.window.rows
  (lit - tried / least_lit) * cells
    > tried * steps_per_sample * (samples.own.count + samples.share.count)
}

fn skim(view: View, wedge: Wedge, house: House, samples: ByPicture<Samples>) -> Findings {
  proved require wedge.is_in(view)
  proved require are_around(view, samples)
  claim are_poles_for(view.outlook(wedge.octant), wedge.targets, result.poles)
  claim are_patches_for(view, wedge, house, samples, result.patches)

  (octant, targets) = (wedge.octant, wedge.targets[..])
  spec land = view.outlook(octant)
  spec own = Chart { view, octant, house, lattice: samples.own.lattice }
  spec share = Chart { view, octant, house, lattice: samples.share.lattice }
  samplers = ByPicture {
    own: Sampler.new(samples.own, octant),
    share: Sampler.new(samples.share, octant),
  }

  var judge = Lookout.new(Frame.new(view, octant), wedge.fan())
  var poles = List<(Size, Size)>(), patches = empty_patches(samplers)
  for ring in 1..wedge.depth + 1 {
    invariant is_lookout_for(judge, view, wedge) and are_skimmed(land, targets, poles)
    invariant every i in poles.size..targets.size { targets[i].ring >= ring }
    invariant is_skimmed(own, samplers.own, wedge, patches.own, ring)
    invariant is_skimmed(share, samplers.share, wedge, patches.share, ring)

    skim_targets(edit judge, view, wedge, ring, edit poles)
    skim_samples(edit judge, view, wedge, ring, samplers.own, house, edit patches.own)
    skim_samples(edit judge, view, wedge, ring, samplers.share, house, edit patches.share)
  }

  proof no_sample_is_deeper(own, wedge)
  proof no_sample_is_deeper(share, wedge)
  Findings { poles, patches }
}

// Judges the next targets, so long as they're in this ring.
inline fn skim_targets(
  edit judge: Lookout,
  _view: View,
  wedge: Wedge,
  ring: Ring,
  edit poles: List<(Size, Size)>,
) {
  spec land = _view.outlook(wedge.octant)
  proved require wedge.is_in(_view),
    is_lookout_for(judge, _view, wedge),
    are_skimmed(land, wedge.targets, poles)
  proved require every i in poles.size..wedge.targets.size { wedge.targets[i].ring >= ring }
  claim are_skimmed(land, wedge.targets, poles)
  claim every i in poles.size..wedge.targets.size { wedge.targets[i].ring > ring }

  while wedge.targets.get(poles.size) is some(target) and target.ring == ring {
    proof a_fan_has_a_rings_rays(judge.fan, wedge.from, wedge.to, ring, target.ray)
    poles.push((target.link, judge.pole(target.ray, ring, target.top)))
  }
}

// Shades one lattice's samples in a ring.
inline fn skim_samples(
  edit judge: Lookout,
  view: View,
  wedge: Wedge,
  ring: Ring,
  sampler: Sampler,
  house: House,
  edit patch: Patch,
) {
  spec chart = Chart { view, octant: wedge.octant, house, lattice: sampler.lattice }
  proved require is_lookout_for(judge, view, wedge), ring <= wedge.depth
  proved require is_sampler_for(sampler, chart), is_skimmed(chart, sampler, wedge, patch, ring)
  claim is_skimmed(chart, sampler, wedge, patch, ring + 1)

  proof a_sampler_agrees_with_its_chart(sampler, chart)
  if sampler.rings_in(Leg { near: ring, far: ring }) & 1 == 0 { return }
  (from, to) = cells_of(view, wedge.octant, judge.fan, wedge.from, wedge.to, ring)
  if from >= to { return }
  (run, cells) = sampler.run(ring, from, to)
  patch.runs.push(run)
  shade_cells(edit judge, ring, cells[..run.count], house, edit patch.shades)
  prove every i in 0..run.count {
    chart.has(run.start + i * patch.stride)
      and patch.shades[old patch.shades.size + i] == Int(chart.shade(run.start + i * patch.stride))
  }

  proof adding_a_run(chart, old patch, patch, run)
  prove chart.are_done(patch, wedge.from, wedge.to, ring, ring + 1)
}

inline fn shade_cells(
  edit judge: Lookout,
  ring: Ring,
  cells: [Distance],
  house: House,
  edit shades: List<ShadeCode>,
) {
  spec land = (old judge).frame.land()
  proved require every across in cells {
    across <= ring and judge.fan.has(rays.ray_of(ring, across))
  }

  claim are_shades_added(land, ring, cells, house, old shades, shades)

  for across in cells { shades.push(judge.shade(ring, across, house).code()) }
}
