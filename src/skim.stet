// Judges just a wedge's roofs and samples, without carrying its rays. In open country few rays are
// in shadow, so a sweep reads nearly every cell, though a large map's pictures show few of them.
part of sweep

// A sample costs about as much as it does to carry a wide band's ray across this many rings.
const steps_per_sample = 4

// Unless more than one cell in this many is lit, a sweep is quicker however few the samples are.
const least_lit = 3

// Guesses whether skimming is quicker, from how much is lit of a few cells on the middle ray.
fn is_worth_skimming(view: View, wedge: Wedge, house: House, samples: ByPicture<Samples>) -> Bool {
  frame = Frame.new(view, wedge.octant)
  var steepest = sight.open_sky, tried = 0, lit = 0
  for ring in 1..wedge.depth by peaks.tile_side {
    ground = frame.ground(ring, ((wedge.from + wedge.to) / 2 * ring) >> part_bits)
    tried += 1
    lit += Int(steepest.shows(ground + house.height + house.max_pole, ring))
    steepest = steepest.past(Slope.to(ground * parts, ring))
  }

  cells = view.window.columns * view.window.rows
  (lit - tried / least_lit) * cells
    > tried * steps_per_sample * (samples.own.count + samples.share.count)
}

fn skim(view: View, wedge: Wedge, house: House, samples: ByPicture<Samples>) -> Findings {
  proved require wedge.is_in(view)
  proved require are_around(view, samples)
  claim are_poles_for(view.outlook(wedge.octant), wedge.targets, result.poles)
  claim are_patches_for(view, wedge, house, samples, result.patches)

  frame = Frame.new(view, wedge.octant)
  (fan, shading) = (wedge.fan(), Shading.new(frame, house, samples))
  var judge = Lookout.new(frame, fan)
  var poles = List<(Size, Size)>(), patches = shading.empty_patches()
  for ring in 1..wedge.depth + 1 {
    invariant is_lookout_for(judge, view, wedge) and judge.fan == fan
    invariant are_skimmed(frame.land(), wedge.targets, poles)
    invariant every i in poles.size..wedge.targets.size { wedge.targets[i].ring >= ring }
    invariant shading.can_add_to(patches)
    invariant every picture: Picture {
      shading.chart(picture).are_done(patches.of(picture), wedge.from, wedge.to, 1, ring)
    }

    skim_targets(edit judge, view, wedge, ring, edit poles)
    step = Leg { near: ring, far: ring }
    wanted = shading.rings_in(step)
    shading.shade_ring(edit judge, fan, wedge.from, wedge.to, step, ring, wanted, edit patches)
  }

  proof no_sample_is_deeper(shading.chart(:own), wedge)
  proof no_sample_is_deeper(shading.chart(:share), wedge)
  Findings { poles, patches }
}

// Judges the next targets, so long as they're in this ring.
inline fn skim_targets(
  edit judge: Lookout,
  _view: View,
  wedge: Wedge,
  ring: Ring,
  edit poles: List<(Size, Size)>,
) {
  spec land = _view.outlook(wedge.octant)
  proved require wedge.is_in(_view),
    is_lookout_for(judge, _view, wedge),
    are_skimmed(land, wedge.targets, poles)
  proved require every i in poles.size..wedge.targets.size { wedge.targets[i].ring >= ring }
  claim are_skimmed(land, wedge.targets, poles)
  claim every i in poles.size..wedge.targets.size { wedge.targets[i].ring > ring }

  while wedge.targets.get(poles.size) is some(target) and target.ring == ring {
    proof a_fan_has_a_rings_rays(judge.fan, wedge.from, wedge.to, ring, target.ray)
    poles.push((target.link, judge.pole(target.ray, ring, target.top)))
  }
}
