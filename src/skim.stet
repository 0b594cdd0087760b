// Judges just a wedge's roofs and samples, without carrying its rays. In open country few rays are
// in shadow, so a sweep reads nearly every cell, though a large map's pictures show few of them.
part proofs/skim

import ./band { House }
import ./coverage { ByPicture, Picture }
import ./frame { Frame }
import ./judging { Findings, are_poles_for }
import ./legs { Leg }
import ./lookout { Lookout }
import ./outlook { Outlook }
import ./samples { Samples }
import ./shading { Shading, are_around, are_patches_for, no_sample_is_deeper, serves }
import ./sight { Ring }
import ./view { View }
import ./wedge { Target, Wedge, a_fan_has_a_rings_rays }

pub fn skim(view: View, wedge: Wedge, house: House, samples: ByPicture<Samples>) -> Findings {
  proved require wedge.is_in(view)
  proved require are_around(view, samples)
  claim are_poles_for(view.outlook(wedge.octant), wedge.targets, result.poles)
  claim are_patches_for(view, wedge, house, samples, result.patches)

  frame = Frame.new(view, wedge.octant)
  (fan, shading) = (wedge.fan(), Shading.new(frame, house, samples))
  var judge = Lookout.new(frame, fan)
  var poles = List<(Size, Size)>(), patches = shading.empty_patches()
  for ring in 1..wedge.depth + 1 {
    invariant is_lookout_for(judge, view, wedge) and judge.fan == fan
    invariant are_skimmed(frame.land(), wedge.targets, poles)
    invariant every i in poles.size..wedge.targets.size { wedge.targets[i].ring >= ring }
    invariant shading.can_add_to(patches)
    invariant every picture: Picture {
      shading.chart(picture).are_done(patches.of(picture), wedge.from, wedge.to, 1, ring)
    }

    skim_targets(edit judge, view, wedge, ring, edit poles)
    step = Leg { near: ring, far: ring }
    wanted = shading.rings_in(step)
    shading.shade_ring(edit judge, fan, wedge.from, wedge.to, step, ring, wanted, edit patches)
  }

  proof no_sample_is_deeper(shading.chart(:own), wedge)
  proof no_sample_is_deeper(shading.chart(:share), wedge)
  Findings { poles, patches }
}

// Judges the next targets, so long as they're in this ring.
inline fn skim_targets(
  edit judge: Lookout,
  _view: View,
  wedge: Wedge,
  ring: Ring,
  edit poles: List<(Size, Size)>,
) {
  spec land = _view.outlook(wedge.octant)
  proved require wedge.is_in(_view),
    is_lookout_for(judge, _view, wedge),
    are_skimmed(land, wedge.targets, poles)
  proved require every i in poles.size..wedge.targets.size { wedge.targets[i].ring >= ring }
  claim are_skimmed(land, wedge.targets, poles)
  claim every i in poles.size..wedge.targets.size { wedge.targets[i].ring > ring }

  while wedge.targets.get(poles.size) is some(target) and target.ring == ring {
    proof a_fan_has_a_rings_rays(judge.fan, wedge.from, wedge.to, ring, target.ray)
    poles.push((target.link_index, judge.pole(target.ray, ring, target.top)))
  }
}
