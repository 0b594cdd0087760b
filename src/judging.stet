// Judges one wedge's roofs and samples, in whichever of three ways should be quickest. All three
// have the same claims, so the choice changes no answer.
// - A sweep with a narrow band carries sixteen rays at once. It's used whenever the view's rings
//   and heights fit that band.
// - A skim carries no rays, and only looks at the roofs and the samples. It's for open country.
// - A sweep with a wide band carries one ray at a time, and takes any other wedge.
import ./band { House, WideBand }
import ./coverage { ByPicture, Patch }
import ./frame { Frame }
import ./narrow_band { NarrowBand }
import ./outlook { Outlook }
import ./peaks
import ./samples { Samples }
import ./shading { are_around, are_patches_for }
import ./sight { Slope, part_bits, parts }
import ./skim { skim }
import ./sweep { sweep }
import ./view { View }
import ./wedge { Target, Wedge }

// `poles` has each target's `link_index` and the pole that it needs, and there's a patch for each
// picture.
pub data Findings { poles: List<(Size, Size)>, patches: ByPicture<Patch> }

// Each target has a pole, and each pole is the right one for a target.
pub spec fn are_poles_for(land: Outlook, targets: [Target], poles: [(Size, Size)]) -> Bool {
  (every found in poles { is_right(land, targets, found.0, found.1) })
    and every target in targets { has_pole(poles, target.link_index) }
}

pub spec fn is_right(land: Outlook, targets: [Target], link_index: Int, pole: Int) -> Bool {
  any target in targets {
    target.link_index == link_index and land.is_pole(target.ray, target.ring, target.top, pole)
  }
}

pub spec fn has_pole(poles: [(Size, Size)], link_index: Int) -> Bool {
  any found in poles { found.0 == link_index }
}

pub fn judge(view: View, wedge: Wedge, house: House, samples: ByPicture<Samples>) -> Findings {
  proved require wedge.is_in(view)
  proved require are_around(view, samples)
  claim are_poles_for(view.outlook(wedge.octant), wedge.targets, result.poles)
  claim are_patches_for(view, wedge, house, samples, result.patches)

  if NarrowBand.of(view, wedge.depth) is some(narrow) {
    sweep(narrow, view, wedge, house, samples)
  } else if is_worth_skimming(view, wedge, house, samples) {
    skim(view, wedge, house, samples)
  } else {
    sweep(WideBand.new(), view, wedge, house, samples)
  }
}

// A sample costs about as much as it does to carry a wide band's ray across this many rings.
const steps_per_sample = 4

// Unless more than one cell in this many is lit, a sweep is quicker however few the samples are.
const least_lit = 3

// Guesses whether skimming is quicker, from how much is lit of a few cells on the middle ray.
fn is_worth_skimming(view: View, wedge: Wedge, house: House, samples: ByPicture<Samples>) -> Bool {
  frame = Frame.new(view, wedge.octant)
  var steepest = sight.open_sky, tried = 0, lit = 0
  for ring in 1..wedge.depth by peaks.tile_side {
    ground = frame.ground(ring, ((wedge.from + wedge.to) / 2 * ring) >> part_bits)
    tried += 1
    lit += Int(steepest.shows(ground + house.height + house.max_pole, ring))
    steepest = steepest.past(Slope.to(ground * parts, ring))
  }

  // A sweep takes a step for each lit cell, and a skim saves those that are past the least share.
  // In return it pays for every sample. A wedge has about the same part of the view's cells as of
  // its samples, so these are for the whole view. Both are times `tried`, to avoid a fraction.
  steps_saved = (lit - tried / least_lit) * (view.window.columns * view.window.rows)
  steps_spent = tried * steps_per_sample * (samples.own.count + samples.share.count)
  steps_saved > steps_spent
}
