// Finds the pole that keeps room for a link's Fresnel zone. The room depends on how far away the
// roof is, so roofs can't share a ray's horizon as they do in a sweep, and each is followed alone.
part proofs/clearance

import ./frame as frames { Frame, is_peak, is_under }
import ./fresnel
import ./grid { Grid }
import ./heights { Ground }
import ./horizon { Beside, Sightline }
import ./legs { Leg }
import ./outlook { Outlook, cell_under, is_obstacle_for, is_pole_for }
import ./rays { Direction, Octant }
import ./sight { Offset, Ring, Slope, part_bits, parts }
import ./sites { Mast, Spot }
import ./view { Earth, View }
import ./zone { Radio, Zone }

// `obstacle` is how many metres from the roof the ground is that sets its pole, unless that's 0.
pub data Detail { bare_pole: Size, obstacle: Size? }

pub spec fn Detail.is_for(
  self,
  map: Grid,
  mast: Mast,
  earth: Earth,
  spot: Spot,
  pole: Int,
) -> Bool {
  is_pole_for(map, mast.bare(), earth, spot, @bare_pole)
    and @bare_pole <= pole
    and is_obstacle_for(map, mast, earth, spot, pole, @obstacle)
}

// Returns the roof's pole, in centimetres.
pub fn pole_for(
  view: View,
  _mast: Mast,
  radio: Radio,
  spot: Spot,
  bare_pole: Size,
) -> (Size, Detail) {
  proved require view.is_from(_mast), _mast.radio == radio, view.has_cell(spot.cell())
  proved require is_pole_for(view.map, _mast.bare(), view.earth, spot, bare_pole)
  claim is_pole_for(view.map, _mast, view.earth, spot, result.0)
  claim result.1.is_for(view.map, _mast, view.earth, spot, result.0)

  // Nothing stands between a mast and its own cell.
  bearing = view.bearing(spot) else return (0, Detail { bare_pole, obstacle: none })
  course = Course {
    frame: Frame.new(view, bearing.octant),
    ray: bearing.ray,
    top: bearing.top,
    zone: Zone.new(radio, bearing.ring, bearing.across, view.map.cell_size),
  }

  proof a_course_leads_to_its_roof(course, radio, spot, bearing.ring, bearing.across)
  need = course.follow(bare_pole)
  proof the_last_need_is_the_roofs(course, _mast, spot, bare_pole, need)
  obstacle = need.step.map(step => course.zone.metres_from_roof(step))
  (need.pole, Detail { bare_pole, obstacle })
}

// The way from the antenna to a roof, whose `top` is this far above it.
type Course { frame: Frame, ray: Direction, top: Offset, zone: Zone }

// The pole so far, and the last step that has been found to stop one a centimetre shorter.
data Need { pole: Size, step: Ring? }

// A step changes nothing if this pole clears it. Past the obstacle, a tie would move that.
inline fn Need.allowance(self, step: Ring) -> Size {
  claim result == @allows(step)

  if step <= (@step else 0) { @pole } else { max(@pole - 1, 0) }
}

// A leg, the peak of its ground, and a pole that's sure to clear it. That may be negative.
data Lead { leg: Leg, peak: Ground, enough: Int }

// The pole starts as the bare one, so that most tiles are too low to matter and needn't be read.
fn Course.follow(self, bare_pole: Size) -> Need {
  claim @is_need(result, bare_pole, @zone.steps)

  bare = Need { pole: bare_pole, step: none }
  if @zone.steps == 1 { return bare }
  need = @search(bare, @lead(Leg { near: 1, far: @zone.steps - 1 }))
  prove every step in 1..@zone.steps { @clears(step, need.pole) } by {
    a_taller_pole_clears_too(self, step, need.allows(step), need.pole)
  }

  need
}

inline fn Course.lead(self, leg: Leg) -> Lead {
  proved require leg.far < @zone.steps
  claim result.leg == leg and @is_lead(result)

  (peak, top) = @frame.peak(leg, @ray, @ray)
  room = @zone.most_room(leg.near, leg.far + 1)
  enough = ((top + room) * @zone.steps).ceil_div(leg.steepest_ring(top + room)) - @top
  proof a_low_leg_is_cleared(self, leg, top, room, enough)
  Lead { leg, peak, enough }
}

// The half that may need the taller pole goes first, so that the other can often be passed over.
fn Course.search(self, before: Need, lead: Lead) -> Need {
  proved require @is_lead(lead)
  claim @has_crossed(before, result, lead.leg.near, lead.leg.far + 1)

  (inner, outer) = @frame.halves(lead.leg) else return @cross(before, lead)
  (near, far) = (@lead(inner), @lead(outer))
  (first, second) = if near.enough > far.enough { (near, far) } else { (far, near) }
  var need = before
  if not @passes_over(need, first) { need = @search(need, first) }
  spec between = need
  if not @passes_over(need, second) { need = @search(need, second) }
  proof crossed_steps_stay_clear(self, between, need, first.leg.near, first.leg.far + 1)
  need
}

inline fn Course.passes_over(self, need: Need, lead: Lead) -> Bool {
  proved require @is_lead(lead)
  claim if result { @are_allowed(need, lead.leg.near, lead.leg.far + 1) }

  is_low = lead.enough <= need.allowance(lead.leg.far)
  prove every step in lead.leg.near..lead.leg.far + 1 {
    if is_low { @clears(step, need.allows(step)) }
  } by {
    a_taller_pole_clears_too(self, step, lead.enough, need.allows(step))
  }

  is_low
}

// Takes a leg's steps one at a time, from the last, so that a tie needs no second look.
fn Course.cross(self, before: Need, lead: Lead) -> Need {
  proved require @is_lead(lead)
  claim @has_crossed(before, result, lead.leg.near, lead.leg.far + 1)

  leg = lead.leg
  var need = before, tilt = @tilt(before.allowance(leg.far))
  var is_next_low = @is_low(lead, leg.far + 1, tilt)
  for step in reverse leg.near..leg.far + 1 {
    invariant @has_crossed(before, need, step, leg.far + 1)
      and @is_tilt(tilt, need.allows(step - 1))

    // A step needs two rings, and the further one was tested for the step before.
    invariant if is_next_low { @is_ring_low(leg, step, tilt) }

    is_low = @is_low(lead, step, tilt)
    if is_low and is_next_low {
      proof low_rings_are_cleared(self, leg, step, tilt, need.allows(step))
      continue
    }

    is_next_low = is_low
    pole = @pole_at(step)
    proof a_taller_pole_clears_too(self, step, pole, need.allows(step))
    if pole > need.allowance(step) {
      (need, tilt, is_next_low) = (Need { pole, step }, @tilt(pole), false)
    }
  }

  need
}

const tilt_bits = 16

// How far the line to a pole rises at each step, rounded down to `tilt_bits` places.
inline fn Course.tilt(self, pole: Size) -> Int {
  claim @is_tilt(result, pole)

  ((@top + pole) << tilt_bits).floor_div(@zone.steps)
}

// Whether a ring's cells beside the ray are sure to be under a line, with their room. On level
// ground, the peak is enough to show that.
inline fn Course.is_low(self, lead: Lead, ring: Ring, tilt: Int) -> Bool {
  proved require @is_lead(lead), lead.leg.near <= ring <= lead.leg.far + 1
  claim if result { @is_ring_low(lead.leg, ring, tilt) }

  line = (tilt * ring) >> tilt_bits
  first = (@ray * max(ring - 1, lead.leg.near)) >> part_bits
  last = ((@ray * min(ring, lead.leg.far)) >> part_bits) + 2
  proof a_ring_is_under_its_peak(self, lead, ring, first, last)
  if @zone.fits(ring, line - @frame.view.offset(lead.peak, ring, first)) { return true }

  var highest = max(@frame.ground(ring, first), @frame.ground(ring, first + 1))
  for across in first + 2..last + 1 {
    invariant every done in first..across { @bare_land().ground(ring, done) <= highest }

    highest = max(highest, @frame.ground(ring, across))
  }

  @zone.fits(ring, line - highest)
}

// The pole that one step calls for.
inline fn Course.pole_at(self, step: Ring) -> Size {
  claim @clears(step, result) and (result == 0 or not @clears(step, result - 1))

  (near, far) = @frame.beside(@ray, step)
  (room, next) = (@zone.room(step), @zone.room(step + 1))
  raised_near: [Offset; 3] = [near[0] + room, near[1] + room, near[2] + room]
  raised_far: [Offset; 2] = [far[0] + next, far[1] + next]
  ground = sight.steepest(raised_near, raised_far, @ray, step)
  pole = ground.pole_for(@top, @zone.steps)
  proof raised_cells(self, step)
  proof a_steps_pole(self, step, ground, pole)
  pole
}
