// Finds the pole that keeps room for a link's Fresnel zone. The room depends on how far away the
// roof is, so roofs can't share a ray's horizon as they do in a sweep, and each is followed alone.
part proofs/clearance

import ./fresnel
import ./grid { Grid }
import ./horizon { Beside, Line }
import ./outlook { Outlook, cell_under, is_obstacle_for, is_pole_for }
import ./rays { Direction, Octant }
import ./sight { Offset, Ring, Slope, part_bits, parts }
import ./sites { Mast, Spot }
import ./view { Earth, Skyline, Stretch, View }
import ./zone { Radio, Zone }

// `obstacle` is how many metres from the roof the ground is that sets its pole, unless that's 0.
pub data Detail { bare_pole: Size, obstacle: Size? }

pub spec fn Detail.is_for(
  self,
  map: Grid,
  mast: Mast,
  earth: Earth,
  spot: Spot,
  pole: Int,
) -> Bool {
  is_pole_for(map, mast.bare(), earth, spot, @bare_pole)
    and @bare_pole <= pole
    and is_obstacle_for(map, mast, earth, spot, pole, @obstacle)
}

// Returns the roof's pole, in centimetres.
pub fn pole_for(
  view: View,
  _mast: Mast,
  radio: Radio,
  spot: Spot,
  bare_pole: Size,
) -> (Size, Detail) {
  proved require view.is_from(_mast), _mast.radio == radio, view.has_cell(spot.cell())
  proved require is_pole_for(view.map, _mast.bare(), view.earth, spot, bare_pole)
  claim is_pole_for(view.map, _mast, view.earth, spot, result.0)
  claim result.1.is_for(view.map, _mast, view.earth, spot, result.0)

  // Nothing stands between a mast and its own cell.
  place = rays.place_of(Int(spot.column) - view.origin.column, Int(spot.row) - view.origin.row)
    else return (0, Detail { bare_pole, obstacle: none })
  (ring, across) = (place.ring, place.across)
  course = Course {
    view,
    octant: place.octant,
    ray: rays.owner(ring, across),
    top: view.offset(spot.top, ring, across),
    link: Zone.new(radio, ring, across, view.map.cell_size),
  }

  proof a_course_leads_to_its_roof(course, radio, spot, ring, across)
  need = course.follow(bare_pole)
  proof the_last_need_is_the_roofs(course, _mast, spot, bare_pole, need)
  obstacle = need.step.map(step => course.link.metres_from_roof(step))
  (need.pole, Detail { bare_pole, obstacle })
}

// The way from the antenna to a roof, whose `top` is this far above it.
type Course { view: read View, octant: Octant, ray: Direction, top: Offset, link: Zone }

// The pole so far, and the last step that would stop one a centimetre shorter.
data Need { pole: Size, step: Ring? }

// The pole starts as the bare one, so that most tiles are too low to matter and needn't be read.
fn Course.follow(self, bare_pole: Size) -> Need {
  proved require @link.steps <= @view.room(@octant.out_east, @octant.out_south)
  claim @is_need(result, bare_pole, @link.steps)

  var need = Need { pole: bare_pole, step: none }, skyline = Skyline.new(), near = 1
  widest = @link.most_room(0, @link.steps)
  while near < @link.steps {
    // The need is right for all the steps so far, including those that were passed over.
    invariant 1 <= near <= @link.steps and @is_need(need, bare_pole, near)

    stretch = @view.stretch(@octant, near, @link.steps - 1)
    (first, last) = ((@ray * near) >> part_bits, ((@ray * stretch.far) >> part_bits) + 2)
    skyline.load(@view, @octant, stretch, first, last)
    peak = skyline.highest(first, last)
    proof a_ray_is_under_its_peak(self, skyline, stretch, peak)

    // A room is slow to work out, and the widest of all is usually a close enough bound.
    is_far_above = @passes_over(need, peak + widest, stretch)
    room = if is_far_above { widest } else { @link.most_room(near, stretch.far + 1) }
    if @passes_over(need, peak + room, stretch) {
      proof low_ground_changes_nothing(self, need, bare_pole, stretch, peak, room)
    } else {
      need = @cross(need, bare_pole, stretch, room)
    }

    near = stretch.far + 1
  }

  need
}

// Whether ground this high would change nothing, from a stretch's first step to the one after its
// last. A tie would move the obstacle, so it has to be cleared by a pole a centimetre shorter.
inline fn Course.passes_over(self, need: Need, height: Int, stretch: Stretch) -> Bool {
  top = @top + max(need.pole - 1, 0)
  top * (if top > 0 { stretch.near } else { stretch.far + 1 }) > height * @link.steps
}

// No step in the stretch, or just after it, has more than `most_room`.
inline fn Course.cross(
  self,
  before: Need,
  _bare_pole: Size,
  stretch: Stretch,
  most_room: Size,
) -> Need {
  proved require stretch.far < @link.steps, @is_need(before, _bare_pole, stretch.near)
  proved require @has_room_within(stretch, most_room)
  claim @is_need(result, _bare_pole, stretch.far + 1)

  var need = before
  for step in stretch.near..stretch.far + 1 {
    (near, far) = @view.beside(@octant, @ray, step)
    highest = max(max(max(near[0], near[1]), near[2]), max(far[0], far[1]))
    here = Stretch { near: step, far: step }
    if @passes_over(need, highest + most_room, here) {
      proof low_ground_changes_nothing(self, need, _bare_pole, here, highest, most_room)
      continue
    }

    (room, next) = (@link.room(step), @link.room(step + 1))
    raised_near: [Offset; 3] = [near[0] + room, near[1] + room, near[2] + room]
    raised_far: [Offset; 2] = [far[0] + next, far[1] + next]
    ground = sight.steepest(raised_near, raised_far, @ray, step)
    pole = ground.pole_for(@top, @link.steps)
    proof raised_cells(self, step)
    proof a_steps_pole(self, step, ground, pole)
    proof taking_a_step(self, need, _bare_pole, step, pole)
    if pole >= max(need.pole, 1) { need = Need { pole, step } }
  }

  need
}
