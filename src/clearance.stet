// Finds the pole that keeps room for a link's Fresnel zone. The room depends on how far away the
// roof is, so roofs can't share a ray's horizon as they do in a sweep, and each is followed alone.
import ./rays { Direction, Octant }
import ./sight { Offset, Ring, Slope, part_bits }
import ./sites { Spot }
import ./view { View }
import ./zone { Radio, Zone }

// `obstacle` is how many metres from the roof the ground is that sets its pole, unless that's 0.
pub data Detail { bare_pole: Size, obstacle: Size? }

// Returns the roof's pole, in centimetres.
pub fn pole_for(view: View, radio: Radio, spot: Spot, bare_pole: Size) -> (Size, Detail) {
  // Nothing stands between a mast and its own cell.
  place = rays.place_of(Int(spot.column) - view.origin.column, Int(spot.row) - view.origin.row)
    else return (0, Detail { bare_pole, obstacle: none })
  (ring, across) = (place.ring, place.across)
  course = Course {
    view,
    octant: place.octant,
    ray: rays.owner(ring, across),
    top: view.offset(spot.top, ring, across),
    link: Zone.new(radio, ring, across, view.map.cell_size),
  }

  need = course.follow(bare_pole)
  obstacle = need.step.map(step => course.link.metres_from_roof(step))
  (need.pole, Detail { bare_pole, obstacle })
}

// The way from the antenna to a roof, whose `top` is this far above it.
type Course { view: read View, octant: Octant, ray: Direction, top: Offset, link: Zone }

// The pole so far, and the last step that would stop one a centimetre shorter.
data Need { pole: Size, step: Ring? }

fn Course.follow(self, bare_pole: Size) -> Need {
  var need = Need { pole: bare_pole, step: none }
  for step in 1..@link.steps {
    pole = @raised_ground(step).pole_for(@top, @link.steps)
    if pole >= max(need.pole, 1) { need = Need { pole, step } }
  }

  need
}

// The line to the steepest ground from a step until the next, once each has been raised by its
// room.
inline fn Course.raised_ground(self, step: Ring) -> Slope {
  (near, far) = @view.beside(@octant, @ray, step)
  (room, next) = (@link.room(step), @link.room(step + 1))
  sight.steepest(
    [near[0] + room, near[1] + room, near[2] + room],
    [far[0] + next, far[1] + next],
    @ray,
    step,
  )
}
