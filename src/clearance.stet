// Finds the pole that keeps room for a link's Fresnel zone. The room depends on how far away the
// roof is, so roofs can't share a ray's horizon as they do in a sweep, and each is followed alone.
import ./rays { Direction, Octant }
import ./sight { Offset, Ring, part_bits }
import ./sites { Spot }
import ./view { Skyline, Stretch, View }
import ./zone { Radio, Zone }

// `obstacle` is how many metres from the roof the ground is that sets its pole, unless that's 0.
pub data Detail { bare_pole: Size, obstacle: Size? }

// Returns the roof's pole, in centimetres.
pub fn pole_for(view: View, radio: Radio, spot: Spot, bare_pole: Size) -> (Size, Detail) {
  // Nothing stands between a mast and its own cell.
  place = rays.place_of(Int(spot.column) - view.origin.column, Int(spot.row) - view.origin.row)
    else return (0, Detail { bare_pole, obstacle: none })
  (ring, across) = (place.ring, place.across)
  course = Course {
    view,
    octant: place.octant,
    ray: rays.owner(ring, across),
    top: view.offset(spot.top, ring, across),
    link: Zone.new(radio, ring, across, view.map.cell_size),
  }

  need = course.follow(bare_pole)
  obstacle = need.step.map(step => course.link.metres_from_roof(step))
  (need.pole, Detail { bare_pole, obstacle })
}

// The way from the antenna to a roof, whose `top` is this far above it.
type Course { view: read View, octant: Octant, ray: Direction, top: Offset, link: Zone }

// The pole so far, and the last step that would stop one a centimetre shorter.
data Need { pole: Size, step: Ring? }

// The pole starts as the bare one, so that most tiles are too low to matter and needn't be read.
fn Course.follow(self, bare_pole: Size) -> Need {
  var need = Need { pole: bare_pole, step: none }, skyline = Skyline.new(), near = 1
  widest = @link.most_room(0, @link.steps)
  while near < @link.steps {
    stretch = @view.stretch(@octant, near, @link.steps - 1)
    (first, last) = ((@ray * near) >> part_bits, ((@ray * stretch.far) >> part_bits) + 2)
    skyline.load(@view, @octant, stretch, first, last)
    peak = skyline.highest(first, last)

    // A room is slow to work out, and the widest of all is usually a close enough bound.
    if not @passes_over(need, peak + widest, stretch) {
      room = @link.most_room(near, stretch.far + 1)
      if not @passes_over(need, peak + room, stretch) { need = @cross(need, stretch, room) }
    }

    near = stretch.far + 1
  }

  need
}

// Whether ground this high would change nothing, from a stretch's first step to the one after its
// last. A tie would move the obstacle, so it has to be cleared by a pole a centimetre shorter.
inline fn Course.passes_over(self, need: Need, height: Int, stretch: Stretch) -> Bool {
  top = @top + max(need.pole - 1, 0)
  top * (if top > 0 { stretch.near } else { stretch.far + 1 }) >= height * @link.steps
}

// No step in the stretch, or just after it, has more than `most_room`.
inline fn Course.cross(self, before: Need, stretch: Stretch, most_room: Size) -> Need {
  var need = before
  for step in stretch.near..stretch.far + 1 {
    (near, far) = @view.beside(@octant, @ray, step)
    highest = max(max(max(near[0], near[1]), near[2]), max(far[0], far[1]))
    if @passes_over(need, highest + most_room, Stretch { near: step, far: step }) { continue }

    (room, next) = (@link.room(step), @link.room(step + 1))
    raised_near: [Offset; 3] = [near[0] + room, near[1] + room, near[2] + room]
    raised_far: [Offset; 2] = [far[0] + next, far[1] + next]
    pole = sight.steepest(raised_near, raised_far, @ray, step).pole_for(@top, @link.steps)
    if pole >= max(need.pole, 1) { need = Need { pole, step } }
  }

  need
}
