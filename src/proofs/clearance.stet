// Why following a ray gives its roof's pole and obstacle, though it passes over low ground.
part of clearance

spec fn Course.bare_land(self) -> Outlook { @view.outlook(@octant) }
spec fn Course.land(self) -> Outlook { Outlook { ..@bare_land(), zone: @link.rule() } }

spec fn Course.clears(self, step: Int, pole: Int) -> Bool {
  @land().clears(@ray, step, @link.steps, @top + pole)
}

// The pole clears every step before `end`. Its own step is the last of them that would stop a
// shorter one, and if there's none, it's still the bare pole.
spec fn Course.is_need(self, need: Need, bare_pole: Int, end: Int) -> Bool {
  opaque

  need.pole >= bare_pole
    and (every step in 1..end { @clears(step, need.pole) })
    and (every step in (need.step else 0) + 1..end { @clears(step, max(need.pole - 1, 0)) })
    and if need.step is some(step) {
      step < end and need.pole > 0 and not @clears(step, need.pole - 1)
    } else {
      need.pole == bare_pole
    }
}

spec fn Course.has_room_within(self, stretch: Stretch, room: Int) -> Bool {
  every step in stretch.near..stretch.far + 2 { @link.rule().room(step) <= room }
}

spec fn Course.is_under(self, stretch: Stretch, peak: Int) -> Bool {
  every step in stretch.near..stretch.far + 1 {
    Beside.ray(@bare_land(), @ray, step).highest() <= peak
  }
}

spec fn Course.leads_to(self, spot: Spot, radio: Radio?) -> Bool {
  land = @bare_land()
  (ring, across) = (land.ring_of(spot.cell()), land.across_of(spot.cell()))
  land.has(spot.cell())
    and @link.steps == ring
    and @ray == rays.ray_of(ring, across)
    and @top == land.offset(spot.top, ring, across)
    and identical(@land(), land.toward(spot.cell(), radio))
}

proof fn a_course_leads_to_its_roof(
  course: Course,
  radio: Radio,
  spot: Spot,
  ring: Int,
  across: Int,
) {
  spec land = course.bare_land()

  require course.view.has_cell(spot.cell()), land.has(spot.cell())
  require ring == land.ring_of(spot.cell()), across == land.across_of(spot.cell())
  require course.link.rule() == fresnel.Fresnel.of(radio, ring, across, land.map.cell_size)
  require course.ray == rays.ray_of(ring, across), course.top == land.offset(spot.top, ring, across)

  claim course.leads_to(spot, radio)
  claim ring <= course.view.room(course.octant.out_east, course.octant.out_south)
}

proof fn a_ray_is_under_its_peak(course: Course, skyline: Skyline, stretch: Stretch, peak: Int) {
  spec first = cell_under(course.ray, stretch.near)
  spec end = cell_under(course.ray, stretch.far) + 3

  require every across in first..end { skyline.above(across) <= peak }
  require every ring in stretch.near..stretch.far + 2 {
    every across in first..end {
      course.bare_land().ground(ring, across) <= skyline.above(across)
    }
  }

  claim course.is_under(stretch, peak)
}

proof fn raised_cells(course: Course, step: Int) {
  spec bare = Beside.ray(course.bare_land(), course.ray, step)
  spec room = course.link.rule().room(step)
  spec next = course.link.rule().room(step + 1)
  claim Beside.ray(course.land(), course.ray, step) == Beside {
    near: (bare.near.0 + room, bare.near.1 + room, bare.near.2 + room),
    far: (bare.far.0 + next, bare.far.1 + next),
  }
}

proof fn a_taller_pole_clears_too(course: Course, step: Int, pole: Int, taller: Int) {
  require 1 <= step < course.link.steps
  claim if pole <= taller and course.clears(step, pole) { course.clears(step, taller) }

  if pole <= taller and course.clears(step, pole) {
    (ring, top) = (course.link.steps, course.top)
    outlook.raising_keeps_clear(course.land(), 0, course.ray, step, ring, top + pole, top + taller)
  }
}

proof fn low_ground_is_cleared(course: Course, step: Int, pole: Int, height: Int) {
  spec line = Line.to((course.top + pole) * parts, course.link.steps)
  spec beside = Beside.ray(course.land(), course.ray, step)

  require step >= 1,
    beside.highest() <= height,
    line.hides(height, step),
    line.hides(height, step + 1)

  claim course.clears(step, pole)

  horizon.hidden_cells_raise_nothing(beside, line, course.ray, step, height)
  horizon.the_steepest_decides(
    course.land(),
    course.ray,
    step,
    course.link.steps,
    course.top + pole,
  )
}

proof fn low_ground_changes_nothing(
  course: Course,
  need: Need,
  bare_pole: Int,
  stretch: Stretch,
  peak: Int,
  room: Int,
) {
  spec shorter = max(need.pole - 1, 0)
  spec top = course.top + shorter

  require course.is_need(need, bare_pole, stretch.near), stretch.far < course.link.steps
  require course.is_under(stretch, peak), course.has_room_within(stretch, room)
  require top * (if top > 0 { stretch.near } else { stretch.far + 1 })
    > (peak + room) * course.link.steps

  claim course.is_need(need, bare_pole, stretch.far + 1)

  prove every step in stretch.near..stretch.far + 1 {
    course.clears(step, shorter) and course.clears(step, need.pole)
  } by {
    raised_cells(course, step)
    low_ground_is_cleared(course, step, shorter, peak + room)
    a_taller_pole_clears_too(course, step, shorter, need.pole)
  }
}

proof fn a_steps_pole(course: Course, step: Int, ground: Slope, pole: Size) {
  spec ring = course.link.steps

  require step >= 1, Line.of(ground) == horizon.to_ground(course.land(), course.ray, step)
  require sight.clears((course.top + pole) * parts, ring, ground)
  require pole == 0 or not sight.clears((course.top + pole - 1) * parts, ring, ground)

  claim course.clears(step, pole) and (pole == 0 or not course.clears(step, pole - 1))

  horizon.the_steepest_decides(course.land(), course.ray, step, ring, course.top + pole)
  horizon.the_steepest_decides(course.land(), course.ray, step, ring, course.top + pole - 1)
}

proof fn taking_a_step(course: Course, need: Need, bare_pole: Int, step: Ring, pole: Size) {
  require course.is_need(need, bare_pole, step), step < course.link.steps
  require course.clears(step, pole), pole == 0 or not course.clears(step, pole - 1)

  spec after = if pole >= max(need.pole, 1) { Need { pole, step } } else { need }
  claim course.is_need(after, bare_pole, step + 1)

  a_taller_pole_clears_too(course, step, pole, need.pole)
  a_taller_pole_clears_too(course, step, pole, max(need.pole - 1, 0))
}

proof fn the_last_need_is_the_roofs(
  course: Course,
  mast: Mast,
  spot: Spot,
  bare_pole: Int,
  need: Need,
) {
  spec map = course.view.map
  spec earth = course.view.earth

  require course.view.is_from(mast), course.leads_to(spot, mast.radio)
  require is_pole_for(map, mast.bare(), earth, spot, bare_pole)
  require course.is_need(need, bare_pole, course.link.steps)

  claim is_pole_for(map, mast, earth, spot, need.pole) and bare_pole <= need.pole
  claim if need.step is some(step) {
    need.pole > 0
      and course.land().is_obstacle_at(spot, need.pole, course.link.rule().metres_from_roof(step))
  } else {
    need.pole == 0
  }

  a_bare_pole_is_the_shortest(course, mast, spot, bare_pole)

  // If no step stopped a pole that's shorter than the bare one, it would clear the bare ground too.
  if need.step is none and need.pole > 0 {
    outlook.less_room_keeps_sight(course.bare_land(), mast.radio, none, spot, need.pole - 1)
  }

  prove course.land().is_pole(course.ray, course.link.steps, course.top, need.pole)
  a_courses_pole_is_its_roofs(course, mast, spot, need.pole)
  if need.step is some(step) {
    prove course.land()
      .is_last_stop(course.ray, step, course.link.steps, course.top + need.pole - 1)
  }
}

proof fn a_bare_pole_is_the_shortest(course: Course, mast: Mast, spot: Spot, pole: Int) {
  spec land = course.bare_land()

  require course.view.is_from(mast), course.leads_to(spot, mast.radio)
  require is_pole_for(land.map, mast.bare(), land.earth, spot, pole)

  claim pole == 0 or not land.sees(course.ray, course.link.steps, course.top + pole - 1)

  (ring, cell) = (course.link.steps, spot.cell())
  prove every octant: Octant {
    if Outlook.of(land.map, mast.bare(), land.earth, octant)
        .toward(cell, none)
        .is_pole_at(spot, pole) {
      land.is_pole(course.ray, ring, course.top, pole)
    }
  } by {
    other = Outlook.of(land.map, mast.bare(), land.earth, octant).toward(cell, none)
    outlook.a_cell_has_one_octant(other, land, cell)
    prove identical(other, land)
  }
}

proof fn a_courses_pole_is_its_roofs(course: Course, mast: Mast, spot: Spot, pole: Size) {
  spec land = course.land()

  require course.view.is_from(mast), course.leads_to(spot, mast.radio)
  require land.is_pole(course.ray, course.link.steps, course.top, pole)

  claim is_pole_for(land.map, mast, land.earth, spot, pole)

  prove land.is_pole_at(spot, pole)
}
