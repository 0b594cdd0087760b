// Why following a ray gives its roof's pole and obstacle, though it passes over low ground.
part of clearance

spec fn Course.bare_land(self) -> Outlook { @frame.land() }
spec fn Course.land(self) -> Outlook { Outlook { ..@bare_land(), zone: @zone.rule() } }

spec fn Course.clears(self, step: Int, pole: Int) -> Bool {
  @land().clears(@ray, step, @zone.steps, @top + pole)
}

// The pole clears every step before `end`. Its own step is the last of them that would stop a
// shorter one, and if there's none, it's still the bare pole.
spec fn Course.is_need(self, need: Need, bare_pole: Int, end: Int) -> Bool {
  opaque

  need.pole >= bare_pole
    and (every step in 1..end { @clears(step, need.pole) })
    and (every step in (need.step else 0) + 1..end { @clears(step, max(need.pole - 1, 0)) })
    and if need.step is some(step) {
      step < end and need.pole > 0 and not @clears(step, need.pole - 1)
    } else {
      need.pole == bare_pole
    }
}

spec fn Need.allows(self, step: Int) -> Int {
  if step <= (@step else 0) { @pole } else { max(@pole - 1, 0) }
}

spec fn Need.is_at_least(self, other: Need) -> Bool {
  @pole > other.pole or (@pole == other.pole and (@step else 0) >= (other.step else 0))
}

spec fn Course.are_allowed(self, need: Need, from: Int, end: Int) -> Bool {
  every step in from..end { @clears(step, need.allows(step)) }
}

// The need allows for these steps, and if it has grown, that's because its own step calls for it.
spec fn Course.has_crossed(self, before: Need, after: Need, from: Int, end: Int) -> Bool {
  @are_allowed(after, from, end)
    and after.is_at_least(before)
    and (after == before
      or (after.step is some(step)
        and step < @zone.steps
        and after.pole > 0
        and not @clears(step, after.pole - 1)))
}

spec fn Course.is_lead(self, lead: Lead) -> Bool {
  lead.leg.far < @zone.steps
    and is_peak(@bare_land(), lead.leg, @ray, @ray, lead.peak)
    and every step in lead.leg.near..lead.leg.far + 1 { @clears(step, lead.enough) }
}

// A line with this tilt is nowhere above the one to the pole.
spec fn Course.is_tilt(self, tilt: Int, pole: Int) -> Bool {
  tilt * @zone.steps <= (@top + pole) << tilt_bits
}

// This covers the cells that a leg's steps use in the ring.
spec fn Course.is_ring_low(self, leg: Leg, ring: Int, tilt: Int) -> Bool {
  opaque

  every across in cell_under(@ray, max(ring - 1, leg.near))
      ..cell_under(@ray, min(ring, leg.far)) + 3 {
    @bare_land().ground(ring, across) + @zone.rule().room(ring) <= (tilt * ring) >> tilt_bits
  }
}

spec fn Course.leads_to(self, spot: Spot, radio: Radio?) -> Bool {
  land = @bare_land()
  (ring, across) = (land.ring_of(spot.cell()), land.across_of(spot.cell()))
  land.has(spot.cell())
    and @zone.steps == ring
    and @ray == rays.ray_of(ring, across)
    and @top == land.offset(spot.top, ring, across)
    and identical(@land(), land.toward(spot.cell(), radio))
}

proof fn a_course_leads_to_its_roof(
  course: Course,
  radio: Radio,
  spot: Spot,
  ring: Int,
  across: Int,
) {
  spec land = course.bare_land()

  require land.has(spot.cell())
  require ring == land.ring_of(spot.cell()), across == land.across_of(spot.cell())
  require course.zone.rule() == fresnel.Fresnel.of(radio, ring, across, land.map.cell_size)
  require course.ray == rays.ray_of(ring, across), course.top == land.offset(spot.top, ring, across)

  claim course.leads_to(spot, radio)
}

proof fn a_ring_is_under_its_peak(course: Course, lead: Lead, ring: Int, first: Int, last: Int) {
  spec land = course.bare_land()
  spec leg = lead.leg

  require is_peak(land, leg, course.ray, course.ray, lead.peak), leg.near <= ring <= leg.far + 1
  require first == cell_under(course.ray, max(ring - 1, leg.near))
  require last == cell_under(course.ray, min(ring, leg.far)) + 2

  claim every across in first..last + 1 {
    land.ground(ring, across) <= land.offset(lead.peak, ring, first)
  } by {
    outlook.the_earth_only_falls(first, across, land.map.cell_size, land.earth)
  }
}

proof fn raised_cells(course: Course, step: Int) {
  spec bare = Beside.ray(course.bare_land(), course.ray, step)
  spec room = course.zone.rule().room(step)
  spec next = course.zone.rule().room(step + 1)
  claim Beside.ray(course.land(), course.ray, step) == Beside {
    near: (bare.near.0 + room, bare.near.1 + room, bare.near.2 + room),
    far: (bare.far.0 + next, bare.far.1 + next),
  }
}

proof fn a_taller_pole_clears_too(course: Course, step: Int, pole: Int, taller: Int) {
  require 1 <= step < course.zone.steps
  claim if pole <= taller and course.clears(step, pole) { course.clears(step, taller) }

  if pole <= taller and course.clears(step, pole) {
    (ring, top) = (course.zone.steps, course.top)
    outlook.raising_keeps_clear(course.land(), 0, course.ray, step, ring, top + pole, top + taller)
  }
}

// With their room, no cell is higher than `height` at the step, or than `next` at the one after.
proof fn low_ground_is_cleared(course: Course, step: Int, pole: Int, height: Int, next: Int) {
  spec top = course.top + pole
  spec steps = course.zone.steps
  spec beside = Beside.ray(course.land(), course.ray, step)

  require step >= 1, height * steps <= top * step, next * steps <= top * (step + 1)
  require max(max(beside.near.0, beside.near.1), beside.near.2) <= height
  require max(beside.far.0, beside.far.1) <= next

  claim course.clears(step, pole)

  horizon.low_cells_raise_nothing(
    beside,
    Sightline.to(top * parts, steps),
    course.ray,
    step,
    height,
    next,
  )
  horizon.the_steepest_decides(course.land(), course.ray, step, steps, top)
}

proof fn a_low_leg_is_cleared(course: Course, leg: Leg, top: Int, room: Int, pole: Int) {
  spec height = top + room

  require is_under(course.bare_land(), course.ray, leg, top)
  require every step in leg.near..leg.far + 2 { course.zone.rule().room(step) <= room }
  require height * course.zone.steps
    <= (course.top + pole) * (if height > 0 { leg.near } else { leg.far + 1 })

  claim every step in leg.near..leg.far + 1 { course.clears(step, pole) } by {
    raised_cells(course, step)
    low_ground_is_cleared(course, step, pole, height, height)
  }
}

proof fn low_rings_are_cleared(course: Course, leg: Leg, step: Int, tilt: Int, pole: Int) {
  require leg.near <= step <= leg.far, course.is_tilt(tilt, pole)
  require course.is_ring_low(leg, step, tilt), course.is_ring_low(leg, step + 1, tilt)
  claim course.clears(step, pole)

  (height, next) = ((tilt * step) >> tilt_bits, (tilt * (step + 1)) >> tilt_bits)
  raised_cells(course, step)
  a_tilt_is_under_its_line(course, tilt, pole, step)
  a_tilt_is_under_its_line(course, tilt, pole, step + 1)
  low_ground_is_cleared(course, step, pole, height, next)
}

proof fn a_tilt_is_under_its_line(course: Course, tilt: Int, pole: Int, step: Int) {
  require course.is_tilt(tilt, pole), step >= 0
  claim ((tilt * step) >> tilt_bits) * course.zone.steps <= (course.top + pole) * step
}

proof fn a_steps_pole(course: Course, step: Int, ground: Slope, pole: Size) {
  spec ring = course.zone.steps

  require step >= 1, Sightline.of(ground) == horizon.to_ground(course.land(), course.ray, step)
  require sight.clears((course.top + pole) * parts, ring, ground)
  require pole == 0 or not sight.clears((course.top + pole - 1) * parts, ring, ground)

  claim course.clears(step, pole) and (pole == 0 or not course.clears(step, pole - 1))

  horizon.the_steepest_decides(course.land(), course.ray, step, ring, course.top + pole)
  horizon.the_steepest_decides(course.land(), course.ray, step, ring, course.top + pole - 1)
}

proof fn crossed_steps_stay_clear(course: Course, before: Need, after: Need, from: Int, end: Int) {
  require course.are_allowed(before, from, end),
    after.is_at_least(before),
    from >= 1,
    end <= course.zone.steps
  claim every step in from..end { course.clears(step, after.allows(step)) } by {
    a_taller_pole_clears_too(course, step, before.allows(step), after.allows(step))
  }
}

proof fn the_last_need_is_the_roofs(
  course: Course,
  mast: Mast,
  spot: Spot,
  bare_pole: Int,
  need: Need,
) {
  spec map = course.frame.view.map
  spec earth = course.frame.view.earth

  require course.frame.view.is_from(mast), course.leads_to(spot, mast.radio)
  require is_pole_for(map, mast.bare(), earth, spot, bare_pole)
  require course.is_need(need, bare_pole, course.zone.steps)

  claim is_pole_for(map, mast, earth, spot, need.pole) and bare_pole <= need.pole
  claim if need.step is some(step) {
    need.pole > 0
      and course.land().is_obstacle_at(spot, need.pole, course.zone.rule().metres_from_roof(step))
  } else {
    need.pole == 0
  }

  a_bare_pole_is_the_shortest(course, mast, spot, bare_pole)

  // If no step stopped a pole that's shorter than the bare one, it would clear the bare ground too.
  if need.step is none and need.pole > 0 {
    outlook.less_room_keeps_sight(course.bare_land(), mast.radio, none, spot, need.pole - 1)
  }

  prove course.land().is_pole(course.ray, course.zone.steps, course.top, need.pole)
  a_courses_pole_is_its_roofs(course, mast, spot, need.pole)
  if need.step is some(step) {
    prove course.land()
      .is_last_stop(course.ray, step, course.zone.steps, course.top + need.pole - 1)
  }
}

proof fn a_bare_pole_is_the_shortest(course: Course, mast: Mast, spot: Spot, pole: Int) {
  spec land = course.bare_land()

  require course.frame.view.is_from(mast), course.leads_to(spot, mast.radio)
  require is_pole_for(land.map, mast.bare(), land.earth, spot, pole)

  claim pole == 0 or not land.sees(course.ray, course.zone.steps, course.top + pole - 1)

  (ring, cell) = (course.zone.steps, spot.cell())
  prove every octant: Octant {
    if Outlook.of(land.map, mast.bare(), land.earth, octant)
        .toward(cell, none)
        .is_pole_at(spot, pole) {
      land.is_pole(course.ray, ring, course.top, pole)
    }
  } by {
    other = Outlook.of(land.map, mast.bare(), land.earth, octant).toward(cell, none)
    outlook.a_cell_has_one_octant(other, land, cell)
    prove identical(other, land)
  }
}

proof fn a_courses_pole_is_its_roofs(course: Course, mast: Mast, spot: Spot, pole: Size) {
  spec land = course.land()

  require course.frame.view.is_from(mast), course.leads_to(spot, mast.radio)
  require land.is_pole(course.ray, course.zone.steps, course.top, pole)

  claim is_pole_for(land.map, mast, land.earth, spot, pole)

  prove land.is_pole_at(spot, pole)
}
