// Judges single points on a fan's rays, in order of their rings, and reads little of the ground.
//
// Neighboring rays form a beam, whose ceiling is a slope that's at or above all of their horizons.
// That comes from the tiles' peaks alone, and a point that clears it is in sight. A ray's own
// horizon is only brought up to date for a point that doesn't.
part proofs/lookout

import ./band { House, shade_of }
import ./coverage { Shade, ShadeCode }
import ./frame as frames { Frame, is_under }
import ./grid
import ./horizon { Beside, Sightline, is_horizon, to_ground }
import ./legs { Leg }
import ./outlook { Outlook }
import ./rays { Across, Direction }
import ./samples { Distance }
import ./shading { Shader }
import ./sight { Offset, Ring, Slope, parts }
import ./wedge { Fan }

const beam_rays = 64

// A ceiling is raised by at most this many rings at a time.
const ceiling_rings = 64

// A slope that takes account of the ground before ring `end`.
data SoFar { slope: Slope, end: Ring }

pub type Lookout {
  pub readonly frame: Frame,
  pub readonly fan: Fan,
  ceilings: List<SoFar>,
  horizons: List<SoFar>,
}
  claim are_ceilings(@frame.land(), @fan, @ceilings), are_horizons(@frame.land(), @fan, @horizons)

pub fn Lookout.new(frame: Frame, fan: Fan) -> Lookout {
  claim identical(result.frame, frame) and result.fan == fan

  sky = SoFar { slope: sight.open_sky, end: 1 }
  ceilings = List.filled(fan.count.ceil_div(beam_rays), sky)
  Lookout { frame, fan, ceilings, horizons: List.filled(fan.count, sky) }
}

// Returns how many centimetres must be added to `top` for it to see the antenna.
pub inline fn Lookout.pole(edit self, ray: Direction, ring: Ring, top: Offset) -> Size {
  proved require @fan.has(ray), horizon.is_above_ground(@frame.land(), ring, top)
  claim @frame.land().is_pole(ray, ring, top, result)

  if @clears_ceiling(ray, ring, top) { return 0 }
  slope = @horizon_before(ray, ring)
  pole = slope.pole_for(top, ring)
  proof horizon.the_horizon_decides(@frame.land(), ray, Sightline.of(slope), ring, top + pole)
  proof if pole > 0 {
    horizon.the_horizon_decides(@frame.land(), ray, Sightline.of(slope), ring, top + pole - 1)
  }

  pole
}

pub inline fn Lookout.shade(edit self, ring: Ring, across: Across, house: House) -> Shade {
  proved require across <= ring, @fan.has(rays.ray_of(ring, across))
  claim result
    == @frame.land().shade(rays.ray_of(ring, across), ring, across, house.height, house.max_pole)

  (ray, ground) = (rays.owner(ring, across), @frame.ground(ring, across))
  (roof, dish) = (ground + house.height, ground + house.height + house.max_pole)
  if @clears_ceiling(ray, ring, roof) { return :in_sight }
  if @is_hidden_already(ray, ring, dish) { return :blocked }
  slope = @horizon_before(ray, ring)
  proof horizon.the_horizon_decides(@frame.land(), ray, Sightline.of(slope), ring, roof)
  proof horizon.the_horizon_decides(@frame.land(), ray, Sightline.of(slope), ring, dish)
  shade_of(slope, ground, ring, house)
}

pub Lookout is Shader {
  spec fn is_ready(self, land: Outlook, fan: Fan, _ring: Ring) -> Bool {
    identical(@frame.land(), land) and @fan == fan
  }

  inline fn shade_cells(
    edit self,
    _frame: Frame,
    _fan: Fan,
    ring: Ring,
    cells: [Distance],
    count: Size,
    house: House,
    edit shades: List<ShadeCode>,
  ) {
    for across in cells[..count] { shades.push(@shade(ring, across, house).code()) }
  }
}

inline fn Lookout.clears_ceiling(edit self, ray: Direction, ring: Ring, top: Offset) -> Bool {
  proved require @fan.has(ray)
  claim if result { @frame.land().sees(ray, ring, top) }

  beam = @fan.position_of(ray) / beam_rays
  if @ceilings[beam].end < ring {
    @ceilings[beam] = raised(@frame, @fan, beam, @ceilings[beam], ring)
  }

  ceiling = @ceilings[beam]
  proof a_point_over_a_ceiling_sees(
    @frame.land(),
    ray,
    Sightline.of(ceiling.slope),
    ceiling.end,
    ring,
    top,
  )
  ceiling.slope.shows(top, ring)
}

// Whether the ground that has been read for a ray hides a point, and so all that's below it.
inline fn Lookout.is_hidden_already(self, ray: Direction, ring: Ring, top: Offset) -> Bool {
  proved require @fan.has(ray)
  claim every lower: Int {
    if result and lower <= top { not @frame.land().sees(ray, ring, lower) }
  } by {
    known = @horizons[@fan.position(ray)]
    an_earlier_horizon_hides(
      @frame.land(),
      ray,
      Sightline.of(known.slope),
      known.end,
      ring,
      top,
      lower,
    )
  }

  so_far = @horizons[@fan.position_of(ray)]
  1 < so_far.end <= ring and not so_far.slope.shows(top, ring)
}

fn Lookout.horizon_before(edit self, ray: Direction, ring: Ring) -> Slope {
  proved require @fan.has(ray)
  claim is_horizon(@frame.land(), ray, Sightline.of(result), ring, ring)

  position = @fan.position_of(ray)
  so_far = @horizons[position]
  if so_far.end == ring { return so_far.slope }
  leg = Leg { near: so_far.end, far: ring - 1 }
  proof a_horizon_tops_its_ground(@frame.land(), ray, Sightline.of(so_far.slope), so_far.end, ring)
  slope = past_leg(@frame, ray, so_far.slope, leg, ceiling_of(@frame, leg, ray, ray), ring)
  proof adding_a_leg(@frame.land(), ray, Sightline.of(so_far.slope), Sightline.of(slope), leg)
  @horizons[position] = SoFar { slope, end: ring }
  slope
}

// Carries a beam's ceiling out to a ring, or a little further.
fn raised(frame: Frame, fan: Fan, beam: Size, before: SoFar, ring: Ring) -> SoFar {
  proved require is_ceiling(frame.land(), fan, beam, before)
  claim is_ceiling(frame.land(), fan, beam, result) and result.end >= ring

  (from, to) = (beam * beam_rays, min((beam + 1) * beam_rays, fan.count))
  var ceiling = before
  while ceiling.end < ring {
    // Slopes change quickly near the mast, so legs are shorter there.
    end = min(ceiling.end + min(ceiling.end / 16 + 1, ceiling_rings), grid.max_side)
    added =
      ceiling_of(frame, Leg { near: ceiling.end, far: end - 1 }, fan.ray(from), fan.ray(to - 1))
    slope = ceiling.slope.past(added)
    prove every i in from..to {
      tops(frame.land(), fan.direction(i), Sightline.of(slope), 1, end)
    } by {
      joining_ceilings(frame.land(), fan.direction(i), ceiling.slope, added, ceiling.end, end)
    }

    ceiling = SoFar { slope, end }
  }

  ceiling
}

// No ground that these rays meet along the leg is steeper than this.
inline fn ceiling_of(frame: Frame, leg: Leg, first: Direction, last: Direction) -> Slope {
  claim every ray in first..last + 1 {
    tops(frame.land(), ray, Sightline.of(result), leg.near, leg.far + 1)
  }

  (_, top) = frame.peak(leg, first, last)
  slope = Slope.to(top * parts, leg.steepest_ring(top))
  prove every ray in first..last + 1 {
    tops(frame.land(), ray, Sightline.of(slope), leg.near, leg.far + 1)
  } by {
    a_peak_gives_a_ceiling(frame.land(), ray, Sightline.of(slope), leg, top)
  }

  slope
}

// Returns a ray's horizon once it has crossed a leg that has this ceiling. The half with the higher
// ceiling goes first, since its ground is the likelier to hide the other's. For the proofs, all of
// the ground that has been read is before ring `known`.
fn past_leg(
  frame: Frame,
  ray: Direction,
  before: Slope,
  leg: Leg,
  ceiling: Slope,
  known: Ring,
) -> Slope {
  spec land = frame.land()
  proved require tops(land, ray, Sightline.of(ceiling), leg.near, leg.far + 1)
  proved require is_horizon(land, ray, Sightline.of(before), 1, known), leg.far < known
  claim has_crossed(
    land,
    ray,
    Sightline.of(before),
    Sightline.of(result),
    leg.near,
    leg.far + 1,
    known,
  )

  if not before.is_below(ceiling) { return before }

  (inner, outer) = frame.halves(leg) else return past_ground(frame, ray, before, leg, known)
  near = (inner, ceiling_of(frame, inner, ray, ray))
  far = (outer, ceiling_of(frame, outer, ray, ray))
  (first, second) = if far.1.is_below(near.1) { (near, far) } else { (far, near) }
  between = past_leg(frame, ray, before, first.0, first.1, known)
  after = past_leg(frame, ray, between, second.0, second.1, known)
  proof a_steeper_line_tops_too(
    land,
    ray,
    Sightline.of(between),
    Sightline.of(after),
    first.0.near,
    first.0.far + 1,
  )
  proof slopes_are_in_order(Sightline.of(before), Sightline.of(between), Sightline.of(after))
  after
}

fn past_ground(frame: Frame, ray: Direction, before: Slope, leg: Leg, known: Ring) -> Slope {
  spec land = frame.land()
  proved require is_horizon(land, ray, Sightline.of(before), 1, known), leg.far < known
  claim has_crossed(
    land,
    ray,
    Sightline.of(before),
    Sightline.of(result),
    leg.near,
    leg.far + 1,
    known,
  )

  var slope = before
  for ring in leg.near..leg.far + 1 {
    (near, far) = frame.beside(ray, ring)
    ground = sight.steepest(near, far, ray, ring)
    proof adding_a_ring(land, ray, Sightline.of(before), slope, ground, leg.near, ring, known)
    slope = slope.past(ground)
  }

  slope
}
