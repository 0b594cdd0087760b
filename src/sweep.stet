// Judges a wedge by sweeping it outward from its mast, a stretch of rings at a time, carrying each
// ray's horizon in a band.
//
// Two things save most of the work. Rays pass over a stretch whose tiles are all below their
// horizons. And a ray isn't carried until a ring uses it: it then catches up, starting from the
// ring that set its neighbor's horizon, which hides most of the others.
//
// A parameter whose name starts with _ is only for the proofs.
part proofs/horizons, proofs/poles, proofs/shades, proofs/shadows

import cpu/simd512
import ./band { Band, House, crossing, group_rays, is_loaded, max_rays, spare_rays }
import ./chart { Chart }
import ./coverage { ByPicture, Patch, Picture, ShadeCode }
import ./frame { Frame }
import ./grid
import ./horizon { Sightline, is_horizon, is_shadow }
import ./judging { Findings, are_poles_for, has_pole, is_right }
import ./legs { Stretch }
import ./outlook { Outlook, cell_under }
import ./rays { Boundary, Octant }
import ./samples { Distance, Samples }
import ./shading {
  Shader, Shading, a_sample_is_beside_its_ray, are_around, are_patches_for, no_sample_is_deeper,
  serves, shade_in,
}
import ./sight { Ring, Slope, parts }
import ./skyline { Skyline }
import ./view { View, no_ground_is_below_the_relief }
import ./wedge { Fan, Target, Wedge, a_fan_has_a_rings_rays, are_by_ring, gaps_fill_a_fan }

// A sweep starts with the rays that this ring uses.
const first_reach = 256

// Positions in a fan.
data Span { from: Size, to: Size }

// Carries rays outward. `lit` has those that aren't in shadow in the current stretch.
type Sweep<B: Band> {
  frame: Frame,
  band: B,
  shading: Shading,
  skyline: Skyline = Skyline.new(),
  lit: List<Span> = [],
}
  claim @band.is_for(@frame.view) and -@frame.view.relief >= B.lowest()
  claim identical(@shading.frame, @frame)

spec fn Sweep.land(self) -> Outlook { @frame.land() }

pub fn sweep<B: Band>(
  take band: B,
  view: View,
  wedge: Wedge,
  house: House,
  samples: ByPicture<Samples>,
) -> Findings {
  proved require wedge.is_in(view), wedge.depth * B.grain() <= parts
  proved require band.is_for(view), -view.relief >= B.lowest()
  proved require are_around(view, samples)
  claim are_poles_for(view.outlook(wedge.octant), wedge.targets, result.poles)
  claim are_patches_for(view, wedge, house, samples, result.patches)

  octant = wedge.octant
  spec land = view.outlook(octant)
  frame = Frame.new(view, octant)
  var state = Sweep { frame, band, shading: Shading.new(frame, house, samples) }
  var poles = List<(Size, Size)>(), patches = state.shading.empty_patches()
  poles.reserve_exact(wedge.targets.size)

  var edge = wedge.to, ring = 1, judged: Size = 0
  var fan = Fan.between(wedge.from, edge, rays.spacing_bits(wedge.depth.clamp(1, first_reach)))
  var horizons = state.open_horizons(fan)
  while ring <= wedge.depth {
    invariant edge <= wedge.to and fan.fills(wedge.from, edge) and fan.spacing() >= B.grain()
    invariant 1 <= ring <= (parts >> fan.spacing_bits) + 1

    // Every ray has its true horizon so far, and those that were dropped have left the view.
    invariant are_horizons<B>(land, horizons, fan, ring, ring)
      and are_gone(view, octant, edge, wedge.to, ring)

    invariant are_judged(land, wedge.targets, judged, ring, poles)
    invariant state.shading.can_add_to(patches)
    invariant every picture: Picture {
      state.shading.chart(picture).are_done(patches.of(picture), wedge.from, wedge.to, 1, ring)
    }

    reach = parts >> fan.spacing_bits
    spec last_edge = edge
    edge = narrow_edge(view, octant, edge, wedge.to, ring)
    if ring > reach {
      finer = Fan.between(wedge.from, edge, fan.spacing_bits - 1)
      added = fan.gaps(finer)
      prove finer.spacing() >= B.grain() and ring <= parts >> finer.spacing_bits

      proof a_band_can_carry<B>(finer, wedge.from, edge)
      proof gaps_fill_a_fan(fan, finer, added, wedge.from, last_edge, edge, B.grain())
      horizons = state.refine(horizons, fan, added, finer, reach)
      fan = finer
      continue
    }

    spec wider = fan
    fan = Fan.between(wedge.from, edge, fan.spacing_bits)
    proof dropping_rays<B>(land, horizons, wider, fan, wedge.from, last_edge, edge, ring)
    stretch = frame.stretch(ring, min(reach, wedge.depth))
    reached = end_of_stretch(wedge.targets, judged, stretch)
    proof targets_are_carried(view, wedge, fan, edge, stretch, judged, reached, poles)
    targets = wedge.targets[judged..reached]
    state.advance(edit horizons, fan, wedge.from, edge, stretch, targets, edit poles, edit patches)
    proof no_sample_is_gone(state.shading.chart(:own), edge, wedge.to, ring)
    proof no_sample_is_gone(state.shading.chart(:share), edge, wedge.to, ring)
    (ring, judged) = (stretch.far + 1, reached)
  }

  proof no_sample_is_deeper(state.shading.chart(:own), wedge)
  proof no_sample_is_deeper(state.shading.chart(:share), wedge)
  Findings { poles, patches }
}

// Moves an edge in, past the rays that have left the view by this ring.
inline fn narrow_edge(
  view: View,
  octant: Octant,
  edge: Boundary,
  _end: Boundary,
  ring: Ring,
) -> Boundary {
  proved require are_gone(view, octant, edge, _end, ring)
  claim result <= edge and are_gone(view, octant, result, _end, ring)

  narrowed = min(edge, view.edge(octant, ring))
  proof rays_stay_gone(view, octant, narrowed, edge, _end, ring)
  narrowed
}

// Returns the position of the first target from `start` on that's beyond the stretch.
inline fn end_of_stretch(targets: [Target], start: Size, stretch: Stretch) -> Size {
  claim is_end_of_stretch(targets, start, result, stretch)

  waiting = targets[start..]
  start + (waiting.find_where(target => target.ring > stretch.far) else waiting.size)
}

// The horizons of rays that have crossed nothing.
inline fn Sweep.open_horizons(self, fan: Fan) -> List<B.Horizon> {
  claim are_horizons<B>(@land(), result, fan, 1, 1)

  sky = B.open_sky()
  proof no_ground_is_below_the_relief(@frame.view, @frame.octant, 1, 0)
  proof no_ground_is_below_the_relief(@frame.view, @frame.octant, 1, 1)
  List.filled(fan.count + spare_rays, sky)
}

// Lights each group of rays, unless it's sure to hide all that's within `margin` of the stretch's
// ground.
inline fn Sweep.find_lit(
  edit self,
  horizons: [B.Horizon],
  fan: Fan,
  stretch: Stretch,
  margin: Size,
) {
  proved require @frame.is_tiled(stretch)
  claim are_spans(@lit, fan.count)

  // A ray only passes over ground that's hidden.
  claim are_unlit_in_shadow<B>(@land(), horizons, fan, stretch, margin, @lit, fan.count)

  @lit.clear()
  if fan.count == 0 { return }
  @skyline.load(@frame, stretch, fan.first_cell(stretch.near), fan.last_cell(stretch.far))
  for from in 0..fan.count by group_rays {
    to = min(from + group_rays, fan.count)
    if not @is_in_shadow(horizons, fan, from, to, stretch, margin) {
      light(edit @lit, from, to, fan.count)
    }
  }
}

inline fn Sweep.is_in_shadow(
  self,
  horizons: [B.Horizon],
  fan: Fan,
  from: Size,
  to: Size,
  stretch: Stretch,
  margin: Size,
) -> Bool {
  proved require from < to <= min(from + group_rays, fan.count)
  proved require is_under(@land(), @skyline, stretch, fan)
  claim every i in from..to {
    if result {
      is_ray_in_shadow<B>(@land(), horizons, fan, i, stretch, margin)
    }
  }

  (group, near, far) = (fan.part(from, to), stretch.near, stretch.far)
  highest = @skyline.highest(group.first_cell(near), group.last_cell(far))
  top = highest + margin
  is_hidden = B.hides(horizons[from..], group.count, top, stretch.steepest_ring(top))
  prove every i in from..to {
    if is_hidden {
      is_ray_in_shadow<B>(@land(), horizons, fan, i, stretch, margin)
    }
  } by {
    a_ray_is_under_its_groups_peak(@land(), @skyline, stretch, fan, i, group, i - from, highest)
    a_hidden_peak_is_in_shadow(
      @land(),
      fan.direction(i),
      B.line(horizons[i]),
      stretch,
      highest,
      margin,
    )
  }

  is_hidden
}

// Adds a group to the last span, if it follows that and there's room.
inline fn light(edit lit: List<Span>, from: Size, to: Size, _count: Size) {
  proved require are_spans(lit, _count), every span in lit { span.to <= from }
  proved require from % group_rays == 0, from < to, to == min(from + group_rays, _count)
  claim are_spans(lit, _count) and every span in lit { span.to <= to }
  claim every i in 0..to {
    if i >= from or is_lit(old lit, 0, i) { is_lit(lit, 0, i) }
  }

  if edit lit.last() is some(span) and span.to == from and to - span.from <= max_rays {
    span.to = to
  } else {
    lit.push(Span { from, to })
  }
}

// Loads the ground under one span of a fan, and returns its rays.
inline fn Sweep.load(edit self, fan: Fan, span: Span, stretch: Stretch) -> Fan {
  proved require @frame.is_tiled(stretch), fan.is_on(B.grain())
  claim result.is_part_of(fan, span.from, span.to) and @is_ready(result, stretch)

  part = fan.part(span.from, span.to)
  @band.load(@frame, stretch, part)
  part
}

// Takes the loaded rays from a ring to the next. `_known` is 0, or the ring they're catching up to.
inline fn Sweep.cross(
  self,
  edit horizons: [B.Horizon],
  part: Fan,
  _stretch: Stretch,
  ring: Ring,
  _known: Int,
) {
  proved require @is_ready(part, _stretch), _stretch.near <= ring <= _stretch.far
  proved require are_horizons<B>(@land(), horizons, part, ring, max(_known, ring))
  claim are_horizons<B>(@land(), horizons, part, ring + 1, max(_known, ring + 1))
  claim are_later_groups_kept<B>(old horizons, horizons, part)

  @band.prefetch(@frame, ring)
  @band.cross(edit horizons, part, ring)
  prove every i in 0..part.count {
    is_horizon(@land(), part.direction(i), B.line(horizons[i]), ring + 1, max(_known, ring + 1))
  } by {
    a_band_has_a_rays_ground(@band, @land(), _stretch, part, i, ring)
    horizon.crossing_a_ring(@land(), part.direction(i), B.line((old horizons)[i]), ring, _known)
  }
}

// Takes the fan across a stretch, judging its roofs and cells. `edge` is the boundary that ends it.
simd fn Sweep.advance(
  edit self,
  edit horizons: [B.Horizon],
  fan: Fan,
  _from: Boundary,
  edge: Boundary,
  stretch: Stretch,
  targets: [Target],
  edit poles: List<(Size, Size)>,
  edit patches: ByPicture<Patch>,
) {
  proved require @frame.is_tiled(stretch), fan.is_on(B.grain())
  proved require are_horizons<B>(@land(), horizons, fan, stretch.near, stretch.near)
  proved require are_in_stretch(@land(), targets, stretch),
    every target in targets { fan.has(target.ray) }
  proved require serves(fan, @frame.octant, _from, edge, stretch.far), @shading.can_add_to(patches)
  claim @shading.has_shaded(old patches, patches, _from, edge, stretch.near, stretch.far + 1)
  claim are_added(@land(), targets, old poles, poles)
  claim every target in targets { has_pole(poles, target.link_index) }
  claim are_horizons<B>(@land(), horizons, fan, stretch.far + 1, stretch.far + 1)

  simd512.enable()

  // In shadow, every cell is blocked and no horizon changes.
  margin = @shading.house.height + @shading.house.max_pole
  @find_lit(horizons, fan, stretch, margin)
  @judge_in_shadow(horizons, fan, stretch, margin, targets, edit poles)
  proof unlit_rays_are_across<B>(@land(), horizons, fan, stretch, margin, @lit, 0)
  prove every picture: Picture {
    are_shaded(@shading.chart(picture), patches.of(picture), fan, _from, edge, stretch, @lit, 0)
  } by {
    unlit_samples_are_blocked<B>(
      @shading.chart(picture),
      patches.of(picture),
      horizons,
      fan,
      _from,
      edge,
      stretch,
      @lit,
    )
  }

  if @lit.is_empty() { return }
  wanted = @shading.rings_in(stretch)
  for index in 0..@lit.size {
    // Only the rays of later spans have yet to cross.
    invariant are_across<B>(@land(), horizons, fan, stretch, @lit, index, 0)
    invariant every picture: Picture {
      @shading.chart(picture).has_grown((old patches).of(picture), patches.of(picture))
    }

    invariant every target in targets {
      is_lit(@lit, index, fan.position(target.ray)) or has_pole(poles, target.link_index)
    }

    span = @lit[index]
    part = @load(fan, span, stretch)
    end = min(part.ray(part.count), edge)
    spec (before, earlier, unshaded) = (horizons, poles, patches)
    proof a_part_fills_its_boundaries(fan, part, span, _from, edge)
    proof targets_are_found_in_a_part(targets, part, fan, span)
    proof a_span_is_waiting<B>(@land(), horizons, fan, part, stretch, @lit, index, 0)
    @advance_part(
      edit horizons[span.from..],
      part,
      end,
      stretch,
      targets,
      wanted,
      edit poles,
      edit patches,
    )
    proof a_span_is_across<B>(@land(), before, horizons, fan, part, stretch, @lit, index, 0)
    prove every picture: Picture {
      are_shaded(
        @shading.chart(picture),
        patches.of(picture),
        fan,
        _from,
        edge,
        stretch,
        @lit,
        index + 1,
      )
    } by {
      a_span_is_shaded(
        @shading.chart(picture),
        unshaded.of(picture),
        patches.of(picture),
        fan,
        part,
        _from,
        edge,
        stretch,
        @lit,
        index,
      )
    }
  }
}

// Does that for the rays that are loaded. `wanted` has the rings that have samples.
inline fn Sweep.advance_part(
  self,
  edit horizons: [B.Horizon],
  part: Fan,
  end: Boundary,
  stretch: Stretch,
  targets: [Target],
  wanted: ByPicture<u32>,
  edit poles: List<(Size, Size)>,
  edit patches: ByPicture<Patch>,
) {
  proved require @is_ready(part, stretch)
  proved require are_horizons<B>(@land(), horizons, part, stretch.near, stretch.near)
  proved require are_in_stretch(@land(), targets, stretch), are_in_step(targets, part)
  proved require serves(part, @frame.octant, part.first, end, stretch.far),
    @shading.can_add_to(patches)
  proved require @shading.are_wanted(wanted, stretch)
  claim @shading.has_shaded(old patches, patches, part.first, end, stretch.near, stretch.far + 1)
  claim are_added(@land(), targets, old poles, poles)
  claim every target in targets {
    if part.has(target.ray) { has_pole(poles, target.link_index) }
  }

  claim are_horizons<B>(@land(), horizons, part, stretch.far + 1, stretch.far + 1)
  claim are_later_groups_kept<B>(old horizons, horizons, part)

  var next: Size = 0
  for ring in stretch.near..stretch.far + 1 {
    invariant @shading.has_shaded(old patches, patches, part.first, end, stretch.near, ring)

    next = @judge_ring(horizons, part, stretch, ring, targets, next, edit poles)

    var lit = LitRays { band: @band, horizons, stretch }
    @shading.shade_ring(edit lit, part, part.first, end, stretch, ring, wanted, edit patches)
    @cross(edit horizons, part, stretch, ring, 0)
  }
}

// Some rays that have reached a ring, with their horizons and the band that has their ground.
type LitRays<B: Band> { band: read B, horizons: [B.Horizon], stretch: Stretch }

LitRays<B> is Shader {
  spec fn is_ready(self, land: Outlook, fan: Fan, ring: Ring) -> Bool {
    @stretch.near <= ring <= @stretch.far
      and is_loaded(@band, land, @stretch, fan)
      and are_horizons<B>(land, @horizons, fan, ring, ring)
  }

  inline fn shade_cells(
    edit self,
    _frame: Frame,
    fan: Fan,
    ring: Ring,
    cells: [Distance],
    count: Size,
    house: House,
    edit shades: List<ShadeCode>,
  ) {
    proof a_band_gives_the_shades(@band, _frame.land(), ring, house, @horizons, fan, @stretch)
    @band.shade(@horizons, fan, ring, cells, count, house, edit shades)
  }
}

// Judges the targets in one ring that are on these rays. They start at `first`, and it returns
// where the next ring's do.
inline fn Sweep.judge_ring(
  self,
  horizons: [B.Horizon],
  part: Fan,
  _stretch: Stretch,
  ring: Ring,
  targets: [Target],
  first: Size,
  edit poles: List<(Size, Size)>,
) -> Size {
  proved require are_horizons<B>(@land(), horizons, part, ring, ring)
  proved require are_in_stretch(@land(), targets, _stretch), are_in_step(targets, part)
  proved require are_passed(targets, first, part, ring, poles)
  claim are_passed(targets, result, part, ring + 1, poles)
  claim are_added(@land(), targets, old poles, poles)

  var next = first
  while targets.get(next) is some(target) and target.ring == ring {
    position = part.position_of(target.ray)
    if 0 <= position < part.count { @judge(targets, next, horizons[position], edit poles) }
    next += 1
  }

  next
}

inline fn Sweep.judge_in_shadow(
  self,
  horizons: [B.Horizon],
  fan: Fan,
  _stretch: Stretch,
  _margin: Size,
  targets: [Target],
  edit poles: List<(Size, Size)>,
) {
  proved require are_horizons<B>(@land(), horizons, fan, _stretch.near, _stretch.near)
  proved require are_unlit_in_shadow<B>(@land(), horizons, fan, _stretch, _margin, @lit, fan.count)
  proved require are_in_stretch(@land(), targets, _stretch),
    every target in targets { fan.has(target.ray) }
  claim are_added(@land(), targets, old poles, poles)
  claim every target in targets {
    is_lit(@lit, 0, fan.position(target.ray)) or has_pole(poles, target.link_index)
  }

  for number, target in targets {
    position = fan.position_of(target.ray)
    if @lit.any(span => span.from <= position < span.to) { continue }
    spec (line, near, far) = (B.line(horizons[position]), _stretch.near, _stretch.far)
    proof horizon.passing_over_shadow(@land(), target.ray, line, near, far, _margin, target.ring, 0)
    @judge(targets, number, horizons[position], edit poles)
  }
}

inline fn Sweep.judge(
  self,
  targets: [Target],
  number: Size,
  packed: B.Horizon,
  edit poles: List<(Size, Size)>,
) {
  proved require targets.get(number) is some(one)
    and horizon.is_above_ground(@land(), one.ring, one.top)
    and is_horizon(@land(), one.ray, B.line(packed), one.ring, one.ring)
  claim are_added(@land(), targets, old poles, poles)
    and has_pole(poles, targets[number].link_index)

  (target, slope) = (targets[number], B.unpack(packed))
  pole = slope.pole_for(target.top, target.ring)
  proof the_pole_over_the_horizon(@land(), target, slope, pole)
  poles.push((target.link_index, pole))
}

// Returns the horizons of a fan with twice the rays, once `reach`, the last ring that `fan` serves,
// is crossed. `added` has the new rays.
simd fn Sweep.refine(
  edit self,
  horizons: [B.Horizon],
  fan: Fan,
  added: Fan,
  finer: Fan,
  reach: Ring,
) -> List<B.Horizon> {
  proved require finer.interleaves(fan, added), added.is_on(B.grain())
  proved require reach <= @frame.view.room(@frame.octant.out_east, @frame.octant.out_south)
  proved require are_horizons<B>(@land(), horizons, fan, reach + 1, reach + 1)
  claim are_horizons<B>(@land(), result, finer, reach + 1, reach + 1)

  simd512.enable()
  var caught_up = @first_guesses(horizons, fan, added, reach), ring = 1
  while ring <= reach {
    stretch = @frame.stretch(ring, reach)
    @catch_up(edit caught_up, added, stretch, reach + 1)
    ring = stretch.far + 1
  }

  starts_old = finer.first == fan.first
  var merged = List.filled(finer.count + spare_rays, B.open_sky())
  for i in 0..finer.count {
    merged[i] = if (i % 2 == 0) == starts_old { horizons[i / 2] } else { caught_up[i / 2] }
  }

  merged
}

// Starts each new ray with its own ground in the ring that set its neighbor's horizon.
inline fn Sweep.first_guesses(
  self,
  horizons: [B.Horizon],
  fan: Fan,
  added: Fan,
  _reach: Ring,
) -> List<B.Horizon> {
  proved require are_horizons<B>(@land(), horizons, fan, _reach + 1, _reach + 1),
    added.is_on(B.grain())
  claim are_horizons<B>(@land(), result, added, 1, _reach + 1)

  var guesses = @open_horizons(added)
  for i in 0..min(added.count, fan.count) {
    guess = @ground_at(added.ray(i), B.unpack(horizons[i]).ring)
    prove is_horizon(@land(), added.direction(i), B.line(guess), 1, _reach + 1)
    guesses[i] = guess
  }

  guesses
}

// Takes new rays across a stretch that has been judged already.
inline fn Sweep.catch_up(
  edit self,
  edit horizons: [B.Horizon],
  fan: Fan,
  stretch: Stretch,
  known: Int,
) {
  proved require @frame.is_tiled(stretch), fan.is_on(B.grain()), stretch.far < known
  proved require are_horizons<B>(@land(), horizons, fan, stretch.near, known)
  claim are_horizons<B>(@land(), horizons, fan, stretch.far + 1, known)

  @find_lit(horizons, fan, stretch, 0)
  proof unlit_rays_are_across<B>(@land(), horizons, fan, stretch, 0, @lit, known)
  for index in 0..@lit.size {
    invariant are_across<B>(@land(), horizons, fan, stretch, @lit, index, known)

    span = @lit[index]
    part = @load(fan, span, stretch)
    proof a_span_is_waiting<B>(@land(), horizons, fan, part, stretch, @lit, index, known)
    @cross_stretch(edit horizons[span.from..], part, stretch, known)
  }
}

inline fn Sweep.cross_stretch(
  self,
  edit horizons: [B.Horizon],
  part: Fan,
  stretch: Stretch,
  known: Int,
) {
  proved require @is_ready(part, stretch), stretch.far < known
  proved require are_horizons<B>(@land(), horizons, part, stretch.near, known)
  claim are_horizons<B>(@land(), horizons, part, stretch.far + 1, known)
  claim are_later_groups_kept<B>(old horizons, horizons, part)

  for ring in stretch.near..stretch.far + 1 { @cross(edit horizons, part, stretch, ring, known) }
}

// The line to the steepest ground that a ray meets from a ring until the next.
inline fn Sweep.ground_at(self, ray: rays.Direction, ring: Ring) -> B.Horizon {
  proved require B.grain() > 0 and ray % B.grain() == 0
  claim B.line(result) == horizon.to_ground(@land(), ray, ring)

  (near, far) = @frame.beside(ray, ring)
  proof a_band_can_hold<B>(@land(), ray, ring)
  B.pack(sight.steepest(near, far, ray, ring))
}
