// Sweeps one wedge outward from its mast, a stretch of rings at a time, carrying each ray's
// horizon.
//
// Two things save most of the work. Rays pass over a stretch whose tiles are all below their
// horizons. And a ray isn't carried until a ring uses it: it then catches up, starting from the
// ring that set its neighbor's horizon, which hides most of the others.
part proofs/shadows

import cpu/simd512
import ./band { Band, House, WideBand, group_rays, max_rays, spare_rays }
import ./coverage { Patch }
import ./horizon { Line, is_shadow }
import ./narrow_band { NarrowBand }
import ./outlook { Outlook, cell_under }
import ./rays { Octant }
import ./samples { Sampler, Samples }
import ./sight { Ring, Slope, part_bits, parts }
import ./view { Skyline, Stretch, View }
import ./wedge { Fan, Target, Wedge }

// `poles` has each target's `link` and the pole that it needs, and there's a patch for each
// lattice.
pub data Findings { poles: List<(Size, Size)>, patches: List<Patch> }

// A sweep starts with the rays that this ring uses.
const first_reach = 256

pub fn sweep(view: View, wedge: Wedge, house: House, lattices: [Samples; 2]) -> Findings {
  proved require wedge.is_in(view)

  if NarrowBand.of(view, wedge.depth) is some(narrow) {
    sweep_with(narrow, view, wedge, house, lattices)
  } else {
    sweep_with(WideBand.new(), view, wedge, house, lattices)
  }
}

// Positions in a fan.
data Span { from: Size, to: Size }

// `lit` has the rays that aren't in shadow in the current stretch.
type Sweep<B: Band> {
  view: read View,
  octant: Octant,
  house: House,
  band: B,
  samplers: List<Sampler>,
  skyline: Skyline = Skyline.new(),
  lit: List<Span> = [],
  poles: List<(Size, Size)> = [],
}

spec fn Sweep.land(self) -> Outlook { @view.outlook(@octant) }

fn sweep_with<B: Band>(
  take band: B,
  view: View,
  wedge: Wedge,
  house: House,
  lattices: [Samples; 2],
) -> Findings {
  proved require wedge.is_in(view)

  octant = wedge.octant
  samplers = lattices.map(samples => Sampler.new(samples, octant))
  var state = Sweep { view, octant, house, band, samplers }
  state.poles.reserve_exact(wedge.targets.size)
  var fan = Fan.between(wedge.from, wedge.to, rays.spacing_bits(wedge.depth.clamp(1, first_reach)))
  var horizons = List.filled(fan.count + spare_rays, B.pack(sight.open_sky)), ring = 1
  while ring <= wedge.depth {
    reach = parts >> fan.spacing_bits
    edge = min(wedge.to, view.edge(octant, ring))
    if ring > reach {
      finer = Fan.between(wedge.from, edge, fan.spacing_bits - 1)
      horizons = state.refine(horizons, fan, finer)
      fan = finer
      continue
    }

    fan = Fan.between(wedge.from, edge, fan.spacing_bits)
    stretch = view.stretch(octant, ring, min(reach, wedge.depth))
    waiting = wedge.targets[state.poles.size..]
    targets = waiting[..waiting.find_where(target => target.ring > stretch.far) else waiting.size]
    state.advance(edit horizons, fan, edge, stretch, targets)
    ring = stretch.far + 1
  }

  var patches = List<Patch>()
  for sampler in take state.samplers { patches.push(sampler.finish()) }
  Findings { poles: take state.poles, patches }
}

// Lights each group of rays, unless it's sure to hide all that's within `margin` of the stretch's
// ground.
inline fn Sweep.find_lit(
  edit self,
  horizons: [B.Horizon],
  fan: Fan,
  stretch: Stretch,
  margin: Size,
) {
  proved require @view.is_tiled(@octant, stretch)
  claim are_spans(@lit, fan.count)

  // A ray only passes over ground that's hidden.
  claim are_unlit_in_shadow<B>(@land(), horizons, fan, stretch, margin, @lit, fan.count)

  @lit.clear()
  if fan.count == 0 { return }
  @skyline.load(@view, @octant, stretch, fan.first_cell(stretch.near), fan.last_cell(stretch.far))
  prove is_under(@land(), @skyline, stretch, fan)
  for from in 0..fan.count by group_rays {
    invariant are_spans(@lit, fan.count) and every span in @lit { span.to <= from }
    invariant are_unlit_in_shadow<B>(
      @land(),
      horizons,
      fan,
      stretch,
      margin,
      @lit,
      min(from, fan.count),
    )

    to = min(from + group_rays, fan.count)
    if not @is_in_shadow(horizons, fan, from, to, stretch, margin) {
      light(edit @lit, from, to, fan.count)
    }
  }
}

inline fn Sweep.is_in_shadow(
  self,
  horizons: [B.Horizon],
  fan: Fan,
  from: Size,
  to: Size,
  stretch: Stretch,
  margin: Size,
) -> Bool {
  proved require from < to <= min(from + group_rays, fan.count)
  proved require is_under(@land(), @skyline, stretch, fan)
  claim every i in from..to {
    if result {
      is_ray_in_shadow<B>(@land(), horizons, fan, i, stretch, margin)
    }
  }

  (group, near, far) = (fan.part(from, to), stretch.near, stretch.far)
  highest = @skyline.highest(group.first_cell(near), group.last_cell(far))
  top = highest + margin

  // The line to that height is steepest where it's nearest, or furthest if it's below the antenna.
  is_hidden = B.hides(horizons[from..], group.count, top, if top > 0 { near } else { far })
  prove every i in from..to {
    if is_hidden {
      is_ray_in_shadow<B>(@land(), horizons, fan, i, stretch, margin)
    }
  } by {
    prove identical(horizons[from..][i - from], horizons[i])
    prove group.direction(i - from) == fan.direction(i)
    a_ray_is_under_its_groups_peak(@land(), @skyline, stretch, fan, i, group, i - from, highest)
    a_hidden_peak_is_in_shadow(
      @land(),
      fan.direction(i),
      B.line(horizons[i]),
      stretch,
      highest,
      margin,
    )
  }

  is_hidden
}

// Adds a group to the last span, if it follows that and there's room.
inline fn light(edit lit: List<Span>, from: Size, to: Size, _count: Size) {
  proved require are_spans(lit, _count), every span in lit { span.to <= from }
  proved require from % group_rays == 0, from < to, to == min(from + group_rays, _count)
  claim are_spans(lit, _count) and every span in lit { span.to <= to }
  claim every i in 0..to {
    if i >= from or is_lit(old lit, 0, i) { is_lit(lit, 0, i) }
  }

  if edit lit.last() is some(span) and span.to == from and to - span.from <= max_rays {
    span.to = to
  } else {
    lit.push(Span { from, to })
  }

  prove lit[lit.size - 1].from <= from and lit[lit.size - 1].to == to
}

// Takes the fan across a stretch, judging its roofs and cells. `edge` is the boundary that ends it.
simd fn Sweep.advance(
  edit self,
  edit horizons: [B.Horizon],
  fan: Fan,
  edge: rays.Boundary,
  stretch: Stretch,
  targets: [Target],
) {
  proved require @view.is_tiled(@octant, stretch)

  simd512.enable()

  // In shadow, every cell is blocked and no horizon changes.
  @find_lit(horizons, fan, stretch, @house.height + @house.max_pole)
  for target in targets {
    position = fan.position_of(target.ray)
    if not @lit.any(span => span.from <= position < span.to) { @judge(target, horizons[position]) }
  }

  if @lit.is_empty() { return }
  wanted = [@samplers[0].rings_in(stretch), @samplers[1].rings_in(stretch)]
  for index in 0..@lit.size {
    span = @lit[index]
    part = fan.part(span.from, span.to)
    end = min(part.ray(part.count), edge)
    @band.load(@view, @octant, stretch, part)
    var next: Size = 0
    for ring in stretch.near..=stretch.far {
      // A ring is judged before it's crossed, since only nearer ground can hide it.
      while targets.get(next) is some(target) and target.ring == ring {
        if part.first <= target.ray < end { @judge(target, horizons[fan.position_of(target.ray)]) }
        next += 1
      }

      bit = u32(1) << (ring - stretch.near)
      if (wanted[0] | wanted[1]) & bit != 0 {
        from = rays.first_cell(ring, part.first)
        to = min(rays.first_cell(ring, end), @view.cells_in_view(@octant, ring))
        for i, edit sampler in @samplers {
          if wanted[i] & bit == 0 or from >= to { continue }
          sampler.add(ring, from, to, (cells, count, edit shades) => {
            @band.shade(horizons[span.from..], part, ring, cells, count, @house, edit shades)
          })
        }
      }

      @band.prefetch(@view, @octant, ring)
      @band.cross(edit horizons[span.from..], part, ring)
    }
  }
}

inline fn Sweep.judge(edit self, target: Target, horizon: B.Horizon) {
  @poles.push((target.link, B.unpack(horizon).pole_for(target.top, target.ring)))
}

// Returns the horizons of a fan with twice the rays, once the last ring that `fan` serves is
// crossed.
simd fn Sweep.refine(edit self, horizons: [B.Horizon], fan: Fan, finer: Fan) -> List<B.Horizon> {
  proved require parts >> fan.spacing_bits <= @view.room(@octant.out_east, @octant.out_south)

  simd512.enable()
  reach = parts >> fan.spacing_bits
  starts_old = finer.first == fan.first
  added = Fan {
    ..fan,
    first: finer.ray(Int(starts_old)),
    count: (finer.count + Int(not starts_old)) / 2,
  }

  var caught_up = List.filled(added.count + spare_rays, B.pack(sight.open_sky))
  for i in 0..min(added.count, fan.count) {
    caught_up[i] = B.pack(@slope_at(added.ray(i), B.unpack(horizons[i]).run))
  }

  var ring = 1
  while ring <= reach {
    stretch = @view.stretch(@octant, ring, reach)
    @find_lit(caught_up, added, stretch, 0)
    for span in @lit {
      part = added.part(span.from, span.to)
      @band.load(@view, @octant, stretch, part)
      for crossed in stretch.near..=stretch.far {
        @band.prefetch(@view, @octant, crossed)
        @band.cross(edit caught_up[span.from..], part, crossed)
      }
    }

    ring = stretch.far + 1
  }

  var merged = List.filled(finer.count + spare_rays, B.pack(sight.open_sky))
  for i in 0..finer.count {
    merged[i] = if (i % 2 == 0) == starts_old { horizons[i / 2] } else { caught_up[i / 2] }
  }

  merged
}

// The line to the ground where a ray crosses a ring.
inline fn Sweep.slope_at(self, ray: rays.Direction, ring: Ring) -> Slope {
  (cell, part) = ((ray * ring) >> part_bits, (ray * ring) % parts)
  before = @view.ground(@octant, ring, cell)
  Slope { rise: before * (parts - part) + @view.ground(@octant, ring, cell + 1) * part, run: ring }
}
