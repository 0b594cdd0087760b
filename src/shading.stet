// Shades the samples of a mast's two pictures, a ring at a time. A sweep and a skim both do that
// here, and only differ in the Shader that judges the cells.
part proofs/shading

import ./band { House }
import ./chart { Chart }
import ./coverage { ByPicture, Patch, Picture, Shade, ShadeCode }
import ./frame { Frame }
import ./grid
import ./legs { Stretch }
import ./outlook { Outlook, cell_under }
import ./rays { Boundary, Octant }
import ./samples { Distance, Sampler, Samples }
import ./sight { Ring, parts }
import ./view { View, nearer_cells_are_in_view }
import ./wedge { Fan, Wedge, a_fan_has_a_rings_rays }

pub trait Shader {
  // Whether it can shade the cells of this ring that are on the fan's rays.
  spec is_ready(self, land: Outlook, fan: Fan, ring: Ring) -> Bool

  // Adds the shades of the ring's first `count` of these cells. It may read seven more.
  shade_cells(
    edit self,
    frame: Frame,
    fan: Fan,
    ring: Ring,
    cells: [Distance],
    count: Size,
    house: House,
    edit shades: List<ShadeCode>,
  )
    proved require @is_ready(frame.land(), fan, ring), are_on_rays(fan, ring, cells, count)
    claim @is_ready(frame.land(), fan, ring)
    claim are_shades_added(frame.land(), ring, cells, count, house, old shades, shades)
}

// Each patch has the right shade for each of the wedge's cells that isn't blocked, and no wrong
// one.
pub spec fn are_patches_for(
  view: View,
  wedge: Wedge,
  house: House,
  samples: ByPicture<Samples>,
  patches: ByPicture<Patch>,
) -> Bool {
  every picture: Picture {
    Chart { view, octant: wedge.octant, house, lattice: samples.of(picture).lattice }.is_patch_for(
      patches.of(picture),
      wedge.from,
      wedge.to,
    )
  }
}

pub spec fn are_around(view: View, samples: ByPicture<Samples>) -> Bool {
  samples.own.origin == view.origin and samples.share.origin == view.origin
}

// One octant's samples, and the house that they're shaded for.
pub type Shading {
  pub readonly frame: Frame,
  pub readonly house: House,
  samplers: ByPicture<Sampler>,
}
  claim every picture: Picture {
    @samplers.of(picture).origin == @frame.view.origin
      and @samplers.of(picture).octant == @frame.octant
  }

pub fn Shading.new(frame: Frame, house: House, samples: ByPicture<Samples>) -> Shading {
  proved require are_around(frame.view, samples)
  claim identical(result.frame, frame) and result.house == house
  claim every picture: Picture { result.chart(picture).lattice == samples.of(picture).lattice }

  (own, share) = (Sampler.new(samples.own, frame.octant), Sampler.new(samples.share, frame.octant))
  Shading { frame, house, samplers: ByPicture { own, share } }
}

pub fn Shading.empty_patches(self) -> ByPicture<Patch> {
  claim @can_add_to(result)

  ByPicture { own: @samplers.own.empty_patch(), share: @samplers.share.empty_patch() }
}

// Returns a bit for each ring of the stretch, from its nearest, that has samples.
pub inline fn Shading.rings_in(self, stretch: Stretch) -> ByPicture<u32> {
  claim @are_wanted(result, stretch)

  ByPicture { own: @samplers.own.rings_in(stretch), share: @samplers.share.rings_in(stretch) }
}

// Shades one ring's samples that are between two boundaries. `wanted` has the stretch's rings that
// have any.
pub inline fn Shading.shade_ring<S: Shader>(
  self,
  edit shader: S,
  fan: Fan,
  start: Boundary,
  end: Boundary,
  stretch: Stretch,
  ring: Ring,
  wanted: ByPicture<u32>,
  edit patches: ByPicture<Patch>,
) {
  proved require shader.is_ready(@frame.land(), fan, ring),
    serves(fan, @frame.octant, start, end, ring)
  proved require stretch.near <= ring <= stretch.far, @are_wanted(wanted, stretch)
  proved require @can_add_to(patches)
  claim shader.is_ready(@frame.land(), fan, ring)
  claim @has_shaded(old patches, patches, start, end, ring, ring + 1)

  proof a_sampler_agrees_with_its_chart(@samplers.own, @chart(:own))
  proof a_sampler_agrees_with_its_chart(@samplers.share, @chart(:share))
  has_samples = ByPicture {
    own: (wanted.own >> (ring - stretch.near)) & 1 != 0,
    share: (wanted.share >> (ring - stretch.near)) & 1 != 0,
  }

  prove every picture: Picture {
    has_samples.of(picture) == @samplers.of(picture).has_ring(ring)
  }

  if not (has_samples.own | has_samples.share) { return }
  (from, to) = cells_of(@frame.view, @frame.octant, fan, start, end, ring)
  if from >= to { return }
  if has_samples.own {
    @shade_run(edit shader, fan, start, end, ring, from, to, :own, edit patches.own)
  }

  if has_samples.share {
    @shade_run(edit shader, fan, start, end, ring, from, to, :share, edit patches.share)
  }
}

// Returns the first of a ring's cells that's in view and between two boundaries, and the one after
// the last.
inline fn cells_of(
  view: View,
  octant: Octant,
  _fan: Fan,
  start: Boundary,
  end: Boundary,
  ring: Ring,
) -> (Size, Size) {
  proved require serves(_fan, octant, start, end, ring)
  claim are_cells_of(view, octant, _fan, start, end, ring, result.0, result.1)

  from = rays.first_cell(ring, start)
  to = min(rays.first_cell(ring, end), view.cells_in_view(octant, ring))
  prove every across in from..to {
    octant.has(ring, across) and _fan.has(rays.ray_of(ring, across))
  } by {
    rays.a_ray_passes_its_cell(octant, ring, across)
    a_fan_has_a_rings_rays(_fan, start, end, ring, rays.ray_of(ring, across))
  }

  (from, to)
}

// Shades those of the cells that one of the pictures shows.
inline fn Shading.shade_run<S: Shader>(
  self,
  edit shader: S,
  fan: Fan,
  _start: Boundary,
  _end: Boundary,
  ring: Ring,
  from: Size,
  to: Size,
  picture: Picture,
  edit patch: Patch,
) {
  spec chart = @chart(picture)
  proved require shader.is_ready(@frame.land(), fan, ring), @samplers.of(picture).has_ring(ring)
  proved require are_cells_of(@frame.view, @frame.octant, fan, _start, _end, ring, from, to)
  proved require patch.stride == @samplers.of(picture).stride(), chart.agrees_with(patch)
  claim shader.is_ready(@frame.land(), fan, ring)
  claim chart.has_grown(old patch, patch) and chart.are_done(patch, _start, _end, ring, ring + 1)

  proof a_sampler_agrees_with_its_chart(@samplers.of(picture), chart)
  (run, cells) = @samplers.of(picture).run(ring, from, to)
  if run.count == 0 { return }
  patch.runs.push(run)
  shader.shade_cells(@frame, fan, ring, cells, run.count, @house, edit patch.shades)
  prove every i in 0..run.count {
    chart.has(run.start + i * patch.stride)
      and patch.shades[old patch.shades.size + i] == Int(chart.shade(run.start + i * patch.stride))
  }

  proof adding_a_run(chart, old patch, patch, run)
}
