// What skimming a wedge has done, partway out.
part of sweep

spec fn is_lookout_for(judge: Lookout, view: View, piece: Wedge) -> Bool {
  identical(judge.frame.land(), view.outlook(piece.octant))
    and serves(judge.fan, piece.octant, piece.from, piece.to, piece.depth)
}

// These are the poles of the first targets, in order.
spec fn are_skimmed(land: Outlook, targets: [Target], poles: [(Size, Size)]) -> Bool {
  poles.size <= targets.size and every i, found in poles {
    target = targets[i]
    found.0 == target.link and land.is_pole(target.ray, target.ring, target.top, found.1)
  }
}

// The patch has the wedge's samples before this ring.
spec fn is_skimmed(chart: Chart, sampler: Sampler, piece: Wedge, patch: Patch, ring: Int) -> Bool {
  patch.stride == sampler.stride()
    and chart.agrees_with(patch)
    and chart.are_done(patch, piece.from, piece.to, 1, ring)
}

spec fn are_shades_added(
  land: Outlook,
  ring: Int,
  cells: [Distance],
  house: House,
  before: [ShadeCode],
  after: [ShadeCode],
) -> Bool {
  after.size == before.size + cells.size
    and (every i, shade in before { after[i] == shade })
    and every i, across in cells {
      after[before.size + i]
        == Int(land.shade(rays.ray_of(ring, across), ring, across, house.height, house.max_pole))
    }
}
