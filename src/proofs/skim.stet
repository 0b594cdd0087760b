// What skimming a wedge has done, partway out.
part of skim

spec fn is_lookout_for(judge: Lookout, view: View, piece: Wedge) -> Bool {
  identical(judge.frame.land(), view.outlook(piece.octant))
    and serves(judge.fan, piece.octant, piece.from, piece.to, piece.depth)
}

// These are the poles of the first targets, in order.
spec fn are_skimmed(land: Outlook, targets: [Target], poles: [(Size, Size)]) -> Bool {
  poles.size <= targets.size and every i, found in poles {
    target = targets[i]
    found.0 == target.link_index and land.is_pole(target.ray, target.ring, target.top, found.1)
  }
}
