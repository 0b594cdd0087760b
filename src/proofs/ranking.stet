// Why a heap of stale counts gives the same ranking as counting every mast again would.
part of ranking

// The queue has each mast that isn't picked once, with a count that's at least its gain.
spec fn are_waiting(served: [List<Served>], picks: [Pick], queue: [Pick]) -> Bool {
  (every entry in queue {
    entry.mast < served.size
      and not is_picked(picks, entry.mast)
      and entry.new_customers >= gain(served, picks, entry.mast)
  })
    and (every mast in 0..served.size { is_picked(picks, mast) or is_picked(queue, mast) })
    and every j in 0..queue.size {
      every i in 0..j { queue[i].mast != queue[j].mast }
    }
}

spec fn are_offers_for(served: [List<Served>], picks: [Pick], offers: [Offer?]) -> Bool {
  every roof, offer in offers {
    (offer is not none) == is_customer(served, picks, roof)
      and if offer is some(found) { is_highest(served, picks, roof, found) }
  }
}

// The first `count` links have given the mast each of their roofs that had none.
spec fn are_signed_up(
  before: [Offer?],
  after: [Offer?],
  mast: Int,
  links: [Served],
  count: Int,
) -> Bool {
  before.size == after.size and count <= links.size and every roof in 0..after.size {
    if before[roof] is not none {
      after[roof] == before[roof]
    } else if after[roof] is some(offer) {
      offer.mast == mast
        and any i in 0..count { links[i].roof() == roof and links[i].pole() == offer.pole }
    } else {
      every i in 0..count { links[i].roof() != roof }
    }
  }
}

proof fn reordered(served: [List<Served>], picks: [Pick], queue: [Pick], other: [Pick]) {
  require are_waiting(served, picks, queue), is_permutation(other, queue)
  claim are_waiting(served, picks, other)
}

proof fn leader_is_next(served: [List<Served>], picks: [Pick], rest: [Pick], leader: Pick) {
  require are_waiting(served, picks, rest + [leader])
  require gain(served, picks, leader.mast) >= leader.new_customers
  require every entry in rest { not is_ahead(entry, leader) }
  claim is_next(served, picks, leader)
}

proof fn rest_wait(served: [List<Served>], picks: [Pick], rest: [Pick], leader: Pick) {
  require are_waiting(served, picks, rest + [leader])
  claim are_waiting(served, picks + [leader], rest)
}

proof fn signed_up(
  served: [List<Served>],
  picks: [Pick],
  pick: Pick,
  before: [Offer?],
  after: [Offer?],
) {
  require pick.mast < served.size, are_offers_for(served, picks, before)
  require are_signed_up(before, after, pick.mast, served[pick.mast], served[pick.mast].size)
  claim are_offers_for(served, picks + [pick], after)
}
