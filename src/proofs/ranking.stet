// Why a heap of stale counts gives the same ranking as counting every mast again would.
part of ranking

// The queue has each mast that isn't picked once, with a count that's at least its gain.
spec fn are_waiting(
  served: [List<Served>],
  customers: Customers,
  picks: [Pick],
  queue: [Pick],
) -> Bool {
  (every entry in queue {
    entry.mast < served.size
      and not is_picked(picks, entry.mast)
      and entry.new_customers >= gain(served, customers, picks, entry.mast)
  })
    and (every mast in 0..served.size { is_picked(picks, mast) or is_picked(queue, mast) })
    and every j in 0..queue.size {
      every i in 0..j { queue[i].mast != queue[j].mast }
    }
}

spec fn are_offers_for(served: [List<Served>], picks: [Pick], offers: [Offer?]) -> Bool {
  every roof, offer in offers {
    (offer is not none) == is_served(served, picks, roof)
      and if offer is some(found) { is_highest(served, picks, roof, found) }
  }
}

// The first `count` links have given the mast each of their roofs that had none.
spec fn are_signed_up(
  before: [Offer?],
  after: [Offer?],
  mast: Int,
  links: [Served],
  count: Int,
) -> Bool {
  before.size == after.size and count <= links.size and every roof in 0..after.size {
    if before[roof] is not none {
      after[roof] == before[roof]
    } else if after[roof] is some(offer) {
      offer.mast == mast
        and any i in 0..count { links[i].roof() == roof and links[i].pole() == offer.pole }
    } else {
      every i in 0..count { links[i].roof() != roof }
    }
  }
}

proof fn reordered(
  served: [List<Served>],
  customers: Customers,
  picks: [Pick],
  queue: [Pick],
  other: [Pick],
) {
  require are_waiting(served, customers, picks, queue), is_permutation(other, queue)
  claim are_waiting(served, customers, picks, other)
}

proof fn leader_is_next(
  served: [List<Served>],
  customers: Customers,
  picks: [Pick],
  rest: [Pick],
  leader: Pick,
) {
  require are_waiting(served, customers, picks, rest + [leader])
  require gain(served, customers, picks, leader.mast) >= leader.new_customers
  require every entry in rest { not is_ahead(entry, leader) }
  claim is_next(served, customers, picks, leader)
}

proof fn rest_wait(
  served: [List<Served>],
  customers: Customers,
  picks: [Pick],
  rest: [Pick],
  leader: Pick,
) {
  require are_waiting(served, customers, picks, rest + [leader])
  claim are_waiting(served, customers, picks + [leader], rest)
}

proof fn signed_up(
  served: [List<Served>],
  picks: [Pick],
  pick: Pick,
  before: [Offer?],
  after: [Offer?],
) {
  require pick.mast < served.size, are_offers_for(served, picks, before)
  require are_signed_up(before, after, pick.mast, served[pick.mast], served[pick.mast].size)
  claim are_offers_for(served, picks + [pick], after)
}

spec fn are_taken(
  served: [List<Served>],
  customers: Customers,
  picks: [Pick],
  is_taken: [Bool],
) -> Bool {
  is_taken.size == customers.roof_count and every customer in 0..is_taken.size {
    is_taken[customer] == is_won(served, customers, picks, customer)
  }
}

// How many customers have one of these links, and aren't taken.
spec fn untaken(links: [Served], customers: Customers, is_taken: [Bool]) -> Int {
  range_list(0, is_taken.size).count(customer => {
    has_customer(links, customers, customer) and is_taken.get(customer) == false
  })
}

proof fn untaken_is_gain(
  served: [List<Served>],
  customers: Customers,
  picks: [Pick],
  is_taken: [Bool],
  mast: Size,
) {
  require mast < served.size, are_taken(served, customers, picks, is_taken)
  claim untaken(served[mast], customers, is_taken) == gain(served, customers, picks, mast)
}

// A link only counts if it's its customer's first.
proof fn one_more_link(links: [Served], at: Int, customers: Customers, is_taken: [Bool]) {
  require 0 <= at < links.size

  spec owner = customers.whose(links[at].roof())
  claim untaken(links[..at + 1], customers, is_taken)
    == untaken(links[..at], customers, is_taken)
      + Int(is_taken.get(owner) == false and not has_customer(links[..at], customers, owner))

  if 0 <= owner < is_taken.size {
    count_differs_at(
      range_list(0, is_taken.size),
      owner,
      customer => has_customer(links[..at + 1], customers, customer)
        and is_taken.get(customer) == false,
      customer => has_customer(links[..at], customers, customer)
        and is_taken.get(customer) == false,
    )
  }
}

proof fn each_link_counts(links: [Served], customers: Customers, is_taken: [Bool]) {
  require are_in_order(links), customers.have_one_roof_each()
  claim untaken(links, customers, is_taken)
    == links.count(link => is_taken.get(link.roof()) == false)

  if links.size > 0 {
    each_link_counts(links[..links.size - 1], customers, is_taken)
    one_more_link(links, links.size - 1, customers, is_taken)
  }
}

proof fn gain_is_won(
  served: [List<Served>],
  customers: Customers,
  picks: [Pick],
  pick: Pick,
  count: Int,
) {
  require pick.mast < served.size

  spec some_customers = range_list(0, count)
  claim some_customers.count(customer => is_won(served, customers, picks + [pick], customer))
    == some_customers.count(customer => is_won(served, customers, picks, customer))
      + some_customers.count(customer => {
        has_customer(served[pick.mast], customers, customer)
          and not is_won(served, customers, picks, customer)
      })

  if count > 0 { gain_is_won(served, customers, picks, pick, count - 1) }
}
