// Ranks masts by the customers that each adds to those above it.
part proofs/ranking

import ./customers { Customers }
import ./lengths { Height }

// A roof that a mast serves, and the pole that it needs. All are kept, so each takes one word.
pub type Served { packed: Int where it >= 0 }

const pole_limit = 1 << 21  // This is above any Height.

pub inline fn Served.new(roof: Size, pole: Height) -> Served {
  claim result.roof() == roof and result.pole() == pole

  Served { packed: roof * pole_limit + pole }
}

pub inline fn Served.roof(self) -> Size { @packed / pole_limit }
pub inline fn Served.pole(self) -> Size { @packed % pole_limit }

// A mast, by its position in the list of masts, and the pole that a roof needs to see it.
pub data Offer { mast: Size, pole: Size }

pub data Pick { mast: Size, new_customers: Size }

// `alone` has, for each mast, how many customers it would serve by itself. `offers` has, for each
// roof, the highest mast in the ranking that serves it.
pub data Ranking { picks: List<Pick>, alone: List<Size>, offers: List<Offer?> }

// A mast's roofs are in rising order, so none is listed twice.
pub spec fn are_in_order(links: [Served]) -> Bool {
  every j in 0..links.size {
    every i in 0..j { links[i].roof() < links[j].roof() }
  }
}

pub spec fn has_roof(links: [Served], roof: Int) -> Bool {
  any link in links { link.roof() == roof }
}

spec fn serves(served: [List<Served>], mast: Int, roof: Int) -> Bool {
  0 <= mast < served.size and has_roof(served[mast], roof)
}

spec fn is_picked(picks: [Pick], mast: Int) -> Bool {
  any pick in picks { pick.mast == mast }
}

spec fn is_served(served: [List<Served>], picks: [Pick], roof: Int) -> Bool {
  any pick in picks { serves(served, pick.mast, roof) }
}

spec fn has_customer(links: [Served], customers: Customers, customer: Int) -> Bool {
  any link in links { customers.whose(link.roof()) == customer }
}

// Whether any of these picks serves any of the customer's roofs.
spec fn is_won(served: [List<Served>], customers: Customers, picks: [Pick], customer: Int) -> Bool {
  any pick in picks {
    pick.mast < served.size and has_customer(served[pick.mast], customers, customer)
  }
}

spec fn count_won(served: [List<Served>], customers: Customers, picks: [Pick]) -> Int {
  range_list(0, customers.roof_count).count(customer => is_won(served, customers, picks, customer))
}

// How many of a mast's customers none of these picks serves.
spec fn gain(served: [List<Served>], customers: Customers, picks: [Pick], mast: Int) -> Int {
  if not (0 <= mast < served.size) { return 0 }
  range_list(0, customers.roof_count).count(customer => {
    has_customer(served[mast], customers, customer)
      and not is_won(served, customers, picks, customer)
  })
}

// The rule: of the masts that aren't above it, a pick is the first that adds the most.
spec fn is_next(served: [List<Served>], customers: Customers, above: [Pick], pick: Pick) -> Bool {
  pick.mast < served.size
    and not is_picked(above, pick.mast)
    and pick.new_customers == gain(served, customers, above, pick.mast)
    and every mast in 0..served.size {
      is_picked(above, mast)
        or gain(served, customers, above, mast) + Int(mast < pick.mast) <= pick.new_customers
    }
}

// Whether an offer is from the highest of the picks that serves the roof, and has its pole.
spec fn is_highest(served: [List<Served>], picks: [Pick], roof: Int, offer: Offer) -> Bool {
  offer.mast < served.size
    and (any link in served[offer.mast] { link.roof() == roof and link.pole() == offer.pole })
    and any i, pick in picks {
      pick.mast == offer.mast and not is_served(served, picks[..i], roof)
    }
}

// `served` has the roofs that each mast serves. A tie goes to the earlier mast.
pub fn rank(served: [List<Served>], customers: Customers) -> Ranking {
  proved require every links in served { are_in_order(links) }
  require every links in served {
    links.is_empty() or links[links.size - 1].roof() < customers.roof_count
  }

  // Each mast is in the ranking once, and adds at least as many as any below it would have.
  claim result.picks.size == served.size
  claim every mast in 0..served.size { is_picked(result.picks, mast) }
  claim every i, pick in result.picks { is_next(served, customers, result.picks[..i], pick) }

  // A roof that any mast serves gets the highest one that does, and no other roof gets any.
  claim every roof, offer in result.offers {
    (offer is none) == every mast in 0..served.size { not serves(served, mast, roof) }
  }

  claim every roof, offer in result.offers {
    if offer is some(found) { is_highest(served, result.picks, roof, found) }
  }

  // No customer is counted twice, however many of their roofs are served.
  claim result.picks.sum(pick => pick.new_customers) == count_won(served, customers, result.picks)
  claim result.alone.size == served.size
  claim every mast, count in result.alone { count == gain(served, customers, [], mast) }
  claim result.offers.size == customers.roof_count

  roof_count = customers.roof_count
  var picks = List<Pick>(), offers = List<Offer?>.filled(roof_count, none)

  // This says which customers the picks serve.
  var is_taken = List.filled(roof_count, false), alone = List<Size>()
  for at, links in served {
    invariant alone.size == at and are_taken(served, customers, [], is_taken)
    invariant every mast, count in alone { count == gain(served, customers, [], mast) }

    if customers.have_one_roof_each() {
      proof each_link_counts(links, customers, is_taken)
      alone.push(links.size)
    } else {
      alone.push(count_untaken(links, customers, edit is_taken))
    }

    proof untaken_is_gain(served, customers, [], is_taken, at)
  }

  // A mast's count only falls as others are picked. So the heap keeps counts that may be stale, and
  // only its leader is counted again: if that hasn't fallen, nothing can beat it.
  var waiting = Heap.of(
    List.filled_by(served.size, mast => Pick { mast, new_customers: alone[mast] }),
    is_ahead,
  )

  loop {
    invariant picks.size + waiting.size == served.size and is_heap(waiting.items(), is_ahead)
    invariant are_waiting(served, customers, picks, waiting.items())
    invariant are_taken(served, customers, picks, is_taken)
    invariant are_offers_for(served, picks, offers)

    // The ranking so far follows the rule.
    invariant every i, pick in picks { is_next(served, customers, picks[..i], pick) }
    invariant picks.sum(pick => pick.new_customers) == count_won(served, customers, picks)

    spec queue = waiting.items()
    leader = waiting.pop(is_ahead) else break
    spec rest = waiting.items()
    links = served[leader.mast]
    unserved = count_untaken(links, customers, edit is_taken)

    proof untaken_is_gain(served, customers, picks, is_taken, leader.mast)
    proof reordered(served, customers, picks, queue, rest + [leader])
    if unserved < leader.new_customers {
      recounted = Pick { ..leader, new_customers: unserved }
      waiting.push(recounted, is_ahead)
      proof reordered(served, customers, picks, rest + [recounted], waiting.items())
    } else {
      spec earlier = offers

      sign_up(edit offers, leader.mast, links)
      proof leader_is_next(served, customers, picks, rest, leader)
      proof rest_wait(served, customers, picks, rest, leader)
      proof gain_is_won(served, customers, picks, leader, roof_count)
      proof signed_up(served, picks, leader, earlier, offers)
      picks.push(leader)
      mark_taken(edit is_taken, links, customers)
    }
  }

  Ranking { picks, alone, offers }
}

fn is_ahead(a: Pick, b: Pick) -> Bool { (-a.new_customers, a.mast) < (-b.new_customers, b.mast) }

// A customer is marked when their first link is counted, so that their others aren't. Those marks
// are then taken back.
inline fn count_untaken(links: [Served], customers: Customers, edit is_taken: [Bool]) -> Size {
  proved require are_in_order(links)
  claim is_taken == old is_taken
  claim result == untaken(links, customers, old is_taken)

  if customers.have_one_roof_each() {
    proof each_link_counts(links, customers, is_taken)
    return links.count(link => not is_taken[link.roof()])
  }

  var counted = List<Size>()
  for at, link in links {
    invariant counted.size == untaken(links[..at], customers, old is_taken)
    invariant every each in 0..is_taken.size {
      is_taken[each] == ((old is_taken)[each] or has_customer(links[..at], customers, each))
    }

    invariant every each in 0..is_taken.size {
      counted.has(each) == (is_taken[each] != (old is_taken)[each])
    }

    proof one_more_link(links, at, customers, old is_taken)
    customer = customers.owner(link.roof())
    if not is_taken[customer] {
      is_taken[customer] = true
      counted.push(customer)
    }
  }

  for at, customer in counted {
    invariant every each in 0..is_taken.size {
      if (old is_taken)[each] {
        is_taken[each]
      } else {
        not is_taken[each] or counted[at..].has(each)
      }
    }

    is_taken[customer] = false
  }

  counted.size
}

inline fn mark_taken(edit is_taken: [Bool], links: [Served], customers: Customers) {
  claim every each in 0..is_taken.size {
    is_taken[each] == ((old is_taken)[each] or has_customer(links, customers, each))
  }

  for link in links { is_taken[customers.owner(link.roof())] = true }
}

// Gives the mast each of its roofs that has none yet.
fn sign_up(edit offers: [Offer?], mast: Size, links: [Served]) {
  proved require are_in_order(links)
  claim are_signed_up(old offers, offers, mast, links, links.size)

  for link in links {
    if offers[link.roof()] is none { offers[link.roof()] = Offer { mast, pole: link.pole() } }
  }
}
