// Ranks masts by the customers that each adds to those above it.
import ./lengths { Height }

// A roof that a mast serves, and the pole that it needs. All are kept, so each takes one word.
pub type Served { packed: Int where it >= 0 }

const pole_limit = 1 << 21  // This is above any Height.

pub inline fn Served.new(roof: Size, pole: Height) -> Served {
  Served { packed: roof * pole_limit + pole }
}

inline fn Served.roof(self) -> Size { @packed / pole_limit }
inline fn Served.pole(self) -> Size { @packed % pole_limit }

// A mast, by its position in the list of masts, and the pole that a roof needs to see it.
pub data Offer { mast: Size, pole: Size }

pub data Pick { mast: Size, new_customers: Size }

// `offers` has, for each roof, the highest mast in the ranking that serves it.
pub data Ranking { picks: List<Pick>, offers: List<Offer?> }

// `served` has the roofs that each mast serves. A tie goes to the earlier mast.
pub fn rank(served: [List<Served>], roof_count: Size) -> Ranking {
  // No customer is counted twice.
  claim result.picks.sum(pick => pick.new_customers)
    == result.offers.count(offer => offer is not none)
  claim result.offers.size == roof_count

  var picks = List<Pick>(), offers = List<Offer?>.filled(roof_count, none)

  // This says which have offers, in a list that's small enough for the cache.
  var is_taken = List.filled(roof_count, false)

  // A mast's count only falls as others are picked. So the heap keeps counts that may be stale, and
  // only its leader is counted again: if that hasn't fallen, nothing can beat it.
  var waiting = Heap.of(
    List.filled_by(served.size, mast => Pick { mast, new_customers: served[mast].size }),
    is_ahead,
  )

  while waiting.pop(is_ahead) is some(leader) {
    links = served[leader.mast]
    unserved = links.count(link => not is_taken[link.roof()])
    if unserved < leader.new_customers {
      waiting.push(Pick { ..leader, new_customers: unserved }, is_ahead)
    } else {
      picks.push(Pick { ..leader, new_customers: sign_up(edit offers, leader.mast, links) })
      for link in links { is_taken[link.roof()] = true }
    }
  }

  Ranking { picks, offers }
}

fn is_ahead(a: Pick, b: Pick) -> Bool { (-a.new_customers, a.mast) < (-b.new_customers, b.mast) }

// Gives the mast each of its roofs that has none yet, and returns how many those were.
fn sign_up(edit offers: [Offer?], mast: Size, links: [Served]) -> Size {
  claim offers.count(offer => offer is not none)
    == (old offers).count(offer => offer is not none) + result

  var count: Size = 0
  for link in links {
    if offers[link.roof()] is none {
      offers[link.roof()] = Offer { mast, pole: link.pole() }
      count += 1
    }
  }

  count
}
