// Ranks masts by the customers that each adds to those above it.
import ./survey { Link }

// A mast, by its position in the list of masts, and the pole that a roof needs to see it.
pub data Offer { mast: Size, pole: Size }

pub data Pick { mast: Size, new_customers: Size }

// `offers` has, for each roof, the highest mast in the ranking that serves it.
pub data Ranking { picks: List<Pick>, offers: List<Offer?> }

// `served` has each mast's links to the roofs that it serves. A tie goes to the earlier mast.
pub fn rank(served: [List<Link>], roof_count: Size) -> Ranking {
  // No customer is counted twice.
  claim result.picks.sum(pick => pick.new_customers)
    == result.offers.count(offer => offer is not none)
  claim result.offers.size == roof_count

  var picks = List<Pick>(), offers = List<Offer?>.filled(roof_count, none)

  // A mast's count only falls as others are picked. So the heap keeps counts that may be stale, and
  // only its leader is counted again: if that hasn't fallen, nothing can beat it.
  var waiting = Heap.of(
    List.filled_by(served.size, mast => Pick { mast, new_customers: served[mast].size }),
    is_ahead,
  )

  while waiting.pop(is_ahead) is some(leader) {
    links = served[leader.mast]
    unserved = links.count(link => offers[link.roof] is none)
    if unserved < leader.new_customers {
      waiting.push(Pick { ..leader, new_customers: unserved }, is_ahead)
    } else {
      picks.push(Pick { ..leader, new_customers: sign_up(edit offers, leader.mast, links) })
    }
  }

  Ranking { picks, offers }
}

fn is_ahead(a: Pick, b: Pick) -> Bool { (-a.new_customers, a.mast) < (-b.new_customers, b.mast) }

// Gives the mast each of its roofs that has none yet, and returns how many those were.
fn sign_up(edit offers: [Offer?], mast: Size, links: [Link]) -> Size {
  claim offers.count(offer => offer is not none)
    == (old offers).count(offer => offer is not none) + result

  var count: Size = 0
  for link in links {
    if offers[link.roof] is none {
      offers[link.roof] = Offer { mast, pole: link.pole }
      count += 1
    }
  }

  count
}
