fn links_to(roofs: [Int]) -> List<Served> { roofs.map(roof => Served(roof, 10 * roof)) }

test "a served roof reads back" (roof: u32, pole: Height) {
  expect (Served(roof, pole).roof(), Served(roof, pole).pole()) == (Int(roof), pole)
}

test "a mast that repeats a better one's roofs falls below a smaller one" {
  ranking = rank([links_to([0, 1]), links_to([3]), links_to([0, 1, 2])], 5)
  expect ranking.picks.map(pick => (pick.mast, pick.new_customers)) == [(2, 3), (1, 1), (0, 0)]
  expect ranking.offers.map(offer => offer?.mast) == [2, 2, 2, 1, none]
  expect ranking.offers[3] == Offer { mast: 1, pole: 30 }
}

// Each byte is a mast, and its bits are the roofs that it serves.
test "each pick is the first of the masts that add the most" (masts: List<u8>) {
  served = masts.map(bits => links_to([0, 1, 2, 3, 4, 5, 6, 7].filter(i => (bits >> i) & 1 == 1)))
  var left = List.filled_by(masts.size, i => i), covered: u8 = 0
  for pick in rank(served, 8).picks {
    gains = left.map(mast => (masts[mast] & ~covered).count_ones())
    most = gains.max() else panic("there are more picks than masts")
    best = left.remove(gains.find(most) else panic("the most is one of the gains"))
    expect pick == Pick { mast: best, new_customers: most }
    covered |= masts[best]
  }

  expect left.is_empty()
}
