import ./labels { Labels }

fn links_to(roofs: [Int]) -> List<Served> { roofs.map(roof => Served(roof, 10 * roof)) }

test "a served roof reads back" (roof: u32, pole: Height) {
  expect (Served(roof, pole).roof(), Served(roof, pole).pole()) == (Int(roof), pole)
}

test "a mast that repeats a better one's roofs falls below a smaller one" {
  ranking = rank([links_to([0, 1]), links_to([3]), links_to([0, 1, 2])], Customers.one_per_roof(5))
  expect ranking.picks.map(pick => (pick.mast, pick.new_customers)) == [(2, 3), (1, 1), (0, 0)]
  expect ranking.offers.map(offer => offer?.mast) == [2, 2, 2, 1, none]
  expect ranking.offers[3] == Offer { mast: 1, pole: 30 }
}

// Each byte is a mast, and its bits are the roofs that it serves.
test "each pick is the first of the masts that add the most" (masts: List<u8>) {
  served = masts.map(bits => links_to([0, 1, 2, 3, 4, 5, 6, 7].filter(i => (bits >> i) & 1 == 1)))
  var left = List.filled_by(masts.size, i => i), covered: u8 = 0
  for pick in rank(served, Customers.one_per_roof(8)).picks {
    gains = left.map(mast => (masts[mast] & ~covered).count_ones())
    most = gains.max() else panic("there are more picks than masts")
    best = left.remove(gains.find(most) else panic("the most is one of the gains"))
    expect pick == Pick { mast: best, new_customers: most }
    covered |= masts[best]
  }

  expect left.is_empty()
}

fn customers_called(names: [Text]) -> Customers {
  var all = Labels()
  for name in names { all.push(name) }
  Customers.by_name(all)
}

test "three roofs of one customer count for less than two customers" {
  customers = customers_called(["Farm", "Inn", "Farm", "Mill", "Farm"])
  ranking = rank([links_to([0, 2, 4]), links_to([1, 3])], customers)
  expect ranking.picks.map(pick => (pick.mast, pick.new_customers)) == [(1, 2), (0, 1)]
  expect ranking.alone == [1, 2]
}

test "a customer's other roof isn't new, but gets its own mast" {
  ranking = rank([links_to([2]), links_to([0, 1])], customers_called(["Farm", "Inn", "Farm"]))
  expect ranking.picks.map(pick => (pick.mast, pick.new_customers)) == [(1, 2), (0, 0)]
  expect ranking.offers.map(offer => offer?.mast) == [1, 1, 0]
}

// Each roof has one of four names.
test "however customers share the roofs, each is new just once" (masts: List<u8>, names: [u8; 8]) {
  roofs = masts.map(bits => [0, 1, 2, 3, 4, 5, 6, 7].filter(i => (bits >> i) & 1 == 1))
  served = roofs.map(own => Set.of(own.map(roof => names[roof] % 4)))
  ranking = rank(roofs.map(own => links_to(own)), customers_called(names.map(name => "{name % 4}")))
  expect ranking.alone == served.map(own => own.size)

  var left = List.filled_by(masts.size, i => i), covered = Set<u8>()
  for pick in ranking.picks {
    gains = left.map(mast => served[mast].difference(covered).size)
    most = gains.max() else panic("there are more picks than masts")
    best = left.remove(gains.find(most) else panic("the most is one of the gains"))
    expect pick == Pick { mast: best, new_customers: most }
    covered.add_all(served[best])
  }

  expect left.is_empty()
}
