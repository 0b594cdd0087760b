// Says whose each roof is. Roofs that have the same name are one customer's.
import ./labels { Labels }

// A customer goes by the number of their first roof, which `firsts` has for each roof. It's left
// out if each roof is known to be another customer's.
pub type Customers { pub readonly roof_count: Size, firsts: List<Size>? }

pub spec fn Customers.whose(self, roof: Int) -> Int {
  if @firsts is some(firsts) { firsts.get(roof) else roof } else { roof }
}

pub fn Customers.one_per_roof(roof_count: Size) -> Customers {
  claim result.roof_count == roof_count
    and every roof in 0..roof_count { result.whose(roof) == roof }

  Customers { roof_count, firsts: none }
}

pub fn Customers.by_name(names: Labels) -> Customers {
  claim result.roof_count == names.count()
  claim every a in 0..names.count() {
    every b in 0..names.count() {
      (result.whose(a) == result.whose(b)) == (names.at(a) == names.at(b))
    }
  }

  var firsts = List<Size>(), seen = Map<Str, Size>()
  seen.reserve(names.count())
  for roof in 0..names.count() {
    invariant firsts.size == roof
    invariant every earlier, first in firsts { seen.get(names.at(earlier)) == first }
    invariant every name, first in seen { first < roof and names.at(first) == name }

    firsts.push(seen.get_or_insert(names.at(roof), roof))
  }

  Customers { roof_count: names.count(), firsts }
}

pub inline fn Customers.have_one_roof_each(self) -> Bool { @firsts is none }

pub inline fn Customers.owner(self, roof: Size) -> Size {
  claim result == @whose(roof)

  if @firsts is some(firsts) { firsts[roof] } else { roof }
}

test "a customer goes by the first roof that has just their name" {
  var names = Labels()
  for name in ["Ann", "Bo", "ann", "Bo", "An", "Ann"] { names.push(name) }
  customers = Customers.by_name(names)
  expect List.filled_by(6, roof => customers.owner(roof)) == [0, 1, 2, 1, 4, 0]
}
