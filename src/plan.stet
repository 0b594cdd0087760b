// Gathers the masts' surveys into the tables that the command writes, and the dots in its pictures.
import csv
import parallel
import unicode
import ./clearance { Detail }
import ./customers { Customers }
import ./lengths { Height }
import ./picture { Dot, Service }
import ./poles_table { Row, Status }
import ./ranking { Offer, Ranking, Served }
import ./sites { Mast, Roof, Roofs, Spot }
import ./survey { Link }

// For each roof, `shortest_poles` has the least that any mast in range needs, even if that's too
// tall to put up, and `best_masts` has that mast. If zones are on, `best_details` has more about
// that pole, and `has_bare_sight` says whether any mast's bare pole is within the limit.
pub type Plan {
  max_pole: Height,
  has_zones: Bool,
  served: List<List<Served>>,  // for each mast so far
  shortest_poles: List<Int>,
  best_masts: List<Size>,
  best_details: List<Detail?>,
  has_bare_sight: List<Bool>,
  surveys: ProofOnly<List<List<Link>>> = proof_only([]),  // all that was added
}
  claim @surveys.size == @served.size, @best_masts.size == @shortest_poles.size
  claim every links in @served { ranking.are_in_order(links) }
  claim every mast, links in @surveys { are_served(links, @max_pole, @served[mast]) }
  claim every roof, pole in @shortest_poles { is_shortest(@surveys, roof, @best_masts[roof], pole) }

// A mast serves just the roofs in its range whose poles are no taller than the limit.
spec fn are_served(links: [Link], max_pole: Int, served: [Served]) -> Bool {
  (every link in links {
    link.pole > max_pole
      or any each in served { each.roof() == link.roof and each.pole() == link.pole }
  })
    and every each in served {
      each.pole() <= max_pole
        and any link in links { each.roof() == link.roof and each.pole() == link.pole }
    }
}

// The roof needs this pole for this mast, a taller one for any earlier mast, and no shorter one for
// any later. It has no pole only if no mast has it in range.
spec fn is_shortest(surveys: [List<Link>], roof: Int, mast: Size, pole: Int) -> Bool {
  (pole == no_pole
      or (mast < surveys.size
        and any link in surveys[mast] { link.roof == roof and link.pole == pole }))
    and every other, links in surveys {
      every link in links { link.roof != roof or link.pole >= pole + Int(other < mast) }
    }
}

const no_pole = Int.max_value()

pub fn Plan.new(roof_count: Size, max_pole: Height, has_zones: Bool) -> Plan {
  zoned_count = if has_zones { roof_count } else { 0 }
  Plan {
    max_pole,
    has_zones,
    served: [],
    shortest_poles: List.filled(roof_count, no_pole),
    best_masts: List.filled(roof_count, 0),
    best_details: List<Detail?>.filled(zoned_count, none),
    has_bare_sight: List.filled(zoned_count, false),
  }
}

// Takes the next mast's links. If two masts need the same pole, the earlier one keeps the roof.
pub fn Plan.add(edit self, links: [Link], details: [Detail]) {
  proved require survey.are_in_order(links)
  claim @surveys == old @surveys + [links]

  (mast, max_pole) = (@served.size, @max_pole)
  keep_shorter(edit @best_masts, edit @shortest_poles, mast, links)
  for i, detail in details {
    roof = links[i].roof
    if @best_masts[roof] == mast { @best_details[roof] = detail }
    if allows(max_pole, detail.bare_pole) { @has_bare_sight[roof] = true }
  }

  @served.push(served_by(links, max_pole))
  @surveys = proof_only(@surveys + [links])
}

// Gives the mast each roof whose pole it shortens.
inline fn keep_shorter(edit masts: [Size], edit poles: [Int], mast: Size, links: [Link]) {
  proved require masts.size == poles.size
  claim every link in links { link.roof < poles.size and poles[link.roof] <= link.pole }
  claim every roof, pole in poles {
    if pole == (old poles)[roof] {
      masts[roof] == (old masts)[roof]
    } else {
      pole < (old poles)[roof]
        and masts[roof] == mast
        and any link in links { link.roof == roof and link.pole == pole }
    }
  }

  for link in links {
    is_better = link.pole < poles[link.roof]
    masts[link.roof] = if is_better { mast } else { masts[link.roof] }
    poles[link.roof] = min(poles[link.roof], link.pole)
  }
}

inline fn served_by(links: [Link], max_pole: Height) -> List<Served> {
  proved require survey.are_in_order(links)
  claim are_served(links, max_pole, result), ranking.are_in_order(result)

  var served = List<Served>()
  served.reserve_exact(links.count(link => allows(max_pole, link.pole)))
  for link in links {
    if allows(max_pole, link.pole) { served.push(Served(link.roof, link.pole)) }
  }

  served
}

inline fn Plan.shortest(self, roof: Size) -> Offer? {
  pole = @shortest_poles[roof]
  if pole == no_pole { none } else { Offer { mast: @best_masts[roof], pole } }
}

fn allows(max_pole: Height, pole: Size) -> Bool { pole <= max_pole }

// The roofs in one mast's range, for its picture.
pub fn dots_for(links: [Link], details: [Detail], spots: [Spot], max_pole: Height) -> List<Dot> {
  List.filled_by(links.size, i => {
    has_bare_sight = details.get(i) is some(detail) and allows(max_pole, detail.bare_pole)
    Dot(spots[i].cell(), service(allows(max_pole, links[i].pole), has_bare_sight))
  })
}

inline fn service(is_served: Bool, has_bare_sight: Bool) -> Service {
  if is_served { :served } else if has_bare_sight { :grazing } else { :unserved }
}

// Every roof on the map, for the picture of all the masts.
pub fn Plan.all_dots(self, roofs: [Roof]) -> List<Dot> {
  var dots = List<Dot>()
  dots.reserve_exact(roofs.size)
  for index, roof in roofs {
    cell = (roof.spot else continue).cell()
    is_served = @shortest(index) is some(offer) and allows(@max_pole, offer.pole)
    dots.push(Dot(cell, service(is_served, @has_zones and @has_bare_sight[index])))
  }

  dots
}

// Pictures go by number, since a mast's name needn't be a valid name for a file.
pub fn picture_name(mast: Size) -> Text { "mast-{mast + 1}.png" }

pub fn Plan.ranking(self, customers: Customers) -> Ranking { ranking.rank(@served, customers) }

fn Plan.status(self, roofs: [Roof], index: Size) -> Status {
  if roofs[index].spot is none { return :off_map }
  offer = @shortest(index) else return :out_of_range
  if offer.pole == 0 {
    :in_sight
  } else if allows(@max_pole, offer.pole) {
    :needs_pole
  } else if @has_zones and @has_bare_sight[index] {
    :grazing
  } else {
    :blocked
  }
}

// The cores share the rows of poles.csv in pieces, and only a batch of them is in memory at a time.
const piece_rows = 2048
const batch_rows = 16 * piece_rows

pub fn Plan.write_poles<E>(
  self,
  ranked: Ranking,
  masts: [Mast],
  roofs: Roofs,
  add: fn([u8]) fails E,
) {
  table = poles_table.Table.new(masts, @has_zones, roofs.mounts is not none)
  add(table.header())
  for start in 0..roofs.list.size by batch_rows {
    end = min(start + batch_rows, roofs.list.size)
    pieces = parallel.filled_by((end - start).ceil_div(piece_rows), piece => {
      from = start + piece * piece_rows
      table.text(from, min(from + piece_rows, end), index => {
        Row {
          roof: roofs.names.at(index),
          status: @status(roofs.list, index),
          best: @shortest(index),
          ranked: ranked.offers[index],
          detail: if @has_zones { @best_details[index] } else { none },
          mount: if roofs.mounts is some(mounts) { mounts.at(index) } else { "" },
        }
      })
    })

    for piece in pieces { add(piece) }
  }
}

fn Plan.ranking_rows(self, ranked: Ranking, masts: [Mast]) -> List<List<Text>> {
  var rows: List<List<Text>> = [["rank", "mast", "new", "total", "alone", "picture"]], total = 0
  for pick in ranked.picks {
    total += pick.new_customers
    rows.push([
      "{rows.size}",
      masts[pick.mast].name,
      "{pick.new_customers}",
      "{total}",
      "{ranked.alone[pick.mast]}",
      picture_name(pick.mast),
    ])
  }

  rows
}

pub fn Plan.ranking_csv(self, ranked: Ranking, masts: [Mast]) -> Text {
  var out = csv.Writer.for_people(',', line_ending: :lf)
  for row in @ranking_rows(ranked, masts) { out.write_row(row) }
  out.take_text()
}

// The ranking, and how many roofs have each status, for the terminal.
pub fn Plan.summary(self, ranked: Ranking, masts: [Mast], roofs: [Roof]) -> Text {
  var counts = Status.all.map(_ => 0)
  for index in 0..roofs.size { counts[Int(@status(roofs, index))] += 1 }
  shown = Status.all.filter(status => @has_zones or status is not :grazing)
  tally = shown.map(status => "{counts[Int(status)]} {status.name}").join(", ")
  rows = @ranking_rows(ranked, masts)
  "{unicode.format_table(rows, [:right, :left, :right, :right, :right])}\nroofs: {tally}\n"
}
