// Gathers the masts' surveys into the tables that the command writes, and the dots in its pictures.
import csv
import parallel
import unicode
import ./clearance { Detail }
import ./customers { Customers }
import ./lengths { Height }
import ./picture { Dot, Service }
import ./poles_table { Row, Status }
import ./ranking { Offer, Ranking, Served }
import ./sites { Mast, Roof, Roofs }
import ./survey { Link, Survey }

// The shortest pole that any mast in range needs for a roof, even if that's too tall to put up.
data Best { mast: Size = 0, pole: Int = no_pole }

// What zones add for a roof: more about its best pole, and the shortest bare pole for any mast.
data Zoned { detail: Detail? = none, bare_pole: Int = no_pole }

// `best` has an entry for each roof, and so does `zoned` if zones are on. They're two lists because
// `add` visits `best` for every link, on one core, and a Zoned is much the larger.
pub type Plan {
  max_pole: Height,
  served: List<List<Served>>,  // for each mast so far
  best: List<Best>,
  zoned: List<Zoned>?,
  surveys: ProofOnly<List<List<Link>>> = proof_only([]),  // all that was added
}
  claim @surveys.size == @served.size
  claim every links in @served { ranking.are_in_order(links) }
  claim every mast, links in @surveys { are_served(links, @max_pole, @served[mast]) }
  claim every roof, best in @best { is_shortest(@surveys, roof, best.mast, best.pole) }

// A mast serves just the roofs in its range whose poles are no taller than the limit.
spec fn are_served(links: [Link], max_pole: Int, served: [Served]) -> Bool {
  (every link in links {
    link.pole > max_pole
      or any each in served { each.roof() == link.roof and each.pole() == link.pole }
  })
    and every each in served {
      each.pole() <= max_pole
        and any link in links { each.roof() == link.roof and each.pole() == link.pole }
    }
}

// The roof needs this pole for this mast, a taller one for any earlier mast, and no shorter one for
// any later. It has no pole only if no mast has it in range.
spec fn is_shortest(surveys: [List<Link>], roof: Int, mast: Size, pole: Int) -> Bool {
  (pole == no_pole
      or (mast < surveys.size
        and any link in surveys[mast] { link.roof == roof and link.pole == pole }))
    and every other, links in surveys {
      every link in links { link.roof != roof or link.pole >= pole + Int(other < mast) }
    }
}

const no_pole = Int.max_value()

pub fn Plan.new(roof_count: Size, max_pole: Height, has_zones: Bool) -> Plan {
  zoned = if has_zones { List.filled(roof_count, Zoned {}) } else { none }
  Plan { max_pole, served: [], best: List.filled(roof_count, Best {}), zoned }
}

// Takes the next mast's links. If two masts need the same pole, the earlier one keeps the roof.
pub fn Plan.add(edit self, links: [Link], details: read List<Detail>?) {
  proved require survey.are_in_order(links)
  claim @surveys == old @surveys + [links]

  mast = @served.size
  keep_shorter(edit @best, mast, links)
  if details is some(found) and edit @zoned is some(zoned) {
    for i, detail in found {
      edit roof = zoned[links[i].roof]
      if @best[links[i].roof].mast == mast { roof.detail = detail }
      roof.bare_pole = min(roof.bare_pole, detail.bare_pole)
    }
  }

  @served.push(served_by(links, @max_pole))
  @surveys = proof_only(@surveys + [links])
}

// Gives the mast each roof whose pole it shortens.
inline fn keep_shorter(edit all: [Best], mast: Size, links: [Link]) {
  claim every link in links { link.roof < all.size and all[link.roof].pole <= link.pole }
  claim every roof, best in all {
    if best.pole == (old all)[roof].pole {
      best.mast == (old all)[roof].mast
    } else {
      best.pole < (old all)[roof].pole
        and best.mast == mast
        and any link in links { link.roof == roof and link.pole == best.pole }
    }
  }

  for link in links {
    edit best = all[link.roof]
    best.mast = if link.pole < best.pole { mast } else { best.mast }
    best.pole = min(best.pole, link.pole)
  }
}

inline fn served_by(links: [Link], max_pole: Height) -> List<Served> {
  proved require survey.are_in_order(links)
  claim are_served(links, max_pole, result), ranking.are_in_order(result)

  var served = List<Served>()
  served.reserve_exact(links.count(link => allows(max_pole, link.pole)))
  for link in links {
    if allows(max_pole, link.pole) { served.push(Served(link.roof, link.pole)) }
  }

  served
}

inline fn Plan.shortest(self, roof: Size) -> Offer? {
  best = @best[roof]
  if best.pole == no_pole { none } else { Offer { mast: best.mast, pole: best.pole } }
}

fn allows(max_pole: Height, pole: Int) -> Bool { pole <= max_pole }

// The one rule for statuses and dots. With zones off, there's no bare pole but the pole itself.
inline fn service(max_pole: Height, pole: Int, bare_pole: Int?) -> Service {
  if allows(max_pole, pole) { return :served }
  if allows(max_pole, bare_pole else pole) { :grazing } else { :unserved }
}

// How a roof fares with all of the masts.
inline fn Plan.service(self, roof: Size) -> Service {
  service(@max_pole, @best[roof].pole, @zoned_at(roof)?.bare_pole)
}

inline fn Plan.zoned_at(self, roof: Size) -> Zoned? { (try @zoned)[roof] }

// The roofs in one mast's range, for its picture, which judges them by that mast alone.
pub fn dots_for(found: Survey, max_pole: Height) -> List<Dot> {
  List.filled_by(found.links.size, i => {
    bare_pole: Int? = if found.details is some(details) { details[i].bare_pole } else { none }
    Dot(found.spots[i].cell(), service(max_pole, found.links[i].pole, bare_pole))
  })
}

// Every roof on the map, for the picture of all the masts.
pub fn Plan.all_dots(self, roofs: [Roof]) -> List<Dot> {
  var dots = List<Dot>()
  dots.reserve_exact(roofs.size)
  for index, roof in roofs {
    if roof.spot is some(spot) { dots.push(Dot(spot.cell(), @service(index))) }
  }

  dots
}

// Pictures go by number, since a mast's name needn't be a valid name for a file.
pub fn picture_name(mast: Size) -> Text { "mast-{mast + 1}.png" }

pub fn Plan.ranking(self, customers: Customers) -> Ranking { ranking.rank(@served, customers) }

fn Plan.status(self, roofs: [Roof], index: Size) -> Status {
  if roofs[index].spot is none { return :off_map }
  offer = @shortest(index) else return :out_of_range
  match @service(index) {
    :served => if offer.pole == 0 { :in_sight } else { :needs_pole }
    :grazing => :grazing
    :unserved => :blocked
  }
}

// The cores share the rows of poles.csv in pieces, and only a batch of them is in memory at a time.
const piece_rows = 2048
const batch_rows = 16 * piece_rows

pub fn Plan.write_poles<E>(
  self,
  ranked: Ranking,
  masts: [Mast],
  roofs: Roofs,
  add: fn([u8]) fails E,
) {
  table = poles_table.Table.new(masts, @zoned is not none, roofs.mounts is not none)
  add(table.header())
  for start in 0..roofs.list.size by batch_rows {
    end = min(start + batch_rows, roofs.list.size)
    pieces = parallel.filled_by((end - start).ceil_div(piece_rows), piece => {
      from = start + piece * piece_rows
      table.text(from, min(from + piece_rows, end), index => {
        Row {
          roof: roofs.names.at(index),
          status: @status(roofs.list, index),
          best: @shortest(index),
          ranked: ranked.offers[index],
          detail: @zoned_at(index)?.detail,
          mount: if roofs.mounts is some(mounts) { mounts.at(index) } else { "" },
        }
      })
    })

    for piece in pieces { add(piece) }
  }
}

fn Plan.ranking_rows(self, ranked: Ranking, masts: [Mast]) -> List<List<Text>> {
  var rows: List<List<Text>> = [["rank", "mast", "new", "total", "alone", "picture"]], total = 0
  for pick in ranked.picks {
    total += pick.new_customers
    rows.push([
      "{rows.size}",
      masts[pick.mast].name,
      "{pick.new_customers}",
      "{total}",
      "{ranked.alone[pick.mast]}",
      picture_name(pick.mast),
    ])
  }

  rows
}

pub fn Plan.ranking_csv(self, ranked: Ranking, masts: [Mast]) -> Text {
  var out = csv.Writer.for_people(',', line_ending: :lf)
  for row in @ranking_rows(ranked, masts) { out.write_row(row) }
  out.take_text()
}

// The ranking, and how many roofs have each status, for the terminal.
pub fn Plan.summary(self, ranked: Ranking, masts: [Mast], roofs: [Roof]) -> Text {
  var counts = Status.all.map(_ => 0)
  for index in 0..roofs.size { counts[Int(@status(roofs, index))] += 1 }
  shown = Status.all.filter(status => @zoned is not none or status is not :grazing)
  tally = shown.map(status => "{counts[Int(status)]} {status.name}").join(", ")
  rows = @ranking_rows(ranked, masts)
  "{unicode.format_table(rows, [:right, :left, :right, :right, :right])}\nroofs: {tally}\n"
}
