// Gathers the masts' surveys into the tables that the command writes, and the dots in its pictures.
import csv
import unicode
import ./lengths { Height, metres }
import ./picture { Dot }
import ./ranking { Offer, Ranking }
import ./sites { Mast, Roof, Roofs }
import ./survey { Link }

type Status = in_sight | needs_pole | blocked | out_of_range | off_map

pub type Plan {
  max_pole: Height,
  served: List<List<Link>>,  // for each mast so far
  shortest: List<Offer?>,    // for each roof, even if the pole is too tall to put up
}

pub fn Plan.new(roof_count: Size, max_pole: Height) -> Plan {
  Plan { max_pole, served: [], shortest: List.filled(roof_count, none) }
}

// Takes the next mast's links. If two masts need the same pole, the earlier one keeps the roof.
pub fn Plan.add(edit self, links: [Link]) {
  for link in links {
    if @shortest[link.roof] is some(best) and best.pole <= link.pole { continue }
    @shortest[link.roof] = Offer { mast: @served.size, pole: link.pole }
  }

  @served.push(links.filter(link => allows(@max_pole, link.pole)))
}

fn allows(max_pole: Height, pole: Size) -> Bool { pole <= max_pole }

// The roofs in one mast's range, for its picture.
pub fn dots_for(links: [Link], roofs: [Roof], max_pole: Height) -> List<Dot> {
  links.map(link => Dot {
    cell: (roofs[link.roof].spot else panic("only a roof on the map has a link")).cell(),
    is_served: allows(max_pole, link.pole),
  })
}

// Every roof on the map, for the picture of all the masts.
pub fn Plan.all_dots(self, roofs: [Roof]) -> List<Dot> {
  var dots = List<Dot>()
  for index, roof in roofs {
    cell = (roof.spot else continue).cell()
    dots.push(Dot {
      cell,
      is_served: @shortest[index] is some(offer) and allows(@max_pole, offer.pole),
    })
  }

  dots
}

// Pictures go by number, since a mast's name needn't be a valid name for a file.
pub fn picture_name(mast: Size) -> Text { "mast-{mast + 1}.png" }

pub fn Plan.ranking(self) -> Ranking { ranking.rank(@served, @shortest.size) }

fn Plan.status(self, roof: Roof, shortest: Offer?) -> Status {
  if roof.spot is none { return :off_map }
  offer = shortest else return :out_of_range
  if offer.pole == 0 {
    :in_sight
  } else if allows(@max_pole, offer.pole) {
    :needs_pole
  } else {
    :blocked
  }
}

pub fn Plan.poles_csv(self, ranked: Ranking, masts: [Mast], roofs: Roofs) -> Text {
  var out = csv.Writer.for_people(',', line_ending: :lf)
  out.write_row(["roof", "status", "best_mast", "best_pole", "ranked_mast", "ranked_pole"])
  for index, roof in roofs.list {
    out.write_cell(roofs.name(index))
    out.write_cell(@status(roof, @shortest[index]).name)
    write_offer(edit out, @shortest[index], masts)
    write_offer(edit out, ranked.offers[index], masts)
    out.end_row()
  }

  out.take_text()
}

fn write_offer(edit out: csv.Writer, offer: Offer?, masts: [Mast]) {
  if offer is some(found) {
    out.write_cell(masts[found.mast].name)
    out.write_cell(metres(found.pole))
  } else {
    out.write_cell("")
    out.write_cell("")
  }
}

fn Plan.ranking_rows(self, ranked: Ranking, masts: [Mast]) -> List<List<Text>> {
  var rows: List<List<Text>> = [["rank", "mast", "new", "total", "alone", "picture"]], total = 0
  for pick in ranked.picks {
    total += pick.new_customers
    alone = @served[pick.mast].size
    rows.push([
      "{rows.size}",
      masts[pick.mast].name,
      "{pick.new_customers}",
      "{total}",
      "{alone}",
      picture_name(pick.mast),
    ])
  }

  rows
}

pub fn Plan.ranking_csv(self, ranked: Ranking, masts: [Mast]) -> Text {
  var out = csv.Writer.for_people(',', line_ending: :lf)
  for row in @ranking_rows(ranked, masts) { out.write_row(row) }
  out.take_text()
}

// The ranking, and how many roofs have each status, for the terminal.
pub fn Plan.summary(self, ranked: Ranking, masts: [Mast], roofs: [Roof]) -> Text {
  var counts = Status.all.map(_ => 0)
  for index, roof in roofs { counts[Int(@status(roof, @shortest[index]))] += 1 }
  tally = Status.all.map(status => "{counts[Int(status)]} {status.name}").join(", ")
  rows = @ranking_rows(ranked, masts)
  "{unicode.format_table(rows, [:right, :left, :right, :right, :right])}\nroofs: {tally}\n"
}
