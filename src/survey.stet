// Works out what one mast can see, by judging its wedges on all cores.
part proofs/patches, proofs/survey

import parallel
import ./band { House }
import ./chart { Chart }
import ./clearance { Detail }
import ./coverage { ByPicture, Coverage, Lattice, Picture, Pixels, Window }
import ./fresnel { is_no_wider }
import ./grid { Grid }
import ./judging { Findings }
import ./lengths { Height, Point }
import ./outlook
import ./rays { Octant }
import ./roof_index { RoofIndex }
import ./samples { Samples }
import ./sites { Mast, Roof, Spot }
import ./view {
  Earth, View, nearer_cells_are_in_view, points_in_range_are_in_view, whole_squares_are_enough,
}
import ./walls
import ./wedge { Target, Wedge }
import ./zone { Radio }

// The pole, in centimetres, that a roof needs to see a mast.
pub data Link { roof: Size, pole: Size }

// So no roof has two links.
pub spec fn are_in_order(links: [Link]) -> Bool {
  every j in 0..links.size {
    every i in 0..j { links[i].roof < links[j].roof }
  }
}

// There's one link for each roof that's on the map and in range, and none for any other. Its pole
// clears all the ground on the roof's ray, with any room that the mast's radio needs, and one a
// centimetre shorter wouldn't.
pub spec fn are_links_for(
  map: Grid,
  mast: Mast,
  earth: Earth,
  roofs: [Roof],
  links: [Link],
) -> Bool {
  are_in_order(links)
    and (every number, roof in roofs {
      if roof.spot is not none and mast.reaches(roof.at) {
        any link in links { link.roof == number }
      }
    })
    and every link in links {
      roofs.get(link.roof) is some(roof)
        and mast.reaches(roof.at)
        and roof.spot is some(spot)
        and outlook.is_pole_for(map, mast, earth, spot, link.pole)
    }
}

// There are details just if the mast has a radio, and then each link has the right one.
pub spec fn are_details_for(
  map: Grid,
  mast: Mast,
  earth: Earth,
  spots: [Spot],
  links: [Link],
  details: List<Detail>?,
) -> Bool {
  found = details else return mast.radio is none
  mast.radio is not none
    and found.size == links.size
    and spots.size == links.size
    and every i, detail in found { detail.is_for(map, mast, earth, spots[i], links[i].pole) }
}

// They have every roof that the others do, and need no taller pole for it.
pub spec fn are_no_worse(links: [Link], others: [Link]) -> Bool {
  every other in others {
    any link in links { link.roof == other.roof and link.pole <= other.pole }
  }
}

// Each of their roofs is inside the yard, or has a pole whose top is above the yard's level.
pub spec fn are_kept_out(yard: walls.Yard, roofs: [Roof], links: [Link]) -> Bool {
  every link in links {
    roofs.get(link.roof)?.spot is some(spot)
      and (yard.cells.has(spot.cell()) or spot.top + link.pole > yard.level)
  }
}

pub data Rules { earth: Earth, house: House, pixels: Pixels }

pub spec fn is_coverage_for(map: Grid, mast: Mast, rules: Rules, covered: Coverage) -> Bool {
  every place, shade in covered.shades {
    outlook.is_shade_for(map, mast, rules.earth, rules.house, covered.lattice.cell(place), shade)
  }
}

// - `links` has one for each roof that's on the map and in range, in the order of the roofs.
// - `spots` has where each of those roofs is.
// - `details` has more about each of their poles if the mast has a radio.
// - `own` has the cells that the mast's picture shows of `window`.
// - `share` has those that the picture of the whole map shows of it.
//
// The first three are apart for speed. There can be tens of millions of links, and a run with zones
// off was up to a tenth slower when each had room for a Spot or a Detail.
pub data Survey {
  links: List<Link>,
  spots: List<Spot>,
  details: List<Detail>?,
  window: Window,
  own: Coverage,
  share: Coverage,
}

// `max_work` sets the size of the wedges, which changes nothing but the speed.
pub fn survey(
  map: Grid,
  mast: Mast,
  index: RoofIndex,
  rules: Rules,
  max_work: Size = wedge.usual_work,
) -> Survey {
  proved require mast.is_on(map), sites.are_placed(index.roofs, map)

  // The mast's picture has a place for any roof in range, wherever the two stand in their cells.
  claim every point: Point {
    if map.cell_at(mast.at) == mast.cell
        and mast.reaches(point)
        and map.cell_at(point) is some(cell) {
      result.window.has(cell)
    }
  } by {
    grid.cells_apart(point.x - map.west, mast.at.x - map.west, mast.range, map.cell_size)
    grid.cells_apart(point.y - map.south, mast.at.y - map.south, mast.range, map.cell_size)
  }

  claim are_links_for(map, mast, rules.earth, index.roofs, result.links)
  claim result.spots.size == result.links.size
  claim every i, link in result.links { index.roofs.get(link.roof)?.spot == result.spots.get(i) }
  claim are_details_for(map, mast, rules.earth, result.spots, result.links, result.details)

  // Every cell that a picture shows has the right shade.
  claim result.own.lattice == Lattice.of(result.window, rules.pixels)
  claim result.share.lattice == Lattice.of(Window.whole(map), rules.pixels).within(result.window)
  claim is_coverage_for(map, mast, rules, result.own)
    and is_coverage_for(map, mast, rules, result.share)

  view = View.new(map, mast, rules.earth)
  in_range = index.in_range_of(mast, view.window)
  prove every roof in index.roofs {
    if roof.spot is some(spot) and mast.reaches(roof.at) {
      view.window.has(spot.cell()) and stands_in(view, spot)
    }
  } by {
    roofs_in_range_are_in_view(view, mast, roof)
  }

  var links = in_range.map(roof => Link { roof, pole: 0 })
  spots =
    in_range.map(roof => index.roofs[roof].spot else panic("only roofs on the map are indexed"))
  wedges = cut_wedges(view, spots, max_work)
  lattices = ByPicture {
    own: Lattice.of(view.window, rules.pixels),
    share: Lattice.of(Window.whole(map), rules.pixels).within(view.window),
  }

  samples = ByPicture {
    own: Samples.new(lattices.own, mast.cell),
    share: Samples.new(lattices.share, mast.cell),
  }

  findings = parallel.map(wedges, piece => judging.judge(view, piece, rules.house, samples))

  proof wedges_judge_every_roof(view, spots, wedges, findings)
  gather_poles(edit links, findings, view, spots)
  prove every i, link in links {
    outlook.is_pole_for(map, mast.bare(), rules.earth, spots[i], link.pole)
  } by {
    a_view_has_its_masts_outlook(view, mast, spots[i], link.pole)
  }

  details = keep_room(edit links, view, mast, spots)
  prove links.size == in_range.size and every i, roof in in_range { links[i].roof == roof }
  prove are_links_for(map, mast, rules.earth, index.roofs, links)

  own = gather_shades(view, lattices.own, findings, :own, wedges, rules.house)
  share = gather_shades(view, lattices.share, findings, :share, wedges, rules.house)
  proof a_view_has_its_masts_coverage(view, mast, rules, own)
  proof a_view_has_its_masts_coverage(view, mast, rules, share)
  Survey { links, spots, details, window: view.window, own, share }
}

// Returns the roofs as targets, in a list for each octant.
fn find_targets(view: View, spots: [Spot]) -> List<List<Target>> {
  claim result.size == Octant.all.size
  claim every octant: Octant { are_targets_for(view, octant, spots, result[Int(octant)]) }
  claim every link_index, spot in spots {
    spot.cell() == view.origin or any list in result { has_link(list, link_index) }
  }

  var targets = Octant.all.map(_ => List<Target>())
  for link_index, spot in spots {
    // Nothing stands between a mast and its own cell.
    bearing = view.bearing(spot) else continue
    target = Target { link_index, ring: bearing.ring, ray: bearing.ray, top: bearing.top }
    targets[Int(bearing.octant)].push(target)
  }

  targets
}

// Covers every octant with wedges, each of which has the roofs on its rays.
fn cut_wedges(view: View, spots: [Spot], max_work: Size) -> List<Wedge> {
  proved require every spot in spots { stands_in(view, spot) }
  claim every piece in result {
    piece.is_in(view) and are_targets_for(view, piece.octant, spots, piece.targets)
  }

  claim every link_index, spot in spots {
    spot.cell() == view.origin or is_swept(result, link_index)
  }

  claim every octant: Octant { is_covered(result, octant) }

  var targets = find_targets(view, spots), wedges = List<Wedge>()
  spec found = targets
  for number, octant in Octant.all {
    invariant every done in 0..number {
      every target in found[done] { is_swept(wedges, target.link_index) }
    }

    invariant every done: Octant {
      if Int(done) < number { is_covered(wedges, done) }
    }

    proof targets_are_in_view(view, octant, spots, found[number])
    slices = wedge.divide(view, octant, targets[number].take(), max_work)
    prove every target in found[number] { is_swept(slices, target.link_index) } by {
      prove wedge.has_ray(slices, target.ray)
    }

    wedges.append(slices)
  }

  wedges
}

// A roof in the mast's own cell is in no wedge, and keeps its pole of 0.
fn gather_poles(edit links: [Link], findings: [Findings], _view: View, _spots: [Spot]) {
  proved require are_all_judged(_view, _spots, findings)
  proved require links.size == _spots.size, every link in links { link.pole == 0 }
  claim every i, link in links {
    link.roof == (old links)[i].roof and is_pole_in(_view, _spots[i], link.pole)
  }

  for number, found in findings {
    for at, (link_index, pole) in found.poles {
      invariant are_settled(_view, _spots, old links, links, findings, number)
      invariant every done in found.poles[..at] {
        is_pole_in(_view, _spots[done.0], links[done.0].pole)
      }

      links[link_index].pole = pole
    }
  }
}

// If the mast has a radio, replaces each bare pole with the one that keeps its room.
fn keep_room(edit links: [Link], view: View, mast: Mast, spots: [Spot]) -> List<Detail>? {
  proved require view.is_from(mast), links.size == spots.size
  proved require every spot in spots { stands_in(view, spot) }
  proved require every i, link in links {
    outlook.is_pole_for(view.map, mast.bare(), view.earth, spots[i], link.pole)
  }

  claim every i, link in links {
    link.roof == (old links)[i].roof
      and outlook.is_pole_for(view.map, mast, view.earth, spots[i], link.pole)
  }

  claim are_details_for(view.map, mast, view.earth, spots, links, result)

  radio = try mast.radio
  order = neighbors_together(view, spots)
  found = parallel.map(order, i => clearance.pole_for(view, mast, radio, spots[i], links[i].pole))
  var details = List.filled(links.size, Detail { bare_pole: 0, obstacle: none })
  for at, i in order {
    invariant every k in order[..at] { keeps_room(view, mast, spots[k], links[k].pole, details[k]) }

    (links[i].pole, details[i]) = found[at]
  }

  details
}

// Returns each position in `spots`, by direction and then by distance. So one link's ground is
// often still in the cache for the next.
fn neighbors_together(view: View, spots: [Spot]) -> List<Size> {
  claim every i in result { i < spots.size }
  claim every i in 0..spots.size { result.has(i) }

  keys = spots.map(spot => {
    bearing = view.bearing(spot) else return 0
    sector = Int(bearing.octant) * sectors + bearing.across * sectors / (bearing.ring + 1)
    sector * grid.max_side + bearing.ring
  })

  var order: List<Size> = List.filled_by(spots.size, i => i)
  order.sort_by_int(i => keys[i])
  order
}

const sectors = 64  // In an octant.

// Paints each wedge's patch for one of the pictures.
fn gather_shades(
  view: View,
  lattice: Lattice,
  findings: [Findings],
  picture: Picture,
  _wedges: [Wedge],
  _house: House,
) -> Coverage {
  proved require lattice.is_on(view.map), every octant: Octant { is_covered(_wedges, octant) }
  proved require are_all_shaded(view, _house, lattice, _wedges, findings, picture)
  claim result.lattice == lattice and is_coverage_in(view, _house, result)

  var covered = view.blocked_coverage(lattice)
  for at, found in findings {
    spec before = covered.shades
    covered.paint(found.patches.of(picture))
    proof painting_a_patch(
      view, _house, lattice, before, covered.shades, _wedges, findings, picture, at,
    )
  }

  prove every place, shade in covered.shades {
    is_shade_in(view, _house, lattice.cell(place), shade)
  } by {
    if not is_patched(findings, picture, findings.size, place) {
      an_unpatched_cell_keeps_its_shade(view, _house, lattice, _wedges, findings, picture, place)
    }
  }

  covered
}

// Raising a mast, raising its frequency, lowering its clearance or turning its zones off never
// loses a roof, or lengthens its pole. The two masts may be equal, so the size of the wedges
// changes no pole either.
pub proof fn raising_a_mast_never_loses_a_roof(
  map: Grid,
  mast: Mast,
  height: Height,
  radio: Radio?,
  index: RoofIndex,
  rules: Rules,
  work: Size,
  other_work: Size,
) {
  require mast.is_on(map), sites.are_placed(index.roofs, map), height >= mast.height
  require is_no_wider(radio, mast.radio)

  spec raised = Mast { ..mast, height, radio }
  claim if survey(map, mast, index, rules, work) returns before
      and survey(map, raised, index, rules, other_work) returns after {
    are_no_worse(after.links, before.links)
  }
}

// On a flat earth, a roof that's outside a wall needs a pole that reaches higher than `level`, if
// the wall does and the antenna doesn't.
pub proof fn no_roof_is_served_through_a_wall(
  map: Grid,
  mast: Mast,
  index: RoofIndex,
  rules: Rules,
  work: Size,
  yard: walls.Yard,
) {
  require mast.is_on(map), sites.are_placed(index.roofs, map), rules.earth is :flat
  require yard.encloses(map, mast.cell)
  require map.height(mast.cell.column, mast.cell.row) + mast.height <= yard.level

  claim if survey(map, mast, index, rules, work) returns found {
    are_kept_out(yard, index.roofs, found.links)
  }
}
