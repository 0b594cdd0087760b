// Works out what one mast can see, by sweeping its wedges on all cores.
import parallel
import ./band { House }
import ./coverage { Coverage, Lattice, Pixels, Window }
import ./grid { Grid }
import ./lengths { Point }
import ./rays { Octant }
import ./roof_index { RoofIndex }
import ./samples { Samples }
import ./sites { Mast, Spot }
import ./sweep
import ./view { Earth, View }
import ./wedge { Target, Wedge }

// The pole, in centimetres, that a roof needs to see a mast.
pub data Link { roof: Size, pole: Size }

// So no roof has two links.
pub spec fn are_in_order(links: [Link]) -> Bool {
  every j in 0..links.size {
    every i in 0..j { links[i].roof < links[j].roof }
  }
}

pub data Rules { earth: Earth, house: House, pixels: Pixels }

// - `links` has one for each roof that's on the map and in range, in the order of the roofs.
// - `spots` has where each of those roofs is.
// - `own` has the cells that the mast's picture shows of `window`.
// - `share` has those that the picture of the whole map shows of it.
pub data Survey {
  links: List<Link>,
  spots: List<Spot>,
  window: Window,
  own: Coverage,
  share: Coverage,
}

// `max_work` sets the size of the wedges, which changes nothing but the speed.
pub fn survey(
  map: Grid,
  mast: Mast,
  index: RoofIndex,
  rules: Rules,
  max_work: Size = wedge.usual_work,
) -> Survey {
  // The mast's picture has a place for any roof in range, wherever the two stand in their cells.
  claim every point: Point {
    if map.cell_at(mast.at) == mast.cell
        and mast.reaches(point)
        and map.cell_at(point) is some(cell) {
      result.window.has(cell)
    }
  } by {
    grid.cells_apart(point.x - map.west, mast.at.x - map.west, mast.range, map.cell_size)
    grid.cells_apart(point.y - map.south, mast.at.y - map.south, mast.range, map.cell_size)
  }

  // There's a link for each roof that's on the map and in range, and for no other.
  claim are_in_order(result.links)
  claim every link in result.links {
    index.roofs.get(link.roof) is some(roof) and roof.spot is not none and mast.reaches(roof.at)
  }

  claim every number, roof in index.roofs {
    if roof_index.is_inside(roof, result.window) and mast.reaches(roof.at) {
      any link in result.links { link.roof == number }
    }
  }

  view = View.new(map, mast, rules.earth)
  in_range = index.in_range_of(mast, view.window)
  var links = in_range.map(roof => Link { roof, pole: 0 })
  var targets = Octant.all.map(_ => List<Target>())
  spots =
    in_range.map(roof => index.roofs[roof].spot else panic("only roofs on the map are indexed"))
  for link, spot in spots {
    // Nothing stands between a mast and its own cell.
    place = rays.place_of(Int(spot.column) - mast.cell.column, Int(spot.row) - mast.cell.row)
      else continue
    (ring, across) = (place.ring, place.across)
    top = view.offset(spot.top, ring, across)
    targets[Int(place.octant)].push(Target { link, ring, ray: rays.owner(ring, across), top })
  }

  var wedges = List<Wedge>()
  for octant in Octant.all {
    wedges.append(wedge.divide(view, octant, targets[Int(octant)].take(), max_work))
  }

  lattices: List<Lattice> = [
    Lattice.of(view.window, rules.pixels),
    Lattice.of(Window.whole(map), rules.pixels).within(view.window),
  ]

  samples = [Samples.new(lattices[0], mast.cell), Samples.new(lattices[1], mast.cell)]
  findings = parallel.map(wedges, piece => sweep.sweep(view, piece, rules.house, samples))
  var covered = lattices.map(lattice => view.blocked_coverage(lattice))
  for found in findings {
    for (link, pole) in found.poles { links[link].pole = pole }
    for i, patch in found.patches { covered[i].paint(patch) }
  }

  share = covered.remove(1)
  Survey { links, spots, window: view.window, own: covered.remove(0), share }
}
