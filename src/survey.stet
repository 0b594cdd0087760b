// Works out what one mast can see, by sweeping its wedges on all cores.
import parallel
import ./coverage { Coverage }
import ./grid { Grid }
import ./lengths { Point }
import ./rays { Octant }
import ./roof_index { RoofIndex }
import ./sites { Mast }
import ./sweep { House, Link }
import ./view { Earth, View }
import ./wedge { Target }

pub data Rules { earth: Earth, house: House }

// There's a link for each roof that's on the map and in range, in the order of the roofs.
pub data Survey { links: List<Link>, coverage: Coverage }

// `max_work` sets the size of the wedges, which changes nothing but the speed.
pub fn survey(
  map: Grid,
  mast: Mast,
  index: RoofIndex,
  rules: Rules,
  max_work: Size = wedge.usual_work,
) -> Survey {
  // The mast's picture has a place for any roof in range, wherever the two stand in their cells.
  claim every point: Point {
    if map.cell_at(mast.at) == mast.cell
        and mast.reaches(point)
        and map.cell_at(point) is some(cell) {
      result.coverage.window.has(cell)
    }
  } by {
    grid.cells_apart(point.x - map.west, mast.at.x - map.west, mast.range, map.cell_size)
    grid.cells_apart(point.y - map.south, mast.at.y - map.south, mast.range, map.cell_size)
  }

  view = View.new(map, mast, rules.earth)
  var links = List<Link>(), targets = Octant.all.map(_ => List<Target>())
  for roof in index.in_range_of(mast) {
    cell = index.roofs[roof].cell else continue
    height = index.roofs[roof].height
    if rays.place_of(cell.column - mast.cell.column, cell.row - mast.cell.row) is some(place) {
      (ring, across) = (place.ring, place.across)
      ray = rays.owner(ring, across)
      targets[Int(place.octant)].push(Target { roof, ring, across, ray, height })
    } else {
      links.push(Link { roof, pole: 0 })  // Nothing stands between a mast and its own cell.
    }
  }

  wedges = Octant.all.flat_map(octant => wedge.divide(view, octant, targets[Int(octant)], max_work))
  findings = parallel.map(wedges, piece => sweep.sweep(view, piece, rules.house))
  for found in findings { links.extend(found.links) }
  links.sort_by_int(link => link.roof)

  var covered = view.blocked_coverage()
  covered.shades[covered.window.index_of(mast.cell)] = :in_sight
  covered.paint(findings.map(found => found.patch))
  Survey { links, coverage: covered }
}
