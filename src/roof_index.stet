// Finds the roofs in a mast's range without looking at all of them.
import ./lengths { Point }
import ./sites { Mast, Roof }

data Entry { at: Point, roof: Size }

pub type RoofIndex { pub readonly roofs: [Roof], south_to_north: List<Entry> }

pub fn RoofIndex.new(roofs: [Roof]) -> RoofIndex {
  var entries = List.filled_by(roofs.size, roof => Entry { at: roofs[roof].at, roof })
  entries.sort_by_int(entry => entry.at.y)
  RoofIndex { roofs, south_to_north: entries }
}

// Returns positions in `roofs`.
pub fn RoofIndex.in_range_of(self, mast: Mast) -> List<Size> {
  // Roofs beyond range never count.
  claim every roof in result { roof < @roofs.size and mast.reaches(@roofs[roof].at) }

  from = @south_to_north.partition_point(entry => entry.at.y < mast.at.y - mast.range)
  to = @south_to_north.partition_point(entry => entry.at.y <= mast.at.y + mast.range)
  var found = List<Size>()
  for entry in @south_to_north[from..to] {
    if (entry.at.x - mast.at.x).abs() > mast.range { continue }
    if mast.reaches(@roofs[entry.roof].at) { found.push(entry.roof) }
  }

  found
}
