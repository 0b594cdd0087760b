// What the proofs know of the shades that a sweep owes one lattice. Nothing here runs.
import ./band { House }
import ./coverage { Lattice, Patch, Shade }
import ./rays { Octant }
import ./view { View }

pub spec data Chart { view: View, octant: Octant, house: House, lattice: Lattice }

pub spec fn Chart.ring(self, place: Int) -> Int {
  opaque

  @view.outlook(@octant).ring_of(@lattice.cell(place))
}

pub spec fn Chart.across(self, place: Int) -> Int {
  opaque

  @view.outlook(@octant).across_of(@lattice.cell(place))
}

pub spec fn Chart.ray(self, place: Int) -> Int { rays.ray_of(@ring(place), @across(place)) }

// Whether the cell at this place is in the octant, and in range.
pub spec fn Chart.has(self, place: Int) -> Bool {
  0 <= place < @lattice.count()
    and @octant.has(@ring(place), @across(place))
    and @view.shows(@octant, @ring(place), @across(place))
}

pub spec fn Chart.shade(self, place: Int) -> Shade {
  opaque

  @view.outlook(@octant)
    .shade(@ray(place), @ring(place), @across(place), @house.height, @house.max_pole)
}

// Every shade in the patch is the right one for its place.
pub spec fn Chart.agrees_with(self, patch: Patch) -> Bool {
  opaque

  patch.places().size == patch.shades.size
    and every i, place in patch.places() { @has(place) and patch.shades[i] == Int(@shade(place)) }
}

// A patch may only leave out a cell that's blocked.
pub spec fn Chart.is_done(self, patch: Patch, place: Int) -> Bool {
  @shade(place) == :blocked or patch.places().has(place)
}

// All are done between two boundaries, from ring `near` to before ring `end`.
pub spec fn Chart.are_done(self, patch: Patch, from: Int, to: Int, near: Int, end: Int) -> Bool {
  every place in 0..@lattice.count() {
    if @has(place) and from <= @ray(place) < to and near <= @ring(place) < end {
      @is_done(patch, place)
    }
  }
}

pub spec fn Chart.is_patch_for(self, patch: Patch, from: Int, to: Int) -> Bool {
  @agrees_with(patch) and every place in 0..@lattice.count() {
    if @has(place) and from <= @ray(place) < to { @is_done(patch, place) }
  }
}

// The patch has only grown, and by right shades.
pub spec fn Chart.has_grown(self, before: Patch, after: Patch) -> Bool {
  @agrees_with(after)
    and after.stride == before.stride
    and every place in before.places() { after.places().has(place) }
}
