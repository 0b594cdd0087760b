// Runs of rings.
import ./peaks { tile_side }
import ./sight { Ring }

// The rings from `near` to `far` inclusive. Rays leave a leg by the ground between `far` and the
// ring after, so they read that one too.
pub data Leg { near: Ring, far: Ring } where near <= far

// The line to a height is steepest where it's nearest, or furthest if it's below the antenna.
pub inline fn Leg.steepest_ring(self, top: Int) -> Ring {
  if top > 0 { @near } else { @far + 1 }
}

// A leg that's short enough for one row or column of the map's tiles, and so for a band to load.
pub type Stretch = Leg where it.far < it.near + tile_side
