// The arithmetic of a sweep: the ground under some rays along a stretch, and their horizons.
import ./coverage { Shade, ShadeCode }
import ./lengths { Height }
import ./rays { Octant }
import ./samples { Distance }
import ./sight { Offset, Ring, Slope, part_bits, parts }
import ./view { Stretch, View }
import ./wedge { Fan }

// The typical house that cells are shaded for.
pub data House { height: Height, max_pole: Height }

// A band is loaded with the ground under at most this many rays, so that it stays in the cache.
pub const max_rays = 256

// Rays are found to be in shadow this many at a time.
pub const group_rays = 32

// A list of horizons has this many to spare at its end, which a band may fill with anything.
pub const spare_rays = group_rays

// Each `horizons` here starts with that of the fan's first ray.
pub trait Band {
  type Horizon: Plain

  pack(slope: Slope) -> Self.Horizon
  unpack(horizon: Self.Horizon) -> Slope

  // Whether a point that's this high in this ring would be below the horizon of every ray in a
  // group.
  hides(horizons: [Self.Horizon], count: Size, top: Offset, ring: Ring) -> Bool

  load(edit self, view: View, octant: Octant, stretch: Stretch, fan: Fan)

  // Starts to fetch this ring's share of the next stretch's ground, so that it arrives meanwhile.
  prefetch(self, view: View, octant: Octant, ring: Ring)

  // Raises each horizon to the ground where its ray crosses the ring.
  cross(self, edit horizons: [Self.Horizon], fan: Fan, ring: Ring)

  // Adds the shades of the ring's first `count` of these cells. It may read seven more.
  shade(
    self,
    horizons: [Self.Horizon],
    fan: Fan,
    ring: Ring,
    cells: [Distance],
    count: Size,
    house: House,
    edit shades: List<ShadeCode>,
  )
}

// Works for any heights and any range, one ray at a time.
pub type WideBand { near: Ring = 1, first: Size = 0, width: Size = 0, ground: List<Offset> = [] }

pub fn WideBand.new() -> WideBand { WideBand {} }

fn WideBand.strip(self, ring: Ring) -> [Offset] { @ground.chunk(ring - @near, @width) }

pub WideBand is Band {
  Horizon = Slope

  fn pack(slope: Slope) -> Slope { slope }
  fn unpack(horizon: Slope) -> Slope { horizon }

  fn hides(horizons: [Slope], count: Size, top: Offset, ring: Ring) -> Bool {
    not horizons[..count].any(horizon => horizon.shows(top, ring))
  }

  fn load(edit self, view: View, octant: Octant, stretch: Stretch, fan: Fan) {
    (@near, @first) = (stretch.near, fan.first_cell(stretch.near))
    @width = fan.last_cell(stretch.far) + 1 - @first
    @ground.grow_to((stretch.far - stretch.near + 1) * @width, 0)
    for ring in stretch.near..=stretch.far {
      view.read_ring(octant, ring, @first, edit @ground.chunk(ring - @near, @width))
    }
  }

  fn prefetch(self, _view: View, _octant: Octant, _ring: Ring) {}

  fn cross(self, edit horizons: [Slope], fan: Fan, ring: Ring) {
    strip = @strip(ring)
    var position = fan.first * ring - @first * parts
    for edit horizon in horizons[..fan.count] {
      (cell, part) = (position >> part_bits, position % parts)
      rise = strip[cell] * (parts - part) + strip[cell + 1] * part
      horizon = horizon.past(Slope { rise, run: ring })
      position += ring << fan.spacing_bits
    }
  }

  fn shade(
    self,
    horizons: [Slope],
    fan: Fan,
    ring: Ring,
    cells: [Distance],
    count: Size,
    house: House,
    edit shades: List<ShadeCode>,
  ) {
    strip = @strip(ring)
    for across in cells[..count] {
      horizon = horizons[fan.position_of(rays.owner(ring, across))]
      shades.push(shade_of(horizon, strip[Int(across) - @first], ring, house).code())
    }
  }
}

inline fn shade_of(horizon: Slope, ground: Offset, ring: Ring, house: House) -> Shade {
  roof = ground + house.height
  if horizon.shows(roof, ring) { return :in_sight }
  if horizon.shows(roof + house.max_pole, ring) { :needs_pole } else { :blocked }
}
