// The arithmetic of a sweep: the ground under some rays along a stretch, and their horizons.
import ./coverage { Shade, ShadeCode }
import ./frame { Frame }
import ./horizon { Beside, Sightline, hidden_all_along, hidden_cells_raise_nothing, horizons_agree }
import ./legs { Leg, Stretch }
import ./lengths { Height }
import ./outlook { Outlook, cell_under }
import ./rays
import ./samples { Distance }
import ./sight { Offset, Ring, Slope, part_bits, parts }
import ./view { View }
import ./wedge { Fan }

// The typical house that cells are shaded for.
pub data House { height: Height, max_pole: Height }

// A band is loaded with the ground under at most this many rays, so that it stays in the cache.
pub const max_rays = 256

// Rays are found to be in shadow this many at a time.
pub const group_rays = 32

// A list of horizons has this many to spare at its end, which a band may fill with anything.
pub const spare_rays = group_rays

// Each `horizons` here starts with that of the fan's first ray.
pub trait Band {
  type Horizon: Plain

  spec line(packed: Self.Horizon) -> Sightline

  // It only carries rays that are multiples of `grain`, over ground that's no lower than `lowest`.
  spec grain() -> Int
  spec lowest() -> Int
  spec is_for(self, view: View) -> Bool

  // The ground that it has loaded for a cell.
  spec height(self, ring: Int, across: Int) -> Int

  open_sky() -> Self.Horizon
    claim Self.line(result) == Sightline.to(Self.lowest() * parts, 1)

  pack(slope: Slope) -> Self.Horizon
    claim if slope.rise % Self.grain() == 0 { Self.line(result) == Sightline.of(slope) }

  unpack(packed: Self.Horizon) -> Slope
    claim Sightline.of(result) == Self.line(packed)

  // Whether a point that's this high in this ring would be below the horizon of every ray in a
  // group.
  hides(horizons: [Self.Horizon], count: Size, top: Offset, ring: Ring) -> Bool
    claim if result and count <= group_rays {
      count <= horizons.size and every i in 0..count {
        Self.line(horizons[i]).run < 1 or Self.line(horizons[i]).hides(top, ring)
      }
    }

  load(edit self, frame: Frame, stretch: Stretch, fan: Fan)
    claim if (old self).is_for(frame.view) and frame.is_tiled(stretch) {
      @is_for(frame.view) and is_loaded(self, frame.land(), stretch, fan)
    }

  // Starts to fetch this ring's share of the next stretch's ground, so that it arrives meanwhile.
  prefetch(self, frame: Frame, ring: Ring)

  // Raises each horizon to the ground that its ray meets from this ring until the next. Later
  // groups' are left alone.
  cross(self, edit horizons: [Self.Horizon], fan: Fan, ring: Ring)
    claim fan.count <= horizons.size
    claim every i in 0..fan.count {
      if fan.is_on(Self.grain()) {
        Self.line(horizons[i])
          == Self.line((old horizons)[i]).past(crossing(self, fan.direction(i), ring))
      }
    }
    claim every i in fan.count.round_up(group_rays)..horizons.size {
      identical(horizons[i], (old horizons)[i])
    }

  // Adds the shades of the ring's first `count` of these cells. It may read seven more.
  shade(
    self,
    horizons: [Self.Horizon],
    fan: Fan,
    ring: Ring,
    cells: [Distance],
    count: Size,
    house: House,
    edit shades: List<ShadeCode>,
  )
    claim shades.size == old shades.size + count and count <= cells.size
    claim every i in 0..old shades.size { shades[i] == (old shades)[i] }
    claim every i in 0..count {
      if cells[i] <= cells[count - 1] and has_ray_of(fan, ring, cells[i]) {
        horizons.get(fan.position(rays.ray_of(ring, cells[i]))) is some(packed)
          and (Self.line(packed).run < 1
            or shades[old shades.size + i]
              == Int(Self.line(packed).shade(@height(ring, cells[i]), ring, house)))
      }
    }
}

pub spec fn has_ray_of(fan: Fan, ring: Ring, across: Int) -> Bool {
  0 <= across <= ring and fan.has(rays.ray_of(ring, across))
}

// Whether a band has the ground of every cell that a fan's rays pass in a stretch.
pub spec fn is_loaded<B: Band>(band: B, land: Outlook, stretch: Stretch, fan: Fan) -> Bool {
  every ring in stretch.near..stretch.far + 2 {
    every across in cell_under(fan.first, stretch.near)
        ..cell_under(fan.direction(fan.count - 1), stretch.far) + 3 {
      band.height(ring, across) == land.ground(ring, across)
    }
  }
}

pub spec fn beside<B: Band>(band: B, ray: Int, ring: Int) -> Beside {
  cell = cell_under(ray, ring)
  Beside {
    near: (band.height(ring, cell), band.height(ring, cell + 1), band.height(ring, cell + 2)),
    far: (band.height(ring + 1, cell), band.height(ring + 1, cell + 1)),
  }
}

// The line to the steepest ground that a ray meets from a ring until the next, as a band has it.
pub spec fn crossing<B: Band>(band: B, ray: Int, ring: Int) -> Sightline {
  beside(band, ray, ring).steepest(ray, ring)
}

// Works for any heights and any range, one ray at a time.
pub type WideBand { near: Ring = 1, first: Size = 0, width: Size = 0, ground: List<Offset> = [] }

pub fn WideBand.new() -> WideBand { WideBand {} }

fn WideBand.strip(self, ring: Ring) -> [Offset] { @ground.chunk(ring - @near, @width) }

pub WideBand is Band {
  Horizon = Slope

  spec fn line(packed: Slope) -> Sightline { Sightline.of(packed) }
  spec fn grain() -> Int { 1 }
  spec fn lowest() -> Int { sight.open_sky.rise / parts }
  spec fn is_for(self, _view: View) -> Bool { true }

  spec fn height(self, ring: Int, across: Int) -> Int {
    @ground.get((ring - @near) * @width + across - @first) else 0
  }

  fn open_sky() -> Slope { sight.open_sky }
  fn pack(slope: Slope) -> Slope { slope }
  fn unpack(packed: Slope) -> Slope { packed }

  fn hides(horizons: [Slope], count: Size, top: Offset, ring: Ring) -> Bool {
    not horizons[..count].any(horizon => horizon.shows(top, ring))
  }

  fn load(edit self, frame: Frame, stretch: Stretch, fan: Fan) {
    (@near, @first) = (stretch.near, fan.first_cell(stretch.near))
    @width = fan.last_cell(stretch.far) + 1 - @first
    @ground.grow_to((stretch.far - stretch.near + 2) * @width, 0)
    for ring in stretch.near..stretch.far + 2 {
      invariant every done in stretch.near..ring {
        every across in @first..@first + @width {
          @height(done, across) == frame.land().ground(done, across)
        }
      }

      spec before = self
      frame.read_ring(ring, @first, edit @ground.chunk(ring - @near, @width))
      prove every done in stretch.near..ring {
        every across in @first..@first + @width {
          @height(done, across) == before.height(done, across)
        }
      }
    }
  }

  fn prefetch(self, _frame: Frame, _ring: Ring) {}

  fn cross(self, edit horizons: [Slope], fan: Fan, ring: Ring) {
    (near, far) = (@strip(ring), @strip(ring + 1))
    step = Leg { near: ring, far: ring }
    for at, edit horizon in horizons[..fan.count] {
      ray = fan.ray(at)
      cell = ((ray * ring) >> part_bits) - @first
      (here, next) = ([near[cell], near[cell + 1], near[cell + 2]], [far[cell], far[cell + 1]])
      prove Beside.of(here, next) == beside(self, ray, ring)

      // Most ground is hidden even where rays are lit, and one test can show that.
      top = max(max(max(here[0], here[1]), here[2]), max(next[0], next[1]))
      if not horizon.shows(top, step.steepest_ring(top)) {
        spec line = Sightline.of(horizon)
        proof hidden_all_along(line, top, ring, ring + 1, ring)
        proof hidden_all_along(line, top, ring, ring + 1, ring + 1)
        proof hidden_cells_raise_nothing(Beside.of(here, next), line, ray, ring, top)
        continue
      }

      ground = sight.steepest(here, next, ray, ring)
      prove Sightline.of(ground) == crossing(self, ray, ring)
      proof horizons_agree(horizon, ground)
      horizon = horizon.past(ground)
    }
  }

  fn shade(
    self,
    horizons: [Slope],
    fan: Fan,
    ring: Ring,
    cells: [Distance],
    count: Size,
    house: House,
    edit shades: List<ShadeCode>,
  ) {
    strip = @strip(ring)
    for at, across in cells[..count] {
      invariant shades.size == old shades.size + at
        and every i in 0..old shades.size { shades[i] == (old shades)[i] }
      invariant every i in 0..at {
        cells[i] <= ring
          and horizons.get(fan.position(rays.owner(ring, cells[i]))) is some(found)
          and shades[old shades.size + i]
            == Int(Sightline.of(found).shade(@height(ring, cells[i]), ring, house))
      }

      horizon = horizons[fan.position_of(rays.owner(ring, across))]
      shades.push(shade_of(horizon, strip[Int(across) - @first], ring, house).code())
    }
  }
}

pub inline fn shade_of(horizon: Slope, ground: Offset, ring: Ring, house: House) -> Shade {
  claim result == Sightline.of(horizon).shade(ground, ring, house)

  roof = ground + house.height
  if horizon.shows(roof, ring) { return :in_sight }
  if horizon.shows(roof + house.max_pole, ring) { :needs_pole } else { :blocked }
}
