// Why a ring's samples are found at their own places in the lattice.
part of samples

spec fn are_apart(distances: [Distance], count: Int) -> Bool {
  count <= distances.size and every j in 0..count {
    every i in 0..j { distances[i] < distances[j] }
  }
}

spec fn are_counts(nearer: [u32], distances: [Distance], count: Int) -> Bool {
  count <= distances.size and every distance, found in nearer {
    found <= count and every i in 0..count { (i < found) == (distances[i] < distance) }
  }
}

spec fn Ruler.count(self) -> Int { @distances.size - spare_distances }

// Which of this many lines is the ruler's `i`th.
spec fn Ruler.line(self, lines: Int, sign: Int, i: Int) -> Int {
  if sign > 0 { lines - @count() + i } else { @count() - 1 - i }
}

spec fn Ruler.is_of(self, lines: [Size], origin: Int, sign: Int, stride: Int) -> Bool {
  opaque

  @count() <= lines.size
    and @start == @line(lines.size, sign, 0) * stride
    and @step == sign * stride
    and (every i in 0..@count() {
      @distances[i] == (lines[@line(lines.size, sign, i)] - origin) * sign
    })
    and every j, line in lines {
      if (line - origin) * sign >= 0 { 0 <= (j - @line(lines.size, sign, 0)) * sign < @count() }
    }
}

spec fn Ruler.goes(self, lattice: Lattice, origin: Cell, east: Int, south: Int) -> Bool {
  if east != 0 {
    @is_of(lattice.columns, origin.column, east, 1)
  } else {
    @is_of(lattice.rows, origin.row, south, lattice.columns.size)
  }
}

spec fn along(origin: Cell, cell: Cell, east: Int, south: Int) -> Int {
  (cell.column - origin.column) * east + (cell.row - origin.row) * south
}

proof fn a_mark_is_a_line(
  ruler: Ruler,
  lines: [Size],
  origin: Int,
  sign: Int,
  stride: Int,
  i: Int,
) {
  require ruler.is_of(lines, origin, sign, stride), sign == 1 or sign == -1, 0 <= i < ruler.count()

  spec j = ruler.line(lines.size, sign, i)
  claim 0 <= j < lines.size
    and ruler.start + i * ruler.step == j * stride
    and ruler.distances[i] == (lines[j] - origin) * sign
}

// Which of its marks is for line `j`.
spec fn Ruler.mark(self, lines: Int, sign: Int, j: Int) -> Int {
  if sign > 0 { j - lines + @count() } else { @count() - 1 - j }
}

proof fn a_line_is_a_mark(
  ruler: Ruler,
  lines: [Size],
  origin: Int,
  sign: Int,
  stride: Int,
  j: Int,
) {
  require ruler.is_of(lines, origin, sign, stride),
    sign == 1 or sign == -1,
    0 <= j < lines.size,
    (lines[j] - origin) * sign >= 0

  spec i = ruler.mark(lines.size, sign, j)
  claim 0 <= i < ruler.count()
    and ruler.start + i * ruler.step == j * stride
    and ruler.distances[i] == (lines[j] - origin) * sign
}

// Whether this is the place where one of the marks going out meets one of those going across.
spec fn Sampler.meets(self, out: Int, across: Int, place: Int) -> Bool {
  0 <= out < @out.count()
    and 0 <= across < @across.count()
    and 0 <= place < @lattice.count()
    and place == @out.start + out * @out.step + @across.start + across * @across.step
    and @ring_at(place) == @out.distances[out]
    and @across_at(place) == @across.distances[across]
}

proof fn marks_meet_at_a_place(sampler: Sampler, out: Int, across: Int, place: Int) {
  require 0 <= out < sampler.out.count(), 0 <= across < sampler.across.count()
  require place
    == sampler.out.start
      + out * sampler.out.step
      + sampler.across.start
      + across * sampler.across.step
  claim sampler.meets(out, across, place)

  (columns, rows, origin, octant) =
    (sampler.lattice.columns, sampler.lattice.rows, sampler.origin, sampler.octant)
  (east, south) = (octant.out_east + octant.across_east, octant.out_south + octant.across_south)
  prove east.abs() == 1 and south.abs() == 1 by { cases octant }
  if octant.out_east != 0 {
    a_mark_is_a_line(sampler.out, columns, origin.column, east, 1, out)
    coverage.a_cell_has_a_place(
      sampler.lattice,
      sampler.out.line(columns.size, east, out),
      sampler.across.line(rows.size, south, across),
    )
  } else {
    coverage.a_cell_has_a_place(
      sampler.lattice,
      sampler.across.line(columns.size, east, across),
      sampler.out.line(rows.size, south, out),
    )
  }
}

// The marks that meet at a place: the one going out, and the one going across.
spec fn Sampler.marks_at(self, place: Int) -> (Int, Int) {
  opaque

  (columns, rows) = (@lattice.columns.size, @lattice.rows.size)
  (x, y) = (place % max(columns, 1), place / max(columns, 1))
  if @octant.out_east != 0 {
    (@out.mark(columns, @octant.out_east, x), @across.mark(rows, @octant.across_south, y))
  } else {
    (@out.mark(rows, @octant.out_south, y), @across.mark(columns, @octant.across_east, x))
  }
}

proof fn a_place_has_marks(sampler: Sampler, place: Int) {
  require 0 <= place < sampler.lattice.count(),
    sampler.ring_at(place) >= 0,
    sampler.across_at(place) >= 0
  claim sampler.meets(sampler.marks_at(place).0, sampler.marks_at(place).1, place)

  (columns, rows, origin, octant) =
    (sampler.lattice.columns, sampler.lattice.rows, sampler.origin, sampler.octant)
  (x, y) = (place % columns.size, place / columns.size)
  prove 0 <= y < rows.size and place == y * columns.size + x
  coverage.a_cell_has_a_place(sampler.lattice, x, y)
  if octant.out_east != 0 {
    prove octant.out_south == 0 and octant.across_east == 0 and octant.across_south != 0
    a_line_is_a_mark(sampler.out, columns, origin.column, octant.out_east, 1, x)
    a_line_is_a_mark(sampler.across, rows, origin.row, octant.across_south, columns.size, y)
  } else {
    prove octant.out_south != 0 and octant.across_east != 0 and octant.across_south == 0
  }
}

pub proof fn a_samples_ring_is_wanted(sampler: Sampler, place: Int) {
  require 0 <= place < sampler.lattice.count(),
    sampler.ring_at(place) >= 0,
    sampler.across_at(place) >= 0
  claim sampler.has_ring(sampler.ring_at(place))

  a_place_has_marks(sampler, place)
}

proof fn a_run_has_its_samples(
  sampler: Sampler,
  ring: Ring,
  first: Size,
  end: Size,
  line: Size,
  from: Size,
  to: Size,
  run: Run,
) {
  spec out = sampler.out
  spec across = sampler.across

  require sampler.has_ring(ring), line <= out.count(), from <= to <= across.count()
  require every i in 0..out.count() { (i < line) == (out.distances[i] < ring) }
  require every i in 0..across.count() { (from <= i < to) == (first <= across.distances[i] < end) }
  require run.count == to - from,
    from == to or run.start == out.start + line * out.step + across.start + from * across.step

  claim sampler.is_run(ring, first, end, run, across.distances[from..])

  cells = across.distances[from..]
  prove every i in 0..run.count {
    sampler.meets(line, from + i, run.start + i * sampler.stride())
  } by {
    marks_meet_at_a_place(sampler, line, from + i, run.start + i * sampler.stride())
  }

  prove every place in 0..sampler.lattice.count() {
    if sampler.ring_at(place) == ring and first <= sampler.across_at(place) < end {
      any i in 0..run.count {
        cells[i] == sampler.across_at(place) and place == run.start + i * sampler.stride()
      }
    }
  } by {
    a_place_has_marks(sampler, place)
    prove sampler.marks_at(place).0 == line
  }
}
