# Notes

## Open questions
None.

## Rules that must always hold
1. A roof's pole clears the ground wherever its ray meets it, at a step or between two, and one a
   centimetre shorter wouldn't. With zones on, it keeps its room there too, and is never shorter
   than the bare pole. Slopes and rooms are exact.
2. On a flat earth, no mast serves a roof through an unbroken wall that's higher than both the
   antenna and the top of the tallest pole, even if the wall's cells touch only at corners. A wall
   in a cell next to the mast's is excepted.
3. A roof's status, best mast and best pole don't depend on the other roofs, which never block a line.
   No result depends on the wedges or the number of threads, since each cell belongs to one fixed ray
   of each mast.
4. Raising a mast, raising its frequency or lowering the clearance never loses a roof.
5. A roof beyond a mast's range never counts for it. A mast's picture shows just the roofs on the map
   that are in its range, each as a dot in its own cell, though a dot or a triangle may cover it.
6. No customer is counted as new twice, however many roofs they list, and each mast in the ranking
   adds at least as many as any below it would have.
7. A height that's missing or can't be read is refused, and never guessed at. A cell with no data is
   never taken for ground, unless `--fill` gives its height. Even then no mast or roof stands on it,
   so raising `--fill` never gains a roof.
8. Input that's accepted gives all of its tables and pictures, wherever masts and roofs stand in
   their cells.

## Other rules
- Heights are rounded to the nearest centimetre, and positions to the nearest micron. A pole is
  rounded up.
- So that slopes compare exactly in 64 bits, a map has at most 262,144 cells on a side, heights are
  within 20 km, and a range is at most 1,000 km. Positions are within a million km, and a cell is
  from 1 cm to 10 km wide.
- A cell has no data if it's the same 32-bit float as -9999 or as the header's mark, or if it and
  that mark are both NaN, or both 3.4e38 or more from zero on the same side.
- Columns may be in any order and either case, and extra ones are ignored, such as a mast's `mount` or
  a roof's `mhz`. A column that's read can't be there twice. A column `mhz` turns zones on even if the
  masts' file has no rows.
- Spaces of any kind around a heading or a cell are dropped, including U+200B, U+2060 and U+FEFF, which
  have no width. Inside a name they stay, and outside a cell's quotes they're refused.
- A name can't be blank, or be repeated within a file except at another mount. A blank mount is one like
  any other. Case matters in both, so `Ann` and `ann` are two names.
- A frequency or a clearance is written with no point or exponent, so `5800.0` is refused.
- A cell includes its west and south edges. A ray that passes outside the center of the map's last cell
  finds that cell's height there.
- Range is measured on the level, between the positions as given. A roof at exactly the range counts.
  Only the ground's colors measure it between the centers of cells, so a dot may be on pale ground.
- A line that just touches the ground is clear, and so is one that has just its room.
- The mast that makes a roof `grazing` needn't be its `best_mast`, so its `bare_pole` may be over the
  limit.
- The ranking takes no mast to be built already.
- A mast's picture reaches as far as its range, rounded up to whole cells, or to the map's edge. A small
  picture is enlarged by up to 16 times. In one that's reduced, each pixel shows the cell in its middle.
- Each output file is replaced whole, and never if it's one of the inputs.
- A picture that can't be saved stops the run before any table is written. Later masts' pictures may
  have been saved by then.
