# Notes

## Open questions
None.

## Rules that must always hold
1. A roof's pole clears the ground wherever its ray meets it, at a step or between two, and one a
   centimetre shorter wouldn't. With zones on, it keeps its room there too, and is never shorter
   than the bare pole. Slopes and rooms are exact.
2. Each cell belongs to one fixed ray of each mast, so neither the wedges nor the number of threads
   changes any result.
3. Raising a mast, raising its frequency or lowering the clearance never loses a roof.
4. A roof beyond a mast's range never counts for it.
5. No customer is counted as new twice, however many roofs they list, and each mast in the ranking
   adds at least as many as any below it would have.
6. A height that's missing or can't be read is refused, and never guessed at. A cell with no data is
   never taken for ground, unless `--fill` gives its height.
7. Input that's accepted gives all of its tables and pictures, wherever masts and roofs stand in
   their cells.
8. A mast's picture shows just the roofs on the map that are in its range, each as a dot in its own
   cell. Dots may cover each other, or lie under a triangle.
9. On a flat earth, no mast serves a roof through an unbroken wall that's higher than both the
   antenna and the top of the tallest pole, even if the wall's cells touch only at corners. A wall
   in a cell next to the mast's is excepted.
10. With zones off, the tables and pictures have no trace of them: no column, count or color.
11. Each row of the roofs' file gets the status, best mast and best pole that it would get if it were
    the only row.
12. Without a `mount` column in the roofs' file, the tables and pictures have no trace of mounts.
13. No mast or roof stands on filled ground, so raising `--fill` never gains a roof.

## Other rules
- A customer is a name in the roofs' file, and a mast serves them if it serves any of their roofs.
  They're new if no mast higher in the ranking serves them. No mast is taken to be built already.
  The ranking counts customers, and the `roofs:` tally counts rows.
- A roof's `ranked_mast` is the highest that serves that roof, even if a higher one serves the same
  customer at another mount.
- The tallest pole is 3 m, unless `--max-pole` is given.
- Zones are on if the masts' file has a column `mhz`, even with no rows, or if `--mhz` is given. Then
  poles keep room for each link's Fresnel zone, and decide all but the ground's colors. With zones
  off, a bare line of sight is enough.
- A line that just touches the ground is clear, and so is one that has just its room.
- A frequency or a clearance is written with no point or exponent, so `5800.0` is refused. So are
  two `mhz` columns in the masts' file. One in the roofs' file is ignored.
- A `grazing` roof counts for no mast. The mast that it could see with a bare pole needn't be its
  `best_mast`, so its `bare_pole` may be over the limit.
- The earth curves, unless `--flat` is given.
- Heights are rounded to the nearest centimetre, and positions to the nearest micron. A pole is
  rounded up.
- So that slopes compare exactly in 64 bits, a map has at most 262,144 cells on a side, heights are
  within 20 km, and a range is at most 1,000 km. Positions are within a million km, and a cell is
  from 1 cm to 10 km wide, which refuses most maps that are in degrees.
- Range is measured on the level, between the positions as given. A roof at exactly the range counts.
  Only the ground's colors measure it between the centers of cells, so a dot may be on pale ground.
- A mast's picture reaches as far as its range, rounded up to whole cells, or to the map's edge.
- A cell includes its west and south edges. A mast that's off the map is refused, but a roof that's
  off it is only listed as `off_map`. In all of these rules, a site in a cell with no data is off it.
- A roof in the mast's own cell, or in one next to it, is always in sight if it's in range.
- Only the map can block a line. Other roofs don't.
- A cell has no data if it's the same 32-bit float as -9999 or as the header's mark, or if it and
  that mark are both NaN, or both 3.4e38 or more from zero on the same side.
- A ray that passes outside the center of the map's last cell finds that cell's height there.
- Spaces of any kind around a heading or a cell are dropped, including U+200B, U+2060 and U+FEFF, which
  have no width. Inside a name they stay, and outside a cell's quotes they're refused.
- Names can't be blank, and `Ann` and `ann` are two names. Columns may be in any order and either case,
  and extra ones are ignored.
- In any column of either list, or its header, a quoted cell that holds a line break is refused as a
  ditto mark if, spaces aside, it begins with a comma or a line break. A lone CR counts as one. The
  message names the line where the row begins, even if the quote isn't closed properly.
- A name can't be repeated within a file, unless it's the roofs' file, that has a column `mount`, and
  the mounts differ. A blank mount is one like any other, and `barn` and `Barn` are two. Two `mount`
  columns are refused in the roofs' file, and any in the masts' file are ignored.
- A tie, for the shortest pole or in the ranking, goes to the mast that's listed first.
- In the CSV files, a name or a mount that a spreadsheet would run as a formula gets a ' in front.
- A small picture is enlarged by up to 16 times. In one that's reduced, each pixel shows the cell in
  its middle.
- Each output file is replaced whole, and never if it's one of the inputs. Other files in the folder
  stay, including the pictures from an earlier run that had more masts.
- A picture that can't be saved stops the run before any table is written. Later masts' pictures may
  have been saved by then.
