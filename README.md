# Rooftops in Sight of Masts

Takes a height map, candidate masts and customers' roofs. It works out the pole that each roof needs
to see a mast, ranks the masts by the new customers that they serve, and draws their coverage.

    stet build -o tmp/rooftops
    python3 example/make.py tmp/demo    # makes up some hills, masts and roofs
    tmp/rooftops tmp/demo/map.asc tmp/demo/masts.csv tmp/demo/roofs.csv --out tmp/demo/out

```text
rank  mast    new  total  alone  picture
   1  Hill 5  154    154    154  mast-5.png
   2  Hill 6   72    226     72  mast-6.png
   3  Hill 1   41    267     83  mast-1.png
   4  Hill 3   12    279     49  mast-3.png
   5  Hill 2    5    284     98  mast-2.png
   6  Hill 4    3    287     76  mast-4.png

roofs: 276 in_sight, 11 needs_pole, 112 blocked, 1 out_of_range, 0 off_map
```

On four cores with AVX-512, and with 200,000 roofs on example/make.py's hills:

| Map | Masts | Time | Memory | With `--mhz 5800` |
|-|-|-|-|-|
| 10,000 by 10,000 cells of 5 m | 40 that reach 15 km | 0.7 s | 290 MB | 2.4 s, 320 MB |
| 3,600 by 3,600 cells of 30 m | 500 that reach 5 km | 0.45 s | 70 MB | 0.7 s, 75 MB |

It takes longer where hills hide less, and about a third longer with only AVX2. A mast's sweep is
several times slower if it reaches more than 4,096 cells or about 100 km, or if ground in the rows
that it reaches is more than 1,700 m above or below its antenna. Each core works on a mast of its
own, and `STET_CORES=1` limits it to one.

With zones on, each roof's ray is searched from each mast in range, so the time grows with the number
of those links. On a plain of 20,000 by 20,000 cells of 1 m, with 40 masts of 20 m that reach 15 km and
200,000 roofs of 5 m, a run needs about 1.1 GB and takes:

| Ground | Zones off | `--mhz 5800` | `--mhz 900` | `--mhz 900`, a tenth of the roofs |
|-|-|-|-|-|
| Level | 2.7 s | 6.6 s | 13 s | 3.1 s |
| Rolling 2 m up and down, about once a kilometre | 2.4 s | 11 s | 21 s | 4.1 s |

Those runs judge only the roofs and the cells that the pictures show, and most of those are plainly in
sight. **A map like that can still take minutes** with many more masts, tens of millions of links with
zones on, or a `--pixels` of several thousand, which shows more of the cells. It's also slower where
much of the ground is only just in or out of sight: with zones off, it took 33 s with scattered
buildings, and 43 s with `--house 0`.

A `mount` column adds about 5% to runs like these. It costs more where many masts serve the same
roofs: 5 million roofs under 200 masts on a level map took two to three times as long with it.

## Input
Every length is in metres, with x to the east and y to the north, so project a map that's in degrees.
- **The map** is an Esri ASCII grid, as `gdal_translate -of AAIGrid` writes. A cell has no data if it
  has the header's `NODATA_value`, or -9999 whatever the header says.
- **The masts** are a CSV file with the columns `name`, `x`, `y`, `height` and `range`, and perhaps
  `mhz`, which is a whole number from 100 to 100000.
- **The roofs** are a CSV file with the columns `name`, `x`, `y` and `height`, and perhaps `mount`,
  which says where the dish would go, such as `house` or `barn`. It's any text, and may be blank.
  With that column, a name may be on several rows if their mounts differ. Each row is a *roof*, and
  each name is a *customer*.

A `height` is above the map, so give a roof 0 if the map already has its building.

With `--fill`, a cell with no data blocks lines and is colored as ground of that height, but nothing
stands on it. A roof there counts as off the map, with no mast, pole or dot, and a mast is refused.

A ditto mark (`"`) would join two rows of a list, so a quoted cell that holds a line break is refused
if, spaces aside, it begins with a comma or a line break. Other cells of several lines, such as
addresses, are accepted. So a stray quote with text after it, as in `"same`, can still join two rows.

A file whose size or modification time changes while it's read is refused. Pipes work, and so does a
file that's replaced by renaming. A change can still slip by if it keeps both, as when the time is put
back, the file is written through a memory mapping, one long write was already under way, or the change
is within a tick of the disk's clock after the one before. Nothing notices a file whose writer pauses
for the whole read, or one that changes before or after its turn: the map is first, and the roofs last.

Two more mistakes may go unnoticed. A file needn't end with a line break, so one that's cut short inside
its last number is accepted, and so is a list that's cut between rows. And a map in degrees is taken
to be in metres if its cells are 0.01 or wider.

| Option | Default | |
|-|-|-|
| `--max-pole METRES` | 3 | A mast serves a roof in its range if a pole this tall is enough. |
| `--house METRES` | 5 | The height of the typical roof that the pictures' colors are for. |
| `--pixels N` | 1600 | The most that a picture measures on a side. |
| `--fill METRES` | | The height of cells with no data. Without it, a map that has any is refused. |
| `--flat` | | Leaves out the curve of the earth. |
| `--mhz N` | | The frequency of masts whose `mhz` is blank or absent. Without it, a blank is refused. |
| `--clearance PERCENT` | 60 | How much of a Fresnel zone's radius to keep clear, from 0 to 100. |

*Zones are on* if there's an `mhz` column or `--mhz`. Poles then keep room around each link, and
decide who's served, the statuses, the ranking and the dots. With zones off, `--clearance` is refused.

It exits with 2 for bad input, and with 3 if it can't write its output. Files are replaced one at a
time and none is removed, so a failed run may leave new files among old ones.

## Output
- **poles.csv** has a row for each roof. Its `status` is `in_sight`, `needs_pole`, `blocked` (the
  pole would be too tall), `out_of_range` or `off_map`. `best_mast` is the one in range that needs
  the shortest pole, and `ranked_mast` is the highest in the ranking that serves it. Each has its pole.
- **With zones on,** a roof is `grazing` if no mast serves it, but any in range would with a *bare
  pole*, which keeps no room. It counts for no mast, but may be worth a visit. poles.csv then has
  two more columns about `best_mast`: its `bare_pole`, and `obstacle`, which is the metres from
  the roof to what sets `best_pole`, or blank if that's 0.
- **With mounts,** poles.csv ends with the column `mount`. Each roof has its own status, masts, poles
  and dot, and is counted in the printed `roofs:` line.
- **ranking.csv** is the table above. Each mast is the one that adds the most customers (`new`) to
  those above it. `alone` is how many it would serve by itself. A customer counts once, however many
  of their roofs are served, so a mast that adds nobody may still be a roof's `ranked_mast`.
- **mast-N.png** is for the Nth mast in its file, and **coverage.png** for all of them. Ground is
  green where a typical roof is in sight, yellow where it needs a pole, slate where it's blocked and
  pale out of range. **The ground's colors show bare sight, even with zones on.** Roofs are blue if
  they're served, purple if they're grazing and otherwise red, and masts are triangles. A mast's own
  picture has just the roofs in its range, and judges them by that mast alone.

## How sight is worked out
Masts and roofs stand at the centers of their cells. For a cell that's n columns or rows from a mast,
whichever is more, take the least power of two p that's at least n. The cell belongs to the nearest
ray that goes a whole number of cells aside for every p that it goes out. At each nearer step, the
ground under that ray is interpolated between the two cells beside it, and lowered for an earth of
4/3 the true radius, as is usual for radio.

The ray also meets the ground wherever it crosses the straight line between the centers of two cells
that touch, at a side or a corner. The ground there is interpolated between those two, each lowered
for the earth, and its slope is taken at the crossing's exact distance. So a wall or a hedge that's
one cell thick blocks a ray at any angle. Only crossings after step 1 and before the cell's own step
count, so a roof next to the mast is always in sight, and a wall next to the mast may be missed.

With zones on, take a roof n steps from a mast. D is the level distance between their cells' centers,
rounded up to a centimetre, and the wavelength L is 299.792458 / mhz, both in metres. For that roof
and mast, every cell s steps out counts as higher by

    PERCENT / 100 × √(L × D × s × (n − s)) / n

rounded up to a centimetre. So room is kept under the line, and not beside it. The obstacle is at the
last step s where the raised ground, there or at a crossing before the next step, would stop a pole
one centimetre shorter. It's given as D × (n − s) / n, rounded up to a metre.

A ray can miss its cell's center by up to half a cell, so leave a margin. On the example's 10 m
cells, poles under 10 m differed from those for a line between the centers by 0.1 m typically, and
by up to about 1 m. Beside a building's sharp edge, the difference can be many metres.

## What's proved, and what's tested
The proofs follow a cell's ray, as described above, and not the true line to the dish. So they don't
rule out an obstacle just beside that ray, or in a cell next to the mast's.

These are proved of each mast by itself, for any input that's accepted:
- It judges each roof that's on the map and in its range, once, and no other. A mast or a roof is
  taken to be in the cell that has its position, and none stands in a cell that was read as a hole.
- Each pole clears the ground along its roof's ray, at each step and between steps, and one a
  centimetre shorter wouldn't. Slopes are compared exactly.
- With zones on, that holds for the ground as raised by the zone's room. The bare pole and the
  obstacle follow the rules above too, and no pole is shorter than the bare one.
- With `--flat`, no roof is served through an unbroken wall that's higher than both the antenna and
  the top of its pole. The wall has to cut the roof off from the mast, by closing on itself or by
  ending at the map's edges. It may have any shape, and its cells need only touch at corners.
- Each cell that's chosen for a picture is judged rightly for the typical roof, by bare sight: in
  sight, needs a pole, blocked or out of range.
- Every cell but the mast's own has one ray, so dividing the work into wedges changes no result.
- Raising the mast, raising its frequency or lowering the clearance never loses a roof, or lengthens
  the pole that it needs for that mast. The ranking may change, though, so `ranked_pole` can grow.
- The part of the map that's chosen for its picture has every point on the map that's in its range.

These are proved of putting the masts' results together:
- A mast serves just the roofs in its range whose poles are within the limit. A roof's best mast is
  the one that needs the shortest pole, and a tie goes to the earlier mast.
- The ranking has each mast once. Each place goes to the remaining mast that adds the most customers,
  and a tie goes to the earlier mast.
- A mast's `new` is the number of customers that it adds, and its `alone` is the number that it serves.
  Neither counts a customer twice, however many of their roofs are served.
- A roof's ranked mast is the highest that serves that roof, and its ranked pole is for that mast.
- With mounts, roofs are one customer's if their names were read as the same, and not otherwise.

src/outlook.stet and src/fresnel.stet state the rules of sight for the proofs, src/walls.stet says
what an unbroken wall is, and the claims in src/survey.stet tie them to the code that runs, including
its vector code and its shortcuts. To read a file without its proofs, use
`stet doc src/sweep.stet --code`.

The proofs are about runs that finish. Indexes and overflow are checked as the program runs wherever
they aren't proved, and so is that a dot is inside its picture. That accepted input never fails such
a check is only tested. The proofs also rely on Stet to give parallel work a plain loop's result.

These are only tested:
- Reading the options and the files: that no mast or roof is left out, that each gets its own row's
  numbers, that a height that's missing or can't be read is refused, and that a cell with no data is
  never taken for ground. The quick readers are compared with the full ones.
- Recording which cells are holes, and that raising `--fill` never gains a roof.
- Dropping spaces, and refusing ditto marks and files that change while they're read.
- Storing each row's name and mount, refusing repeats, and grouping the roofs if there are mounts.
- That a whole run gives a row the status, best mast and best pole that it would get by itself.
- Turning zones on, and giving each mast its frequency and the clearance.
- Passing the options to each mast's work, gathering the results in the order of the masts, and
  handing them to the ranking.
- Working out each roof's `status`, including `grazing`, and the ranking's `total`.
- Keeping the best mast's `bare_pole` and `obstacle`, and writing the tables.
- Choosing a picture's cells, merging the masts' shades for coverage.png, the colors, the dots and
  the compression.

For those, tests run the command with several masts and any options, on generated maps of up to 800
cells on a side, and compare every row and pixel with a plain version that follows one ray at a time.
test/large.py runs eight masts on 25 million cells. It compares a sample of the poles and pixels with
another plain version, builds the ranking and every roof's masts again from runs of one mast each,
and compares the files that one, three and four threads write. With zones on, it compares a sample of
the poles and obstacles, every roof with the run that had zones off, and one thread with four. With
mounts, it builds the ranking again by customers, and compares every roof and picture with the run
that had none. test/open_country.py runs level and rolling plains of 400 million cells under time limits, and
compares a sample of the poles and obstacles.
