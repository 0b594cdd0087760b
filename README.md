# Rooftops in Sight of Masts

This command tells a wireless internet provider which customers' roofs can see a mast, before an
installer drives out and finds a hill in the way. You give it a height map, a list of candidate masts
and a list of roofs. It works out the pole that each roof needs, ranks the masts by the new customers
that they serve, and draws their coverage.

## An example
Run these from the project's top folder. They build the command, make up some hills, masts and roofs,
and survey them.

    stet build -o tmp/rooftops
    python3 example/make.py tmp/demo
    tmp/rooftops tmp/demo/map.asc tmp/demo/masts.csv tmp/demo/roofs.csv --out tmp/demo/out

The map, map.asc, has a header and then the ground's heights in metres, row by row from the north.
Its rows are cut short here.

```text
ncols 512
nrows 512
xllcorner 400000
yllcorner 5600000
cellsize 10
NODATA_value -9999
217.36 217.24 217.02 216.86 216.97 …
217.24 217.13 216.91 216.76 216.86 …
```

masts.csv gives each mast's position, the height of its antenna and how far it reaches.

```text
name,x,y,height,range
Hill 1,402345.0,5601775.0,20,2500
Hill 2,401605.0,5602415.0,20,2500
```

roofs.csv gives each roof's position and its height above the ground.

```text
name,x,y,height
House 1,400188.7,5601783.1,7.1
House 2,400770.5,5603263.5,5.8
```

The command prints the masts in the order that adds the most customers, and a tally of the roofs.

```text
rank  mast    new  total  alone  picture
   1  Hill 5  154    154    154  mast-5.png
   2  Hill 6   72    226     72  mast-6.png
   3  Hill 1   41    267     83  mast-1.png
   4  Hill 3   12    279     49  mast-3.png
   5  Hill 2    5    284     98  mast-2.png
   6  Hill 4    3    287     76  mast-4.png

roofs: 276 in_sight, 11 needs_pole, 112 blocked, 1 out_of_range, 0 off_map
```

It also writes two tables and the pictures in tmp/demo/out. These are some of the rows of poles.csv.

```text
roof,status,best_mast,best_pole,ranked_mast,ranked_pole
House 1,blocked,Hill 6,7.55,,
House 2,in_sight,Hill 4,0.00,Hill 6,0.00
House 51,needs_pole,Hill 6,0.44,Hill 6,0.44
House 59,out_of_range,,,,
```

House 1 would need a pole of 7.55 m, which is over the usual limit of 3 m. House 2 needs none, and
House 51 can see Hill 6 from a pole of 44 cm. No mast reaches as far as House 59.

## Input
Every length is in metres, with x to the east and y to the north, so project a map that's in degrees.
- **The map** is an Esri ASCII grid, as `gdal_translate -of AAIGrid` writes. A cell has no data if it
  has the header's `NODATA_value`, or -9999 whatever the header says.
- **The masts** are a CSV file with the columns `name`, `x`, `y`, `height` and `range`, and perhaps
  `mhz`, which is a whole number from 100 to 100000.
- **The roofs** are a CSV file with the columns `name`, `x`, `y` and `height`, and perhaps `mount`,
  which says where the dish would go, such as `house` or `barn`. It's any text, and may be blank.
  With that column, a name may be on several rows if their mounts differ. Each row is a *roof*, and
  each name is a *customer*.

A `height` is above the map, so give a roof 0 if the map already has its building. A mast that's off
the map is refused, but a roof that's off it is only listed as `off_map`.

With `--fill`, a cell with no data blocks lines and is colored as ground of that height, but nothing
stands on it. A roof there counts as off the map, with no mast, pole or dot, and a mast is refused.

## Options
| Option | Default | What it does |
|-|-|-|
| `--max-pole METRES` | 3 | A mast serves a roof in its range if a pole this tall is enough. |
| `--house METRES` | 5 | The pictures' colors are for a typical roof of this height. |
| `--pixels N` | 1600 | A picture measures at most this much on a side. |
| `--fill METRES` | | Cells with no data get this height. Without it, a map that has any is refused. |
| `--flat` | | The curve of the earth is left out. |
| `--mhz N` | | Masts whose `mhz` is blank or absent get this frequency. Without it, a blank is refused. |
| `--clearance PERCENT` | 60 | This much of a Fresnel zone's radius is kept clear, from 0 to 100. |

*Zones are on* if there's an `mhz` column or `--mhz`. Poles then keep room for the Fresnel zone, which
is the space that a radio link needs around its line. Those poles decide who's served, the statuses, the
ranking and the dots. With zones off, a bare line of sight is enough, and `--clearance` is refused.

## Output
- **poles.csv** has a row for each roof. Its `status` is `in_sight`, `needs_pole`, `blocked` (the
  pole would be too tall), `out_of_range` or `off_map`. `best_mast` is the one in range that needs
  the shortest pole, and `ranked_mast` is the highest in the ranking that serves it. Each has its pole.
  A tie, here or in the ranking, goes to the mast that's listed first.
- **With zones on,** a roof is `grazing` if no mast serves it, but any in range would with a *bare
  pole*, which keeps no room. It counts for no mast, but may be worth a visit. poles.csv then has
  two more columns about `best_mast`: its `bare_pole`, and `obstacle`, which is the metres from
  the roof to what sets `best_pole`, or blank if that's 0.
- **With mounts,** poles.csv ends with the column `mount`. Each roof has its own status, masts, poles
  and dot, and is counted in the printed `roofs:` line.
- **ranking.csv** is the table that's printed. Each mast is the one that adds the most customers
  (`new`) to those above it, and `total` is their running sum. `alone` is how many it would serve by
  itself. A mast serves a customer if it serves any of their roofs, and each customer counts once. So
  a mast that adds nobody may still be a roof's `ranked_mast`.
- **mast-N.png** is for the Nth mast in its file, and **coverage.png** for all of them. Ground is
  green where a typical roof is in sight, yellow where it needs a pole, slate where it's blocked and
  pale out of range. **The ground's colors show bare sight, even with zones on.** Roofs are blue if
  they're served, purple if they're grazing and otherwise red, and masts are triangles. A mast's own
  picture has just the roofs in its range, and judges them by that mast alone.

The command exits with 2 for bad input, and with 3 if it can't write its output. Files are replaced one
at a time and none is removed, so a failed run may leave new files among old ones.

## How sight is worked out
Masts and roofs stand at the centers of their cells. For a cell that's n columns or rows from a mast,
whichever is more, take the least power of two p that's at least n. The cell belongs to the nearest
ray that goes a whole number of cells aside for every p that it goes out. At each nearer step, the
ground under that ray is interpolated between the two cells beside it, and lowered for an earth of
4/3 the true radius, as is usual for radio.

The ray also meets the ground wherever it crosses the straight line between the centers of two cells
that touch, at a side or a corner. The ground there is interpolated between those two, each lowered
for the earth, and its slope is taken at the crossing's exact distance. So a wall or a hedge that's
one cell thick blocks a ray at any angle. Only crossings after step 1 and before the cell's own step
count, so a roof that's in range is always in sight from the mast's own cell or one next to it, and a
wall next to the mast may be missed.

With zones on, take a roof n steps from a mast. D is the level distance between their cells' centers,
rounded up to a centimetre, and the wavelength L is 299.792458 / mhz, both in metres. For that roof
and mast, every cell s steps out counts as higher by

    PERCENT / 100 × √(L × D × s × (n − s)) / n

rounded up to a centimetre. So room is kept under the line, and not beside it. The obstacle is at the
last step s where the raised ground, there or at a crossing before the next step, would stop a pole
one centimetre shorter. It's given as D × (n − s) / n, rounded up to a metre.

## Limits
**Leave a margin on a pole,** for two reasons.
- A ray can miss its cell's center by up to half a cell, and the error grows with the cell's size and
  the hillside's slope. On the example's 10 m cells, poles under 10 m differed from those for a line
  between the centers by 0.1 m typically, and by up to about 1 m. On 90 m cells that rise by 1 in 5, a
  roof with nothing in its way was given a pole of 3.24 m. Beside a building's sharp edge, the
  difference can be many metres.
- The earth's fall is rounded down to a centimetre, and distance magnifies that. With an obstacle 410 m
  from the mast and a roof 15 km away, the pole was 3.27 m where the exact curve gives 2.91 m.

**A name or a mount may change in the tables.** One that a spreadsheet would run as a formula gets a '
in front. A ' may also go inside it, after a comma or a semicolon, so the mount `house,+2m` is written
as `"house,'+2m"`.

**These are refused,** though they may look harmless:
- A row of empty cells, such as `,,,`, is refused, and so is a map that begins with a byte-order mark.
- A ditto mark (`"`) would join two rows of a list. So a quoted cell or heading that holds a line
  break, even a lone CR, is refused if, spaces aside, it begins with a comma or a line break. The
  message names the line where its row begins, even if the quote is never closed. Other cells of
  several lines, such as addresses, are accepted.
- A file whose size or modification time changes while it's read is refused. Pipes work, and so does a
  file that's replaced by renaming.

**These mistakes go unnoticed:**
- If `ncols` and `nrows` are swapped, the map is read in the wrong shape, since its lines needn't be
  its rows.
- A hole that resampling has blurred, say from -9999 to -4990, is taken for a pit.
- Two customers who have one name and different mounts count as one.
- Two runs into one folder at once can leave a mix of their files.
- A file needn't end with a line break, so one that's cut short inside its last number is accepted. So
  is a list that's cut between rows.
- A map in degrees is taken to be in metres if its cells are 0.01 or wider.
- A stray quote with text after it, as in `"same`, can still join two rows.
- A change to a file slips by if it keeps the size and the time. That happens when the time is put
  back, the file is written through a memory mapping, one long write was already under way, or the
  change is within a tick of the disk's clock after the one before. Nothing notices a file whose writer
  pauses for the whole read, or one that changes before or after its turn: the map is first, and the
  roofs last.

## Speed
These times are for four cores with AVX-512, with 200,000 roofs on example/make.py's hills.

| Map | Masts | Time | Memory | With `--mhz 5800` |
|-|-|-|-|-|
| 10,000 by 10,000 cells of 5 m | 40 that reach 15 km | 0.7 s | 290 MB | 2.4 s, 320 MB |
| 3,600 by 3,600 cells of 30 m | 500 that reach 5 km | 0.45 s | 70 MB | 0.7 s, 75 MB |

It takes longer where hills hide less, and about a third longer with only AVX2. A mast's sweep is
several times slower if it reaches more than 4,096 cells or about 100 km, or if ground in the rows
that it reaches is more than 1,700 m above or below its antenna. Each core works on a mast of its
own, and `STET_CORES=1` limits it to one.

With zones on, each roof's ray is searched from each mast in range, so the time grows with the number
of those links. On a plain of 20,000 by 20,000 cells of 1 m, with 40 masts of 20 m that reach 15 km and
200,000 roofs of 5 m, a run needs about 1.1 GB and takes:

| Ground | Zones off | `--mhz 5800` | `--mhz 900` | `--mhz 900`, a tenth of the roofs |
|-|-|-|-|-|
| Level | 2.7 s | 6.6 s | 13 s | 3.1 s |
| Rolling 2 m up and down, about once a kilometre | 2.4 s | 11 s | 21 s | 4.1 s |

Those runs judge only the roofs and the cells that the pictures show, and most of those are plainly in
sight. **A map like that can still take minutes** with many more masts, tens of millions of links with
zones on, or a `--pixels` of several thousand, which shows more of the cells. It's also slower where
much of the ground is only just in or out of sight: with zones off, it took 33 s with scattered
buildings, and 43 s with `--house 0`.

A `mount` column adds about 5% to runs like these. It costs more where many masts serve the same
roofs: 5 million roofs under 200 masts on a level map took two to three times as long with it.

## What's proved, and what's tested
The proofs follow a cell's ray, as described above, and not the true line to the dish. So they don't
rule out an obstacle just beside that ray, or in a cell next to the mast's.

These are proved of each mast by itself, for any input that's accepted:
- It judges each roof that's on the map and in its range, once, and no other. A mast or a roof is
  taken to be in the cell that has its position, and none stands in a cell that was read as a hole.
- Each pole clears the ground along its roof's ray, at each step and between steps, and one a
  centimetre shorter wouldn't. Slopes are compared exactly.
- With zones on, that holds for the ground as raised by the zone's room. The bare pole and the
  obstacle follow the rules above too, and no pole is shorter than the bare one.
- With `--flat`, no roof is served through an unbroken wall that's higher than both the antenna and
  the top of its pole. The wall has to cut the roof off from the mast, by closing on itself or by
  ending at the map's edges. It may have any shape, and its cells need only touch at corners.
- Each cell that's chosen for a picture is judged rightly for the typical roof, by bare sight: in
  sight, needs a pole, blocked or out of range.
- Every cell but the mast's own has one ray, so dividing the work into wedges changes no result.
- Raising the mast, raising its frequency or lowering the clearance never loses a roof, or lengthens
  the pole that it needs for that mast. The ranking may change, though, so `ranked_pole` can grow.
- The part of the map that's chosen for its picture has every point on the map that's in its range.

These are proved of putting the masts' results together:
- A mast serves just the roofs in its range whose poles are within the limit. A roof's best mast is
  the one that needs the shortest pole, and a tie goes to the earlier mast.
- The ranking has each mast once. Each place goes to the remaining mast that adds the most customers,
  and a tie goes to the earlier mast.
- A mast's `new` is the number of customers that it adds, and its `alone` is the number that it serves.
  Neither counts a customer twice, however many of their roofs are served.
- A roof's ranked mast is the highest that serves that roof, and its ranked pole is for that mast.
- With mounts, roofs are one customer's if their names were read as the same, and not otherwise.

src/outlook.stet and src/fresnel.stet state the rules of sight for the proofs, src/walls.stet says
what an unbroken wall is, and the claims in src/survey.stet tie them to the code that runs, including
its vector code and its shortcuts. To read a file without its proofs, use
`stet doc src/sweep.stet --code`.

The proofs are about runs that finish. Indexes and overflow are checked as the program runs wherever
they aren't proved, and so is that a dot is inside its picture. That accepted input never fails such
a check is only tested. The proofs also rely on Stet to give parallel work a plain loop's result.

These are only tested:
- Reading the options and the files: that no mast or roof is left out, that each gets its own row's
  numbers, that a height that's missing or can't be read is refused, and that a cell with no data is
  never taken for ground. The quick readers are compared with the full ones.
- Recording which cells are holes, and that raising `--fill` never gains a roof.
- Dropping spaces, and refusing ditto marks and files that change while they're read.
- Storing each row's name and mount, refusing repeats, and grouping the roofs if there are mounts.
- That a whole run gives a row the status, best mast and best pole that it would get by itself.
- Turning zones on, and giving each mast its frequency and the clearance.
- Passing the options to each mast's work, gathering the results in the order of the masts, and
  handing them to the ranking.
- Working out each roof's `status`, including `grazing`, and the ranking's `total`.
- Keeping the best mast's `bare_pole` and `obstacle`, and writing the tables.
- Choosing a picture's cells, merging the masts' shades for coverage.png, the colors, the dots and
  the compression.

For those, tests run the command with several masts and any options, on generated maps of up to 800
cells on a side, and compare every row and pixel with a plain version that follows one ray at a time.
test/large.py runs eight masts on 25 million cells. It compares a sample of the poles and pixels with
another plain version, builds the ranking and every roof's masts again from runs of one mast each,
and compares the files that one, three and four threads write. With zones on, it compares a sample of
the poles and obstacles, every roof with the run that had zones off, and one thread with four. With
mounts, it builds the ranking again by customers, and compares every roof and picture with the run
that had none. test/open_country.py runs level and rolling plains of 400 million cells under time
limits, and compares a sample of the poles and obstacles.
