# Reviews

## 2027-01-08, at 2880f39 (after mounts)
Two bugs: one of speed, and one that needs the map to change during a run. Neither is about mounts.

### Bugs, worst first
**1. A fine map of flat country takes minutes.**
- Input: 20,000 by 20,000 cells of 1 m, as from a lidar survey of 20 km square, all of height 0. As in
  README.md's first large run, there are 40 masts of 20 m that reach 15 km, and 200,000 roofs. Both
  are spread evenly at random, and the roofs are 5 m tall, two to a customer.
- Right answer: SPEC.md says "Large maps must take seconds". README.md warns that long reaches and
  level ground are slower, but the longest time that it gives is 10 s.
- What it did, on four cores with AVX-512, where README.md's first run takes 0.4 s:

| Run | Time |
|-|-|
| Zones off | 52 s, and 60 s a second time |
| `--mhz 5800` | 141 s |
| `--mhz 5800`, on ground that rolls 2 m up and down | 124 s |
| `--mhz 900`, with only 20,000 of the roofs | 128 s |
| `--mhz 900` | unfinished when I stopped it after 520 s |

**2. A map that's edited in place while it's read gives a wrong answer, with no warning.**
- Input: 10,000 by 10,000 cells of 1 m from 0,0, all `100.000` but for a wall of `150.000` along row
  9,990. The mast is `M,5,9999,10,11000`, and the roof is `R,5,0,5`. 40 ms into the run, another
  program writes the wall over row 10, and then levels row 9,990. The file's size doesn't change.
- Right answer: `blocked`, since the file had a wall at every moment, or else a refusal. A map that's
  cut short or replaced by `cp` meanwhile is refused with "it's busy", and one that's replaced by `mv`
  gives the old map's answer.
- What it did: exit 0 and `R,in_sight,M,0.00,M,0.00`, five times out of five. Overwriting a whole map
  by `dd conv=notrunc` during a run on one core also gave a tally that was neither map's. This should
  be rare, since a map is read within seconds.

### For the owner to decide
These follow the program's rules, or fairly could, but may hurt a user. Cells here are 10 m unless
said, and count from 0 at the southwest. The runs had `--flat`.
- **Two customers who share a name count as one.** `Smith` at `house` and `Smith` at `barn`, 400 m
  apart, give a `new` of 1, with no warning. Without mounts, that was refused.
- **`ranked_mast` may name a mast that isn't worth building.** If West serves only a farm's house and
  East only its barn, East's `new` is 0, yet it's the barn's `ranked_mast`. Counting the farm once,
  which is NOTES.md's open question, does fit SPEC.md's "new customers served".
- **A ray can miss a tree that's right on the line.** With a 10 m mast at 0,0, a 13 m cell at 25,5 and
  a 10 m roof at 30,6, the roof is `in_sight`. With the three in one row, it's `blocked`, with 3.60.
- **A wall next to the mast is missed.** A 10 m mast at 0,0, shut in by 30 m cells at 1,0 and 0,1, has
  5 m roofs at 3,3 and 3,2 `in_sight`. The ticket on walls allows that.
- **No room is kept beside a link.** On 1 m cells, a 2 km link at 5800 MHz is `in_sight` through a gap
  of 1 m between two 50 m towers at its middle, where its room is about 3 m.
- **A blurred hole is taken for a pit.** A cell of -4990 or -9998.999, as resampling a hole of -9999
  can leave, is ground, and the roofs behind it are `in_sight`.
- **A zero-width space (U+200B) isn't dropped,** though NOTES.md says "spaces of any kind". After `Ann`
  it makes a second customer, and after the heading `mhz` it leaves zones off, with no warning.
- **A ' may be put inside a name or a mount,** where NOTES.md says only "in front". The mount
  `house,+2m` is written as `house,'+2m`, so it no longer matches the roofs' file.
- **Two gaps that the owner has settled are still there.** A map whose last height is cut from `10` to
  `1` changed a roof's pole from 1.00 to 10.00, and a map in degrees with cells of 0.0167 is accepted.

### Tried, with no bug found
- The 29 given cases, and 38,000 random runs against a separate model of README.md's rules. They mixed
  mounts, zones, holes, ties, exact ranges, both readers, 1 to 4 cores, and the limits of heights,
  cell sizes and ranges. Both tables, the tally, the dots, sampled shades and every PNG's checksums
  agreed, and nothing panicked.
- Odd text: blank and repeated mounts, quotes, line breaks in cells, formulas, byte-order marks, lone
  CRs, a file given twice over, and many spellings of numbers and of -9999.
- Pipes (named, slow or cut short), links to and from the inputs, a full output, and poles.csv as input.
- Size: 3 million quoted rows, 200,000 mounts of one name, 500,000 roofs in one cell, 10,000 tied
  masts, heights of 20 digits and `--pixels 32768` each took under 10 s. Maps of 262,144 by 300 cells
  took 24 s at 100 MHz. No machine without AVX-512 was tried.

## 2027-01-08, at fa30e49 (a second look)
No new bug. The code hasn't changed since the review above, so its two bugs and its list still stand.

### For the owner to decide
An owner could fairly accept each of these, but they may hurt a user. All but the last exit with 0 and
no warning. Cells are 10 m unless said, and count from 0 at the southwest.
- **A cautious `--fill` can serve a blocked roof,** since a roof or a mast in a hole stands on the
  fill. Take the row `100 100 150 100 -9999`, with a 10 m mast in the first cell and a 5 m roof in the
  last. `--fill 100` gives `blocked`, with 85.00. `--fill 1000`, meant to make holes block, gives
  `in_sight`.
- **Ditto marks lose a customer.** In a list with an extra column `street`, the rows `Bo,20,0,5,"` and
  `Cy,30,0,5,"` are read as one, as CSV's rules have it. Cy is in neither poles.csv nor the tally.
- **A map's lines needn't match `ncols`.** Take four lines of `0 0 50 0 0`, a 10 m mast at 0,1 and a 5 m
  roof at 3,1. The roof is `blocked`, with 65.00, but `in_sight` if `ncols` and `nrows` are swapped.
- **A roof on a bare hillside can be `blocked`,** since its ray passes uphill of it. Take 40 by 40 cells
  of 90 m that rise evenly to the north by 1 in 5, `--flat`, and a 20 m mast at 0,0. A 5 m roof at 31,16
  needs 3.24, though nothing is in its way. README.md's "up to about 1 m" is only for 10 m cells.
- **The earth's fall is rounded down to a centimetre,** which neither README.md nor NOTES.md says, and
  distance magnifies that. Take a level row with a 20 m mast in cell 0, 19.32 in cell 41, and a 5.1 m
  roof in cell 1,500. The roof is `blocked`, with 3.27, where the exact curve gives 2.91 and
  `needs_pole`. Case 3 of the ticket on zones needs this rounding, so I don't call it a bug.
- **Two runs into one folder mix their files.** Started together with different `--max-pole`s, 37 of 50
  pairs left a folder that was neither run's. README.md warns of a mix only after a failed run.
- **A space outside a cell's quotes is refused,** as in `Ann, 10, 0, 5, "silo, top"`, though NOTES.md
  says that spaces around a cell are dropped. So is a spreadsheet's empty row, `,,,`. Both name the line.

### Tried, with no bug found
- Without AVX-512, and long rays: 5,196 random maps of about 256 to 65,700 cells in length, with heights
  and ranges at the edges where the sweep changes its arithmetic. The usual, `--no-avx512` and `--dev`
  builds wrote the same files, with `STET_CORES` from 1 to 64. Turning a map by a right angle changed
  nothing in poles.csv, and 15,588 rows' best poles agreed with my own model. No ARM machine was tried.
- 46,000 inputs with a few bytes damaged, each with and without a quoted cell, so that both readers of
  roofs were used. They agreed, nothing panicked, and no refusal wrote anything.
- Options in other orders and spellings, odd folder names, 16 pairs of a mark and a cell, four equal runs
  into one folder at once, 100 runs killed within 25 ms and then a restart, and a limit on file size.
- Size: a map of 10,000 by 10,000 cells, all on one line or one to a line, took under 1 s. One of 66,000
  by 66,000 (8.7 GB) took 8 s with one mast. Pictures 32,768 wide, in three chunks, had right checksums.
  A town on 5,000 by 5,000 cells of 1 m, with 200 masts and 40,000 roofs, took 3.5 s, or 12 s at
  5800 MHz. 5,000 masts that each reach all of 200,000 roofs took 31 s and 2.2 GB.
