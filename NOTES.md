# Notes

## Open questions
- **What is a "new" customer?** SPEC.md doesn't say. Here it's a roof that no mast higher in the
  ranking serves. No mast is taken to be built already.
- **How tall a pole will an installer put up?** A roof counts as served if 3 m is enough, and
  `--max-pole` changes that.
- **Is a bare line of sight enough?** SPEC.md speaks only of sight, so no room is kept for a radio
  link's Fresnel zone, and a line that just touches the ground is clear.
- **Is the earth round?** SPEC.md doesn't say, but its bulge is a 6 m hill in the middle of a 20 km
  link. So it counts, unless `--flat` is given.

## Rules that must always hold
1. A roof's pole clears all the ground on its ray, and one a centimetre shorter wouldn't. Slopes are
   compared exactly.
2. Each cell belongs to one fixed ray of each mast, so neither the wedges nor the number of threads
   changes any result.
3. Raising a mast never loses a roof.
4. A roof beyond a mast's range never counts for it.
5. No customer is counted as new twice, and each mast in the ranking adds at least as many as any
   below it would have.
6. A damaged or incomplete input is refused, and never guessed at.
