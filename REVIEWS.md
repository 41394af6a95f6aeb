# Reviews

## 2027-01-08, at 4dddab9
**No bug found.** Everything was called from a separate project that adds the package.

### What was tried
- 60,000 routes against mpmath at 60 digits. They favored poles, the date line, nearly opposite ends,
  half steps and up to 96 laps, on radii from 2.3e-308 to 1e300. No box or stretch missed a sampled
  place, and every side was right. Places, nearest places, stretches and boxes' edges were within two
  steps, and headings within 2e-13°. Boxes' widths weren't compared for routes that end within 1° of
  a pole or all but touch one.
- About 60,000 each of round trips, grown boxes, averages of places, displacement sums and blends,
  and floats made into positions. All were within what README.md and NOTES.md allow.
- Those routes' boxes and grown boxes on random grids, against whole-number rounding. All were equal.
- By hand: grids at the poles and the date line, sides that meet, bad sizes, the largest and least
  `Degrees` and floats, NaN and infinities, positions as a Map's keys, the README's examples and the
  demo. Nothing panicked.
- `average` and `around` of a million places that are random, all the same or evenly spaced. Each
  took under half a second.

### For the owner to decide
Each of these is as README.md or NOTES.md says, so none counts as a bug.
1. **A grid can add a whole row or column that isn't needed.** It rounds an edge that's already a
   step too far out. No place is lost, but the weather request is larger.
   - (0, 0) grown by exactly 1° on a grid of 1 is (-2, -2, 2, 2). That's 16 cells, where 4 would do.
   - The route from (45, 0) to (-89, 175) on a grid of 1 has the east edge 176. Flown the other way,
     it has 175. This happened to 1,215 of 2.8 million routes between whole-degree places, all of
     which end at latitude ±89.
2. **Swapped coordinates aren't noticed.** Tokyo with its longitude first,
   `Position.from_floats(139.7798, 35.5494)`, is (40.2202, -144.4506), in the Pacific. Every spelling
   is accepted on purpose, and there's no strict call for someone who reads a file.
3. **A box from 180 to -180 is just the date line,** though one from -180 to 180 goes all the way
   around. So swapping the whole world's sides gives a box of no width, with no failure.

The other named gap that was tried is already settled: the average of (30, 40) and
(-30, -139.999999999) is 14 m from their route's midpoint.
