# Reviews

## 2027-01-08, at 4dddab9
**No bug found.** Everything was called from a separate project that adds the package.

### What was tried
- 60,000 routes against mpmath at 60 digits. They favored poles, the date line, nearly opposite ends,
  half steps and up to 96 laps, on radii from 2.3e-308 to 1e300. No box or stretch missed a sampled
  place, and every side was right. Places, nearest places, stretches and boxes' edges were within two
  steps, and headings within 2e-13°. Boxes' widths weren't compared for routes that end within 1° of
  a pole or all but touch one.
- About 60,000 each of round trips, grown boxes, averages of places, displacement sums and blends,
  and floats made into positions. All were within what README.md and NOTES.md allow.
- Those routes' boxes and grown boxes on random grids, against whole-number rounding. All were equal.
- By hand: grids at the poles and the date line, sides that meet, bad sizes, the largest and least
  `Degrees` and floats, NaN and infinities, positions as a Map's keys, the README's examples and the
  demo. Nothing panicked.
- `average` and `around` of a million places that are random, all the same or evenly spaced. Each
  took under half a second.

### For the owner to decide
Each of these is as README.md or NOTES.md says, so none counts as a bug.
1. **A grid can add a whole row or column that isn't needed.** It rounds an edge that's already a
   step too far out. No place is lost, but the weather request is larger.
   - (0, 0) grown by exactly 1° on a grid of 1 is (-2, -2, 2, 2). That's 16 cells, where 4 would do.
   - The route from (45, 0) to (-89, 175) on a grid of 1 has the east edge 176. Flown the other way,
     it has 175. This happened to 1,215 of 2.8 million routes between whole-degree places, all of
     which end at latitude ±89.
2. **Swapped coordinates aren't noticed.** Tokyo with its longitude first,
   `Position.from_floats(139.7798, 35.5494)`, is (40.2202, -144.4506), in the Pacific. Every spelling
   is accepted on purpose, and there's no strict call for someone who reads a file.
3. **A box from 180 to -180 is just the date line,** though one from -180 to 180 goes all the way
   around. So swapping the whole world's sides gives a box of no width, with no failure.

The other named gap that was tried is already settled: the average of (30, 40) and
(-30, -139.999999999) is 14 m from their route's midpoint.

## 2027-01-08, at 86a7a0d
**One minor bug.** This review looked where the last didn't, also from a separate project.

### Bug: a route that ends at a pole can have a box that's 180° too wide
- **Input:** `Sphere.earth().route(Position(27.72, 33), Displacement(0.0, 6_925_229.597)).bounding_box()`.
  That's due north, for the distance to the pole rounded to a millimeter.
- **Right answer:** (27.72, 33, 90, 33), as `Route(route.start, route.end)` gives. The route goes
  0.49976 of a step past the pole, and its `end` is the pole. NOTES.md says that such a route "gains
  no longitudes from its last half step". All of 200,000 sampled places are in that box, including
  those at the last 100,000 floats up to 1.
- **What it did:** (27.72, -147, 90, 33). On a grid of 1 that's 11,340 cells, for a route along a line.
- **How much it matters:** little. No place is lost, and it was only seen from 0.499 to 0.5 of a step
  past the pole, which is 0.1 µm. Of 179,999 such routes, one from each thousandth of a degree, 20,015
  end at the pole, and 20 of those have the wide box.

### What else was tried
The reference was mpmath at 60 digits. All of these were as README.md and NOTES.md say.
- The widths that the last review left out: 60,000 routes between places that end beside a pole, or
  all but touch one. None was too narrow, and the most extra was 0.0016°, one step from a pole.
- 60,000 routes against their own boxes. Each held every sampled place, and was one stretch from 0
  to 1. A third followed a difference that ends beside a pole, from a start that it wasn't made for.
- 25,000 routes and boxes on multiples of 5°, which are full of corners, touches and shared edges,
  against the exact list of stretches. None was missing, added or cut in two.
- 30,000 nearest places that favor ties, on routes of up to 1e15 laps.
- 30,000 places, headings and carried headings, at fractions from -3 to 4.
- Exactly 100 turns, and a hair more, on 5,000 radii.
- 10,000 averages of one place repeated, which were exact, and 10,000 of one among opposite pairs,
  which were within 2e-14° of it along the surface.
- Printing, forging a position, a sphere or a grid from outside (it doesn't compile), and `stet release`.

A JavaScript build compiles, but wasn't run.

### For the owner to decide
Both are within what README.md and NOTES.md allow, so neither counts as a bug.
1. **A mere touch can be a long stretch,** since its places stay within three steps of the box. From
   (0, 0) on heading 60 for half a turn, a route touches (30, 0, 40, 180) at one point, but its stretch
   is 77 m long. On heading 89.999, its touch of (0.001, 0, 40, 180) is 14 km long. So a caller can't
   tell a touch from a crossing by its length.
2. **Going just past a pole adds half of all longitudes, without warning.** From (80, 33), the pole is
   1,111,950.8 m due north. A route of 1,111,951 m has the box (80, -147, 90, 33). That's right, but
   anyone who rounds the distance up gets it.
