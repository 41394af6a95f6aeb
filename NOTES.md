# Notes

## Open questions about the spec
None.

## Rules that must always hold
1. Every spelling of the same place compares equal, and different places never do.
2. If I add to a position the displacement from it to another, I arrive at the other, across the
   date line and at the poles too.
3. I'm told that there's no single route when two points are exactly opposite, and only then.
4. A heading that I carry along a route keeps its angle to the route.
5. Joining two boxes loses no place of either, and takes the narrower way around.
6. The intersection of two boxes holds exactly the places that are in both.
7. A grown box misses no place that's within the distance, even over a pole.
8. A route's box contains every place that the route gives from 0 to 1, across the date line and at
   the poles too.
9. If a box contains the place that a route gives at a fraction from 0 to 1, that fraction is in one
   of its stretches.
10. No place on a route is nearer than its nearest place, by more than three steps.
11. With a grid, every edge of a box is a whole multiple of the grid's size.
12. With a grid, a box's height and its width each differ by less than two grid sizes from what they
    are without one.
13. A route that ends at a pole gains no longitudes from its last half step.
14. The shortest route from a place that isn't a pole, to one that's at least 0.1° from both poles,
    has those places' longitudes as its box's sides.

## Other rules
- A latitude past a pole is a spelling, so 100° N is 80° N on the far side.
- The date line's longitude is -180, and a pole's is 0. Only a box's east edge can be 180.
- A heading at a pole is measured as if one had walked there along the prime meridian. So from the
  north pole, heading h leads down longitude 180 - h, and from the south pole up longitude h.
- A float becomes a coordinate by rounding the digits that it prints as, with ties going to even.
- A place minus itself is distance 0 on heading 0, as is a sum or an average of displacements that's
  exactly 0. One that's scaled by 0 keeps its heading.
- A difference that ends close to a pole may hold a private correction, of under 1e-12 degrees along
  the surface, to keep rule 2. It then isn't equal to one that's rebuilt from its heading and distance.
- A difference's correction only moves a journey that ends on the same latitude. Arithmetic on
  displacements drops it, except that interpolating at 0 or 1 returns that end as it is.
- Displacements are added and averaged as arrows from one place, as a wind and an airspeed are.
- A displacement with a negative distance goes the opposite way. A box can't grow by one.
- A radius is any float from the smallest normal one, about 2.2e-308, whose circumference fits in a
  float. A smaller one is refused, since its distances would have too few digits to keep rule 2.
- A distance below 2.2e-308 is rounded up, so different places are never 0 apart.
- The average of positions is the point of the surface above their center of mass.
- That average is worked out in floats. For two places on the Earth that are 0.1 mm from opposite, it
  can be 150 m from their route's midpoint. Near the poles, two places can have a route but no average.
- Positions count as balanced if their center of mass is within 1e-13 radii of the center, since
  rounding would then decide the answer.
- A box goes all the way around if `east` is given as 360 or more above `west`, or if it leaves no
  longitude out. It then runs from -180 to 180. A box from 180 to -180 is just the date line.
- A box that reaches a pole holds it, whatever its longitudes. A pole by itself adds no longitudes
  to a join.
- Of two equally narrow boxes, `join` and `around` take the one whose west edge is less. But the two
  poles by themselves are joined along longitude 0.
- An intersection is a list of up to two boxes, since boxes can meet at both ends. They're in order
  of their west edges, and the south pole is before the north.
- A box grows by the distance rounded up to the next step, and its sides are rounded outward again.
  So growing by exactly 1° moves the south edge by 1.000000001°. Growing by 0 changes nothing,
  apart from putting the box on a grid if there is one.

### Where a route goes
- A route's box is the smallest that holds all of it. It follows the route's own way around, and a
  full turn or more goes all the way around, unless it runs along meridians.
- A route runs along meridians if it starts at a pole, or its heading is exactly 0 or 180. If it
  passes through a pole it uses two opposite ones, and the tie is settled as for joins.
- A place within half a step of a pole is that pole, so rule 13 holds for all of that half step, at
  either pole, on any heading and from any start.
- Rule 8 outranks rule 13. If a route misses a pole by all but exactly half a step, rounding can put
  a place off the pole again just before the route ends there, and the box holds that place. If it
  also starts within about 0.1° of the pole, there can be too many such places to try. The box then
  keeps the longitudes of those that weren't tried, which come to under 0.1°.
- Ties for the nearest place go to the earliest, so to the first lap. Distances tie if they're within
  a step, which includes exactly one step. Whether the start wins depends on the route:
  - If it ends before it comes abreast of the place, the start wins unless the end is over a step nearer.
  - If it leads away and later comes abreast, the start wins unless it then gets over a step nearer.
  - If it leads toward the place and comes abreast, the start wins if all of it is equally near.
- A nearest place at an end has a fraction of exactly 0 or 1. An end is preferred to a point that only
  differs from it by rounding, and is no nearer.
- A place is on neither side within a step of the route's great circle, or exactly a step from it.
- Stretches are in order of travel, and never overlap or touch. A route that starts inside enters at
  exactly 0, and one that ends inside leaves at exactly 1. Edges, a mere touch and a pole that the box
  reaches all count as inside.
- Stretches are refused for over 100 full turns. Up to half a step more is let through, so that 100
  times a sphere's circumference is never refused for its rounding.
- A route of no length has the box of just its place. Its nearest place is at 0, on neither side, and
  it's inside a box from 0 to 1 or not at all.
- Rule 14 also covers the route that follows the difference of those two places from the first.
- Apart from the sides in rule 14, a route's box may be three steps too large along the surface. A
  stretch may include places that far outside its box. Neither may be too small.
- Those three steps are measured where the route reaches that edge. Within about 0.01° of a pole,
  `at` can give a longitude that's many steps past the end's, and the box holds that place. From
  (0, 0) to (89.999999999, 50), the east edge is 50.000097843.

### Boxes on a grid
The sizes of boxes that are given above are those without a grid.
- A grid's lines are the whole multiples of its size, from the equator and the prime meridian. A size
  is refused unless it's above 0 and goes into 90 a whole number of times.
- Each edge of the answer without a grid is rounded outward to a line, which keeps rules 7 and 8. An
  edge that's on a line stays there, and one that's a single step past it goes on to the next. So
  (0, 0) grown by exactly 1° on a grid of 1 is (-2, -2, 2, 2).
- A box goes all the way around if it did without the grid, or if its rounded sides meet or pass each
  other. It then runs from -180 to 180. An edge that's rounded to a pole doesn't make it do so.
