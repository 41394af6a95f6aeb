# Notes

## Rules that must always hold
1. Every spelling of the same place compares equal, and different places never do.
2. If I add to a position the displacement from it to another, I arrive at the other, across the
   date line and at the poles too.
3. I'm told that there's no single route when two points are exactly opposite, and only then.
4. A heading that I carry along a route keeps its angle to the route.
5. Joining two boxes loses no place of either, and takes the narrower way around.
6. The intersection of two boxes holds exactly the places that are in both.
7. A grown box misses no place that's within the distance, even over a pole.
8. A route's box contains every place that the route gives from 0 to 1, across the date line and at
   the poles too. Within about 0.01° of a pole, that can be many steps of longitude past its end.
   From (0, 0) to (89.999999999, 50), the east edge is 50.000097843.
9. If a box contains the place that a route gives at a fraction from 0 to 1, that fraction is in one
   of its stretches.
10. No place on a route is nearer than its nearest place, by more than three steps.
11. With a grid, every edge of a box is a whole multiple of the grid's size.
12. With a grid, a box's height and its width each differ by less than two grid sizes from what they
    are without one.
13. A route that ends at a pole gains no longitudes from any of its last half step, where its places
    are that pole. This holds at either pole, on any heading and from any start, but rule 8 outranks
    it. If a route misses the pole by all but exactly half a step, rounding can put a place off the
    pole again just before the end, and the box holds that place. If it also starts within about 0.1°
    of the pole, there can be too many such places to try. The box then keeps the longitudes of those
    that weren't tried, which come to under 0.1°.
14. The shortest route from a place that isn't a pole, to one that's at least 0.1° from both poles,
    has those places' longitudes as its box's sides. So does the route that follows their difference
    from the first.

## Other rules

### Positions and displacements
- A latitude past a pole is a spelling, so 100° N is 80° N on the far side.
- The date line's longitude is -180, and a pole's is 0. Only a box's east edge can be 180.
- A heading at a pole is measured as if one had walked there along the prime meridian. So from the
  north pole, heading h leads down longitude 180 - h, and from the south pole up longitude h.
- A float becomes a coordinate by rounding the digits that it prints as, with ties going to even.
- A distance below 2.2e-308 is rounded up, so different places are never 0 apart.
- A place minus itself is distance 0 on heading 0, as is a sum or an average of displacements that's
  exactly 0. One that's scaled by 0 keeps its heading.
- A displacement with a negative distance goes the opposite way.
- To keep rule 2, a difference that ends close to a pole may hold a private correction, which only
  moves a journey that ends on the same latitude. It then isn't equal to one that's rebuilt from its
  heading and distance. Arithmetic drops the correction, apart from interpolating at 0 or 1.
- Positions count as balanced if their center of mass is within 1e-13 radii of the center, since
  rounding would then decide their average. So near the poles, two places can have a route but no
  average. For two on the Earth that are 0.1 mm from opposite, it can be 150 m from their midpoint.

### Boxes
- A box goes all the way around if `east` is given as 360 or more above `west`, or if it leaves no
  longitude out. It then runs from -180 to 180. A box from 180 to -180 is just the date line.
- A box that reaches a pole holds it, whatever its longitudes. A pole by itself adds no longitudes
  to a join.
- An intersection that's just the two poles lists the south one first.
- A box can't grow by a negative distance. It grows by the distance rounded up to the next step, and
  its sides are rounded outward again. So growing by exactly 1° moves the south edge by 1.000000001°,
  and (0, 0) grown by that on a grid of 1 is (-2, -2, 2, 2).
- An edge that a grid rounds to a pole doesn't take the box all the way around.

### Where a route goes
- The box of a full turn or more goes all the way around, unless the route runs along meridians. It
  does if it starts at a pole, or its heading is exactly 0 or 180. If it then passes through a pole,
  it uses two opposite meridians, and the tie is settled as for joins.
- For the nearest place, distances tie if they're within a step, which includes exactly one step. Of
  several laps, the first is taken. Whether the start wins depends on the route:
  - If it ends before it comes abreast of the place, the start wins unless the end is over a step nearer.
  - If it leads away and later comes abreast, the start wins unless it then gets over a step nearer.
  - If it leads toward the place and comes abreast, the start wins if all of it is equally near.
- An end is preferred to a nearest place that only differs from it by rounding, and is no nearer.
- A place is on neither side if it's at most a step from the route's great circle.
- For stretches, a mere touch of a box counts as inside, and so does a pole that the box reaches.
- A route of no length has the box of just its place. Its nearest place is at 0, on neither side, and
  it's inside a box from 0 to 1 or not at all.
