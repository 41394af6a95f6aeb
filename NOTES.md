# Notes

## Open questions about the spec
- **May a displacement hold more than a heading and a distance?** Close to a pole, different places
  have the very same two floats, so those alone can't keep rule 2. A difference that ends there now
  holds a private correction too, of under 1e-12 degrees along the surface. The price is that it
  isn't equal to a displacement that's rebuilt from its heading and distance. The other choice is to
  let rule 2 miss by that much within 0.1° of a pole.
- **Is a latitude past a pole a spelling, or a mistake?** The spec says "every spelling", so 100° N
  is taken as 80° N on the far side. The price is that a latitude and a longitude that were swapped
  aren't noticed.
- **What is the intersection of two boxes that meet at both ends?** One box around both parts would
  hold places that the two don't share, so the answer is a list of up to two boxes.
- **Which average is meant?** It's the point of the surface above the positions' center of mass, and
  not the point with the least squared distance along the surface. For two positions they agree.
- **How precise must the average of nearly balanced positions be?** It's worked out in floats. For
  two places on the Earth that are 0.1 mm from opposite, it can be 150 m from their route's midpoint.
  Near the poles two places can be closer still to opposite, and then have a route but no average.
  Doing better would take wider arithmetic, or a special case for two.
- **Should the two poles alone be joined along longitude 0?** They are, since that's a pole's own
  longitude. The rule for other ties would give -180.
- **Are displacements added and averaged too, or only positions?** Both are. Displacements combine
  as arrows from one place, as a wind and an airspeed do.

## Rules that must always hold
1. Every spelling of the same place compares equal, and different places never do.
2. If I add to a position the displacement from it to another, I arrive at the other, across the
   date line and at the poles too.
3. I'm told that there's no single route when two points are exactly opposite, and only then.
4. A heading that I carry along a route keeps its angle to the route.
5. Joining two boxes loses no place of either, and takes the narrower way around.
6. The intersection of two boxes holds exactly the places that are in both.
7. A grown box misses no place that's within the distance, even over a pole.

## Other rules
- The date line's longitude is -180, and a pole's is 0. Only a box's east edge can be 180.
- A heading at a pole is measured as if one had walked there along the prime meridian. So from the
  north pole, heading h leads down longitude 180 - h, and from the south pole up longitude h.
- A float becomes a coordinate by rounding the digits that it prints as, with ties going to even.
- A place minus itself is distance 0 on heading 0, as is a sum or an average of displacements that's
  exactly 0. One that's scaled by 0 keeps its heading.
- A difference's correction only moves a journey that ends on the same latitude. Arithmetic on
  displacements drops it, except that interpolating at 0 or 1 returns that end as it is.
- A displacement with a negative distance goes the opposite way. A box can't grow by one.
- A radius is any float from the smallest normal one, about 2.2e-308, whose circumference fits in a
  float. A smaller one is refused, since its distances would have too few digits to keep rule 2.
- A distance below 2.2e-308 is rounded up, so different places are never 0 apart.
- Positions count as balanced if their center of mass is within 1e-13 radii of the center, since
  rounding would then decide the answer.
- A box goes all the way around if `east` is given as 360 or more above `west`, or if it leaves no
  longitude out. It then runs from -180 to 180. A box from 180 to -180 is just the date line.
- A box that reaches a pole holds it, whatever its longitudes. A pole by itself adds no longitudes
  to a join.
- Of two equally narrow boxes, `join` and `around` take the one whose west edge is less. But the two
  poles by themselves are joined along longitude 0.
- An intersection's pieces are in order of their west edges, and the south pole is before the north.
- A box grows by the distance rounded up to the next step, and its sides are rounded outward again.
  So growing by exactly 1° moves the south edge by 1.000000001°. Growing by 0 changes nothing.
