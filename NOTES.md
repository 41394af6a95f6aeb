# Notes

## Open questions about the spec
- **Is a latitude past a pole a spelling, or a mistake?** The spec says "every spelling", so 100° N
  is taken as 80° N on the far side. The price is that a latitude and a longitude that were swapped
  aren't noticed.
- **What is the intersection of two boxes that meet at both ends?** One box around both parts would
  hold places that the two don't share, so the answer is a list of up to two boxes.
- **Which average is meant?** It's the point of the surface above the positions' center of mass, and
  not the point with the least squared distance along the surface. For two positions they agree.
- **Are displacements added and averaged too, or only positions?** Both are. Displacements combine
  as arrows from one place, as a wind and an airspeed do.

## Rules that must always hold
1. Every spelling of the same place compares equal, and different places never do.
2. If I add to a position the displacement from it to another, I arrive at the other, across the
   date line and at the poles too.
3. I'm told that there's no single route when two points are exactly opposite, and only then.
4. A heading that I carry along a route keeps its angle to the route.
5. Joining two boxes loses no place of either, and takes the narrower way around.
6. The intersection of two boxes holds exactly the places that are in both.
7. A grown box misses no place that's within the distance, even over a pole.
