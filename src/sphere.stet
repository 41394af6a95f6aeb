// Everything that depends on a radius.

import math { tau }
import ./angles { Degrees }
import ./bounding_box { BoundingBox }
import ./displacement { Displacement }
import ./great_circle
import ./grid { Grid }
import ./nearest { Nearest }
import ./numbers { BadNumber, check_finite, checked }
import ./position { Position }
import ./route { NoSingleRoute, Route }

// An arc is stretched by this much before a box grows by it. It's some ten times the rounding error
// of `distance`, so a place that measures as near enough is never left out.
const rounding_allowance = 1.0 + 1e-14

// Distances are in the same unit as the radius.
pub type Sphere { pub readonly radius: F64 }
  claim @radius >= F64.smallest_normal() and @radius.is_finite()

pub Sphere is Equal

// Fails unless the radius is at least the smallest normal float, which is about 2.2e-308, and the
// circumference fits in a float.
pub fn Sphere.new(radius: F64) -> Sphere fails BadNumber {
  claim succeeds == (radius >= F64.smallest_normal() and (radius * tau).is_finite())

  check_finite(radius)
  if radius <= 0.0 { fail :radius_not_positive }

  // Smaller floats have fewer digits, so a distance would no longer lead to the right place.
  if radius < F64.smallest_normal() { fail :radius_too_small }
  _ = checked(radius * tau)
  Sphere { radius }
}

// The Earth's mean radius in meters, as the International Union of Geodesy and Geophysics gives it.
pub fn Sphere.earth() -> Sphere { Sphere { radius: 6_371_008.8 } }

pub fn Sphere.circumference(self) -> F64 { @radius * tau }

// Returns the length of the shortest way along the surface. Opposite points have one too.
pub fn Sphere.distance(self, a: Position, b: Position) -> F64 {
  @length_of(great_circle.arc_between(a, b))
}

// Up to this latitude, a step of longitude is some hundred times longer than the rounding error of
// a displacement, so its floats alone lead to the right place.
const max_latitude_without_correction: Degrees = 89

// Returns `end` minus `start`, which is the displacement that leads from `start` to `end` by the
// shortest way. From a place to itself, that's a distance of 0 on heading 0.
pub fn Sphere.subtract(self, end: Position, start: Position) -> Displacement fails NoSingleRoute {
  claim fails == start.is_opposite(end)

  route = Route(start, end)
  rounded = Displacement(route.start_heading, @length_of(route.arc)) catch _ {
    panic("a distance is less than the circumference, which is finite")
  }

  if end.latitude.abs() <= max_latitude_without_correction { return rounded }
  reached = @add(start, rounded) catch _ { panic("the shortest way is at most about half a turn") }
  rounded.aimed_at(end, reached)
}

// Returns where one ends up by setting out on the displacement's heading and never turning. It may
// go around many times, and only fails if the number of degrees doesn't fit in a float.
pub fn Sphere.add(self, start: Position, displacement: Displacement) -> Position fails BadNumber {
  @route(start, displacement).end
}

// Returns the route that `add` follows. Since the heading is given, it can lead to the opposite
// point, or go the long way around.
pub fn Sphere.route(self, start: Position, displacement: Displacement) -> Route fails BadNumber {
  Route.setting_out(start, displacement, @arc_of(displacement.distance))
}

// Returns the place on a route, between its ends or at one, that's nearest to another. If both
// ends, several laps or the whole route are equally near to within a step, it's the earliest.
pub fn Sphere.nearest(self, route: Route, place: Position) -> Nearest {
  claim result.place == route.at(result.fraction)
  claim identical(result.distance, @distance(place, result.place))

  nearest.on_route(route, place, self)
}

// Returns the smallest box that holds every place within a distance of this one, with its edges
// rounded outward. If that reaches a pole, it goes all the way around. Given a grid, each edge of
// that box is then rounded outward to a line.
pub fn Sphere.grow(self, box: BoundingBox, distance: F64, grid: Grid? = none) -> BoundingBox
    fails BadNumber {
  claim succeeds == (distance.is_finite() and distance >= 0.0)
  claim if succeeds { result.covers(box) }
  claim if succeeds and grid is none {
    if distance == 0.0 { result == box } else { result.is_ring_if_at_pole() }
  }

  claim if succeeds and grid is none and distance > 0.0 {
    result.is_taller_by(box, (distance / @radius).to_degrees())
  }

  claim if succeeds and grid is none and distance > 0.0 { result.is_wider_to_match(box) }

  check_finite(distance)
  if distance < 0.0 { fail :negative_distance }
  if distance == 0.0 { return box.on_grid(grid) }

  box.grown(arc_to_grow_by((distance / @radius).to_degrees())).on_grid(grid)
}

// Returns the exact arc that a box grows by. Half a turn reaches everywhere.
fn arc_to_grow_by(arc: F64) -> Degrees {
  proved require arc >= 0.0

  claim 0 < result <= 180
  claim result == 180 or F64(result.units) >= arc * 1e9 * (1.0 + 5e-15)
  claim arc >= 180.0 or F64(result.units) <= arc * 1e9 + 1.01

  stretched = arc * rounding_allowance
  if arc >= 180.0 or stretched >= 180.0 { 180 } else { angles.strictly_above(stretched) }
}

fn Sphere.arc_of(self, distance: F64) -> F64 { checked((distance / @radius).to_degrees()) }

fn Sphere.length_of(self, arc: F64) -> F64 {
  length = arc.to_radians() * @radius

  // A float this small has few digits. Rounding it down could put different places 0 apart, or lose
  // more than `rounding_allowance` makes up for.
  if arc > 0.0 and length < F64.smallest_normal() { length.nextafter(1.0) } else { length }
}
