import globe { BoundingBox, Degrees, Displacement, Position, Route, Sphere }
import math { pi }
import random { Rng }

// On this sphere, a distance is a number of degrees.
pub fn degree_sphere() -> Sphere { Sphere(180.0 / pi) }

// A third of these are multiples of 45, a third are just off one, and the rest are anywhere. So
// poles, the date line, ties and opposite points all come up often.
pub fn any_angle(edit rng: Rng) -> Degrees {
  landmark = Degrees(45 * rng.below(8))
  reach = 10.pow(rng.below(10))
  match rng.below(3) {
    0 => landmark
    1 => landmark + Degrees.units(rng.below(2 * reach + 1) - reach)
    else => Degrees.units(rng.below(360_000_000_000))
  }
}

pub fn any_place(edit rng: Rng) -> Position { Position(any_angle(edit rng), any_angle(edit rng)) }

// Each power of ten is as likely, from a step up to 10° further from the pole than `at_least`.
pub fn near_a_pole(edit rng: Rng, at_least: Degrees = 0) -> Position {
  away = at_least + Degrees.units(rng.below(10.pow(1 + rng.below(10))))
  Position(if rng.below(2) == 0 { 90 - away } else { away - 90 }, any_angle(edit rng))
}

// Half of these radii are spread evenly over the powers of two, from 2e-308 to 1e307. The rest are
// crowded toward the smallest, whose short distances have the fewest digits.
pub fn any_sphere(edit rng: Rng) -> Sphere {
  crowding = if rng.below(2) == 0 { 1 } else { 2.pow(rng.below(10)) }
  Sphere((1.0 + rng.float()).ldexp(rng.below(2041) / crowding - 1022))
}

// Returns how far apart two headings are, from 0 to 180.
pub fn angle_between(a: F64, b: F64) -> F64 { ((a - b + 180.0).floor_mod(360.0) - 180.0).abs() }

// Returns a box for a test in which only the longitudes matter.
pub fn band(west: Degrees, east: Degrees) -> BoundingBox { BoundingBox(0, west, 10, east) }

// Returns a route on a heading. Its length is in degrees, unless it's on another sphere.
pub fn journey(start: Position, heading: F64, length: F64, on: Sphere = degree_sphere()) -> Route {
  on.route(start, Displacement(heading, length))
}

// Returns a route on the Earth that's some number of circumferences long.
pub fn laps(start: Position, heading: F64, turns: F64) -> Route {
  earth = Sphere.earth()
  journey(start, heading, turns * earth.circumference(), on: earth)
}

pub fn tokyo_to_san_francisco() -> Route {
  Route(Position(35.5494, 139.7798), Position(37.6213, -122.379))
}

// Half of these are between two places, and half are on a heading, for up to three turns. Many end
// at a pole or beside one, or miss one by less than a step.
pub fn any_route(edit rng: Rng) -> Route {
  start = any_place(edit rng)
  if rng.below(2) == 0 {
    end = any_place(edit rng)
    if end != start.opposite() { return Route(start, end) }
  }

  heading = if rng.below(3) == 0 { 180.0 * F64(rng.below(2)) } else { F64(any_angle(edit rng)) }
  arc = match rng.below(3) {
    0 => F64(90 - start.latitude * (2 * rng.below(2) - 1)) + 180.0 * F64(rng.below(3))
    1 => F64(any_angle(edit rng)) + 360.0 * F64(rng.below(3))
    else => F64(any_angle(edit rng))
  }

  journey(start, heading + any_nudge(edit rng), arc + any_nudge(edit rng))
}

// Returns nothing, half a step, where rounding is a toss-up, or anything else under two steps.
fn any_nudge(edit rng: Rng) -> F64 {
  sign = F64(2 * rng.below(2) - 1)
  match rng.below(4) {
    0 | 1 => 0.0
    2 => sign * 5e-10
    else => sign * 2e-9 * rng.float() * 0.1.powi(rng.below(6))
  }
}

// Returns fractions all along a route, and ever closer to its ends, down to the last few floats.
pub fn telling_fractions() -> List<F64> {
  var fractions = List.filled_by(65, i => F64(i) / 64.0)
  for i in 1..=53 { fractions.extend([1.0.ldexp(-i), 1.0 - 1.0.ldexp(-i)]) }
  for i in 1..=48 { fractions.push(1.0 - F64(i).ldexp(-53)) }
  fractions
}

// Bisects between a number that fails a test and one that passes, for the first that passes.
pub fn first_passing(failing: F64, passing: F64, passes: fn(F64) -> Bool) -> F64 {
  var outside = failing, inside = passing
  for _ in 0..64 {
    middle = (outside + inside) / 2.0
    if passes(middle) { inside = middle } else { outside = middle }
  }

  inside
}
