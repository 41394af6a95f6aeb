import globe { Displacement, Position, Route }
import random
import ./helpers { angle_between, any_angle, any_place, degree_sphere }
import ./known_routes { known_routes }

test "the heading on arrival matches a reference" {
  for known in known_routes {
    expect angle_between(Route(known.start, known.end).heading_at(1.0), known.arrival) < 1e-12
  }
}

test "a heading that's carried part of the way matches a reference" {
  route = Route(Position(35.5494, 139.7798), Position(37.6213, -122.379))

  // These come from turning a vector about the route's axis at 60 digits, in Python's mpmath.
  // North is taken at the place as it's rounded to whole steps, which is what `route.at` gives.
  (fraction, expected) = each(
    (-0.75, 187.0852054557854),
    (0.1, 204.81400688967526),
    (0.5, 233.41710772853173),
    (0.9, 263.4306144427978),
    (2.25, 276.9719200371599),
  )

  expect route.carry(each(200.0, -160.0, 920.0), fraction).is_near(expected, 1e-12)
}

test "a heading that's carried around an eighth of the globe comes back turned by 90" {
  (a, b, pole) = (Position(0, 135), Position(0, -135), Position.north_pole())
  heading = Route(pole, a).carry(Route(b, pole).carry(Route(a, b).carry(10.0)))
  expect angle_between(heading, 280.0) < 1e-12
}

test "north becomes south over the pole" {
  route = Route(Position(80, 30), Position(80, -150))
  expect angle_between(route.carry(0.0, 0.4), 0.0) < 1e-12
  expect angle_between(route.carry(0.0, 0.6), 180.0) < 1e-12
}

test "a carried heading keeps its angle to the way ahead, and to the way back" (seed: u32) {
  var rng = random.new(seed)
  for _ in 0..100 {
    (start, end, heading) = (any_place(edit rng), any_place(edit rng), 360.0 * rng.float())
    if end == start or end == start.opposite() { continue }
    (there, back) = (Route(start, end), Route(end, start))
    carried = there.carry(heading)
    expect angle_between(carried - back.start_heading, heading - there.start_heading + 180.0)
      < 1e-12
    expect angle_between(back.carry(carried), heading) < 1e-12
  }
}

test "a carried heading keeps its angle all along a route of any length" (seed: u32) {
  var rng = random.new(seed)
  for _ in 0..100 {
    (start, heading) = (any_place(edit rng), 360.0 * rng.float())
    journey = Displacement(F64(any_angle(edit rng)), 2.0 * F64(any_angle(edit rng)))
    route = degree_sphere().route(start, journey)
    fraction = if rng.below(2) == 0 { F64(rng.below(5)) / 4.0 } else { 3.0 * rng.float() - 1.0 }
    place = route.at(fraction)
    if place == start or place == start.opposite() { continue }

    // The start is straight behind for the first half of each lap, and then straight ahead.
    sine = (journey.distance * fraction).to_radians().sin()
    ahead = Route(place, start).start_heading + if sine > 0.0 { 180.0 } else { 0.0 }

    // Rounding the place by a step swings the way to the start by up to this much.
    tolerance = 1e-9 / sine.abs()
    expect angle_between(route.carry(heading, fraction) - ahead, heading - journey.heading)
      < tolerance
  }
}

test "a journey can be resumed from any point, even a pole" (seed: u32) {
  var rng = random.new(seed)
  sphere = degree_sphere()
  for _ in 0..100 {
    (start, heading) = (any_place(edit rng), 22.5 * F64(rng.below(16)))
    route = sphere.route(start, Displacement(heading, 720.0))
    fraction = F64(rng.below(33) - 16) / 16.0
    rest = Displacement(route.heading_at(fraction), 60.0)
    nonstop = sphere.add(start, Displacement(heading, 720.0 * fraction + 60.0))
    expect sphere.distance(sphere.add(route.at(fraction), rest), nonstop) < 3e-9
  }
}

test "going nowhere turns nothing" (place: Position) {
  expect Route(place, place).carry(123.4) == 123.4
}

test "nothing has turned at the start of a route" (place: Position, heading: u16) {
  route = degree_sphere().route(place, Displacement(F64(heading) / 7.0, 50.0))
  expect route.heading_at(0.0) == route.start_heading
  expect route.carry(123.4, 0.0) == 123.4
}

test "a heading to carry has to be finite" {
  expect Route(Position(0, 0), Position(0, 10)).carry(F64.nan()) fails :not_finite
}
