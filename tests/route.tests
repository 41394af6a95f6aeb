import globe { Displacement, NoSingleRoute, Position, Route, Sphere }
import random
import ./helpers { any_place, degree_sphere }

test "interpolating takes the short way over the date line" {
  route = Route(Position(0, 170), Position(0, -170))
  expect route.at(0.25) == Position(0, 175)
  expect route.at(0.5) == Position(0, 180)
  expect route.at(0.75) == Position(0, -175)
}

test "interpolating goes over a pole" {
  route = Route(Position(80, 30), Position(80, -150))
  expect route.at(0.5) == Position.north_pole()
  expect route.at(0.75) == Position(85, -150)
}

test "a fraction beyond the ends carries on" {
  route = Route(Position(0, 0), Position(60, 0))
  expect route.at(-0.5) == Position(-30, 0)
  expect route.at(2.0) == Position(60, 180)
}

test "a route to the same place stays there" (place: Position) {
  expect Route(place, place).at(each(-3.0, 0.5, 1e300)) == place
}

test "an interpolated point divides the distance" (seed: u32) {
  var rng = random.new(seed)
  sphere = degree_sphere()
  for _ in 0..100 {
    (start, end, fraction) = (any_place(edit rng), any_place(edit rng), rng.float())
    if end == start.opposite() { continue }
    between = Route(start, end).at(fraction)
    whole = sphere.distance(start, end)
    expect sphere.distance(start, between).is_near(whole * fraction, 1e-9)
    expect sphere.distance(between, end).is_near(whole * (1.0 - fraction), 1e-9)
  }
}

test "only exactly opposite points have no single route" {
  (start, end) = (Position(40, 10), Position(-40, -170))
  expect Route(start, end) fails NoSingleRoute { .. }
  expect Route(Position(90, 12), Position(-90, 34)) fails NoSingleRoute { .. }
  expect Route(start, Position(-39.999999999, -170)).start_heading == 0.0
  expect "{NoSingleRoute { start, end }}"
    == "(40, 10) and (-40, -170) are opposite, so no single route joins them"
}

test "a heading chooses among the routes to the opposite point" {
  route = degree_sphere().route(Position(0, 0), Displacement(45.0, 180.0))
  expect route.end == Position(0, 180)
  expect route.at(0.5) == Position(45, 90)
}

test "a route can go the long way around" {
  route = degree_sphere().route(Position(0, 0), Displacement(90.0, 350.0))
  expect route.end == Position(0, -10)
  expect route.at(0.5) == Position(0, 175)
}

test "a fraction has to be usable" {
  route = Route(Position(0, 0), Position(0, 10))
  expect route.at(each(F64.nan(), F64.infinity())) fails :not_finite
  expect route.at(F64.max_value()) fails :overflow
}
