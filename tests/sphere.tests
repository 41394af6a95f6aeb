import globe { Displacement, NoSingleRoute, Position, Sphere }
import math { pi }
import random
import ./helpers { angle_between, any_angle, any_place, any_sphere, degree_sphere, near_a_pole }
import ./known_routes { known_routes }

test "distances match a reference to 15 digits" {
  for known in known_routes {
    expect Sphere.earth()
      .distance(known.start, known.end)
      .is_near(known.meters, known.meters * 1e-15)
  }
}

test "a distance scales with the radius" {
  radius = each(1e-300, 1.0, 3_389_500.0, 1e307)
  sphere = Sphere(radius)
  expect sphere.distance(Position(12, 34), Position(-12, -146)) == pi * radius
  expect sphere.circumference() == 2.0 * pi * radius
}

test "distance is a metric" (seed: u32) {
  var rng = random.new(seed)
  sphere = degree_sphere()
  for _ in 0..100 {
    (a, b, c) = (any_place(edit rng), any_place(edit rng), any_place(edit rng))
    expect (sphere.distance(a, b) == 0.0) == (a == b)
    expect sphere.distance(a, b) == sphere.distance(b, a)
    expect sphere.distance(a, c) <= sphere.distance(a, b) + sphere.distance(b, c) + 1e-12
  }
}

test "a radius has to be usable" {
  expect Sphere(each(0.0, -0.0, -1.0)) fails :radius_not_positive
  expect Sphere(each(F64.nan(), F64.infinity())) fails :not_finite
  expect Sphere(each(5e-324, 1e-315, F64.smallest_normal().nextafter(0.0))) fails :radius_too_small
  expect Sphere(F64.max_value()) fails :overflow
}

test "a refused radius says why" {
  (radius, message) = each(
    (F64.nan(), "a number is infinite or NaN"),
    (0.0, "a radius has to be above zero"),
    (1e-310, "a radius is too small for a float to hold its distances"),
    (1e308, "a result is too large for a float"),
  )

  expect Sphere(radius) fails problem and "{problem}" == message
}

test "subtracting matches a reference" {
  for known in known_routes {
    displacement = Sphere.earth().subtract(known.end, known.start)
    expect angle_between(displacement.heading, known.departure) < 1e-12
    expect displacement.distance.is_near(known.meters, known.meters * 1e-15)
  }
}

test "a place minus itself is no displacement" (place: Position) {
  expect Sphere.earth().subtract(place, place) == Displacement(0.0, 0.0)
}

test "opposite points have no single route" (place: Position) {
  expect Sphere.earth().subtract(place.opposite(), place) fails NoSingleRoute { .. }
}

test "adding a difference arrives at the other place" (seed: u32) {
  var rng = random.new(seed)
  for _ in 0..100 {
    sphere = any_sphere(edit rng)
    (start, end) = (any_place(edit rng), any_place(edit rng))
    if end == start.opposite() { continue }
    expect sphere.add(start, sphere.subtract(end, start)) == end
  }
}

test "adding a difference arrives at a place right beside a pole" {
  (earth, start) = (Sphere.earth(), Position(10, 20))
  end = Position(each(89.99999, 89.999999999, -89.99999, -89.999999999), each(33, 7, 180))
  expect earth.add(start, earth.subtract(end, start)) == end
  expect earth.route(start, earth.subtract(end, start)).at(1.0) == end
}

test "differences tell apart two places that have the same heading and distance" {
  (earth, start) = (Sphere.earth(), Position(10, 20))
  a = earth.subtract(Position(89.99999, 7), start)
  b = earth.subtract(Position(89.99999, 7.000000001), start)
  expect a.heading == b.heading and a.distance == b.distance
  expect a != b
}

test "scaling a difference drops its correction, and interpolating at 0 keeps it" {
  difference = Sphere.earth().subtract(Position(89.99999, 7), Position(10, 20))
  rebuilt = Displacement(difference.heading, difference.distance)
  expect difference != rebuilt
  expect difference.scaled(1.0) == rebuilt
  expect difference.interpolate(rebuilt, 0.0) == difference
}

test "adding a difference arrives at any distance from a pole" (seed: u32) {
  var rng = random.new(seed)
  earth = Sphere.earth()
  for _ in 0..100 {
    (start, end) = (any_place(edit rng), near_a_pole(edit rng))
    if end == start.opposite() { continue }
    expect earth.add(start, earth.subtract(end, start)) == end
  }
}

test "adding a difference arrives on the smallest and the largest spheres" (seed: u32) {
  var rng = random.new(seed)
  sphere = Sphere(each(F64.smallest_normal(), 2.86e307))
  for _ in 0..50 {
    start = any_place(edit rng)
    for end in [any_place(edit rng), near_a_pole(edit rng)] {
      if end != start.opposite() { expect sphere.add(start, sphere.subtract(end, start)) == end }
    }
  }
}

test "a difference's heading and distance lead to all but the same place, from anywhere" (
  seed: u32,
) {
  var rng = random.new(seed)
  for _ in 0..100 {
    sphere = any_sphere(edit rng)
    start = any_place(edit rng)
    end = if rng.below(2) == 0 { any_place(edit rng) } else { near_a_pole(edit rng) }
    if end == start.opposite() { continue }
    difference = sphere.subtract(end, start)
    rebuilt = Displacement(difference.heading, difference.distance)
    if end.latitude.abs() <= 89.9 or end.is_pole() { expect rebuilt == difference }
    for place in [start, Position(start.latitude, any_angle(edit rng)), any_place(edit rng)] {
      expect degree_sphere().distance(sphere.add(place, difference), sphere.add(place, rebuilt))
        < 1e-12
    }
  }
}

test "adding no distance stays put" (place: Position, heading: u16) {
  expect Sphere.earth().add(place, Displacement(F64(heading), 0.0)) == place
}

test "adding crosses the date line and the poles" {
  sphere = degree_sphere()
  expect sphere.add(Position(0, 170), Displacement(90.0, 20.0)) == Position(0, -170)
  expect sphere.add(Position(80, 10), Displacement(0.0, 10.0)) == Position.north_pole()
  expect sphere.add(Position(80, 10), Displacement(0.0, 30.0)) == Position(70, -170)
  expect sphere.add(Position(12, 34), Displacement(56.0, 180.0)) == Position(-12, -146)
  expect sphere.add(Position(12, 34), Displacement(56.0, 720.0)) == Position(12, 34)
}

test "a heading at a pole is measured from the prime meridian" {
  sphere = degree_sphere()
  expect sphere.add(Position.north_pole(), Displacement(180.0, 10.0)) == Position(80, 0)
  expect sphere.add(Position.north_pole(), Displacement(90.0, 10.0)) == Position(80, 90)
  expect sphere.add(Position.south_pole(), Displacement(0.0, 10.0)) == Position(-80, 0)
  expect sphere.add(Position.south_pole(), Displacement(90.0, 10.0)) == Position(-80, 90)
}

test "any numbers give a position or a failure" (
  place: Position,
  radius: F64,
  heading: F64,
  distance: F64,
) {
  _ = Sphere(radius).add(place, Displacement(heading, distance)) catch _ { return }
}

expect Sphere(1e-300).add(Position(0, 0), Displacement(0.0, 1e300)) fails :overflow
