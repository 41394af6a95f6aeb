import globe { Displacement, NoSingleRoute, Position, Sphere }
import math { pi }
import random
import ./helpers { angle_between, any_place, degree_sphere }
import ./known_routes { known_routes }

test "distances match a reference to 15 digits" {
  for known in known_routes {
    expect Sphere.earth()
      .distance(known.start, known.end)
      .is_near(known.meters, known.meters * 1e-15)
  }
}

test "a distance scales with the radius" {
  radius = each(1e-300, 1.0, 3_389_500.0, 1e307)
  sphere = Sphere(radius)
  expect sphere.distance(Position(12, 34), Position(-12, -146)) == pi * radius
  expect sphere.circumference() == 2.0 * pi * radius
}

test "distance is a metric" (seed: u32) {
  var rng = random.new(seed)
  sphere = degree_sphere()
  for _ in 0..100 {
    (a, b, c) = (any_place(edit rng), any_place(edit rng), any_place(edit rng))
    expect (sphere.distance(a, b) == 0.0) == (a == b)
    expect sphere.distance(a, b) == sphere.distance(b, a)
    expect sphere.distance(a, c) <= sphere.distance(a, b) + sphere.distance(b, c) + 1e-12
  }
}

test "a radius has to be usable" {
  expect Sphere(each(0.0, -0.0, -1.0)) fails :radius_not_positive
  expect Sphere(each(F64.nan(), F64.infinity())) fails :not_finite
  expect Sphere(F64.max_value()) fails :overflow
}

test "subtracting matches a reference" {
  for known in known_routes {
    displacement = Sphere.earth().subtract(known.end, known.start)
    expect angle_between(displacement.heading, known.departure) < 1e-12
    expect displacement.distance.is_near(known.meters, known.meters * 1e-15)
  }
}

test "a place minus itself is no displacement" (place: Position) {
  expect Sphere.earth().subtract(place, place) == Displacement(0.0, 0.0)
}

test "opposite points have no single route" (place: Position) {
  expect Sphere.earth().subtract(place.opposite(), place) fails NoSingleRoute { .. }
}

test "adding a difference arrives at the other place" (seed: u32) {
  var rng = random.new(seed)
  sphere = Sphere(10.0.powi(rng.below(400) - 200))
  for _ in 0..100 {
    (start, end) = (any_place(edit rng), any_place(edit rng))
    if end == start.opposite() { continue }
    arrival = sphere.add(start, sphere.subtract(end, start))

    // Close to a pole, neighboring longitudes are nearer together than a float can tell.
    if end.latitude.abs() <= 89.9 or end.is_pole() { expect arrival == end }
    expect degree_sphere().distance(arrival, end) < 1e-12
  }
}

test "adding no distance stays put" (place: Position, heading: u16) {
  expect Sphere.earth().add(place, Displacement(F64(heading), 0.0)) == place
}

test "adding crosses the date line and the poles" {
  sphere = degree_sphere()
  expect sphere.add(Position(0, 170), Displacement(90.0, 20.0)) == Position(0, -170)
  expect sphere.add(Position(80, 10), Displacement(0.0, 10.0)) == Position.north_pole()
  expect sphere.add(Position(80, 10), Displacement(0.0, 30.0)) == Position(70, -170)
  expect sphere.add(Position(12, 34), Displacement(56.0, 180.0)) == Position(-12, -146)
  expect sphere.add(Position(12, 34), Displacement(56.0, 720.0)) == Position(12, 34)
}

test "a heading at a pole is measured from the prime meridian" {
  sphere = degree_sphere()
  expect sphere.add(Position.north_pole(), Displacement(180.0, 10.0)) == Position(80, 0)
  expect sphere.add(Position.north_pole(), Displacement(90.0, 10.0)) == Position(80, 90)
  expect sphere.add(Position.south_pole(), Displacement(0.0, 10.0)) == Position(-80, 0)
  expect sphere.add(Position.south_pole(), Displacement(90.0, 10.0)) == Position(-80, 90)
}

test "any numbers give a position or a failure" (
  place: Position,
  radius: F64,
  heading: F64,
  distance: F64,
) {
  _ = Sphere(radius).add(place, Displacement(heading, distance)) catch _ { return }
}

expect Sphere(1e-300).add(Position(0, 0), Displacement(0.0, 1e300)) fails :overflow
