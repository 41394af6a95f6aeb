import globe { Position, Sphere }
import math { pi }
import random
import ./helpers { any_place, degree_sphere }
import ./known_routes { known_routes }

test "distances match a reference to 15 digits" {
  for known in known_routes {
    expect Sphere.earth()
      .distance(known.start, known.end)
      .is_near(known.meters, known.meters * 1e-15)
  }
}

test "a distance scales with the radius" {
  radius = each(1e-300, 1.0, 3_389_500.0, 1e307)
  sphere = Sphere(radius)
  expect sphere.distance(Position(12, 34), Position(-12, -146)) == pi * radius
  expect sphere.circumference() == 2.0 * pi * radius
}

test "distance is a metric" (seed: u32) {
  var rng = random.new(seed)
  sphere = degree_sphere()
  for _ in 0..100 {
    (a, b, c) = (any_place(edit rng), any_place(edit rng), any_place(edit rng))
    expect (sphere.distance(a, b) == 0.0) == (a == b)
    expect sphere.distance(a, b) == sphere.distance(b, a)
    expect sphere.distance(a, c) <= sphere.distance(a, b) + sphere.distance(b, c) + 1e-12
  }
}

test "a radius has to be usable" {
  expect Sphere(each(0.0, -0.0, -1.0)) fails :radius_not_positive
  expect Sphere(each(F64.nan(), F64.infinity())) fails :not_finite
  expect Sphere(F64.max_value()) fails :overflow
}
