import globe { BoundingBox, Degrees, Displacement, Position, Sphere }
import random
import ./helpers { any_angle, any_place, any_sphere, degree_sphere }

test "a box grows more in longitude away from the equator" {
  // asin(sin(10) / cos(60)) is 20.3220370165, and every edge is rounded outward.
  expect degree_sphere().grow(BoundingBox(-60, 0, 30, 10), 10.0)
    == BoundingBox(-70.000000001, -20.322037019, 40.000000001, 30.322037019)
}

test "a box's sides move as far as a reference says" {
  // Each margin is asin(sin(arc) / cos(latitude)) at 60 digits, in Python's mpmath, rounded up.
  known: List<(Degrees, Degrees, Degrees)> = [
    (0.5, 0.000000001, 0.000000002),
    (1, 88.999999999, 89.999955277),
    (30, 1, 1.154720083),
    (45, 44.999999999, 89.999661487),
    (75, 14.9, 83.456097479),
    (89.999999997, 0.000000002, 41.810314896),
    (89.9, 0.05, 30.000012596),
  ]

  for (latitude, arc, margin) in known {
    for center in [Position(latitude, 0), Position(-latitude, 0)] {
      // This distance is rounded up to the arc.
      box = degree_sphere().grow(BoundingBox.at(center), F64(arc) - 5e-10)
      expect (box.west, box.east) == (-margin, margin)
    }
  }
}

test "a box grows over the date line, and then all the way around" {
  sphere = degree_sphere()
  expect sphere.grow(BoundingBox.at(Position(0, 179)), 2.0).contains(Position(0, -179))
  expect sphere.grow(BoundingBox(0, -170, 0, 170), 9.0).width() < 360
  expect sphere.grow(BoundingBox(0, -170, 0, 170), 10.0).width() == 360
}

test "a box swallows a pole" {
  sphere = degree_sphere()
  expect sphere.grow(BoundingBox(80, 10, 85, 20), 6.0) == BoundingBox(73.999999999, -180, 90, 180)
  expect sphere.grow(BoundingBox.at(Position.south_pole()), 1.0)
    == BoundingBox(-90, -180, -88.999999999, 180)
}

test "growing by nothing changes nothing" (box: BoundingBox) {
  expect Sphere.earth().grow(box, 0.0) == box
}

test "growing far enough covers the sphere" {
  box = BoundingBox.at(Position.north_pole())
  expect degree_sphere().grow(box, each(179.9999999999, 180.0, 1e9)) == BoundingBox.whole_sphere()
  expect Sphere(1e-300).grow(box, 1e300) == BoundingBox.whole_sphere()
}

test "every float just short of half a turn covers the sphere" {
  var distance = 180.0
  for _ in 0..200 {
    distance = distance.nextafter(0.0)
    expect degree_sphere().grow(BoundingBox.at(Position.north_pole()), distance)
      == BoundingBox.whole_sphere()
  }
}

test "a distance to grow by has to be usable" {
  box = BoundingBox(0, 0, 1, 1)
  expect Sphere.earth().grow(box, -1.0) fails :negative_distance
  expect Sphere.earth().grow(box, -1.0) fails problem
    and "{problem}" == "a box can't grow by a negative distance"
  expect Sphere.earth().grow(box, each(F64.nan(), F64.infinity())) fails :not_finite
}

test "a place that measures as near enough is inside" (seed: u32) {
  var rng = random.new(seed)
  earth = Sphere.earth()
  for _ in 0..100 {
    (inside, outside) = (any_place(edit rng), any_place(edit rng))
    box = BoundingBox.at(inside).join(BoundingBox.at(any_place(edit rng)))
    expect earth.grow(box, earth.distance(inside, outside)).contains(outside)
    expect earth.grow(BoundingBox.at(inside), earth.distance(inside, outside)).contains(outside)
  }
}

test "a place that measures as near enough is inside on a tiny sphere too" {
  sphere = Sphere(1e-305)
  center = Position(89.999999995, 0)
  place = each(Position(89.999999997, 53.130102356), Position(89.999999995, 0.000000001))
  expect sphere.grow(BoundingBox.at(center), sphere.distance(center, place)).contains(place)
}

// Beside a pole, distances are at their shortest, and their last digits decide the longitude.
test "growing by the distance to a place beside a pole reaches it, on any sphere" (seed: u32) {
  var rng = random.new(seed)
  for _ in 0..200 {
    sphere = any_sphere(edit rng)

    // The pole, the center and the circle's widest place make a right triangle. Its sides are whole
    // steps, by Euclid's formula, so rounding up to a step leaves no room for error.
    n = 1 + rng.below(10)
    m = n + 1 + rng.below(10)
    center = Position(90 - Degrees.units(m * m + n * n), 0)
    widest = Position.from_floats(
      F64(90 - Degrees.units(m * m - n * n)),
      2.0 * F64(n).atan2(F64(m)).to_degrees(),
    )

    for near in [center, widest] {
      place = Position(near.latitude, near.longitude + Degrees.units(10.pow(rng.below(5))))
      expect sphere.grow(BoundingBox.at(center), sphere.distance(center, place)).contains(place)
    }
  }
}

// Such a circle runs almost along a parallel where it's widest, so the last digit of a distance is
// worth whole steps of longitude. This is what `rounding_allowance` is for.
test "a circle that stops one step short of a pole loses nothing to rounding" {
  sphere = each(Sphere.earth(), Sphere(1.0), degree_sphere())
  for tenths in 1..900 {
    center = Position(Degrees.units(tenths * 100_000_000), 0)

    // A meridian touches the circle at this place, by Napier's rules for small angles.
    slope = F64(center.latitude).to_radians().tan()
    gap = 2.0 * 1e-9.to_radians()
    widest = Position.from_floats(
      90.0 - (gap / slope).sqrt().to_degrees(),
      90.0 - (gap * slope).sqrt().to_degrees(),
    )

    for steps in 0..10 {
      place = Position(widest.latitude, widest.longitude + Degrees.units(steps))
      expect sphere.grow(BoundingBox.at(center), sphere.distance(center, place)).contains(place)
    }
  }
}

test "a circle fits in the box around its center, and touches both sides" (seed: u32) {
  var rng = random.new(seed)
  sphere = degree_sphere()
  for _ in 0..100 {
    center = any_place(edit rng)
    if center.is_pole() { continue }
    to_pole = F64(90 - center.latitude.abs())
    radius = to_pole * if rng.below(2) == 0 { rng.float() } else { 1.0 - 0.1.powi(rng.below(16)) }
    box = sphere.grow(BoundingBox.at(center), radius)
    expect box.contains(sphere.add(center, Displacement(F64(any_angle(edit rng)), radius)))

    // The circle is widest where a meridian touches it, and Napier's rules give the heading.
    cosine = radius.to_radians().tan() / to_pole.to_radians().tan()
    widest = (cosine.clamp(0.0, 1.0) * F64(center.latitude.units.sign())).acos().to_degrees()
    for heading in [widest, -widest] {
      rim = sphere.add(center, Displacement(heading, radius))
      expect box.contains(rim)
      edge = Position(rim.latitude, if heading == widest { box.east } else { box.west })
      if box.width() < 360 { expect sphere.distance(rim, edge) < 1e-8 }
    }
  }
}
