// The box of a route that ends at a pole.

import globe { BoundingBox, Degrees, Grid, Position, Route, Sphere }
import random { Rng }
import ./helpers { any_angle, any_place, degree_sphere, first_passing, journey, telling_fractions }

// Returns the first length at which a route ends at a pole, coming from one where it doesn't.
fn length_to_pole(start: Position, heading: F64, off_pole: F64, at_pole: F64) -> F64 {
  first_passing(off_pole, at_pole, arc => journey(start, heading, arc).end.is_pole())
}

// Returns a route that's aimed at a pole, or under half a step to its side. It stops anywhere that
// rounds to the pole, and often at the first or the last length that does.
fn any_route_to_pole(edit rng: Rng) -> Route {
  start = any_place(edit rng)
  (pole, toward) = [(Position.north_pole(), 0.0), (Position.south_pole(), 180.0)][rng.below(2)]
  away = degree_sphere().distance(start, pole).to_radians()
  miss = 4.999e-10.to_radians() * [0.0, rng.float(), 1.0 - 0.01 * rng.float()][rng.below(3)]
  aside = (miss / away.sin()).asin() * F64(2 * rng.below(2) - 1)

  var heading = F64(any_angle(edit rng)), abreast = away.to_degrees()
  if not start.is_pole() {
    heading = toward + aside.to_degrees()
    abreast = (away.sin() * aside.cos()).atan2(away.cos()).to_degrees()
  }

  // The long way around leads past the other pole first.
  if rng.below(4) == 0 {
    heading += 180.0
    abreast = 360.0 - abreast
  }

  first = length_to_pole(start, heading, max(abreast - 1e-9, 0.0), abreast)
  last = length_to_pole(start, heading, abreast + 1e-9, abreast)
  share = [0.0, 1.0, rng.float(), 1.0 - 0.002 * rng.float()][rng.below(4)]
  journey(start, heading, first + (last - first) * share)
}

// Returns a route's places that aren't poles, down to every float around where it reaches the pole
// that it ends at, and just before its end.
fn places_before_pole(route: Route) -> List<Position> {
  arrival = first_passing(0.0, 1.0, fraction => route.at(fraction) == route.end)
  var fractions = telling_fractions()
  for i in -256..=256 {
    fractions.extend([arrival + F64(i).ldexp(-53), 1.0 - F64(i).ldexp(-53)])
  }

  fractions.retain(fraction => 0.0 <= fraction <= 1.0)
  fractions.map(fraction => route.at(fraction)).filter(place => not place.is_pole())
}

test "a pole at a route's end adds no longitudes" {
  (place, pole) = (Position(80, 33), Position.north_pole())
  route = each(Route(place, pole), Route(pole, place), journey(place, 0.0, 10.0000000004))
  expect route.bounding_box() == BoundingBox(80, 33, 90, 33)
}

test "a route that's a hair off a meridian gains nothing from its last half step to a pole" {
  box = journey(Position(0, 33), 180.0.nextafter(0.0), 90.0000000004).bounding_box()
  expect (box.south, box.west, box.north) == (-90, 33, 0)

  // It misses the pole by 2.8e-14 degrees, which is 0.00326° of longitude half a step away.
  expect 33.00325 < box.east < 33.00327
}

// Each of these goes between 0.499 and 0.5 of a step past the pole.
test "a route that ends at a pole gains nothing from the very end of its last half step" {
  north = journey(Position(27.72, 33), 0.0, 6_925_229.597, on: Sphere.earth())
  expect north.end == Position.north_pole()
  expect north.bounding_box() == BoundingBox(27.72, 33, 90, 33)
  expect north.bounding_box(Grid(1)) == BoundingBox(27, 33, 90, 33)

  south = journey(Position(-84.928, -120), 180.0, 563_981.447, on: Sphere.earth())
  expect south.end == Position.south_pole()
  expect south.bounding_box() == BoundingBox(-90, -120, -84.928, -120)
}

test "a route from the other pole gains nothing from the very end of its last half step" {
  route = journey(Position.north_pole(), 147.0, 20_015_114.44209147, on: Sphere.earth())
  expect route.end == Position.south_pole()
  expect route.bounding_box() == BoundingBox(-90, 33, 90, 33)
}

test "a route off a meridian gains nothing from the very end of its last half step" {
  route = journey(Position(27.72, 33), 0.00000000001, 6_925_229.597, on: Sphere.earth())
  expect route.end == Position.north_pole()
  expect route.bounding_box().west == 33 and 34 < route.bounding_box().east < 34.1
}

test "a millimeter past a pole adds the far meridian, and a millimeter short of it doesn't" {
  past = journey(Position(27.72, 33), 0.0, 6_925_229.598, on: Sphere.earth())
  expect past.end == Position(89.999999991, -147)
  expect past.bounding_box() == BoundingBox(27.72, -147, 90, 33)

  short = journey(Position(27.72, 33), 0.0, 6_925_229.596, on: Sphere.earth())
  expect short.bounding_box() == BoundingBox(27.72, 33, 89.999999992, 33)
}

test "each side of a route to a pole is within a step of a longitude that it gives" (seed: u32) {
  var rng = random.new(seed)
  for _ in 0..20 {
    route = any_route_to_pole(edit rng)
    expect route.end.is_pole()

    (box, places) = (route.bounding_box(), places_before_pole(route))
    expect places.all(place => box.contains(place))
    if places.is_empty() {
      expect box.width() == 0
      continue
    }

    for side in [box.west, box.east] {
      beside = BoundingBox(-90, side - 0.000_000_001, 90, side + 0.000_000_001)
      expect places.any(place => beside.contains(place))
    }
  }
}

// Here the last digit decides whether a place is the pole, so a route can reach it more than once.
test "a route that only grazes a pole keeps every place that it gives off it" (seed: u32) {
  var rng = random.new(seed)
  away = Degrees.units(1 + rng.below(9))
  start = Position(90 - away, any_angle(edit rng))
  widest = first_passing(90.0, 0.0, heading => {
    journey(start, heading, F64(away) * heading.to_radians().cos()).end.is_pole()
  })

  heading = widest * (1.0 - 0.1.powi(3 + rng.below(12)))
  abreast = F64(away) * heading.to_radians().cos()
  route = journey(start, heading, length_to_pole(start, heading, abreast + 1e-9, abreast))
  box = route.bounding_box()
  expect places_before_pole(route).all(place => box.contains(place))
}
