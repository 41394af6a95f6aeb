// A route's box. More is in shortest.tests, for a shortest route's sides, and in final_pole.tests,
// for routes that end at a pole.

import globe { BoundingBox, Degrees, Position, Route }
import random
import ./helpers { any_place, any_route, first_passing, journey, laps, telling_fractions }
import ./helpers { tokyo_to_san_francisco }

// Returns the places just before and after each turn from northward to southward, or back, going by
// the route's own heading.
fn turning_places(route: Route) -> List<Position> {
  var places = List<Position>()
  for part in 0..16 {
    (from, to) = (F64(part) / 16.0, F64(part + 1) / 16.0)
    northward = is_northward(route, from)
    if is_northward(route, to) == northward { continue }
    turned = first_passing(from, to, fraction => is_northward(route, fraction) != northward)
    places.extend([route.at(turned.nextafter(0.0)), route.at(turned)])
  }

  places
}

fn is_northward(route: Route, fraction: F64) -> Bool {
  not (90.0 < route.heading_at(fraction) < 270.0)
}

test "a flight's box holds its bulge, whichever way it's flown" {
  flight = tokyo_to_san_francisco()
  box = each(flight, Route(flight.end, flight.start)).bounding_box()

  // At 60 digits, in Python's mpmath, the flight reaches 48.51249999933.
  expect box == BoundingBox(35.5494, 139.7798, 48.5125, -122.379)
  expect box.crosses_date_line()
}

test "a route bulges south below the equator" {
  expect journey(Position(0, 20), 240.0, 180.0).bounding_box() == BoundingBox(-30, -160, 0, 20)
}

test "a route through a pole uses two meridians, which are joined as boxes are" {
  (a, b) = (Position(80, 10), Position(70, -170))
  expect each(Route(a, b), Route(b, a)).bounding_box() == BoundingBox(70, -170, 90, 10)
  expect Route(Position(-80, 0), Position(-70, 180)).bounding_box()
    == BoundingBox(-90, -180, -70, 0)
}

test "a route from pole to pole keeps to one meridian, and takes the opposite one after that" {
  pole = Position.north_pole()
  expect journey(pole, 140.0, 180.0).bounding_box() == BoundingBox(-90, 40, 90, 40)
  expect journey(pole, 140.0, 181.0).bounding_box() == BoundingBox(-90, -140, 90, 40)
}

test "a route that just misses a pole goes around it on its own side" {
  start = Position(80, 10)
  expect Route(start, Position(70, -170.000000001)).bounding_box()
    == BoundingBox(70, 10, 90, -170.000000001)

  // This one's heading is rounded to 0, but its end still shows which side it's on.
  expect Route(Position(0, -170), Position(89.999999999, 10.000000001)).bounding_box()
    == BoundingBox(0, 10, 90, -170)
}

test "a box follows the route's own way around" {
  expect laps(Position(0, 100), 90.0, 0.75).bounding_box() == BoundingBox(0, 100, 0, 10)
  expect laps(Position(0, 100), 270.0, 0.75).bounding_box() == BoundingBox(0, -170, 0, 100)
}

test "a full turn or more goes all the way around, unless it runs along meridians" {
  turns = each(1.0, 2.0, 101.0, 1e300)
  expect laps(Position(0, 0), 60.0, turns).bounding_box() == BoundingBox(-30, -180, 30, 180)
  expect laps(Position(0, 0), 90.0, turns).bounding_box() == BoundingBox(0, -180, 0, 180)
  expect laps(Position(89.999999999, 0), 90.0, turns).bounding_box().width() == 360
  expect laps(Position(5, 20), 1e-30, turns).bounding_box() == BoundingBox.whole_sphere()
  expect laps(Position(5, 20), 180.0, turns).bounding_box() == BoundingBox(-90, -160, 90, 20)
}

test "a turn that's only short by its last digits goes all the way around" {
  expect journey(Position(89.999999999, 0), 90.0, 360.0 - 2e-13).bounding_box().width() == 360
}

test "a route of no length has the box of just its place" (seed: u32) {
  var rng = random.new(seed)
  for place in [Position(10, 20), Position.south_pole(), any_place(edit rng)] {
    expect Route(place, place).bounding_box() == BoundingBox.at(place)
    for heading in [90.0, 180.0, 360.0 * rng.float()] {
      expect journey(place, heading, 0.0).bounding_box() == BoundingBox.at(place)
    }
  }
}

test "a route's box contains every place that it gives" (seed: u32) {
  var rng = random.new(seed)
  fractions = telling_fractions()
  for _ in 0..20 {
    route = any_route(edit rng)
    box = route.bounding_box()
    for fraction in fractions { expect box.contains(route.at(fraction)) }
  }
}

test "a route reaches the south and north edges of its box, and stays between them" (seed: u32) {
  var rng = random.new(seed)
  for _ in 0..20 {
    route = any_route(edit rng)
    box = route.bounding_box()
    places = turning_places(route) + [route.start, route.end]
    expect places.all(place => box.contains(place))
    expect places.any(place => place.latitude - box.south <= 0.000_000_003)
    expect places.any(place => box.north - place.latitude <= 0.000_000_003)
  }
}

test "a route on a heading is as wide as its parts, added up" (seed: u32) {
  var rng = random.new(seed)
  for _ in 0..100 {
    start = Position.from_floats(160.0 * rng.float() - 80.0, 360.0 * rng.float())
    heading = 10.0 + 160.0 * rng.float() + 180.0 * F64(rng.below(2))
    route = journey(start, heading, 359.0 * rng.float())
    quarters = List.filled_by(5, i => route.at(F64(i) / 4.0))
    var width: Degrees = 0
    for i in 0..4 {
      width += BoundingBox.at(quarters[i]).join(BoundingBox.at(quarters[i + 1])).width()
    }

    expect 0 <= route.bounding_box().width() - width <= 0.000_000_001
  }
}
