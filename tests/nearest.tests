import globe { Degrees, Displacement, Position, Route, Side, Sphere }
import random
import ./helpers { any_place, any_route, degree_sphere, journey, laps, telling_fractions }
import ./helpers { tokyo_to_san_francisco }

// Returns the fraction, the meters to one decimal place, and the side.
fn summary(route: Route, place: Position) -> (F64, F64, Side) {
  found = Sphere.earth().nearest(route, place)
  (found.fraction, found.distance.round_to(1), found.side)
}

test "a flight passes Adak on one side, and Honolulu on the other" {
  earth = Sphere.earth()
  flight = tokyo_to_san_francisco()
  adak = Position(51.878, -176.646)

  there = earth.nearest(flight, adak)
  expect there.fraction.round_to(6) == 0.464683 and there.side == :left
  expect F64(there.place.latitude).round_to(6) == 48.316151
  expect F64(there.place.longitude).round_to(6) == -176.138129
  expect there.distance.round_to(1) == 397_710.6

  back = earth.nearest(Route(flight.end, flight.start), adak)
  expect back.fraction.round_to(6) == 0.535317 and back.side == :right

  honolulu = earth.nearest(flight, Position(21.3187, -157.9225))
  expect honolulu.fraction.round_to(6) == 0.684952 and honolulu.side == :right
  expect honolulu.distance.round_to(1) == 2_924_020.9
}

test "a route that never comes abreast of a place is nearest at an end" {
  route = Route(Position(0, 170), Position(0, -170))
  expect summary(route, Position(10, -160)) == (1.0, 1_568_522.7, :left)
  expect summary(route, Position(-10, 160)) == (0.0, 1_568_522.7, :right)
}

test "of two ends that are equally near to within a step, the start is taken" {
  route = Route(Position(0, 170), Position(0, -170))
  expect summary(route, Position(0, 0)) == (0.0, 18_903_163.6, :neither)

  longer = Route(Position(0, 170), Position(0, -169.999999999))
  expect summary(longer, Position(0, 0)).0 == 0.0
  expect summary(route, Position(0, -0.000000001)).0 == 1.0
}

test "if the whole route is equally near to within a step, the start is taken" {
  route = Route(Position(0, 170), Position(0, -170))
  expect summary(route, Position.north_pole()) == (0.0, 10_007_557.2, :left)
  expect summary(route, Position(-89.999999999, 180)).0 == 0.0
  expect summary(route, Position(89.9999999, 180)).0.is_near(0.5, 1e-12)

  // Over a whole turn, a place that's one step from the pole is two steps nearer on one side.
  lap = laps(Position(0, 0), 90.0, 1.0)
  expect summary(lap, Position(89.999999999, 90)).0.is_near(0.25, 1e-15)

  // This route is 11 m long, but its middle is only a tenth of a step nearer than its ends.
  expect summary(Route(Position(0, 0), Position(0, 0.0001)), Position(10, 0.00005)).0 == 0.0
}

test "of several laps, the first is taken" {
  route = laps(Position(0, 0), 90.0, 2.5)
  (fraction, meters, side) = summary(route, Position(5, 90))
  expect fraction.is_near(0.1, 1e-15) and meters == 555_975.4 and side == :left
  expect summary(route, route.end).0.is_near(0.2, 1e-15)

  // This is just behind the start, which is as near as the next lap will be.
  expect summary(route, Position(5, -0.00001)).0 == 0.0
  expect summary(route, Position(5, -1)).0.is_near(359.0 / 900.0, 1e-15)
}

test "a route that leads away and comes back has to get over a step nearer to beat its start" {
  lap = laps(Position(0, 0), 90.0, 1.0)
  found = Sphere.earth().nearest(lap, Position(0, -0.000000005))
  expect 0.99999999998 < found.fraction < 0.99999999999
  expect found.distance == 0.0 and found.side == :neither
  expect Sphere.earth().nearest(lap, Position(0, -0.000000001)).fraction == 0.0
}

test "a route of any length has a nearest place" {
  route = journey(Position(0, 0), 90.0, each(36_360.0, 1e20, 1e308))
  expect Sphere.earth().nearest(route, Position(5, -90)).place == Position(0, -90)
  expect Sphere.earth().nearest(route, Position(0, 0.000000002)).distance == 0.0
}

test "a route of no length is nearest at 0, on neither side" {
  place = Position(10, 20)
  route = each(Route(place, place), journey(place, 90.0, 0.0))
  expect summary(route, Position(11, 20)) == (0.0, 111_195.1, :neither)
  expect summary(route, Position(10, 21)).2 == :neither
}

test "a place is on neither side within one step of the great circle" {
  longitude: Degrees = each(5, 100, -170)
  route = Route(Position(0, 0), Position(0, 10))
  sides =
    [-2, -1, 0, 1, 2].map(steps => summary(route, Position(Degrees.units(steps), longitude)).2)
  expect sides == [:right, :neither, :neither, :neither, :left]
}

test "a route's own ends are nearest at exactly 0 and 1" (seed: u32) {
  var rng = random.new(seed)
  for _ in 0..100 {
    route = any_route(edit rng)
    expect summary(route, route.start) == (0.0, 0.0, :neither)

    // A longer route may have passed its end before, and a shorter one is all equally near.
    on_heading = journey(route.start, 360.0 * rng.float(), 350.0 * rng.float())
    for short in [Route(route.start, route.at(0.1)), on_heading] {
      if degree_sphere().distance(short.start, short.end) <= 3e-9 { continue }
      expect summary(short, short.end) == (1.0, 0.0, :neither)
    }
  }
}

test "a place that's off to one side is nearest to where one turned off" (seed: u32) {
  var rng = random.new(seed)
  sphere = degree_sphere()
  for _ in 0..100 {
    route = journey(any_place(edit rng), 360.0 * rng.float(), 10.0 + 340.0 * rng.float())
    (fraction, away) = (0.01 + 0.98 * rng.float(), 60.0 * 0.1.pow(9.0 * rng.float()))
    (turn, side) = if rng.below(2) == 0 { (-90.0, Side.left) } else { (90.0, Side.right) }
    place = sphere.add(route.at(fraction), Displacement(route.heading_at(fraction) + turn, away))

    found = sphere.nearest(route, place)
    expect sphere.distance(found.place, route.at(fraction)) <= 3e-9
    expect found.distance.is_near(away, 3e-9) and found.side == side
  }
}

// Narrows down the least distance in each eighth of a route, knowing only `at` and `distance`.
fn least_distance_by_search(route: Route, place: Position) -> F64 {
  var least = F64.infinity()
  for part in 0..8 {
    var low = F64(part) / 8.0, high = F64(part + 1) / 8.0
    for _ in 0..70 {
      (early, late) = (low + (high - low) / 3.0, high - (high - low) / 3.0)
      from_early = degree_sphere().distance(place, route.at(early))
      from_late = degree_sphere().distance(place, route.at(late))
      least = min(least, min(from_early, from_late))
      if from_early <= from_late { high = late } else { low = early }
    }
  }

  least
}

test "no place on a route is more than three steps nearer than its nearest" (seed: u32) {
  var rng = random.new(seed)
  sphere = degree_sphere()
  fractions = telling_fractions()
  for _ in 0..5 {
    route = any_route(edit rng)

    // The place is often beside the route or an end, or a quarter or half a turn from one.
    from = route.at(if rng.below(2) == 0 { F64(rng.below(2)) } else { rng.float() })
    away = 90.0 * F64(rng.below(3)) + 0.1.powi(rng.below(11)) * rng.float()
    beside = sphere.add(from, Displacement(route.start_heading + 45.0 * F64(rng.below(8)), away))
    place = if rng.below(3) == 0 { any_place(edit rng) } else { beside }

    found = sphere.nearest(route, place)
    expect found.place == route.at(found.fraction)
    expect found.distance == sphere.distance(place, found.place)
    expect found.distance <= least_distance_by_search(route, place) + 3e-9
    expect fractions.all(at => found.distance <= sphere.distance(place, route.at(at)) + 3e-9)
  }
}
