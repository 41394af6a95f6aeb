import globe { BoundingBox, Degrees, Displacement, Grid, Position, Route, Sphere }
import random { Rng }
import ./helpers { any_angle, any_place, any_route, band, degree_sphere, journey, laps }
import ./helpers { telling_fractions, tokyo_to_san_francisco }

test "a flight's box holds its bulge, whichever way it's flown" {
  flight = tokyo_to_san_francisco()
  box = each(flight, Route(flight.end, flight.start)).bounding_box()

  // At 60 digits, in Python's mpmath, the flight reaches 48.51249999933.
  expect box == BoundingBox(35.5494, 139.7798, 48.5125, -122.379)
  expect box.crosses_date_line()
}

test "a route bulges south below the equator" {
  expect journey(Position(0, 20), 240.0, 180.0).bounding_box() == BoundingBox(-30, -160, 0, 20)
}

test "a route through a pole uses two meridians, which are joined as boxes are" {
  (a, b) = (Position(80, 10), Position(70, -170))
  expect each(Route(a, b), Route(b, a)).bounding_box() == BoundingBox(70, -170, 90, 10)
  expect Route(Position(-80, 0), Position(-70, 180)).bounding_box()
    == BoundingBox(-90, -180, -70, 0)
}

test "a pole at a route's end adds no longitudes" {
  (place, pole) = (Position(80, 33), Position.north_pole())
  route = each(Route(place, pole), Route(pole, place), journey(place, 0.0, 10.0000000004))
  expect route.bounding_box() == BoundingBox(80, 33, 90, 33)
}

test "a route that's a hair off a meridian gains nothing from its last half step to a pole" {
  box = journey(Position(0, 33), 180.0.nextafter(0.0), 90.0000000004).bounding_box()
  expect (box.south, box.west, box.north) == (-90, 33, 0)

  // It misses the pole by 2.8e-14 degrees, which is 0.00326° of longitude half a step away.
  expect 33.00325 < box.east < 33.00327
}

fn on_earth(start: Position, heading: F64, meters: F64) -> Route {
  Sphere.earth().route(start, Displacement(heading, meters))
}

// Each of these goes between 0.499 and 0.5 of a step past the pole.
test "a route that ends at a pole gains nothing from the very end of its last half step" {
  north = on_earth(Position(27.72, 33), 0.0, 6_925_229.597)
  expect north.end == Position.north_pole()
  expect north.bounding_box() == BoundingBox(27.72, 33, 90, 33)
  expect north.bounding_box(Grid(1)) == BoundingBox(27, 33, 90, 33)

  south = on_earth(Position(-84.928, -120), 180.0, 563_981.447)
  expect south.end == Position.south_pole()
  expect south.bounding_box() == BoundingBox(-90, -120, -84.928, -120)
}

test "a route from the other pole gains nothing from the very end of its last half step" {
  route = on_earth(Position.north_pole(), 147.0, 20_015_114.44209147)
  expect route.end == Position.south_pole()
  expect route.bounding_box() == BoundingBox(-90, 33, 90, 33)
}

test "a route off a meridian gains nothing from the very end of its last half step" {
  route = on_earth(Position(27.72, 33), 0.00000000001, 6_925_229.597)
  expect route.end == Position.north_pole()
  expect route.bounding_box().west == 33 and 34 < route.bounding_box().east < 34.1
}

test "a millimeter past a pole adds the far meridian, and a millimeter short of it doesn't" {
  past = on_earth(Position(27.72, 33), 0.0, 6_925_229.598)
  expect past.end == Position(89.999999991, -147)
  expect past.bounding_box() == BoundingBox(27.72, -147, 90, 33)

  short = on_earth(Position(27.72, 33), 0.0, 6_925_229.596)
  expect short.bounding_box() == BoundingBox(27.72, 33, 89.999999992, 33)
}

test "a route from pole to pole keeps to one meridian, and takes the opposite one after that" {
  pole = Position.north_pole()
  expect journey(pole, 140.0, 180.0).bounding_box() == BoundingBox(-90, 40, 90, 40)
  expect journey(pole, 140.0, 181.0).bounding_box() == BoundingBox(-90, -140, 90, 40)
}

test "a route that just misses a pole goes around it on its own side" {
  start = Position(80, 10)
  expect Route(start, Position(70, -170.000000001)).bounding_box()
    == BoundingBox(70, 10, 90, -170.000000001)

  // This one's heading is rounded to 0, but its end still shows which side it's on.
  expect Route(Position(0, -170), Position(89.999999999, 10.000000001)).bounding_box()
    == BoundingBox(0, 10, 90, -170)
}

test "a route's box stops at its end's longitude, whichever way it's flown" {
  (a, b) = (Position(45, 0), Position(-89, 175))
  route = each(Route(a, b), Route(b, a))
  expect route.bounding_box() == BoundingBox(-89.911293088, 0, 45, 175)
  expect route.bounding_box(Grid(1)) == BoundingBox(-90, 0, 45, 175)
}

test "a westward route's box stops at its end's longitude" {
  route = Route(Position(29, -93), Position(89, -122))
  expect route.bounding_box() == BoundingBox(29, -122, 89, -93)
  expect route.bounding_box(Grid(1)) == BoundingBox(29, -122, 89, -93)
}

test "a route's box on a fine grid has no column past its end" {
  route = Route(Position(1.3959, 122.9002), Position(89.7643, 8.1462))
  expect route.bounding_box(Grid(0.0001)) == BoundingBox(1.3959, 8.1462, 89.786, 122.9002)
}

// The last place is 2e-15 degrees from the end along the surface, but 98,000 steps east of it.
test "a box holds a place that rounding puts past the end, and goes no further" {
  route = Route(Position(0, 0), Position(89.999999999, 50))
  last = route.at(1.0.nextafter(0.0))
  expect last.longitude > 50.00001
  expect route.bounding_box().contains(last)
  expect route.bounding_box().east - last.longitude <= 0.000_000_001
}

// So a shortest route that ends this close to a pole can't take its sides from its ends.
test "a box holds a place that's a step past an end 0.001° from a pole" {
  route = Route(Position(10, 0), Position(89.999, 90))
  last = route.at(1.0.nextafter(0.0))
  expect last == Position(89.999, 90.000000001)
  expect route.bounding_box() == BoundingBox(10, 0, 89.999, 90.000000001)
  expect route.bounding_box().contains(last)
}

test "a box follows the route's own way around" {
  expect laps(Position(0, 100), 90.0, 0.75).bounding_box() == BoundingBox(0, 100, 0, 10)
  expect laps(Position(0, 100), 270.0, 0.75).bounding_box() == BoundingBox(0, -170, 0, 100)
}

test "a full turn or more goes all the way around, unless it runs along meridians" {
  turns = each(1.0, 2.0, 101.0, 1e300)
  expect laps(Position(0, 0), 60.0, turns).bounding_box() == BoundingBox(-30, -180, 30, 180)
  expect laps(Position(0, 0), 90.0, turns).bounding_box() == BoundingBox(0, -180, 0, 180)
  expect laps(Position(89.999999999, 0), 90.0, turns).bounding_box().width() == 360
  expect laps(Position(5, 20), 1e-30, turns).bounding_box() == BoundingBox.whole_sphere()
  expect laps(Position(5, 20), 180.0, turns).bounding_box() == BoundingBox(-90, -160, 90, 20)
}

test "a turn that's only short by its last digits goes all the way around" {
  expect journey(Position(89.999999999, 0), 90.0, 360.0 - 2e-13).bounding_box().width() == 360
}

test "a route of no length has the box of just its place" (seed: u32) {
  var rng = random.new(seed)
  for place in [Position(10, 20), Position.south_pole(), any_place(edit rng)] {
    expect Route(place, place).bounding_box() == BoundingBox.at(place)
    for heading in [90.0, 180.0, 360.0 * rng.float()] {
      expect journey(place, heading, 0.0).bounding_box() == BoundingBox.at(place)
    }
  }
}

test "a route's box contains every place that it gives" (seed: u32) {
  var rng = random.new(seed)
  fractions = telling_fractions()
  for _ in 0..20 {
    route = any_route(edit rng)
    box = route.bounding_box()
    for fraction in fractions { expect box.contains(route.at(fraction)) }
  }
}

// Bisects for where a route turns from northward to southward, or back, going by its own heading.
fn turning_places(route: Route) -> List<Position> {
  var places = List<Position>()
  for part in 0..16 {
    var low = F64(part) / 16.0, high = F64(part + 1) / 16.0
    northward = is_northward(route, low)
    if is_northward(route, high) == northward { continue }
    for _ in 0..52 {
      middle = (low + high) / 2.0
      if is_northward(route, middle) == northward { low = middle } else { high = middle }
    }

    places.extend([route.at(low), route.at(high)])
  }

  places
}

fn is_northward(route: Route, fraction: F64) -> Bool {
  not (90.0 < route.heading_at(fraction) < 270.0)
}

test "a route reaches the south and north edges of its box, and stays between them" (seed: u32) {
  var rng = random.new(seed)
  for _ in 0..20 {
    route = any_route(edit rng)
    box = route.bounding_box()
    places = turning_places(route) + [route.start, route.end]
    expect places.all(place => box.contains(place))
    expect places.any(place => place.latitude - box.south <= 0.000_000_003)
    expect places.any(place => box.north - place.latitude <= 0.000_000_003)
  }
}

// Whether a place is within three steps of a meridian, along its parallel.
fn is_beside(place: Position, longitude: Degrees) -> Bool {
  degree_sphere().distance(place, Position(place.latitude, longitude)) <= 3e-9
}

test "the sides of a short route's box are at its ends, the narrower way around" (seed: u32) {
  var rng = random.new(seed)
  for _ in 0..100 {
    (start, end) = (any_place(edit rng), any_place(edit rng))
    if end == start.opposite() { continue }
    box = Route(start, end).bounding_box()
    ends = BoundingBox.at(start).join(BoundingBox.at(end))
    expect box.covers(ends)
    if end.latitude.abs() <= 89.9 or end.is_pole() {
      expect box.width() - ends.width() <= 0.000_000_001
    } else {
      expect box.west == ends.west or is_beside(end, box.west)
      expect box.east == ends.east or is_beside(end, box.east)
      expect box.width() - ends.width() < 0.1
    }
  }
}

// Floats are least sure of a longitude close to a pole, and least sure of a route's way around if
// its ends are all but on one meridian or opposite ones.
test "a shortest route's sides are exactly its ends' longitudes, and lose no place" (seed: u32) {
  var rng = random.new(seed)
  fractions = telling_fractions()
  for _ in 0..20 {
    start = any_place(edit rng)
    from_pole = Degrees.units(rng.below(10.pow(rng.below(12)))) + 0.1
    latitude = (90 - from_pole) * (2 * rng.below(2) - 1)
    end = Position(latitude, start.longitude + any_angle(edit rng))
    if start.is_pole() or end == start.opposite() { continue }

    ends = BoundingBox.at(start).join(BoundingBox.at(end))
    sphere = Sphere(10.0.pow(600.0 * rng.float() - 300.0))
    for route in [Route(start, end), sphere.route(start, sphere.subtract(end, start))] {
      box = route.bounding_box()
      expect (box.west, box.east) == (ends.west, ends.east)
      for fraction in fractions { expect box.contains(route.at(fraction)) }
    }
  }
}

test "a shortest route's side on the date line is spelled as usual" {
  (on_line, west_of_it, east_of_it) = (Position(-89, 180), Position(45, 5), Position(45, -5))
  ending = each(Route(west_of_it, on_line), Route(on_line, west_of_it)).bounding_box()
  expect (ending.west, ending.east) == (5, 180)
  starting = each(Route(east_of_it, on_line), Route(on_line, east_of_it)).bounding_box()
  expect (starting.west, starting.east) == (-180, -5)
  along = Route(Position(45, 180), on_line).bounding_box()
  expect (along.west, along.east) == (-180, -180)
}

test "a route on a heading is as wide as its parts, added up" (seed: u32) {
  var rng = random.new(seed)
  for _ in 0..100 {
    start = Position.from_floats(160.0 * rng.float() - 80.0, 360.0 * rng.float())
    heading = 10.0 + 160.0 * rng.float() + 180.0 * F64(rng.below(2))
    route = journey(start, heading, 359.0 * rng.float())
    quarters = List.filled_by(5, i => route.at(F64(i) / 4.0))
    var width: Degrees = 0
    for i in 0..4 {
      width += BoundingBox.at(quarters[i]).join(BoundingBox.at(quarters[i + 1])).width()
    }

    expect 0 <= route.bounding_box().width() - width <= 0.000_000_001
  }
}

// Bisects between a number that fails a test and one that passes, for the first that passes.
fn first_passing(failing: F64, passing: F64, passes: fn(F64) -> Bool) -> F64 {
  var outside = failing, inside = passing
  for _ in 0..64 {
    middle = (outside + inside) / 2.0
    if passes(middle) { inside = middle } else { outside = middle }
  }

  inside
}

// Returns the first length at which a route ends at a pole, coming from one where it doesn't.
fn length_to_pole(start: Position, heading: F64, off_pole: F64, at_pole: F64) -> F64 {
  first_passing(off_pole, at_pole, arc => journey(start, heading, arc).end.is_pole())
}

// Returns a route that's aimed at a pole, or under half a step to its side. It stops anywhere that
// rounds to the pole, and often at the first or the last length that does.
fn any_route_to_pole(edit rng: Rng) -> Route {
  start = any_place(edit rng)
  (pole, toward) = [(Position.north_pole(), 0.0), (Position.south_pole(), 180.0)][rng.below(2)]
  away = degree_sphere().distance(start, pole).to_radians()
  miss = 4.999e-10.to_radians() * [0.0, rng.float(), 1.0 - 0.01 * rng.float()][rng.below(3)]
  aside = (miss / away.sin()).asin() * F64(2 * rng.below(2) - 1)

  var heading = F64(any_angle(edit rng)), abreast = away.to_degrees()
  if not start.is_pole() {
    heading = toward + aside.to_degrees()
    abreast = (away.sin() * aside.cos()).atan2(away.cos()).to_degrees()
  }

  // The long way around leads past the other pole first.
  if rng.below(4) == 0 {
    heading += 180.0
    abreast = 360.0 - abreast
  }

  first = length_to_pole(start, heading, max(abreast - 1e-9, 0.0), abreast)
  last = length_to_pole(start, heading, abreast + 1e-9, abreast)
  share = [0.0, 1.0, rng.float(), 1.0 - 0.002 * rng.float()][rng.below(4)]
  journey(start, heading, first + (last - first) * share)
}

// Returns a route's places that aren't poles, down to every float around where it reaches the pole
// that it ends at, and just before its end.
fn places_before_pole(route: Route) -> List<Position> {
  arrival = first_passing(0.0, 1.0, fraction => route.at(fraction) == route.end)
  var fractions = telling_fractions()
  for i in -256..=256 {
    fractions.extend([arrival + F64(i).ldexp(-53), 1.0 - F64(i).ldexp(-53)])
  }

  fractions.retain(fraction => 0.0 <= fraction <= 1.0)
  fractions.map(fraction => route.at(fraction)).filter(place => not place.is_pole())
}

test "each side of a route to a pole is within a step of a longitude that it gives" (seed: u32) {
  var rng = random.new(seed)
  for _ in 0..20 {
    route = any_route_to_pole(edit rng)
    expect route.end.is_pole()

    (box, places) = (route.bounding_box(), places_before_pole(route))
    expect places.all(place => box.contains(place))
    if places.is_empty() {
      expect box.width() == 0
      continue
    }

    for side in [box.west, box.east] {
      beside = BoundingBox(-90, side - 0.000_000_001, 90, side + 0.000_000_001)
      expect places.any(place => beside.contains(place))
    }
  }
}

// Here the last digit decides whether a place is the pole, so a route can reach it more than once.
test "a route that only grazes a pole keeps every place that it gives off it" (seed: u32) {
  var rng = random.new(seed)
  away = Degrees.units(1 + rng.below(9))
  start = Position(90 - away, any_angle(edit rng))
  widest = first_passing(90.0, 0.0, heading => {
    journey(start, heading, F64(away) * heading.to_radians().cos()).end.is_pole()
  })

  heading = widest * (1.0 - 0.1.powi(3 + rng.below(12)))
  abreast = F64(away) * heading.to_radians().cos()
  route = journey(start, heading, length_to_pole(start, heading, abreast + 1e-9, abreast))
  box = route.bounding_box()
  expect places_before_pole(route).all(place => box.contains(place))
}
