import globe { BoundingBox, Degrees, Position, Route, Sphere, Stretch, TooManyTurns }
import random { Rng }
import ./helpers { any_place, any_route, any_sphere, degree_sphere, journey, laps }
import ./helpers { telling_fractions, tokyo_to_san_francisco }

const whole_route = Stretch { enter: 0.0, leave: 1.0 }

// Returns the stretches' fractions to six places.
fn rounded(route: Route, box: BoundingBox) -> List<(F64, F64)> {
  route.stretches_inside(box).map(stretch => (stretch.enter.round_to(6), stretch.leave.round_to(6)))
}

test "a flight is inside a box twice, once or never" {
  flight = tokyo_to_san_francisco()
  expect rounded(flight, BoundingBox(40, 140, 45, -120))
    == [(0.109957, 0.265936), (0.783302, 0.939281)]
  expect rounded(flight, BoundingBox(45, 170, 50, -170)) == [(0.337104, 0.519407)]

  below = BoundingBox(30, 160, 38, -160)
  expect flight.stretches_inside(below).is_empty()
  expect not BoundingBox.at(flight.start)
    .join(BoundingBox.at(flight.end))
    .intersect(below)
    .is_empty()
}

test "a pole doesn't cut a stretch, and is in any box that reaches it" {
  route = Route(Position(80, 10), Position(70, -170))
  expect rounded(route, BoundingBox(85, -180, 90, 180)) == [(0.166667, 0.5)]
  expect rounded(route, BoundingBox(85, -170, 90, 10)) == [(0.166667, 0.5)]
  expect route.stretches_inside(BoundingBox(85, 60, 89, 100)).is_empty()
  expect route.stretches_inside(BoundingBox(85, -180, 89.999999999, 180)).size == 2

  box = each(BoundingBox(85, 60, 90, 100), BoundingBox.at(Position.north_pole()))
  [touch] = route.stretches_inside(box) else panic("there's one stretch")
  expect touch.enter <= 1.0 / 3.0 <= touch.leave and (touch.leave - touch.enter) * 30.0 < 3e-9
}

test "a route that runs along an edge is inside" {
  equator = Route(Position(0, 170), Position(0, -170))
  expect rounded(equator, BoundingBox(0, 175, 10, -175)) == [(0.25, 0.75)]
  expect rounded(equator, BoundingBox(-10, 175, 0, -175)) == [(0.25, 0.75)]
  expect equator.stretches_inside(BoundingBox(0.000000001, 175, 10, -175)).is_empty()

  meridian = Route(Position(-20, 180), Position(20, 180))
  (west, east): (Degrees, Degrees) = each((170, 180), (180, -170), (180, 180), (-180, 100))
  expect rounded(meridian, BoundingBox(-10, west, 10, east)) == [(0.25, 0.75)]
}

test "a route that grazes an edge or a corner touches the box" {
  route = journey(Position(0, 0), 60.0, 180.0)
  expect rounded(route, BoundingBox(30, 0, 40, 180)) == [(0.499998, 0.500002)]
  expect route.stretches_inside(BoundingBox(30.000000001, 0, 40, 180)).is_empty()
  expect rounded(Route(Position(-10, -10), Position(10, 10)), BoundingBox(0, -5, 5, 0))
    == [(0.5, 0.5)]
}

test "a mere touch can be a stretch that's kilometers long" {
  route = laps(Position(0, 0), 89.999, 0.5)
  [touch] = route.stretches_inside(BoundingBox(0.001, 0, 40, 180)) else panic("there's one stretch")
  expect (touch.enter.round_to(5), touch.leave.round_to(5)) == (0.49965, 0.50035)

  meters = Sphere.earth().distance(route.at(touch.enter), route.at(touch.leave))
  expect (meters / 1000.0).round() == 14.0
}

test "a thin box isn't met on the far side of the sphere" {
  expect rounded(laps(Position(0, 0), 90.0, 1.0), BoundingBox(-90, 90, 90, 90)) == [(0.25, 0.25)]
  expect Route(Position(-80, 0), Position(80, 0))
    .stretches_inside(BoundingBox(-90, 180, 90, 180))
    .is_empty()
}

test "a route can leave a wide box and come back" {
  route = Route(Position(0, -20), Position(0, 20))
  expect rounded(route, BoundingBox(-5, 10, 5, -10)) == [(0.0, 0.25), (0.75, 1.0)]
  expect route.stretches_inside(BoundingBox(-5, 0.000000001, 5, -0.000000001)).size == 2
}

test "every lap is listed, and a new lap doesn't cut a stretch" {
  route = laps(Position(0, 0), 90.0, 2.5)
  box = BoundingBox(-10, -18, 10, 18)
  expect rounded(route, box) == [(0.0, 0.02), (0.38, 0.42), (0.78, 0.82)]
  expect route.stretches_inside(box)[0].enter == 0.0
  expect route.stretches_inside(BoundingBox.whole_sphere()) == [whole_route]
}

test "a hundred turns are listed, on a sphere of any size" (seed: u32) {
  var rng = random.new(seed)
  for _ in 0..4 {
    sphere = any_sphere(edit rng)
    length = 100.0 * sphere.circumference()
    if not length.is_finite() { continue }  // No displacement is that long.

    route = journey(Position(0, 0), 90.0, length, on: sphere)
    stretches = route.stretches_inside(BoundingBox(-10, -18, 10, 18))
    expect stretches.size == 101 and stretches[100].leave == 1.0
  }
}

test "more than a hundred turns are refused" {
  route = laps(Position(0, 0), 90.0, each(100.00000000001, 101.0, 1e300))
  expect route.stretches_inside(BoundingBox.whole_sphere()) fails TooManyTurns { .. }
  expect "{TooManyTurns { turns: 101.0 }}"
    == "stretches are listed for at most 100 full turns, but the route makes 101"
}

test "a route of no length is inside from 0 to 1, or not at all" {
  route = Route(Position(10, 20), Position(10, 20))
  expect route.stretches_inside(BoundingBox(10, 20, 30, 40)) == [whole_route]
  expect route.stretches_inside(BoundingBox(11, 20, 30, 40)).is_empty()

  beside_pole = Route(Position(89.999999999, 20), Position(89.999999999, 20))
  expect beside_pole.stretches_inside(BoundingBox(80, 21, 90, 40)).is_empty()
}

test "a route that's far shorter than a step is inside from 0 to 1" {
  route = journey(Position(10, 20), 225.0, each(1e-12, 1e-300, 1e-320))
  expect route.stretches_inside(BoundingBox(10, 20, 30, 40)) == [whole_route]
}

test "a route is inside its own box all the way" (seed: u32) {
  var rng = random.new(seed)
  for _ in 0..50 {
    route = any_route(edit rng)
    expect route.stretches_inside(route.bounding_box()) == [whole_route]
  }
}

// A box is nearest at the closest latitude that it has, on the place's own meridian or on a side.
fn is_within_three_steps(place: Position, box: BoundingBox) -> Bool {
  latitude = place.latitude.clamp(box.south, box.north)
  [place.longitude, box.west, box.east].any(longitude => {
    other = Position(latitude, longitude)
    box.contains(other) and degree_sphere().distance(place, other) <= 3e-9
  })
}

// Returns a box whose edges mostly go through places that the route gives, or a step from them.
fn box_around_fractions(edit rng: Rng, route: Route, fractions: [F64]) -> BoundingBox {
  corners = fractions.map(fraction => {
    place = if rng.below(4) == 0 { any_place(edit rng) } else { route.at(fraction) }
    nudge = Degrees.units(if rng.below(3) == 0 { rng.below(5) - 2 } else { 0 })
    Position(place.latitude + nudge, place.longitude + nudge)
  })

  (a, b) = (corners[0].latitude, corners[1].latitude)
  west = corners[rng.below(4)].longitude
  east = if rng.below(5) == 0 {
    west + Degrees(180 * rng.below(3))
  } else {
    corners[rng.below(4)].longitude
  }

  BoundingBox(min(a, b), west, max(a, b), east)
}

test "stretches hold every fraction that's inside, and none that's well outside" (seed: u32) {
  var rng = random.new(seed)
  telling = telling_fractions()
  for _ in 0..10 {
    short = any_route(edit rng)
    route = if rng.below(8) > 0 {
      short
    } else {
      journey(short.start, short.start_heading, 36_000.0 * rng.float())
    }

    chosen = List.filled_by(4, _ => telling[rng.below(telling.size)])
    box = box_around_fractions(edit rng, route, chosen)
    stretches = route.stretches_inside(box)

    // The floats just beyond a stretch are the likeliest to be missed.
    var fractions = copy telling
    for i, stretch in stretches {
      expect stretch.enter <= stretch.leave and (i == 0 or stretches[i - 1].leave < stretch.enter)
      fractions.extend([stretch.enter, (stretch.enter + stretch.leave) / 2.0, stretch.leave])
      fractions.extend([stretch.enter.nextafter(0.0), stretch.leave.nextafter(1.0)])
    }

    for fraction in fractions {
      if stretches.any(stretch => stretch.enter <= fraction <= stretch.leave) {
        expect is_within_three_steps(route.at(fraction), box)
      } else {
        expect not box.contains(route.at(fraction))
      }
    }
  }
}
