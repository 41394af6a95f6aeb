import globe { Displacement, Position, Route, Sphere, average }
import random
import ./helpers { any_place, degree_sphere }

expect average([Position(0, 179), Position(0, -179)]) == Position(0, 180)
expect average([Position(80, 0), Position(80, 120), Position(80, -120)]) == Position.north_pole()

// The latitude is atan(1 / sqrt(2)).
expect average([Position(0, 0), Position(0, 90), Position(90, 0)]) == Position(35.264389683, 45)

test "nothing has no average" {
  expect average(List<Position>()) fails :empty
  expect average(List<Position>()) fails problem and "{problem}" == "there's nothing to average"
}

test "positions that balance have no average" (place: Position) {
  expect average([place, place.opposite()]) fails :balanced
  expect average(
    [0, 120, 240].map(east => Position(0, place.longitude + globe.Degrees(east)))
  ) fails :balanced
}

test "positions that are one step from balancing have one" {
  expect average([Position(0, 0), Position(0.000000001, 180)]).latitude > 89.999
}

test "near the poles, two places can have a route but no average" {
  (a, b) = (Position(89.9, 0), Position(-89.9, 179.999999998))
  expect Route(a, b).at(0.5) == Position(0, 89.999999999)
  expect average([a, b]) fails problem
    and "{problem}"
      == "the positions are balanced around the center, so they have no single average"
}

test "the limit for balance is on the center of mass, however many positions there are" {
  // These two are one step from balancing, so their vectors add up to 1.745e-11 radii. Shared among
  // 174 positions that's just over the limit of 1e-13, and among 176 it's just under.
  var places: List<Position> = [Position(0, 0), Position(0.000000001, 180)]
  opposites = [Position(0, 90), Position(0, -90)]
  while places.size < 174 { places.extend(opposites) }
  expect average(places).latitude > 89.999
  places.extend(opposites)
  expect average(places) fails :balanced
}

test "a place counts as often as it's given" {
  (here, there) = (Position(0, 0), Position(0, 90))

  // The longitude is atan(1 / 2).
  expect average(each([here, here, there], [here, there, here])) == Position(0, 26.565051177)
  expect average([here, here.opposite(), here]) == here
}

test "the positions' pulls cancel out at their average" (seed: u32) {
  var rng = random.new(seed)
  choices = List.filled_by(5, _ => any_place(edit rng))
  places = List.filled_by(1 + 2 * rng.below(6), _ => choices[rng.below(choices.size)])
  center = average(places)  // An odd number of places can't pair off as opposites.

  var east = 0.0, north = 0.0, up = 0.0
  for place in places {
    arc = degree_sphere().distance(center, place).to_radians()
    heading = if place == center.opposite() { 0.0 } else { Route(center, place).start_heading }
    east += arc.sin() * heading.to_radians().sin()
    north += arc.sin() * heading.to_radians().cos()
    up += arc.cos()
  }

  // The average is rounded by less than a step, which is 1.745e-11 radii.
  expect east.hypot(north) < 1.745e-11 * up + 1e-14
}

test "copies of a place average to that place" (place: Position) {
  expect average(List.filled(each(1, 3, 1000), place)) == place
}

test "the average of two is halfway between them" (seed: u32) {
  var rng = random.new(seed)
  sphere = degree_sphere()
  for _ in 0..100 {
    start = any_place(edit rng)
    end = sphere.add(start, Displacement(360.0 * rng.float(), 179.9 * rng.float()))
    expect sphere.distance(average([start, end]), Route(start, end).at(0.5)) < 2e-9
  }
}

test "the average of two that are nearly opposite is only off by their rounding" (seed: u32) {
  var rng = random.new(seed)
  sphere = Sphere(1.0)
  for _ in 0..100 {
    start = any_place(edit rng)
    nudge = Displacement(360.0 * rng.float(), 2.0 * 0.1.powi(2 + rng.below(10)))
    end = sphere.add(start.opposite(), nudge)
    gap = sphere.distance(end, start.opposite())

    // Each answer is also rounded by less than a step, which is 1.745e-11 radii.
    expect sphere.distance(average([start, end]), Route(start, end).at(0.5))
      < 1e-15 / gap + 2.0 * 1.745e-11
  }
}

test "the order doesn't matter" (seed: u32) {
  var rng = random.new(seed)
  var places = List.filled_by(51, _ => any_place(edit rng))
  expected = average(places)
  rng.shuffle(edit places)
  expect average(places) == expected
}
