import globe { Displacement, Position, Route, average }
import random
import ./helpers { any_place, degree_sphere }

expect average([Position(0, 179), Position(0, -179)]) == Position(0, 180)
expect average([Position(80, 0), Position(80, 120), Position(80, -120)]) == Position.north_pole()

// The latitude is atan(1 / sqrt(2)).
expect average([Position(0, 0), Position(0, 90), Position(90, 0)]) == Position(35.264389683, 45)

test "nothing has no average" { expect average(List<Position>()) fails :empty }

test "positions that balance have no average" (place: Position) {
  expect average([place, place.opposite()]) fails :balanced
  expect average(
    [0, 120, 240].map(east => Position(0, place.longitude + globe.Degrees(east)))
  ) fails :balanced
}

test "positions that are one step from balancing have one" {
  expect average([Position(0, 0), Position(0.000000001, 180)]).latitude > 89.999
}

test "copies of a place average to that place" (place: Position) {
  expect average(List.filled(each(1, 3, 1000), place)) == place
}

test "the average of two is halfway between them" (seed: u32) {
  var rng = random.new(seed)
  sphere = degree_sphere()
  for _ in 0..100 {
    start = any_place(edit rng)
    end = sphere.add(start, Displacement(360.0 * rng.float(), 179.9 * rng.float()))
    expect sphere.distance(average([start, end]), Route(start, end).at(0.5)) < 2e-9
  }
}

test "the order doesn't matter" (seed: u32) {
  var rng = random.new(seed)
  var places = List.filled_by(51, _ => any_place(edit rng))
  expected = average(places)
  rng.shuffle(edit places)
  expect average(places) == expected
}
