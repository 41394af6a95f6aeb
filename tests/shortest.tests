// The sides of a shortest route's box.

import globe { BoundingBox, Degrees, Grid, Position, Route }
import random
import ./helpers { any_place, any_sphere, degree_sphere, near_a_pole, telling_fractions }

fn box_of_ends(start: Position, end: Position) -> BoundingBox {
  BoundingBox.at(start).join(BoundingBox.at(end))
}

// Whether a place is within three steps of a meridian, along its parallel.
fn is_beside(place: Position, longitude: Degrees) -> Bool {
  degree_sphere().distance(place, Position(place.latitude, longitude)) <= 3e-9
}

test "a route's box stops at its end's longitude, whichever way it's flown" {
  (a, b) = (Position(45, 0), Position(-89, 175))
  route = each(Route(a, b), Route(b, a))
  expect route.bounding_box() == BoundingBox(-89.911293088, 0, 45, 175)
  expect route.bounding_box(Grid(1)) == BoundingBox(-90, 0, 45, 175)
}

test "a westward route's box stops at its end's longitude" {
  route = Route(Position(29, -93), Position(89, -122))
  expect route.bounding_box() == BoundingBox(29, -122, 89, -93)
  expect route.bounding_box(Grid(1)) == BoundingBox(29, -122, 89, -93)
}

test "a route's box on a fine grid has no column past its end" {
  route = Route(Position(1.3959, 122.9002), Position(89.7643, 8.1462))
  expect route.bounding_box(Grid(0.0001)) == BoundingBox(1.3959, 8.1462, 89.786, 122.9002)
}

test "a shortest route's side on the date line is spelled as usual" {
  (on_line, west_of_it, east_of_it) = (Position(-89, 180), Position(45, 5), Position(45, -5))
  ending = each(Route(west_of_it, on_line), Route(on_line, west_of_it)).bounding_box()
  expect (ending.west, ending.east) == (5, 180)
  starting = each(Route(east_of_it, on_line), Route(on_line, east_of_it)).bounding_box()
  expect (starting.west, starting.east) == (-180, -5)
  along = Route(Position(45, 180), on_line).bounding_box()
  expect (along.west, along.east) == (-180, -180)
}

// Floats are least sure of a longitude close to a pole, and least sure of a route's way around if
// its ends are all but on one meridian or opposite ones.
test "a shortest route's sides are exactly its ends' longitudes, and lose no place" (seed: u32) {
  var rng = random.new(seed)
  fractions = telling_fractions()
  for _ in 0..30 {
    start = any_place(edit rng)
    aim = if rng.below(3) > 0 { near_a_pole(edit rng, at_least: 0.1) } else { any_place(edit rng) }
    end = Position(aim.latitude, start.longitude + aim.longitude)
    if start.is_pole() or end.latitude.abs() > 89.9 or end == start.opposite() { continue }

    ends = box_of_ends(start, end)
    sphere = any_sphere(edit rng)
    for route in [Route(start, end), sphere.route(start, sphere.subtract(end, start))] {
      box = route.bounding_box()
      expect (box.west, box.east) == (ends.west, ends.east) and box.covers(ends)
      for fraction in fractions { expect box.contains(route.at(fraction)) }
    }
  }
}

// The last place is 2e-15 degrees from the end along the surface, but 98,000 steps east of it.
test "a box holds a place that rounding puts past the end, and goes no further" {
  route = Route(Position(0, 0), Position(89.999999999, 50))
  last = route.at(1.0.nextafter(0.0))
  expect last.longitude > 50.00001
  expect route.bounding_box().contains(last)
  expect route.bounding_box().east - last.longitude <= 0.000_000_001
}

// So a shortest route that ends this close to a pole can't take its sides from its ends.
test "a box holds a place that's a step past an end 0.001° from a pole" {
  route = Route(Position(10, 0), Position(89.999, 90))
  last = route.at(1.0.nextafter(0.0))
  expect last == Position(89.999, 90.000000001)
  expect route.bounding_box() == BoundingBox(10, 0, 89.999, 90.000000001)
  expect route.bounding_box().contains(last)
}

test "a shortest route that ends beside a pole has its sides beside its ends" (seed: u32) {
  var rng = random.new(seed)
  for _ in 0..100 {
    (start, end) = (any_place(edit rng), near_a_pole(edit rng))
    if end.latitude.abs() <= 89.9 or end.is_pole() or end == start.opposite() { continue }

    (box, ends) = (Route(start, end).bounding_box(), box_of_ends(start, end))
    expect box.covers(ends)
    expect box.west == ends.west or is_beside(end, box.west)
    expect box.east == ends.east or is_beside(end, box.east)
    expect box.width() - ends.width() < 0.1
  }
}

test "a shortest route from a pole, or to one, is at most a step wider than its ends" (seed: u32) {
  var rng = random.new(seed)
  for _ in 0..50 {
    (pole, place) = (Position(Degrees(180 * rng.below(2) - 90), 0), any_place(edit rng))
    if place == pole.opposite() { continue }

    for (start, end) in [(pole, place), (place, pole)] {
      // The test above has the routes that end beside a pole.
      if 89.9 < end.latitude.abs() < 90 { continue }

      (box, ends) = (Route(start, end).bounding_box(), box_of_ends(start, end))
      expect box.covers(ends)
      expect box.width() - ends.width() <= 0.000_000_001
    }
  }
}
