// The flight that README.md checks against an area. Keep the two alike.

import globe { BoundingBox, Position, Route, Sphere }

test "checking a flight against an area" {
  flight = Route(Position(35.5494, 139.7798), Position(37.6213, -122.379))

  // It bulges far north of both of its ends.
  expect flight.bounding_box().north == 48.5125

  // So it crosses this area twice, on the way up and on the way down.
  area = BoundingBox(south: 40, west: 140, north: 45, east: -120)
  stretches = flight.stretches_inside(area)
  expect stretches.map(part => (part.enter.round_to(2), part.leave.round_to(2)))
    == [(0.11, 0.27), (0.78, 0.94)]
  expect flight.stretches_inside(BoundingBox(30, 160, 38, -160)).is_empty()

  // A little before halfway, the airport at Adak is 398 km to its left.
  passing = Sphere.earth().nearest(flight, Position(51.878, -176.646))
  expect passing.fraction.round_to(2) == 0.46 and passing.place == flight.at(passing.fraction)
  expect passing.distance.round() == 397_711.0 and passing.side == :left
}
