// README.md's examples of a flight and an area, and of a grid. Keep the two files alike.

import globe { BoundingBox, Grid, Position, Route, Sphere }

test "checking a flight against an area" {
  flight = Route(Position(35.5494, 139.7798), Position(37.6213, -122.379))

  // It bulges far north of both of its ends.
  expect flight.bounding_box().north == 48.5125

  // So it crosses this area twice, on the way up and on the way down.
  area = BoundingBox(south: 40, west: 140, north: 45, east: -120)
  stretches = flight.stretches_inside(area)
  expect stretches.map(part => (part.enter.round_to(2), part.leave.round_to(2)))
    == [(0.11, 0.27), (0.78, 0.94)]
  expect flight.stretches_inside(BoundingBox(30, 160, 38, -160)).is_empty()

  // A little before halfway, the airport at Adak is 398 km to its left.
  passing = Sphere.earth().nearest(flight, Position(51.878, -176.646))
  expect passing.fraction.round_to(2) == 0.46 and passing.place == flight.at(passing.fraction)
  expect passing.distance.round() == 397_711.0 and passing.side == :left
}

test "asking for the weather on a grid" {
  earth = Sphere.earth()
  heathrow = BoundingBox.at(Position(51.47, -0.4543))
  expect earth.grow(heathrow, 100e3).north == 52.369320364

  quarters = Grid(0.25)
  expect earth.grow(heathrow, 100e3, quarters) == BoundingBox(50.5, -2, 52.5, 1)

  flight = Route(Position(35.5494, 139.7798), Position(47.4502, -122.3088))
  expect flight.bounding_box(quarters) == BoundingBox(35.5, 139.75, 54.5, -122.25)

  // To put a box that you already have on the grid, grow it by 0.
  expect earth.grow(heathrow, 0.0, quarters) == BoundingBox(51.25, -0.5, 51.5, -0.25)

  // The poles and the date line have to be lines.
  expect Grid(0.7) fails :does_not_divide_90(_)
}
