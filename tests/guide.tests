// README.md's examples, word for word. The last test fails if one isn't copied here.

import globe { BoundingBox, Displacement, Grid, Position, Route, Sphere }

test "crossing the Pacific" {
  earth = Sphere.earth()  // In meters. `Sphere(3389.5)` is Mars in kilometers.
  tokyo = Position(35.5494, 139.7798)
  san_francisco = Position(37.6213, -122.379)

  flight = earth.subtract(san_francisco, tokyo)
  expect flight.distance.round() == 8_285_651.0 and flight.heading.round() == 55.0
  expect earth.add(tokyo, flight) == san_francisco
  expect earth.add(tokyo, Displacement(heading: 90.0, distance: 5e6)).longitude < 0

  route = Route(tokyo, san_francisco)
  expect route.at(0.5) == globe.average([tokyo, san_francisco])
  expect route.carry(flight.heading).round() == 123.0
  expect Route(tokyo, tokyo.opposite()) fails globe.NoSingleRoute { .. }

  expect Position(10, 190) == Position(10, -170) and Position(90, 5) == Position(90, 77)

  box = BoundingBox.at(tokyo).join(BoundingBox.at(san_francisco))
  expect box.crosses_date_line() and box.contains(Position(36, 180))
  expect earth.grow(box, 6e6).contains(Position.north_pole())
}

test "checking a flight against an area" {
  flight = Route(Position(35.5494, 139.7798), Position(37.6213, -122.379))

  // It bulges far north of both of its ends.
  expect flight.bounding_box().north == 48.5125

  // So it crosses this area twice, on the way up and on the way down.
  area = BoundingBox(south: 40, west: 140, north: 45, east: -120)
  stretches = flight.stretches_inside(area)
  expect stretches.map(part => (part.enter.round_to(2), part.leave.round_to(2)))
    == [(0.11, 0.27), (0.78, 0.94)]
  expect flight.stretches_inside(BoundingBox(30, 160, 38, -160)).is_empty()

  // A little before halfway, the airport at Adak is 398 km to its left.
  passing = Sphere.earth().nearest(flight, Position(51.878, -176.646))
  expect passing.fraction.round_to(2) == 0.46 and passing.place == flight.at(passing.fraction)
  expect passing.distance.round() == 397_711.0 and passing.side == :left
}

test "asking for the weather on a grid" {
  earth = Sphere.earth()
  heathrow = BoundingBox.at(Position(51.47, -0.4543))
  expect earth.grow(heathrow, 100e3).north == 52.369320364

  quarters = Grid(0.25)
  expect earth.grow(heathrow, 100e3, quarters) == BoundingBox(50.5, -2, 52.5, 1)

  flight = Route(Position(35.5494, 139.7798), Position(47.4502, -122.3088))
  expect flight.bounding_box(quarters) == BoundingBox(35.5, 139.75, 54.5, -122.25)

  // To put a box that you already have on the grid, grow it by 0.
  expect earth.grow(heathrow, 0.0, quarters) == BoundingBox(51.25, -0.5, 51.5, -0.25)

  // The poles and the date line have to be lines.
  expect Grid(0.7) fails :does_not_divide_90(_)
}

const readme: Str = embed "../README.md"
const this_file: Str = embed "guide.tests"

test "every example in README.md is in this file" {
  blocks = readme.split_text("```stet\n").list()[1..]
  expect not blocks.is_empty()
  for block in blocks {
    // A user imports the package by the name that they added it under.
    example = block.cut_text("```").0.replace("import geo/globe", "import globe")
    expect this_file.contains(example)
  }
}
