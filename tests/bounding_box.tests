import globe { BadLatitudes, BoundingBox, Degrees, Position }

test "a box can cross the date line" {
  fiji = BoundingBox(south: -21, west: 176, north: -12, east: -178)
  expect fiji.crosses_date_line() and fiji.width() == 6
  expect fiji.contains(Position(-17, each(176, 179.5, 180, -180, -178)))
  expect not fiji.contains(Position(-17, each(175.999999999, 0, -177.999999999)))
  expect "{fiji}" == "latitudes -21 to -12, longitudes 176 to -178"
}

test "a box can end at the date line" {
  box = BoundingBox(0, 170, 10, -180)
  expect box.east == 180 and not box.crosses_date_line()
  expect box.contains(Position(5, -180))
}

test "spellings of one box are equal" {
  expect BoundingBox(0, 170, 10, 190) == BoundingBox(0, -190, 10, -170)
  expect BoundingBox(90, 10, 90, 20) == BoundingBox.at(Position.north_pole())
  expect BoundingBox(-90, 0, 90, each(360, 1000, -0.000000001)) == BoundingBox.whole_sphere()
  expect BoundingBox(0, 180, 10, -180).width() == 0
}

test "edges outside -180 to 180 hold just what's between them" {
  turns = Degrees(360 * each(-3, -1, 0, 1, 1000))
  box = BoundingBox(0, 170 + turns, 10, 190 + turns)
  expect box.contains(Position(5, each(170, 180, -175, -170)))
  expect not box.contains(Position(5, each(169.999999999, 0, -169.999999999)))
}

test "any longitudes make a box, whose edges make it again" (west: Degrees, east: Degrees) {
  box = BoundingBox(0, west, 10, east)
  expect box.contains(Position(5, west)) and box.contains(Position(5, east))
  expect BoundingBox(box.south, box.west, box.north, box.east) == box
}

test "a box that reaches a pole holds it" {
  wedge = BoundingBox(80, 10, 90, 20)
  expect wedge.contains(Position(90, 150))
  expect not wedge.contains(Position(89.999999999, 0))
  expect wedge.covers(BoundingBox.at(Position.north_pole()))
}

test "having a box's corners isn't covering it" {
  expect not BoundingBox(0, -170, 10, 170).covers(BoundingBox(0, 160, 10, -160))
  expect BoundingBox(0, -180, 10, 180).covers(BoundingBox(0, 160, 10, -160))
}

test "latitudes have to be in order and in range" {
  expect BoundingBox(10, 0, 5, 1) fails BadLatitudes { south: 10, north: 5 }
  expect BoundingBox(0, 0, 91, 1) fails BadLatitudes { .. }
  expect BoundingBox(-91, 0, 0, 1) fails BadLatitudes { .. }
}

test "refused latitudes say why" {
  expect BoundingBox(10, 0, 5, 1) fails problem
    and "{problem}" == "a box needs -90 <= south <= north <= 90, but got 10 and 5"
}
