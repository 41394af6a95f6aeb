import globe { BoundingBox, Position }
import ./helpers { band }

test "an intersection can cross the date line" {
  expect BoundingBox(0, 160, 20, -170).intersect(BoundingBox(10, 170, 30, -160))
    == [BoundingBox(10, 170, 20, -170)]
}

test "boxes that are apart have nothing in common" {
  expect band(170, -170).intersect(band(-169.999999999, 169.999999999)).is_empty()
  expect band(0, 10).intersect(BoundingBox(11, 0, 20, 10)).is_empty()
}

test "boxes that touch have an edge in common" {
  expect band(170, 180).intersect(band(-180, -170)) == [band(180, 180)]
}

test "boxes that meet at both ends have two pieces in common" {
  expect band(-100, 100).intersect(band(90, -90)) == [band(-100, -90), band(90, 100)]
}

test "a ring doesn't cut a box at the date line" {
  expect band(-180, 180).intersect(band(170, -170)) == [band(170, -170)]
}

test "boxes can have just the poles in common" {
  (north, south) = (BoundingBox.at(Position.north_pole()), BoundingBox.at(Position.south_pole()))
  expect BoundingBox(80, 10, 90, 20).intersect(BoundingBox(70, 50, 90, 60)) == [north]
  expect BoundingBox(-90, 10, 90, 20).intersect(BoundingBox(-90, 50, 90, 60)) == [south, north]
  expect north.intersect(BoundingBox(80, 10, 90, 20)) == [north]
}
