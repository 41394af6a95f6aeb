import globe { BoundingBox, Position }
import ./helpers { band }

test "joining takes the narrower way around" {
  expect band(160, 170).join(band(-170, -160)) == band(160, -160)
  expect band(10, 20).join(band(-20, -10)) == band(-20, 20)
  expect band(-90, -90).join(band(90.000000001, 90.000000001)) == band(90.000000001, -90)
}

test "of two equal ways, joining takes the one whose west edge is less" {
  expect band(90, 100).join(band(-90, -80)) == band(-90, 100)
  expect band(0, 0).join(band(180, 180)) == band(-180, 0)
}

test "boxes that meet at both ends join all the way around" {
  expect band(-100, 100).join(band(90, -90)) == band(-180, 180)
  expect band(0, 180).join(band(180, 0)) == band(-180, 180)
}

test "a pole adds no longitudes" {
  (north, south) = (BoundingBox.at(Position.north_pole()), BoundingBox.at(Position.south_pole()))
  expect band(100, 110).join(north) == BoundingBox(0, 100, 90, 110)
  expect north.join(south) == BoundingBox(-90, 0, 90, 0)
}
