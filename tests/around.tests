import globe { BoundingBox, Position }
import random
import ./helpers { any_place }

expect BoundingBox.around(List<Position>()) is none

test "a box around places leaves out the widest gap" {
  places = [0, 170, -100, -170].map(east => Position.from_floats(0.0, F64(east)))
  expect BoundingBox.around(places) == BoundingBox(0, 170, 0, 0)
}

test "a pole adds no longitude" {
  expect BoundingBox.around([Position(90, 0), Position(80, 100)]) == BoundingBox(80, 100, 90, 100)
}

test "the two poles are joined along the prime meridian" {
  expect BoundingBox.around([Position(90, 0), Position(-90, 0)]) == BoundingBox(-90, 0, 90, 0)
}

test "a box around two places is their join" (seed: u32) {
  var rng = random.new(seed)
  for _ in 0..100 {
    (a, b) = (any_place(edit rng), any_place(edit rng))
    expect BoundingBox.around([a, b]) == BoundingBox.at(a).join(BoundingBox.at(b))
  }
}

test "no smaller box holds the places" (seed: u32) {
  var rng = random.new(seed)
  places = List.filled_by(1 + rng.below(12), _ => any_place(edit rng))
  box = BoundingBox.around(places) else panic("there are places")
  expect places.all(place => box.contains(place))
  expect places.any(place => place.latitude == box.south)
  expect places.any(place => place.latitude == box.north)
  for west in places {
    for east in places {
      rival = BoundingBox(box.south, west.longitude, box.north, east.longitude)
      if places.all(place => rival.contains(place)) { expect box.width() <= rival.width() }
    }
  }
}
