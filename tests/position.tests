import globe { Degrees, Position }
import random

test "a longitude wraps around" {
  expect Position(10, 190) == Position(10, -170)
  expect Position(10, 180) == Position(10, -180)
  expect Position(10, -719.5) == Position(10, 0.5)
  expect Position(10, 179.999999999) != Position(10, 180)
}

test "a pole is one place" (longitude: Degrees) {
  expect Position(90, longitude) == Position.north_pole()
  expect Position(-90, longitude) == Position.south_pole()
  expect Position(270, longitude) == Position.south_pole()
}

test "a latitude carries on over the pole" {
  expect Position(100, 20) == Position(80, -160)
  expect Position(-100, -20) == Position(-80, 160)
  expect Position(180, 0) == Position(0, 180)
  expect Position(370, 5) == Position(10, 5)
}

test "spellings of one place are one key" {
  expect Set.of([Position(0, 180), Position(0, -180), Position(180, 0), Position(0, 0)]).size == 2
}

test "floats are rounded to the nearest billionth" {
  expect Position.from_floats(0.1 + 0.2, 190.1) == Position(0.3, -169.9)
  expect Position.from_floats(-0.0, 179.9999999999) == Position(0, 180)
  expect Position.from_floats(89.9999999999, 45.0) == Position.north_pole()
  expect Position.from_floats(0.0, 1e22) == Position(0, 280)
}

test "a tie is rounded the same way however it's spelled" {
  place = Position.from_floats(10.0000000015, 0.0000000005)
  expect Position.from_floats(10.0000000015, -359.9999999995) == place
  expect Position.from_floats(169.9999999985, 180.0000000005) == place
}

test "a float that's too large for Degrees is still read as it's written" {
  expect Position.from_floats(0.0, each(3_600_000_000.1, 36_000_000_000.1)) == Position(0, 0.1)
  expect Position.from_floats(0.0, each(3.6e22, 3.6e23)) == Position(0, 0)
}

// A float keeps 15 digits as they're written, so each of these has no more than that.
test "whole turns in a float change nothing, however many there are" (seed: u32) {
  var rng = random.new(seed)
  for places in 0..=9 {
    turn = 360 * 10.pow(places)
    (digits, turns) = (rng.below(turn), rng.below(10.pow(rng.below(13 - places))))
    for sign in [1, -1] {
      spelled = F64.from_decimal(digits + sign * turns * turn, -places)
      angle = Degrees.units(digits * 10.pow(9 - places))
      expect Position.from_floats(spelled, spelled) == Position(angle, angle)
    }
  }

  // Every power of ten from 1000 up is 280 more than some whole turns.
  count = rng.below(2 * 10.pow(7)) - 10.pow(7)
  huge = F64.from_decimal(count, 3 + rng.below(299))
  expect Position.from_floats(huge, huge) == Position(Degrees(280 * count), Degrees(280 * count))
}

test "a float that isn't finite is refused" {
  bad = each(F64.nan(), F64.infinity(), -F64.infinity())
  expect Position.from_floats(bad, 0.0) fails :not_finite
  expect Position.from_floats(0.0, bad) fails :not_finite
}

test "a position survives a trip through floats" (place: Position) {
  expect Position.from_floats(F64(place.latitude), F64(place.longitude)) == place
}

expect Position(30, 10).opposite() == Position(-30, -170)
expect Position.north_pole().opposite() == Position.south_pole()
expect "{Position(51.5, 350)}" == "(51.5, -10)"
