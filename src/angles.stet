// Exact angles.

import ./numbers { check_finite }

pub type Degrees = Decimal(9)
pub type Latitude = Degrees where -90 <= it <= 90
pub type Longitude = Degrees where -180 <= it < 180

internal const full_turn: Degrees = 360

// The least angle that there is.
internal const step: Degrees = 0.000_000_001

// The same, for angles that are floats.
internal const float_step = 1e-9

// An angle of up to a turn that was worked out in floats is well within this of its true value.
internal const float_error = 1e-12

// Whether an angle, given in billionths of a degree, is a whole number of turns.
internal spec fn is_whole_turns(units: Int) -> Bool { units % 360_000_000_000 == 0 }

// Returns the same direction, between -180 and 180.
internal fn wrap(angle: Degrees) -> Longitude {
  claim is_whole_turns(result.units - angle.units)

  positive = Degrees.units(angle.units.floor_mod(full_turn.units))
  if positive < 180 { positive } else { positive - full_turn }
}

// Rounds to the nearest exact angle, give or take whole turns. Ties go to the even one, since no
// other rule rounds an angle the same way after it's negated or turned.
internal fn from_float(degrees: F64) -> Degrees {
  check_finite(degrees)
  if Degrees.from_float(degrees, :half_even) is some(angle) { return angle }

  // It's too large to fit, so it has fewer than nine places. Its digits are moved into place one at
  // a time, dropping whole turns. The float's own remainder would go by its binary value instead.
  (digits, exponent) = degrees.decimal_digits() else panic("a finite float has digits")
  var wrapped = wrap(Degrees.units(digits))
  for _ in -9..exponent { wrapped = wrap(wrapped * 10) }
  wrapped
}

// Returns the least exact angle that's above a float, which has to be from 0 up to 180. One that's
// already exact still goes up by a step.
internal fn strictly_above(degrees: F64) -> Degrees {
  claim 0 < result <= 180
  claim degrees * 1e9 * (1.0 - 1e-15) <= F64(result.units) <= degrees * 1e9 + 1.001

  below =
    (degrees * 1e9).floor().to_int(0, 179_999_999_999) else panic("the angle is from 0 up to 180")
  Degrees.units(below) + step
}

// Rounds up an angle that was worked out in floats, unless only their error puts it above an exact
// one. So the result can be up to `float_error` less than it was given. Either way, no float within
// that error has a greater angle as its nearest.
internal fn round_up_ignoring_error(degrees: F64) -> Degrees {
  claim -360 <= result <= 360

  units = ((degrees - float_error) * 1e9).ceil().to_int(-full_turn.units, full_turn.units)
  Degrees.units(units else panic("the angle is within a turn"))
}

internal fn round_down_ignoring_error(degrees: F64) -> Degrees {
  -round_up_ignoring_error(-degrees)
}

internal fn show(angle: Degrees) -> Text { angle.text().without_trailing_zeros() }
