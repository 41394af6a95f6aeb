// Trigonometry in degrees. Whole right angles are taken off before an angle becomes radians, so the
// cosine of 90 is exactly 0, and a cosine a hair away from there still has all of its digits.

import math { pi }
import ./angles { Degrees }

const right_angle: Degrees = 90

internal data SinCos { sin: F64, cos: F64 }

internal fn sin_cos(angle: Degrees) -> SinCos { of_ratio(angle.units, right_angle.units) }

// Half of an exact angle needn't be one, so it can't be passed to `sin_cos`.
internal fn sin_cos_of_half(angle: Degrees) -> SinCos {
  of_ratio(angle.units, 2 * right_angle.units)
}

internal fn sin_cos_of_float(degrees: F64) -> SinCos {
  // Wrapping a small negative angle up to nearly 360 would lose its digits.
  in_turn = degrees.abs().floor_mod(360.0)
  right_angles = (in_turn / 90.0).round().to_int(0, 4) else panic("an angle is finite")
  found = after_right_angles(right_angles, (in_turn - F64(right_angles) * 90.0).to_radians())
  if degrees < 0.0 { SinCos { ..found, sin: -found.sin } } else { found }
}

fn of_ratio(units: Int, units_in_right_angle: Int) -> SinCos {
  require 0 < units_in_right_angle <= 2 * right_angle.units

  in_turn = units.floor_mod(4 * units_in_right_angle)
  right_angles = (in_turn + units_in_right_angle / 2) / units_in_right_angle
  rest = in_turn - right_angles * units_in_right_angle
  after_right_angles(right_angles, F64(rest) / F64(units_in_right_angle) * (pi / 2.0))
}

fn after_right_angles(right_angles: Int, radians: F64) -> SinCos {
  sin = radians.sin()
  cos = radians.cos()
  match right_angles % 4 {
    0 => SinCos { sin, cos }
    1 => SinCos { sin: cos, cos: -sin }
    2 => SinCos { sin: -sin, cos: -cos }
    else => SinCos { sin: -cos, cos: sin }
  }
}

// Returns the angle of the point (x, y) from the x axis, in degrees from -180 to 180.
internal fn atan2(y: F64, x: F64) -> F64 { y.atan2(x).to_degrees() }
