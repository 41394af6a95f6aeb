// Checks on the floats that callers pass in.

pub type BadNumber =
  | not_finite
  | radius_not_positive
  | negative_distance
  | overflow
  | radius_too_small

pub BadNumber is Shown {
  fn text(self) -> Text {
    match self {
      :not_finite => "a number is infinite or NaN"
      :radius_not_positive => "a radius has to be above zero"
      :negative_distance => "a box can't grow by a negative distance"
      :overflow => "a result is too large for a float"
      :radius_too_small => "a radius is too small for a float to hold its distances"
    }
  }
}

internal fn check_finite(number: F64) {
  if not number.is_finite() { fail BadNumber.not_finite }
}

// Returns a number that was computed from finite ones, or fails if it overflowed.
internal fn checked(number: F64) -> F64 {
  if not number.is_finite() { fail BadNumber.overflow }
  number
}
