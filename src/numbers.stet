// Checks on the floats that callers pass in.

pub type BadNumber = not_finite

pub BadNumber is Shown {
  fn text(self) -> Text {
    match self {
      :not_finite => "a number is infinite or NaN"
    }
  }
}

internal fn check_finite(number: F64) {
  if not number.is_finite() { fail BadNumber.not_finite }
}
