// A heading and a distance.

import ./numbers { BadNumber, check_finite }

pub type Heading = F64 where 0.0 <= it < 360.0
pub type Distance = F64 where 0.0 <= it <= F64.max_value()

// Returns the same direction, from 0 up to 360.
internal fn to_heading(degrees: F64) -> Heading {
  // `abs` is for -0.0, which would print with its sign.
  Heading.of(degrees.floor_mod(360.0).abs()) else panic("a heading's angle is finite")
}

pub type Displacement { pub readonly heading: Heading, pub readonly distance: Distance }

pub Displacement is Equal

pub Displacement is Shown {
  fn text(self) -> Text { "{@distance} on heading {@heading}" }
}

// The heading wraps around, and a negative distance goes the opposite way. Fails if either number
// isn't finite.
pub fn Displacement.new(heading: F64, distance: F64) -> Displacement fails BadNumber {
  check_finite(heading)
  length = Distance.of(distance.abs()) else fail :not_finite
  forward = to_heading(heading)
  Displacement {
    heading: if distance < 0.0 { to_heading(forward + 180.0) } else { forward },
    distance: length,
  }
}
