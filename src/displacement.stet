// A heading and a distance.

import math { exact_dot, exact_sum }
import ./angles { Latitude, Longitude, wrap }
import ./average { NoAverage }
import ./numbers { BadNumber, check_finite, checked }
import ./position { Position }
import ./trig { atan2, sin_cos_of_float }

pub type Heading = F64 where 0.0 <= it < 360.0
pub type Distance = F64 where 0.0 <= it <= F64.max_value()

// Returns the same direction, from 0 up to 360.
internal fn to_heading(degrees: F64) -> Heading {
  // `abs` is for -0.0, which would print with its sign.
  Heading.of(degrees.floor_mod(360.0).abs()) else panic("a heading's angle is finite")
}

// Close to a pole, neighboring longitudes are so near together that they have the same heading and
// distance, to the last digit. This says which of them is meant: a journey that ends on this
// latitude is moved `east` along it.
internal data Correction { latitude: Latitude, east: Longitude }

pub type Displacement {
  pub readonly heading: Heading,
  pub readonly distance: Distance,
  correction: Correction? = none,
}

pub Displacement is Equal

pub Displacement is Shown {
  fn text(self) -> Text { "{@distance} on heading {@heading}" }
}

// The heading wraps around, and a negative distance goes the opposite way. Fails if either number
// isn't finite.
pub fn Displacement.new(heading: F64, distance: F64) -> Displacement fails BadNumber {
  check_finite(heading)
  length = Distance.of(distance.abs()) else fail :not_finite
  forward = to_heading(heading)
  Displacement {
    heading: if distance < 0.0 { to_heading(forward + 180.0) } else { forward },
    distance: length,
  }
}

// Returns the displacement that leads to `end`, given that its floats alone lead to `reached`.
internal fn Displacement.aimed_at(self, end: Position, reached: Position) -> Displacement {
  if reached == end { return self }
  east = wrap(end.longitude - reached.longitude)
  Displacement { ..self, correction: Correction { latitude: end.latitude, east } }
}

// Returns where the displacement leads, given that its floats alone lead to `reached`.
internal fn Displacement.corrected_end(self, reached: Position) -> Position {
  if @correction is some(correction) and correction.latitude == reached.latitude {
    return Position(reached.latitude, reached.longitude + correction.east)
  }

  reached
}

// The rest of these treat displacements as arrows from one place, such as a wind and an airspeed.
// On a sphere, following a sum isn't the same as following its parts one after the other.

pub fn Displacement.plus(self, other: Displacement) -> Displacement fails BadNumber {
  from_parts(@east() + other.east(), @north() + other.north())
}

pub fn Displacement.minus(self, other: Displacement) -> Displacement fails BadNumber {
  from_parts(@east() - other.east(), @north() - other.north())
}

// A negative factor reverses the heading.
pub fn Displacement.scaled(self, factor: F64) -> Displacement fails BadNumber {
  check_finite(factor)
  Displacement(@heading, checked(@distance * factor))
}

// Moves the arrow's tip in a straight line, from this one's at 0 to the other's at 1.
pub fn Displacement.interpolate(self, other: Displacement, fraction: F64) -> Displacement
    fails BadNumber {
  claim if fraction == 0.0 { succeeds and result == self }
  claim if fraction == 1.0 { succeeds and result == other }

  check_finite(fraction)
  if fraction == 0.0 { return self }
  if fraction == 1.0 { return other }
  from_parts(
    blend(@east(), other.east(), fraction),
    blend(@north(), other.north(), fraction),
    at_most: if 0.0 < fraction < 1.0 { max(@distance, other.distance) } else { F64.infinity() },
  )
}

pub fn Displacement.average(displacements: [Displacement]) -> Displacement
    fails NoAverage | BadNumber {
  longest = displacements.max_by(arrow => arrow.distance) else fail NoAverage.empty
  from_parts(
    mean(displacements.map(arrow => arrow.east())),
    mean(displacements.map(arrow => arrow.north())),
    at_most: longest.distance,
  )
}

// Returns how much of the arrow points east, which is negative if it points west.
pub fn Displacement.east(self) -> F64 { @distance * sin_cos_of_float(@heading).sin }

// Returns how much of the arrow points north, which is negative if it points south.
pub fn Displacement.north(self) -> F64 { @distance * sin_cos_of_float(@heading).cos }

// `at_most` is a length that the true arrow can't exceed. Its rounded parts can, which would make
// an arrow that only just fits in a float overflow.
fn from_parts(east: F64, north: F64, at_most: F64 = F64.infinity()) -> Displacement {
  distance = checked(min(east.hypot(north), at_most))
  Displacement(if distance == 0.0 { 0.0 } else { atan2(east, north) }, distance)
}

// Returns start + (end - start) * fraction. Far beyond the ends, its products all but cancel, so
// they can't be rounded first.
fn blend(start: F64, end: F64, fraction: F64) -> F64 {
  exact = exact_dot([start, end, start], [1.0, fraction, -fraction])
  if exact.is_finite() { return exact }

  // The answer may fit even if a product doesn't. Halving makes the difference fit too.
  2.0 * (end / 2.0 - start / 2.0).mul_add(fraction, start / 2.0)
}

// Dividing comes last, or its rounding would keep parts from canceling.
fn mean(parts: [F64]) -> F64 {
  count = F64(parts.size)
  total = exact_sum(parts)
  if total.is_finite() { return total / count }

  // The mean fits even if the sum doesn't, and a power of two changes none of its digits.
  (exact_sum(parts.map(part => part.ldexp(-64))) / count).ldexp(64)
}
