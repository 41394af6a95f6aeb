// Everything that depends on a radius.

import math { tau }
import ./great_circle
import ./numbers { BadNumber, check_finite }
import ./position { Position }

// Distances are in the same unit as the radius.
pub type Sphere { pub readonly radius: F64 }

pub Sphere is Equal

// Fails unless the radius is above zero, and the circumference fits in a float.
pub fn Sphere.new(radius: F64) -> Sphere fails BadNumber {
  check_finite(radius)
  if radius <= 0.0 { fail :radius_not_positive }
  if not (radius * tau).is_finite() { fail :overflow }
  Sphere { radius }
}

// The Earth's mean radius in meters, as the International Union of Geodesy and Geophysics gives it.
pub fn Sphere.earth() -> Sphere { Sphere { radius: 6_371_008.8 } }

pub fn Sphere.circumference(self) -> F64 { @radius * tau }

// Returns the length of the shortest way along the surface. Opposite points have one too.
pub fn Sphere.distance(self, a: Position, b: Position) -> F64 {
  @length_of(great_circle.arc_between(a, b))
}

fn Sphere.length_of(self, arc: F64) -> F64 { arc.to_radians() * @radius }
