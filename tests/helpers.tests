import globe { BoundingBox, Degrees, Position, Sphere }
import math { pi }
import random { Rng }

// On this sphere, a distance is a number of degrees.
pub fn degree_sphere() -> Sphere { Sphere(180.0 / pi) }

// A third of these are multiples of 45, a third are just off one, and the rest are anywhere. So
// poles, the date line, ties and opposite points all come up often.
pub fn any_angle(edit rng: Rng) -> Degrees {
  landmark = Degrees(45 * rng.below(8))
  reach = 10.pow(rng.below(10))
  match rng.below(3) {
    0 => landmark
    1 => landmark + Degrees.units(rng.below(2 * reach + 1) - reach)
    else => Degrees.units(rng.below(360_000_000_000))
  }
}

pub fn any_place(edit rng: Rng) -> Position { Position(any_angle(edit rng), any_angle(edit rng)) }

// Returns how far apart two headings are, from 0 to 180.
pub fn angle_between(a: F64, b: F64) -> F64 { ((a - b + 180.0).floor_mod(360.0) - 180.0).abs() }

// Returns a box for a test in which only the longitudes matter.
pub fn band(west: Degrees, east: Degrees) -> BoundingBox { BoundingBox(0, west, 10, east) }
