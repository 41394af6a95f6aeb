// Directions in space, where nothing is special about the poles or the date line.

import ./angles { Degrees }
import ./displacement { Heading, to_heading }
import ./position { Position }
import ./trig { SinCos, atan2, sin_cos }

// x points at latitude and longitude 0, y at 90° east, and z at the north pole.
internal data Vector { x: F64, y: F64, z: F64 }

// Returns the place that the vector points at from the center.
internal fn Vector.to_position(self) -> Position {
  Position.from_floats(@latitude(), @longitude()) catch _ { panic("a vector's parts are finite") }
}

internal fn Vector.latitude(self) -> F64 { atan2(@z, @x.hypot(@y)) }

internal fn Vector.longitude(self) -> F64 { atan2(@y, @x) }

internal fn Vector.dot(self, other: Vector) -> F64 { @x * other.x + @y * other.y + @z * other.z }

// A vector as it's seen by someone who stands on the surface.
internal data Local { east: F64, north: F64, up: F64 }

// The axes of someone who stands on the surface. At a pole, they're those of someone who walked
// there along the given meridian.
internal type Frame { latitude: SinCos, longitude: SinCos }

internal fn Frame.new(latitude: Degrees, longitude: Degrees) -> Frame {
  Frame { latitude: sin_cos(latitude), longitude: sin_cos(longitude) }
}

internal fn Frame.to_vector(self, local: Local) -> Vector {
  from_axis = local.up * @latitude.cos - local.north * @latitude.sin
  Vector {
    x: from_axis * @longitude.cos - local.east * @longitude.sin,
    y: from_axis * @longitude.sin + local.east * @longitude.cos,
    z: local.up * @latitude.sin + local.north * @latitude.cos,
  }
}

// Returns the heading of the part of a vector that lies along the surface.
internal fn Frame.heading_of(self, vector: Vector) -> Heading {
  from_axis = vector.x * @longitude.cos + vector.y * @longitude.sin
  east = vector.y * @longitude.cos - vector.x * @longitude.sin
  north = vector.z * @latitude.cos - from_axis * @latitude.sin
  to_heading(atan2(east, north))
}
