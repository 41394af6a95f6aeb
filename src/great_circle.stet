// The formulas of spherical trigonometry. An arc is a length along the surface, in degrees.
//
// Coordinates are added and subtracted while they're still exact, and each formula is arranged so
// that it doesn't subtract floats that are nearly equal. The textbook forms lose most of their
// digits between points that are close together or nearly opposite.

import ./position { Position }
import ./trig { atan2, sin_cos, sin_cos_of_half }

// Returns the length of the shortest way between two places, from 0 to 180.
internal fn arc_between(a: Position, b: Position) -> F64 {
  // Without `abs`, swapping the places could change the last digit.
  half_east = sin_cos_of_half((b.longitude - a.longitude).abs())
  half_north = sin_cos_of_half((b.latitude - a.latitude).abs())
  middle = sin_cos_of_half(a.latitude + b.latitude)
  cosines = sin_cos(a.latitude).cos * sin_cos(b.latitude).cos

  // These are the haversines of the arcs from a to b, and from a to the point opposite b.
  near = half_north.sin * half_north.sin + cosines * half_east.sin * half_east.sin
  far = middle.sin * middle.sin + cosines * half_east.cos * half_east.cos
  2.0 * atan2(near.sqrt(), far.sqrt())
}
