// The formulas of spherical trigonometry. An arc is a length along the surface, in degrees.
//
// Coordinates are added and subtracted while they're still exact, and each formula is arranged so
// that it doesn't subtract floats that are nearly equal. The textbook forms lose most of their
// digits between points that are close together or nearly opposite.

import ./angles { Degrees, Latitude }
import ./displacement { Heading, to_heading }
import ./position { Position }
import ./trig { atan2, sin_cos, sin_cos_of_float, sin_cos_of_half }
import ./vector { Frame, Local }

// Returns the length of the shortest way between two places, from 0 to 180.
internal fn arc_between(a: Position, b: Position) -> F64 {
  // Without `abs`, swapping the places could change the last digit.
  half_east = sin_cos_of_half((b.longitude - a.longitude).abs())
  half_north = sin_cos_of_half((b.latitude - a.latitude).abs())
  middle = sin_cos_of_half(a.latitude + b.latitude)
  cosines = sin_cos(a.latitude).cos * sin_cos(b.latitude).cos

  // These are the haversines of the arcs from a to b, and from a to the point opposite b.
  near = half_north.sin * half_north.sin + cosines * half_east.sin * half_east.sin
  far = middle.sin * middle.sin + cosines * half_east.cos * half_east.cos
  2.0 * atan2(near.sqrt(), far.sqrt())
}

// Returns the heading on which the shortest way leaves `start`, or 0 if it goes nowhere.
internal fn heading_between(start: Position, end: Position) -> Heading {
  proved require not start.is_opposite(end)

  if start == end { return 0.0 }
  half_east = sin_cos_of_half(end.longitude - start.longitude)
  end_cos = sin_cos(end.latitude).cos
  bend = 2.0 * sin_cos(start.latitude).sin * end_cos
  east = 2.0 * end_cos * half_east.sin * half_east.cos

  // The two forms are equal. One keeps its digits near `start`, and the other near its opposite.
  north = if half_east.sin.abs() < half_east.cos.abs() {
    sin_cos(end.latitude - start.latitude).sin + bend * half_east.sin * half_east.sin
  } else {
    sin_cos(end.latitude + start.latitude).sin - bend * half_east.cos * half_east.cos
  }

  to_heading(atan2(east, north))
}

// Returns where one ends up by setting out on a heading and never turning. The arc is any finite
// number.
internal fn destination(start: Position, heading: Heading, arc: F64) -> Position {
  along = sin_cos_of_float(arc)
  course = sin_cos_of_float(heading)
  local = Local { east: along.sin * course.sin, north: along.sin * course.cos, up: along.cos }

  // Working from the prime meridian keeps the start's longitude exact.
  found = Frame(start.latitude, 0).to_vector(local).to_position()
  Position(found.latitude, start.longitude + found.longitude)
}

// Returns the heading at the end of that same journey. It's measured at `end` as that was rounded,
// since close to a pole the rounding can swing north through any angle.
internal fn heading_on_arrival(
  start: Position,
  heading: Heading,
  arc: F64,
  end: Position,
) -> Heading {
  if arc == 0.0 { return heading }
  along = sin_cos_of_float(arc)
  course = sin_cos_of_float(heading)
  forward = Local { east: along.cos * course.sin, north: along.cos * course.cos, up: -along.sin }
  direction = Frame(start.latitude, 0).to_vector(forward)
  Frame(end.latitude, end.longitude - start.longitude).heading_of(direction)
}

// Returns the most that the longitude can change within an arc of a place at this latitude, rounded
// up. That's more than going due east would change it.
internal fn longitude_reach(latitude: Latitude, arc: Degrees) -> Degrees {
  proved require 0 <= latitude and 0 <= arc < 90 - latitude

  // This is asin(sin(arc) / cos(latitude)), in a form that keeps its digits close to 90.
  adjacent = (sin_cos(latitude + arc).cos * sin_cos(latitude - arc).cos).sqrt()
  angles.next_above(atan2(sin_cos(arc).sin, adjacent))
}
