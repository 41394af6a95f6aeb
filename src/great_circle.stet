// The formulas of spherical trigonometry. An arc is a length along the surface, in degrees.
//
// Coordinates are added and subtracted while they're still exact, and each formula is arranged so
// that it doesn't subtract floats that are nearly equal. The textbook forms lose most of their
// digits between points that are close together or nearly opposite.

import ./angles { Degrees, Latitude }
import ./displacement { Heading, to_heading }
import ./position { Position }
import ./trig { atan2, sin_cos, sin_cos_of_float, sin_cos_of_half }
import ./vector { Frame, Local, Vector }

// Returns the length of the shortest way between two places, from 0 to 180.
internal fn arc_between(a: Position, b: Position) -> F64 {
  // Without `abs`, swapping the places could change the last digit.
  half_east = sin_cos_of_half((b.longitude - a.longitude).abs())
  half_north = sin_cos_of_half((b.latitude - a.latitude).abs())
  middle = sin_cos_of_half(a.latitude + b.latitude)
  cosines = sin_cos(a.latitude).cos * sin_cos(b.latitude).cos

  // These are the haversines of the arcs from a to b, and from a to the point opposite b.
  near = half_north.sin * half_north.sin + cosines * half_east.sin * half_east.sin
  far = middle.sin * middle.sin + cosines * half_east.cos * half_east.cos
  2.0 * atan2(near.sqrt(), far.sqrt())
}

// Returns the heading on which the shortest way leaves `start`, or 0 if it goes nowhere.
internal fn heading_between(start: Position, end: Position) -> Heading {
  proved require not start.is_opposite(end)

  if start == end { return 0.0 }
  half_east = sin_cos_of_half(end.longitude - start.longitude)
  end_cos = sin_cos(end.latitude).cos
  bend = 2.0 * sin_cos(start.latitude).sin * end_cos
  east = 2.0 * end_cos * half_east.sin * half_east.cos

  // The two forms are equal. One keeps its digits near `start`, and the other near its opposite.
  north = if half_east.sin.abs() < half_east.cos.abs() {
    sin_cos(end.latitude - start.latitude).sin + bend * half_east.sin * half_east.sin
  } else {
    sin_cos(end.latitude + start.latitude).sin - bend * half_east.cos * half_east.cos
  }

  to_heading(atan2(east, north))
}

// Returns where one ends up by setting out on a heading and never turning. The arc is any finite
// number.
internal fn destination(start: Position, heading: Heading, arc: F64) -> Position {
  found = unrounded_destination(start.latitude, heading, arc).to_position()
  Position(found.latitude, start.longitude + found.longitude)
}

// Makes that journey from the prime meridian, which keeps the start's longitude exact.
internal fn unrounded_destination(latitude: Latitude, heading: Heading, arc: F64) -> Vector {
  along = sin_cos_of_float(arc)
  course = sin_cos_of_float(heading)
  local = Local { east: along.sin * course.sin, north: along.sin * course.cos, up: along.cos }
  Frame(latitude, 0).to_vector(local)
}

// Returns the heading at the end of that same journey. It's measured at `end` as that was rounded,
// since close to a pole the rounding can swing north through any angle.
internal fn heading_on_arrival(
  start: Position,
  heading: Heading,
  arc: F64,
  end: Position,
) -> Heading {
  if arc == 0.0 { return heading }
  along = sin_cos_of_float(arc)
  course = sin_cos_of_float(heading)
  forward = Local { east: along.cos * course.sin, north: along.cos * course.cos, up: -along.sin }
  direction = Frame(start.latitude, 0).to_vector(forward)
  Frame(end.latitude, end.longitude - start.longitude).heading_of(direction)
}

// Where a place lies, for a traveler on a great circle. It's abreast after an arc of `ahead`, from
// 0 up to 360. It's then an arc of `left` away, which is negative if it's on the right.
internal data Offset { ahead: F64, left: F64 }

internal fn offset_of(place: Position, start: Position, heading: Heading) -> Offset {
  course = sin_cos_of_float(heading)
  frame = Frame(start.latitude, 0)
  upright = Local { east: 0.0, north: 0.0, up: 1.0 }
  target = Frame(place.latitude, place.longitude - start.longitude).to_vector(upright)

  up = target.dot(frame.to_vector(upright))
  forward = target.dot(frame.to_vector(Local { east: course.sin, north: course.cos, up: 0.0 }))
  left = target.dot(frame.to_vector(Local { east: -course.cos, north: course.sin, up: 0.0 }))
  Offset { ahead: atan2(forward, up).floor_mod(360.0).abs(), left: atan2(left, up.hypot(forward)) }
}

// Returns for how far the traveler is within an arc of the place, before and after it's abreast.
// That's 180 if the whole circle is so near, and none if no part of it is.
internal fn Offset.reach(self, radius: F64) -> F64? {
  least = @left.abs()
  if radius < least { return none }
  if radius + least >= 180.0 { return 180.0 }

  // This is acos(cos(radius) / cos(least)), in a form that keeps its digits close to 0 and 180.
  opposite = (sin_cos_of_float(radius - least).sin * sin_cos_of_float(radius + least).sin).sqrt()
  atan2(opposite, sin_cos_of_float(radius).cos)
}

// Returns the most that the longitude can change within an arc of a place at this latitude, rounded
// up. That's more than going due east would change it.
internal fn longitude_reach(latitude: Latitude, arc: Degrees) -> Degrees {
  proved require 0 <= latitude and 0 <= arc < 90 - latitude

  // This is asin(sin(arc) / cos(latitude)), in a form that keeps its digits close to 90.
  adjacent = (sin_cos(latitude + arc).cos * sin_cos(latitude - arc).cos).sqrt()
  angles.strictly_above(atan2(sin_cos(arc).sin, adjacent))
}
