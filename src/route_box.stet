// The box of a route.

import ./angles { Degrees, float_error, float_step, round_down, round_up }
import ./bounding_box { BoundingBox }
import ./great_circle
import ./position { Position }
import ./route { Route }
import ./trig { sin_cos_of_float }
import ./vector { Vector }

// Close to a pole, the last digit of a sine is worth many steps of longitude, and nothing promises
// that it never dips as its angle rises. That's as if the fraction were off by up to some eight
// floats either way, so the furthest longitude is among this many before the end.
const last_fractions = 32

// Rounding moves a place by under half of this share of the arc that leads to it.
const arc_error = 4e-15

// How many floats are tried where rounding decides whether a place is a pole. Some dozens are
// usually enough, but a route that only grazes the places that round to it can have millions.
const most_tries = 100_000

// Up to this latitude, float error and `same_arc` together are under half a step of longitude.
const steady_latitude: Degrees = 89.9

// Turning an arc of up to half a turn into a distance, and back, changes it by less than this.
const same_arc = 2e-13

// Returns the box of the path that a route's start, heading and arc describe.
internal fn around_path(route: Route) -> BoundingBox {
  (south, north) = latitudes(route)
  eastward = sin_cos_of_float(route.start_heading).sin
  longitude = route.start.longitude
  (west, east) = if stays_between_ends(route) {
    ends = BoundingBox.at(route.start).join(BoundingBox.at(route.end))
    (ends.west, ends.east)
  } else if route.start.is_pole() or eastward == 0.0 {
    meridians(route)
  } else if eastward > 0.0 {
    (longitude, longitude + longitude_covered(route))
  } else {
    (longitude - longitude_covered(route), longitude)
  }

  BoundingBox(south, west, north, east) catch _ { panic("latitudes are from -90 to 90") }
}

// A route is furthest south and north at its ends, or where a pole is abreast.
fn latitudes(route: Route) -> (Degrees, Degrees) {
  start = F64(route.start.latitude)
  end = place_after(route, route.arc).latitude()
  south_pole = route.offset_of(Position.south_pole())
  north_pole = route.offset_of(Position.north_pole())
  south = if south_pole.ahead <= route.arc { south_pole.left.abs() - 90.0 } else { end }
  north = if north_pole.ahead <= route.arc { 90.0 - north_pole.left.abs() } else { end }
  (round_down(min(start, south)), round_up(max(start, north)))
}

// Whether the route is sure to give no longitude beyond those of its ends. That's so if it's the
// shortest way to an exact place that isn't too near a pole. Another route may stop half a step
// from its end, where the places just before it can be rounded the other way.
internal fn stays_between_ends(route: Route) -> Bool {
  if route.start.is_pole() or route.end.latitude.abs() > steady_latitude { return false }
  shortest = Route(route.start, route.end) catch _ { return false }
  if (route.arc - shortest.arc).abs() > same_arc { return false }
  route.start_heading == shortest.start_heading
}

// It's `pub` for proved.stet.
pub proof fn a_shortest_route_stays_between_ends(start: Position, end: Position) {
  require not start.is_pole(), -89.9 <= end.latitude <= 89.9

  claim if Route(start, end) returns route { stays_between_ends(route) }
}

// Returns the west and east edges for a route that runs along meridians. It takes a new one each
// time that it leaves a pole.
fn meridians(route: Route) -> (Degrees, Degrees) {
  var places: List<Position> = [route.start, route.end]
  for pole in [Position.south_pole(), Position.north_pole()] {
    at_pole = route.offset_of(pole).ahead
    if arc_before_final_pole(route, least: at_pole) <= at_pole { continue }

    // A route that starts at a pole may run between two exact meridians.
    east = place_after(route, at_pole + 90.0).longitude()
    places.push(Position(0, route.start.longitude + round_down(east)))
    places.push(Position(0, route.start.longitude + round_up(east)))
  }

  box = BoundingBox.around(places) else panic("there are places")
  (box.west, box.east)
}

// Returns how many degrees of longitude any other route passes. It only ever goes east, or only
// west, and passes 180 of them in each half of a turn.
fn longitude_covered(route: Route) -> Degrees {
  if route.arc >= 360.0 - float_error { return 360 }

  last_arc = arc_before_final_pole(route)
  var fraction = 1.0, furthest = 0.0
  for _ in 0..last_fractions {
    fraction = fraction.nextafter(0.0)
    arc = last_arc * fraction
    away = place_after(route, arc).longitude().abs()
    furthest = max(furthest, if arc <= 180.0 { away } else { 360.0 - away })
  }

  round_up(furthest)
}

// Returns the route's arc, without any last part that's rounded to a pole. That part can swing
// through half of all longitudes, though the route gives none of them. It looks no further back
// than `least`.
fn arc_before_final_pole(route: Route, least: F64 = 0.0) -> F64 {
  if not route.end.is_pole() { return route.arc }

  // Only the route's own floats can tell where that part begins. Even after it has reached the
  // pole, their rounding may put a place off it again.
  var arc = route.arc
  for _ in 0..most_tries {
    earlier = arc.nextafter(0.0)
    if arc <= least or not place_after(route, earlier).to_position().is_pole() { break }
    arc = if is_surely_pole(route, earlier) {
      first_surely_pole(route, earlier, least)
    } else {
      earlier
    }
  }

  arc
}

// Whether the place after an arc would be a pole even if rounding had moved it further out. All the
// places between two of these are then the pole too.
fn is_surely_pole(route: Route, arc: F64) -> Bool {
  place = place_after(route, arc)
  from_axis = place.x.hypot(place.y) + arc.to_radians() * arc_error
  Vector { x: from_axis, y: 0.0, z: place.z }.to_position().is_pole()
}

// Bisects back from an arc that's surely at a pole, to where the route first is. That's at most a
// step earlier, and no earlier than `least`.
fn first_surely_pole(route: Route, arc: F64, least: F64) -> F64 {
  var first = arc, stride = float_step
  while first > least and first - stride < first {
    earlier = max(first - stride, least)
    if is_surely_pole(route, earlier) { first = earlier }
    stride /= 2.0
  }

  first
}

// Its longitude is measured from the route's start.
fn place_after(route: Route, arc: F64) -> Vector {
  great_circle.unrounded_destination(route.start.latitude, route.start_heading, arc)
}
