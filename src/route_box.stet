// Finding the edges of a route's box.

import ./angles { Degrees, float_error, round_down_ignoring_error, round_up_ignoring_error }
import ./bounding_box { BoundingBox }
import ./final_pole
import ./position { Position }
import ./route { Route }
import ./shortest
import ./trig { sin_cos_of_float }

// Returns the smallest box that holds all of a route.
internal fn around(route: Route) -> BoundingBox {
  (south, north) = latitudes(route)

  // A shortest route needs no longitudes besides its ends'.
  start = route.start.longitude
  (west, east) = if shortest.stays_between_ends(route) { (start, start) } else { longitudes(route) }
  path = BoundingBox(south, west, north, east) catch _ { panic("latitudes are from -90 to 90") }

  // The end is exact, so close to a pole its longitude needn't be the one that the floats lead to.
  path.join(BoundingBox.at(route.start)).join(BoundingBox.at(route.end))
}

// A route is furthest south and north at its ends, or where a pole is abreast.
fn latitudes(route: Route) -> (Degrees, Degrees) {
  start = F64(route.start.latitude)
  end = route.vector_after(route.arc).latitude()
  south_pole = route.offset_of(Position.south_pole())
  north_pole = route.offset_of(Position.north_pole())
  south = if south_pole.ahead <= route.arc { south_pole.left.abs() - 90.0 } else { end }
  north = if north_pole.ahead <= route.arc { 90.0 - north_pole.left.abs() } else { end }
  (round_down_ignoring_error(min(start, south)), round_up_ignoring_error(max(start, north)))
}

// Returns the west and east edges of the path that a route's start, heading and arc describe.
fn longitudes(route: Route) -> (Degrees, Degrees) {
  eastward = sin_cos_of_float(route.start_heading).sin
  if route.start.is_pole() or eastward == 0.0 { return meridians(route) }

  (start, covered) = (route.start.longitude, longitude_covered(route))
  if eastward > 0.0 { (start, start + covered) } else { (start - covered, start) }
}

// Returns the west and east edges for a route that runs along meridians. It takes a new one each
// time that it leaves a pole.
fn meridians(route: Route) -> (Degrees, Degrees) {
  var places: List<Position> = [route.start, route.end]
  for pole in [Position.south_pole(), Position.north_pole()] {
    at_pole = route.offset_of(pole).ahead
    if not final_pole.is_off_pole_after(route, at_pole) { continue }

    // A route that starts at a pole may run between two exact meridians.
    east = route.vector_after(at_pole + 90.0).longitude()
    places.push(Position(0, route.start.longitude + round_down_ignoring_error(east)))
    places.push(Position(0, route.start.longitude + round_up_ignoring_error(east)))
  }

  box = BoundingBox.around(places) else panic("there are places")
  (box.west, box.east)
}

// Close to a pole, the last digit of a sine is worth many steps of longitude, and nothing promises
// that it never dips as its angle rises. That's as if the fraction were off by up to some eight
// floats either way, so the furthest longitude is among this many before the end.
const last_fractions = 32

// Returns how many degrees of longitude any other route passes. It only ever goes east, or only
// west, and passes 180 of them in each half of a turn.
fn longitude_covered(route: Route) -> Degrees {
  if route.arc >= 360.0 - float_error { return 360 }

  last_arc = final_pole.arc_before(route)
  var fraction = 1.0, furthest = 0.0
  for _ in 0..last_fractions {
    fraction = fraction.nextafter(0.0)
    arc = last_arc * fraction
    away = route.vector_after(arc).longitude().abs()
    furthest = max(furthest, if arc <= 180.0 { away } else { 360.0 - away })
  }

  round_up_ignoring_error(furthest)
}
