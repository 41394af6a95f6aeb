// Searching a route's floats for where it arrives at the pole that it ends at.

import ./angles { float_step }
import ./route { Route }
import ./vector { Vector }

// Returns the route's arc, without any last part that's rounded to a pole. That part can swing
// through half of all longitudes, though the route gives none of them.
internal fn arc_before(route: Route) -> F64 { search_back(route, least: 0.0) }

// Whether the route gives a place that isn't a pole after an arc. This is much quicker than
// comparing with `arc_before`, since it doesn't search any of the route before that arc.
internal fn is_off_pole_after(route: Route, arc: F64) -> Bool {
  search_back(route, least: arc) > arc
}

// How many floats are tried where rounding decides whether a place is a pole. Some dozens are
// usually enough, but a route that only grazes the places that round to it can have millions.
const most_tries = 100_000

// Goes back from the route's end for as long as it's at a pole, but no further than an arc of
// `least`. Returns the arc that it stopped at.
fn search_back(route: Route, least: F64) -> F64 {
  if not route.end.is_pole() { return route.arc }

  // Only the route's own floats can tell where that part begins. Even after it has reached the
  // pole, their rounding may put a place off it again.
  var arc = route.arc
  for _ in 0..most_tries {
    earlier = arc.nextafter(0.0)
    if arc <= least or not route.vector_after(earlier).to_position().is_pole() { break }
    arc = if is_surely_pole(route, earlier) {
      first_surely_pole(route, earlier, least)
    } else {
      earlier
    }
  }

  arc
}

// Rounding moves a place by under half of this share of the arc that leads to it.
const arc_error = 4e-15

// Whether the place after an arc would be a pole even if rounding had moved it further out. All the
// places between two of these are then the pole too.
fn is_surely_pole(route: Route, arc: F64) -> Bool {
  place = route.vector_after(arc)
  from_axis = place.x.hypot(place.y) + arc.to_radians() * arc_error

  // This vector is made up, just to ask how it would be rounded, by the code that rounds the
  // route's own places. Only its latitude matters, so it's put on the prime meridian.
  moved_out = Vector { x: from_axis, y: 0.0, z: place.z }
  moved_out.to_position().is_pole()
}

// Bisects back from an arc that's surely at a pole, to where the route first is. That's at most a
// step earlier, and no earlier than `least`.
fn first_surely_pole(route: Route, arc: F64, least: F64) -> F64 {
  var first = arc, stride = float_step
  while first > least and first - stride < first {
    earlier = max(first - stride, least)
    if is_surely_pole(route, earlier) { first = earlier }
    stride /= 2.0
  }

  first
}
