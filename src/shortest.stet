// Recognizing a shortest route, whose box can take its sides from its two ends.

import ./angles { Degrees }
import ./position { Position }
import ./route { Route }

// Turning an arc of up to half a turn into a distance, and back, changes it by less than this.
const same_arc = 2e-13

// Up to this latitude, float error and `same_arc` together are under half a step of longitude.
const max_latitude_for_exact_sides: Degrees = 89.9

// Whether the route is sure to give no longitude beyond those of its ends. That's so if it's the
// shortest way to an exact place that isn't too near a pole. Another route may stop half a step
// from its end, where the places just before it can be rounded the other way.
internal fn stays_between_ends(route: Route) -> Bool {
  if route.start.is_pole() { return false }
  if route.end.latitude.abs() > max_latitude_for_exact_sides { return false }
  direct = Route(route.start, route.end) catch _ { return false }
  if (route.arc - direct.arc).abs() > same_arc { return false }
  route.start_heading == direct.start_heading
}

// It's `pub` for proved.stet.
pub proof fn a_shortest_route_stays_between_ends(start: Position, end: Position) {
  require not start.is_pole(), -89.9 <= end.latitude <= 89.9

  claim if Route(start, end) returns route { stays_between_ends(route) }
}
