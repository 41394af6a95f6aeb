// The place on a route that's nearest to some other place.

import ./angles { float_error, float_step }
import ./great_circle { arc_between }
import ./position { Position }
import ./route { Fraction, Route }
import ./sphere { Sphere }

// A side of a route's great circle, for a traveler who is looking ahead.
pub type Side = left | right | neither

// `place` is what the route gives at `fraction`. `distance` and `side` are those of the place that
// was asked about.
pub data Nearest { fraction: Fraction, place: Position, distance: F64, side: Side }

internal fn on_route(route: Route, place: Position, sphere: Sphere) -> Nearest {
  fraction = fraction_for(place, route)
  found = place_at(route, fraction)
  Nearest {
    fraction,
    place: found,
    distance: sphere.distance(place, found),
    side: side_of(place, route),
  }
}

fn place_at(route: Route, fraction: Fraction) -> Position {
  route.at(fraction) catch _ { panic("a route has a place at every fraction of it") }
}

// Arcs that differ by exactly a step are within this too, whatever their floats' error.
const one_step = float_step + float_error

fn side_of(place: Position, route: Route) -> Side {
  left = route.offset_of(place).left
  if route.arc == 0.0 or left.abs() <= one_step { return :neither }
  if left > 0.0 { :left } else { :right }
}

// How a route's great circle passes a place, in arcs. It first comes abreast after `ahead`, where
// it's `least` away. It's furthest half a turn before and after that.
data Pass { ahead: F64, least: F64, from_start: F64, from_end: F64 }

// Returns the fraction at which a route is nearest to a place.
fn fraction_for(place: Position, route: Route) -> Fraction {
  if route.arc == 0.0 { return 0.0 }

  offset = route.offset_of(place)
  pass = Pass {
    ahead: offset.ahead,
    least: offset.left.abs(),
    from_start: arc_between(place, route.start),
    from_end: arc_between(place, route.end),
  }

  if start_wins(route, pass) { return 0.0 }
  if ends_before_abreast(route, pass) { 1.0 } else { fraction_abreast(place, route, pass) }
}

fn ends_before_abreast(route: Route, pass: Pass) -> Bool { pass.ahead >= route.arc }

// The rule for ties. Its three cases are those in NOTES.md, in the same order.
fn start_wins(route: Route, pass: Pass) -> Bool {
  // Only the two ends can be nearest.
  if ends_before_abreast(route, pass) { return is_as_near(pass.from_start, pass.from_end) }

  // The furthest point, half a turn before it's abreast, is still to come. So the route leads away
  // from the place, and later comes back.
  if pass.ahead > 180.0 { return is_as_near(pass.from_start, pass.least) }

  // It leads toward the place, so the start only wins if the whole route is equally near.
  is_as_near(furthest_arc(route, pass), pass.least)
}

// Whether an arc is shorter than its rival, or at most a step longer.
fn is_as_near(arc: F64, rival: F64) -> Bool { arc <= rival + one_step }

// Returns how far from the place a route gets, if it sets out toward it and comes abreast.
fn furthest_arc(route: Route, pass: Pass) -> F64 {
  // The furthest point is half a turn after it's abreast. A shorter route is furthest at an end.
  reaches_furthest_point = pass.ahead + 180.0 <= route.arc
  if reaches_furthest_point { 180.0 - pass.least } else { max(pass.from_start, pass.from_end) }
}

// No two points that are rounded to the same place are further apart than this.
const same_place = 1.5 * float_step

// Returns the fraction at which a route first comes abreast of a place. If that point only differs
// from an end by rounding, and is no nearer, then it's that end, so its fraction is exactly 0 or 1.
fn fraction_abreast(place: Position, route: Route, pass: Pass) -> Fraction {
  fraction = Fraction.of(pass.ahead / route.arc) else panic("the place is abreast on the way")
  from_abreast = arc_between(place, place_at(route, fraction)) + float_error
  if pass.ahead <= same_place and pass.from_start <= from_abreast { return 0.0 }
  if route.arc - pass.ahead <= same_place and pass.from_end <= from_abreast { return 1.0 }
  fraction
}
