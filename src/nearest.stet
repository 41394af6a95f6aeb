// The place on a route that's nearest to some other place.

import ./angles { float_error, float_step }
import ./great_circle { Offset, arc_between }
import ./position { Position }
import ./route { Fraction, Route }

// A side of a route's great circle, for a traveler who is looking ahead.
pub type Side = left | right | neither

// `place` is what the route gives at `fraction`. `distance` and `side` are those of the place that
// was asked about.
pub data Nearest { fraction: Fraction, place: Position, distance: F64, side: Side }

// Arcs that differ by exactly a step are within this too, whatever their floats' error.
const one_step = float_step + float_error

// No two points that are rounded to the same place are further apart than this.
const same_place = 1.5 * float_step

internal fn side_of(place: Position, route: Route) -> Side {
  left = route.offset_of(place).left
  if route.arc == 0.0 or left.abs() <= one_step { return :neither }
  if left > 0.0 { :left } else { :right }
}

// Returns the fraction at which a route is nearest to a place. Along a great circle, the distance
// is least where the place is abreast, and rises for half a turn either way.
internal fn fraction_for(place: Position, route: Route) -> Fraction {
  offset = route.offset_of(place)
  from_start = arc_between(place, route.start)
  from_end = arc_between(place, route.end)
  if route.arc == 0.0 { return 0.0 }
  if offset.ahead >= route.arc {
    return if from_start <= from_end + one_step { 0.0 } else { 1.0 }
  }

  if start_wins_tie(route, offset, from_start, from_end) { return 0.0 }

  // An end is preferred to a point that only differs from it by rounding.
  fraction = Fraction.of(offset.ahead / route.arc) else panic("the place is abreast on the way")
  abreast = route.at(fraction) catch _ { panic("a route has a place at every fraction of it") }
  as_near = arc_between(place, abreast) + float_error
  if offset.ahead <= same_place and from_start <= as_near { return 0.0 }
  if route.arc - offset.ahead <= same_place and from_end <= as_near { return 1.0 }
  fraction
}

// For a route that comes abreast of a place, whether that's only to be as near as it was at the
// start. Either it has gone away and come back, or all of it is equally near.
fn start_wins_tie(route: Route, offset: Offset, from_start: F64, from_end: F64) -> Bool {
  least = offset.left.abs()
  if offset.ahead > 180.0 { return from_start <= least + one_step }
  greatest = if offset.ahead + 180.0 <= route.arc {
    180.0 - least
  } else {
    max(from_start, from_end)
  }

  greatest <= least + one_step
}
