// Routes along great circles.

import ./bounding_box { BoundingBox }
import ./displacement { Displacement, Heading, to_heading }
import ./great_circle { Offset }
import ./grid { Grid }
import ./numbers { BadNumber, check_finite, checked }
import ./position { Position }
import ./route_box
import ./shortest
import ./stretches { Stretch, TooManyTurns }
import ./vector { Vector }

// How much of a route is behind, from 0 at its start to 1 at its end.
pub type Fraction = F64 where 0.0 <= it <= 1.0

// Every great circle through a point also goes through its opposite, and all are equally short.
pub data NoSingleRoute { start: Position, end: Position }

pub NoSingleRoute is Shown {
  fn text(self) -> Text {
    "{@start} and {@end} are opposite, so no single route joins them"
  }
}

// A way from one place to another that never turns. It's the same on a sphere of any radius.
pub type Route {
  pub readonly start: Position,
  pub readonly end: Position,
  pub readonly start_heading: Heading,
  internal readonly arc: F64,
}

pub Route is Equal

// Returns the shortest route. From a place to itself, it has no length, and heading 0.
pub fn Route.new(start: Position, end: Position) -> Route fails NoSingleRoute {
  claim fails == start.is_opposite(end)
  claim if succeeds { result.start == start and result.end == end }

  if end == start.opposite() { fail NoSingleRoute { start, end } }
  Route {
    start,
    end,
    start_heading: great_circle.heading_between(start, end),
    arc: great_circle.arc_between(start, end),
  }
}

internal fn Route.setting_out(start: Position, displacement: Displacement, arc: F64) -> Route {
  reached = great_circle.destination(start, displacement.heading, arc)
  Route {
    start,
    end: displacement.corrected_end(reached),
    start_heading: displacement.heading,
    arc,
  }
}

// Interpolates at a steady speed, from the start at 0 to the end at 1. Other fractions carry on
// around the same circle.
pub fn Route.at(self, fraction: F64) -> Position fails BadNumber {
  claim if fraction == 0.0 { succeeds and result == @start }
  claim if fraction == 1.0 { succeeds and result == @end }

  if fraction == 0.0 { return @start }
  if fraction == 1.0 { return @end }
  great_circle.destination(@start, @start_heading, @arc_to(fraction))
}

// Returns the way that the route is heading at a fraction of its length.
pub fn Route.heading_at(self, fraction: F64) -> Heading fails BadNumber {
  claim if fraction == 0.0 and succeeds { result == @start_heading }

  great_circle.heading_on_arrival(@start, @start_heading, @arc_to(fraction), @at(fraction))
}

// Returns what a heading at the start becomes when it's carried along the route without being
// turned, so that it keeps its angle to the route. This is parallel transport.
pub fn Route.carry(self, heading: F64, fraction: F64 = 1.0) -> Heading fails BadNumber {
  check_finite(heading)
  turn = @heading_at(fraction) - @start_heading
  to_heading(to_heading(heading) + turn)
}

// Returns the smallest box that holds all of the route, with its bulge toward a pole. It goes the
// route's own way around, and its edges are rounded outward, to the lines of a grid if one is
// given.
pub fn Route.bounding_box(self, grid: Grid? = none) -> BoundingBox {
  claim result.contains(@start) and result.contains(@end)
  claim if grid is none and shortest.stays_between_ends(self) {
    ends = BoundingBox.at(@start).join(BoundingBox.at(@end))
    result.west == ends.west and result.east == ends.east
  }

  route_box.around(self).on_grid(grid)
}

// Returns where the route is inside a box or on its edge, in order of travel and on every lap. The
// stretches never overlap or touch. Fails if the route makes over 100 full turns.
pub fn Route.stretches_inside(self, box: BoundingBox) -> List<Stretch> fails TooManyTurns {
  claim fails == (@arc > 36_000.000_000_000_5)
  claim if succeeds { stretches.are_apart_and_in_order(result) }
  claim if succeeds and box.contains(@start) { not result.is_empty() and result[0].enter == 0.0 }
  claim if succeeds and box.contains(@end) {
    not result.is_empty() and result[result.size - 1].leave == 1.0
  }

  stretches.inside(box, self)
}

internal fn Route.offset_of(self, place: Position) -> Offset {
  great_circle.offset_of(place, @start, @start_heading)
}

// Returns where the route is after an arc, before that's rounded to a place. Its longitude is
// measured from the route's start.
internal fn Route.vector_after(self, arc: F64) -> Vector {
  great_circle.unrounded_destination(@start.latitude, @start_heading, arc)
}

fn Route.arc_to(self, fraction: F64) -> F64 {
  check_finite(fraction)
  checked(@arc * fraction)
}
