// The stretches of a route that are inside a box.
//
// Each edge of a box is part of a circle, around a pole or around a place on the equator. So the
// box is made of discs, and a great circle is inside a disc for one part of each lap.

import ./angles { Degrees, float_step }
import ./bounding_box { BoundingBox }
import ./position { Position }
import ./route { Fraction, Route }

// The fractions of a route at which it enters a box, and leaves it again.
pub data Stretch { enter: Fraction, leave: Fraction }

pub data TooManyTurns { turns: F64 }

pub TooManyTurns is Shown {
  fn text(self) -> Text {
    "stretches are listed for at most {max_turns} full turns, but the route makes {@turns}"
  }
}

const max_turns = 100

// The half step is for a length of just that many circumferences, which may have been rounded up.
const max_arc = 360.0 * F64(max_turns) + float_step / 2.0

// Every disc is this much larger. Rounding moves a route's place across an edge by up to half a
// step, and the floats' error after `max_turns` is under a fiftieth of one.
const margin = 0.6 * float_step

// A part of a lap, as arcs from the route's start.
data Part { from: F64, to: F64 }

internal fn inside(box: BoundingBox, route: Route) -> List<Stretch> fails TooManyTurns {
  if route.arc > max_arc { fail TooManyTurns { turns: route.arc / 360.0 } }

  // The ends are exact places, so they need no rounding.
  var stretches = List<Stretch>()
  if box.contains(route.start) {
    add(edit stretches, Stretch { enter: 0.0, leave: if route.arc == 0.0 { 1.0 } else { 0.0 } })
  }

  for stretch in on_each_lap(route, parts_in_box(route, box)) { add(edit stretches, stretch) }

  if box.contains(route.end) { add(edit stretches, Stretch { enter: 1.0, leave: 1.0 }) }
  stretches
}

// Whether each stretch enters no later than it leaves, and leaves before the next one enters.
pub spec fn are_apart_and_in_order(stretches: [Stretch]) -> Bool {
  (every stretch in stretches { stretch.enter <= stretch.leave })
    and (every i in 1..stretches.size { stretches[i - 1].leave < stretches[i].enter })
}

// Adds a stretch that enters no sooner than the others did, and joins it to the last if they touch.
fn add(edit stretches: List<Stretch>, next: Stretch) {
  if edit stretches.last() is some(last) and next.enter <= last.leave {
    if next.leave > last.leave { last.leave = next.leave }
  } else {
    stretches.push(next)
  }
}

// Repeats the parts of one lap for as far as the route goes. They come in order, but may overlap.
fn on_each_lap(route: Route, parts: [Part]) -> List<Stretch> {
  proved require every part in parts { part.from <= part.to }

  claim every stretch in result { stretch.enter <= stretch.leave }

  var stretches = List<Stretch>()
  if route.arc == 0.0 { return stretches }
  for lap in 0..=max_turns {
    behind = 360.0 * F64(lap)
    for part in parts {
      if behind + part.from > route.arc { return stretches }
      enter = fraction_after(route, behind + part.from)
      stretches.push(Stretch { enter, leave: fraction_after(route, behind + part.to) })
    }
  }

  stretches
}

fn fraction_after(route: Route, arc: F64) -> Fraction {
  if arc >= route.arc { return 1.0 }
  Fraction.of(arc / route.arc) else panic("the arc is part of the route")
}

// Returns the parts of a lap that are in a box, in order of where they begin.
fn parts_in_box(route: Route, box: BoundingBox) -> List<Part> {
  between_parallels = shared(
    parts_in_disc(route, Position.north_pole(), 90 - box.south),
    parts_in_disc(route, Position.south_pole(), 90 + box.north),
  )

  shared(between_parallels, parts_between_meridians(route, box)).sorted_by(part => part.from)
}

// The poles are on the rim of each of these discs, so they count as having every longitude.
fn parts_between_meridians(route: Route, box: BoundingBox) -> List<Part> {
  after_west = parts_in_disc(route, Position(0, box.west + 90), 90)
  before_east = parts_in_disc(route, Position(0, box.east - 90), 90)
  if box.width() > 180 { return after_west + before_east }

  // With their margins, a thin box's two hemispheres overlap on the far side of the sphere too.
  near_side = parts_in_disc(route, Position(0, box.west + box.width().div(2, :floor)), 90)
  shared(shared(after_west, before_east), near_side)
}

// Returns the parts of a lap that are within an arc of a place. There are two if the start is.
fn parts_in_disc(route: Route, center: Position, radius: Degrees) -> List<Part> {
  lap = Part { from: 0.0, to: 360.0 }
  offset = route.offset_of(center)
  reach = offset.reach(F64(radius) + margin) else return []
  if reach == 180.0 { return [lap] }

  passes = [offset.ahead - 360.0, offset.ahead, offset.ahead + 360.0]
  shared(passes.map(abreast => Part { from: abreast - reach, to: abreast + reach }), [lap])
}

// Returns where the parts of one list overlap those of another.
fn shared(these: [Part], those: [Part]) -> List<Part> {
  claim every part in result { part.from <= part.to }

  var overlaps = List<Part>()
  for a in these {
    for b in those {
      overlap = Part { from: max(a.from, b.from), to: min(a.to, b.to) }
      if overlap.from <= overlap.to { overlaps.push(overlap) }
    }
  }

  overlaps
}
