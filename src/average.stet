// The average of some positions.

import math { ExactSum }
import ./position { Position }
import ./vector { Frame, Local, Vector }

// `balanced` is for positions that pull equally in all directions, as two opposite ones do.
pub type NoAverage = empty | balanced

pub NoAverage is Shown {
  fn text(self) -> Text {
    match self {
      :empty => "there's nothing to average"
      :balanced => "the positions are balanced around the center, so they have no single average"
    }
  }
}

// Rounding moves each position's vector by up to about 5e-16 of the radius. If the center of mass
// isn't well beyond that from the center, its direction would be a guess.
const least_offset = 1e-13

pub fn of_positions(positions: [Position]) -> Position fails NoAverage {
  claim (fails :empty) == positions.is_empty()

  if positions.is_empty() { fail :empty }

  // The sums are exact so that the order of the positions can't matter.
  var x = ExactSum(), y = ExactSum(), z = ExactSum()
  for place in positions {
    up = Frame(place.latitude, place.longitude).to_vector(Local { east: 0.0, north: 0.0, up: 1.0 })
    x.add(up.x)
    y.add(up.y)
    z.add(up.z)
  }

  total = Vector { x: x.value(), y: y.value(), z: z.value() }
  if total.x.hypot(total.y).hypot(total.z) < least_offset * F64(positions.size) { fail :balanced }
  total.to_position()
}
