// Grids of evenly spaced parallels and meridians.

import ./angles { Degrees, show }

// Its lines are the whole multiples of its size, from the equator and the prime meridian. The poles
// and the date line are always among them.
pub type Grid { pub readonly size: Degrees }
  claim 0 < @size <= 90 and 90_000_000_000 % @size.units == 0

pub Grid is Equal

pub type BadGrid = not_positive(Degrees) | does_not_divide_90(Degrees)

pub BadGrid is Shown {
  fn text(self) -> Text {
    match self {
      :not_positive(size) => "a grid size has to be above zero, but got {show(size)}"
      :does_not_divide_90(size) =>
        "a grid size has to go into 90 a whole number of times, but got {show(size)}"
    }
  }
}

// Fails unless the size is above 0, and goes into 90 a whole number of times.
pub fn Grid.new(size: Degrees) -> Grid fails BadGrid {
  claim succeeds == (size > 0 and 90_000_000_000 % size.units == 0)
  claim if succeeds { result.size == size }

  if size <= 0 { fail :not_positive(size) }
  if Degrees(90).units % size.units != 0 { fail :does_not_divide_90(size) }
  Grid { size }
}

pub spec fn Grid.has_line(self, angle: Degrees) -> Bool { angle.units % @size.units == 0 }

internal fn Grid.line_at_or_above(self, angle: Degrees) -> Degrees {
  require -540 <= angle <= 540

  claim @has_line(result) and angle <= result < angle + @size
  claim result.units == angle.units + (-angle.units).floor_mod(@size.units)

  Degrees.units(angle.units.round_up(@size.units))
}

internal fn Grid.line_at_or_below(self, angle: Degrees) -> Degrees {
  require -540 <= angle <= 540

  claim @has_line(result) and angle - @size < result <= angle
  claim result.units == angle.units - angle.units.floor_mod(@size.units)

  -@line_at_or_above(-angle)
}

// The lines repeat after a full turn, so an angle is as far from one however it's spelled.
internal proof fn lines_repeat(grid: Grid, units: Int) {
  claim (units - 360_000_000_000).floor_mod(grid.size.units) == units.floor_mod(grid.size.units)
}

internal proof fn lines_are_a_size_apart(grid: Grid, a: Degrees, b: Degrees) {
  require grid.has_line(a), grid.has_line(b)

  claim if a < b { a + grid.size <= b }
}
