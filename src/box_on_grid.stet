// Rounding a box outward to the lines of a grid.

part of bounding_box

// Whether every edge is on a line, less than a grid size beyond the original's. The box only goes
// all the way around if that would bring its sides together.
pub spec fn BoundingBox.is_rounded_from(self, original: BoundingBox, grid: Grid) -> Bool {
  size = grid.size.units
  westward = original.west.units.floor_mod(size)
  eastward = (-original.east.units).floor_mod(size)

  grid.has_line(@south)
    and grid.has_line(@west)
    and grid.has_line(@north)
    and grid.has_line(@east)
    and 0 <= original.south - @south < grid.size
    and 0 <= @north - original.north < grid.size
    and @width().units == min(westward + original.width().units + eastward, 360_000_000_000)
    and (@width() == 360 or @west.units == original.west.units - westward)
}

// Rounds each edge outward to a line of the grid, if there is one.
internal fn BoundingBox.on_grid(self, grid: Grid?) -> BoundingBox {
  claim result.covers(self)
  claim if grid is some(given) { result.is_rounded_from(self, given) } else { result == self }

  lines = grid else return self

  // The east edge is left unwrapped, so that sides which meet or pass go all the way around.
  (west, east) = (lines.line_at_or_below(@west), lines.line_at_or_above(@west + @width()))
  proof lines_repeat(lines, -@east.units)

  // The west edge stops at the date line, and the sides never leave a gap of less than a size.
  proof lines_are_a_size_apart(lines, west, -180)
  proof lines_are_a_size_apart(lines, east - 360, west)
  from_span(
    lines.line_at_or_below(@south),
    lines.line_at_or_above(@north),
    Span.between(west, east),
  )
}
