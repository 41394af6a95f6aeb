// Ranges of longitude, which may wrap around.

import ./angles { Degrees, Longitude, full_turn, step, wrap }

pub type Width = Degrees where 0 <= it <= 360

// The longitudes from `west` eastward for `width`, including both ends. Each set of longitudes has
// just one Span, so one that leaves none out is always the one from -180 to 180.
internal type Span { internal readonly west: Longitude, internal readonly width: Width }
  claim @width < full_turn - step or (@west == -180 and @width == full_turn)

internal fn Span.new(west: Longitude, width: Degrees) -> Span {
  require width >= 0

  if width >= full_turn - step { Span.full() } else { Span { west, width } }
}

internal fn Span.full() -> Span { Span { west: -180, width: full_turn } }

// Goes east from one edge to the other, and all the way around if `east` is a turn or more ahead.
internal fn Span.between(west: Degrees, east: Degrees) -> Span {
  if i128(east.units) - i128(west.units) >= full_turn.units { return Span.full() }
  Span(wrap(west), eastward(wrap(west), wrap(east)))
}

// Returns the narrowest span that holds some sorted longitudes, by leaving out the widest gap
// between neighbors. Ties go as in `join`.
internal fn Span.around(sorted: [Longitude]) -> Span {
  proved require not sorted.is_empty() and sorted.is_sorted()

  claim every longitude in sorted { result.contains(longitude) }
  claim every rival: Span {
    if rival.holds_all(sorted) { (result.width, result.west) <= (rival.width, rival.west) }
  }

  var west = sorted[0], width: Degrees = sorted[sorted.size - 1] - sorted[0]
  for i in 1..sorted.size {
    // Each candidate holds every longitude, since it only leaves out a gap between neighbors.
    invariant width >= 0 and every longitude in sorted { eastward(west, longitude) <= width }
    invariant west <= sorted[i - 1]
    invariant every rival: Span {
      if rival.holds_all(sorted) and not (sorted[i - 1] < rival.west <= sorted[sorted.size - 1]) {
        (width, west) <= (rival.width, rival.west)
      }
    }

    without_gap = full_turn - (sorted[i] - sorted[i - 1])
    if without_gap < width {
      west = sorted[i]
      width = without_gap
    }
  }

  Span(west, width)
}

internal spec fn Span.holds_all(self, longitudes: [Longitude]) -> Bool {
  every longitude in longitudes { @contains(longitude) }
}

// A span that ends at the date line ends at 180, so that it doesn't seem to cross it.
internal fn Span.east(self) -> Degrees {
  east = @west + @width
  if east > 180 { east - full_turn } else { east }
}

internal fn Span.is_full(self) -> Bool { @width == full_turn }

internal fn Span.contains(self, longitude: Longitude) -> Bool {
  eastward(@west, longitude) <= @width
}

internal fn Span.covers(self, other: Span) -> Bool {
  @is_full() or @width_to_cover(other) <= @width
}

// Returns the narrowest span that covers both, which has to start where one of them does. Of two
// that are equally narrow, it's the one whose west edge is less.
internal fn Span.join(self, other: Span) -> Span {
  from_self = Span(@west, max(@width, @width_to_cover(other)))
  from_other = Span(other.west, max(other.width, other.width_to_cover(self)))
  if (from_self.width, from_self.west) <= (from_other.width, from_other.west) {
    from_self
  } else {
    from_other
  }
}

// Returns the longitudes that are in both, in order of their west edges. Spans that meet at both
// ends have two pieces in common.
internal fn Span.intersect(self, other: Span) -> List<Span> {
  if @is_full() { return [other] }
  if other.is_full() { return [self] }
  if @west == other.west { return [Span(@west, min(@width, other.width))] }

  (first, second) = if @west < other.west { (self, other) } else { (other, self) }
  var pieces = List<Span>()
  if second.contains(first.west) { pieces.push(first.until_end_of(second)) }
  if first.contains(second.west) { pieces.push(second.until_end_of(first)) }
  pieces
}

// Returns this span up to where it first leaves the other, in which it starts.
fn Span.until_end_of(self, other: Span) -> Span {
  require other.contains(@west)

  Span(@west, min(@width, other.width - eastward(other.west, @west)))
}

internal fn Span.widened(self, margin: Degrees) -> Span {
  require 0 <= margin <= 180

  Span(wrap(@west - margin), @width + margin * 2)
}

// Returns how far east one has to go from this span's west edge to have seen all of the other.
fn Span.width_to_cover(self, other: Span) -> Degrees { eastward(@west, other.west) + other.width }

// Returns how far east one has to go from one longitude to reach another.
internal fn eastward(start: Longitude, end: Longitude) -> Width {
  if end >= start { end - start } else { end - start + full_turn }
}
