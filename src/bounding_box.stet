// Boxes whose edges are parallels and meridians.

part box_growing, box_on_grid

import ./angles { Degrees, Latitude, Longitude, show, step }
import ./great_circle
import ./grid { Grid, lines_are_a_size_apart, lines_repeat }
import ./position { Position }
import ./span { Span, Width }

// The places from `south` to `north`, and from `west` eastward to `east`, including the edges. A
// box that reaches a pole holds it, whatever its longitudes are. Boxes with the same places are
// equal.
pub type BoundingBox {
  pub readonly south: Latitude,
  pub readonly west: Longitude,
  pub readonly north: Latitude,
  pub readonly east: Degrees,
}
  claim @south <= @north
  claim Span.between(@west, @east).west == @west and Span.between(@west, @east).east() == @east
  claim if @south == 90 or @north == -90 { @west == 0 and @east == 0 }

pub BoundingBox is Equal

pub BoundingBox is Shown {
  fn text(self) -> Text {
    "latitudes {show(@south)} to {show(@north)}, longitudes {show(@west)} to {show(@east)}"
  }
}

pub data BadLatitudes { south: Degrees, north: Degrees }

pub BadLatitudes is Shown {
  fn text(self) -> Text {
    "a box needs -90 <= south <= north <= 90, but got {show(@south)} and {show(@north)}"
  }
}

// What two edges mean, however they're spelled: going east from `west`, one comes to this longitude
// no later than to `east`'s meridian, or else `east` is a whole turn or more ahead.
pub spec fn is_passed_going_east(longitude: Degrees, west: Degrees, east: Degrees) -> Bool {
  turn = 360_000_000_000
  ahead = east.units - west.units

  ahead >= turn or (longitude.units - west.units).floor_mod(turn) <= ahead.floor_mod(turn)
}

// The box goes east from `west`, so 170 to -170 and 170 to 190 both cross the date line. It goes
// all the way around if `east` is 360 or more above `west`.
pub fn BoundingBox.new(south: Degrees, west: Degrees, north: Degrees, east: Degrees) -> BoundingBox
    fails BadLatitudes {
  claim succeeds == (-90 <= south <= north <= 90)
  claim if succeeds {
    every place: Position {
      result.contains(place)
        == (south <= place.latitude <= north
          and (place.is_pole() or is_passed_going_east(place.longitude, west, east)))
    }
  }

  if not (-90 <= south <= north <= 90) { fail BadLatitudes { south, north } }
  from_span(south, north, Span.between(west, east))
}

// Returns the box that holds just this place.
pub fn BoundingBox.at(place: Position) -> BoundingBox {
  claim every other: Position { result.contains(other) == (other == place) }

  from_span(place.latitude, place.latitude, Span(place.longitude, 0))
}

// Returns the smallest box that holds all the places, or none if there aren't any. Joining them one
// at a time can give a wider box, since each join chooses a way around without seeing the rest.
pub fn BoundingBox.around(places: [Position]) -> BoundingBox? {
  claim (result is none) == places.is_empty()
  claim if result is some(box) {
    every place in places { box.contains(place) }
  }

  claim if result is some(box) {
    every rival: BoundingBox {
      if places.all(place => rival.contains(place)) {
        rival.south <= box.south and box.north <= rival.north and box.width() <= rival.width()
      }
    }
  }

  // A tie goes to the lesser west edge. Poles alone have no longitudes, and are put at 0.
  claim if result is some(box) and places.any(place => not place.is_pole()) {
    every rival: BoundingBox {
      if places.all(place => rival.contains(place)) and rival.width() == box.width() {
        box.west <= rival.west
      }
    }
  }

  claim if result is some(box) and places.all(place => place.is_pole()) { box.west == 0 }

  south = (try places.min_by(place => place.latitude)).latitude
  north = (try places.max_by(place => place.latitude)).latitude
  longitudes = places.filter(place => not place.is_pole()).map(place => place.longitude).sorted()
  from_span(south, north, if longitudes.is_empty() { Span(0, 0) } else { Span.around(longitudes) })
}

pub fn BoundingBox.whole_sphere() -> BoundingBox {
  claim every place: Position { result.contains(place) }

  from_span(-90, 90, Span.full())
}

fn from_span(south: Latitude, north: Latitude, longitudes: Span) -> BoundingBox {
  proved require south <= north

  if south == 90 or north == -90 { return BoundingBox { south, west: 0, north, east: 0 } }
  BoundingBox { south, west: longitudes.west, north, east: longitudes.east() }
}

fn BoundingBox.longitudes(self) -> Span { Span.between(@west, @east) }

// Whether the box is a pole and nothing else, so that its longitudes mean nothing.
fn BoundingBox.is_only_a_pole(self) -> Bool { @south == 90 or @north == -90 }

// Returns how many degrees of longitude the box covers.
pub fn BoundingBox.width(self) -> Width {
  claim result == if @crosses_date_line() { @east - @west + 360 } else { @east - @west }

  @longitudes().width
}

// Whether `east` is less than `west`. A box that goes all the way around runs from -180 to 180, so
// it doesn't count.
pub fn BoundingBox.crosses_date_line(self) -> Bool { @east < @west }

// What four edges mean, for longitudes from -180 to 180.
pub spec fn is_within(
  place: Position,
  south: Degrees,
  west: Degrees,
  north: Degrees,
  east: Degrees,
) -> Bool {
  longitude = place.longitude
  is_between = if west <= east {
    west <= longitude <= east or (longitude == -180 and east == 180)
  } else {
    longitude >= west or longitude <= east
  }

  south <= place.latitude <= north and (place.is_pole() or is_between)
}

pub fn BoundingBox.contains(self, place: Position) -> Bool {
  claim result == is_within(place, @south, @west, @north, @east)

  @south <= place.latitude <= @north
    and (place.is_pole() or @longitudes().contains(place.longitude))
}

// Whether every place in the other box is in this one.
pub fn BoundingBox.covers(self, other: BoundingBox) -> Bool {
  claim result == every place: Position {
    if other.contains(place) { @contains(place) }
  }

  // If any place sticks out, one of these does.
  spec off_pole = if other.south == -90 { other.south + step } else { other.south }
  prove other.contains(Position(other.south, other.west))
  prove other.contains(Position(other.north, other.west))
  prove other.is_only_a_pole() or other.contains(Position(off_pole, other.west))
  prove other.is_only_a_pole()
    or @longitudes().is_full()
    or not @contains(Position(off_pole, @east + step))

  @south <= other.south
    and other.north <= @north
    and (other.is_only_a_pole() or @longitudes().covers(other.longitudes()))
}

// Returns the smallest box that covers both, going the narrower way around.
pub fn BoundingBox.join(self, other: BoundingBox) -> BoundingBox {
  claim result.covers(self) and result.covers(other)
  claim result.south == min(@south, other.south) and result.north == max(@north, other.north)
  claim every rival: BoundingBox {
    if rival.covers(self) and rival.covers(other) { result.width() <= rival.width() }
  }

  // A tie goes to the lesser west edge. Poles alone have no longitudes, and are put at 0.
  claim if not (@is_only_a_pole() and other.is_only_a_pole()) {
    every rival: BoundingBox {
      if rival.covers(self) and rival.covers(other) and rival.width() == result.width() {
        result.west <= rival.west
      }
    }
  }

  claim if @is_only_a_pole() and other.is_only_a_pole() { result.west == 0 }

  longitudes = if @is_only_a_pole() {
    other.longitudes()
  } else if other.is_only_a_pole() {
    @longitudes()
  } else {
    @longitudes().join(other.longitudes())
  }

  from_span(min(@south, other.south), max(@north, other.north), longitudes)
}

// Returns the places that are in both, as no box, one or two. There are two if the boxes meet at
// both ends, or only at both poles.
pub fn BoundingBox.intersect(self, other: BoundingBox) -> List<BoundingBox> {
  claim result.size <= 2
  claim every place: Position {
    result.any(piece => piece.contains(place)) == (@contains(place) and other.contains(place))
  }

  claim if result.size == 2 {
    (result[0].west, result[0].south) < (result[1].west, result[1].south)
  }

  south = max(@south, other.south)
  north = min(@north, other.north)
  if south > north { return [] }

  spans = @longitudes().intersect(other.longitudes())
  if south < 90 and north > -90 and not spans.is_empty() {
    return spans.map(span => from_span(south, north, span))
  }

  // Boxes need no longitude in common to share a pole.
  var poles = List<BoundingBox>()
  if south == -90 { poles.push(BoundingBox.at(Position.south_pole())) }
  if north == 90 { poles.push(BoundingBox.at(Position.north_pole())) }
  poles
}
