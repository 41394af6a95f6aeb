// Places on a sphere.

import ./angles { Degrees, Latitude, Longitude, is_whole_turns, wrap }
import ./numbers { BadNumber }

// Each place has just one value, so positions can be compared with == and used as keys.
pub type Position { pub readonly latitude: Latitude, pub readonly longitude: Longitude }
  claim if @latitude == 90 or @latitude == -90 { @longitude == 0 }

pub Position is Equal

pub Position is Shown {
  fn text(self) -> Text { "({angles.show(@latitude)}, {angles.show(@longitude)})" }
}

// Accepts any angles. A longitude wraps around, and a latitude carries on over the pole.
pub fn Position.new(latitude: Degrees, longitude: Degrees) -> Position {
  claim result.is_spelled(latitude, longitude)

  tilt = wrap(latitude)
  meridian = wrap(longitude)
  if tilt == 90 or tilt == -90 { return Position { latitude: tilt, longitude: 0 } }
  if tilt > 90 {
    return Position { latitude: 180 - tilt, longitude: wrap(meridian + 180) }
  }

  if tilt < -90 {
    return Position { latitude: -180 - tilt, longitude: wrap(meridian + 180) }
  }

  Position { latitude: tilt, longitude: meridian }
}

// Rounds each angle to the nearest billionth of a degree. Fails if one isn't finite.
pub fn Position.from_floats(latitude: F64, longitude: F64) -> Position fails BadNumber {
  Position(angles.from_float(latitude), angles.from_float(longitude))
}

pub fn Position.north_pole() -> Position { Position(90, 0) }

pub fn Position.south_pole() -> Position { Position(-90, 0) }

pub fn Position.is_pole(self) -> Bool { @latitude == 90 or @latitude == -90 }

// Returns the point straight through the center.
pub fn Position.opposite(self) -> Position {
  claim result.is_opposite(self)

  Position(-@latitude, @longitude + 180)
}

// Whether these angles name this place, either directly or by going over a pole.
pub spec fn Position.is_spelled(self, latitude: Degrees, longitude: Degrees) -> Bool {
  north = latitude.units
  east = longitude.units - @longitude.units
  half_turn = 180_000_000_000

  (is_whole_turns(north - @latitude.units) and (@is_pole() or is_whole_turns(east)))
    or (is_whole_turns(north + @latitude.units - half_turn) and is_whole_turns(east - half_turn))
}

pub spec fn Position.is_opposite(self, other: Position) -> Bool {
  @latitude == -other.latitude
    and (@is_pole() or @longitude - other.longitude == 180 or other.longitude - @longitude == 180)
}
