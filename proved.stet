// Laws about several calls. This file is only here for its proofs, and users can't import it.

import ./globe { BadNumber, BoundingBox, Degrees, Grid, Latitude, NoSingleRoute, Position }
import ./globe { Route, Sphere }
import ./src/shortest

// Whatever angles name a place, they give that place's one value.
pub proof fn every_spelling_is_equal(place: Position, latitude: Degrees, longitude: Degrees) {
  claim (Position(latitude, longitude) == place) == place.is_spelled(latitude, longitude)
}

pub proof fn coordinates_in_range_are_kept(latitude: Degrees, longitude: Degrees) {
  require -90 < latitude < 90, -180 <= longitude < 180

  claim Position(latitude, longitude).latitude == latitude
  claim Position(latitude, longitude).longitude == longitude
}

// The other claims are worded with `is_pole`, so they'd share a mistake in it.
pub proof fn there_are_two_poles(place: Position) {
  claim place.is_pole() == (place == Position(90, 0) or place == Position(-90, 0))
}

// Near a pole, floats can't tell longitudes apart. That they find the latitude is only tested.
pub fn a_difference_keeps_its_longitude(sphere: Sphere, start: Position, end: Position) -> Bool
    fails NoSingleRoute | BadNumber {
  claim if end.latitude.abs() > 89 and not start.is_opposite(end) { succeeds and result }

  arrival = sphere.add(start, sphere.subtract(end, start))
  arrival.latitude != end.latitude or arrival == end
}

// So a box from 170 to 190 holds whatever its user would spell with a longitude from 170 to 190.
pub proof fn a_box_holds_what_is_spelled_between_its_edges(
  latitude: Latitude,
  west: Degrees,
  longitude: Degrees,
  east: Degrees,
) {
  require west <= longitude <= east

  claim BoundingBox(latitude, west, latitude, east).contains(Position(latitude, longitude))
}

pub proof fn boxes_with_the_same_places_are_equal(a: BoundingBox, b: BoundingBox) {
  claim (a == b) == (a.covers(b) and b.covers(a))
}

pub proof fn joining_loses_no_place(a: BoundingBox, b: BoundingBox, place: Position) {
  claim if a.contains(place) or b.contains(place) { a.join(b).contains(place) }
}

pub proof fn joining_ignores_the_order(a: BoundingBox, b: BoundingBox) {
  claim a.join(b) == b.join(a)
}

pub proof fn intersecting_ignores_the_order(a: BoundingBox, b: BoundingBox) {
  claim a.intersect(b) == b.intersect(a)
}

// So someone who visits each piece of an intersection sees no place twice, apart from a pole.
pub proof fn pieces_only_share_poles(a: BoundingBox, b: BoundingBox, place: Position) {
  require not place.is_pole()

  claim a.intersect(b).count(piece => piece.contains(place)) <= 1
}

// So an intersection only comes in two pieces if no one box holds just the shared places.
pub proof fn a_shared_box_is_never_cut(a: BoundingBox, b: BoundingBox, inner: BoundingBox) {
  require a.covers(inner), b.covers(inner)

  claim a.intersect(b).any(piece => piece.covers(inner))
}

// So a grid adds no column beyond either end. That the sides lose no place is only tested.
pub fn a_shortest_route_has_the_sides_of_its_ends(start: Position, end: Position) -> Bool
    fails NoSingleRoute {
  require not start.is_pole(), -89.9 <= end.latitude <= 89.9

  claim if not start.is_opposite(end) { succeeds and result }

  proof shortest.a_shortest_route_stays_between_ends(start, end)
  box = Route(start, end).bounding_box()
  ends = BoundingBox.at(start).join(BoundingBox.at(end))
  box.west == ends.west and box.east == ends.east
}

// So a grid loses no place that the box would hold without one.
pub fn a_grid_rounds_a_grown_box_outward(
  sphere: Sphere,
  box: BoundingBox,
  distance: F64,
  grid: Grid,
) -> ProofOnly<Bool> fails BadNumber {
  claim if succeeds { result }

  plain = sphere.grow(box, distance)
  rounded = sphere.grow(box, distance, grid)
  proof_only(rounded.is_rounded_from(plain, grid) and rounded.covers(plain))
}

pub proof fn a_grid_rounds_a_routes_box_outward(route: Route, grid: Grid) {
  claim if route.bounding_box() returns plain and route.bounding_box(grid) returns rounded {
    rounded.is_rounded_from(plain, grid) and rounded.covers(plain)
  }
}

pub proof fn a_grid_adds_less_than_two_sizes(rounded: BoundingBox, plain: BoundingBox, grid: Grid) {
  require rounded.is_rounded_from(plain, grid)

  claim 0 <= (rounded.north - rounded.south) - (plain.north - plain.south) < grid.size * 2
  claim 0 <= rounded.width() - plain.width() < grid.size * 2
}

pub proof fn a_box_on_the_grid_stays(rounded: BoundingBox, plain: BoundingBox, grid: Grid) {
  require rounded.is_rounded_from(plain, grid)
  require grid.has_line(plain.south), grid.has_line(plain.north)
  require grid.has_line(plain.west), grid.has_line(plain.east)

  claim rounded == plain
}
