import globe { Displacement, Position, Route }
import random
import ./helpers { angle_between, any_place, degree_sphere }
import ./known_routes { known_routes }

test "the heading on arrival matches a reference" {
  for known in known_routes {
    expect angle_between(Route(known.start, known.end).heading_at(1.0), known.arrival) < 1e-12
  }
}

test "a heading that's carried around an eighth of the globe comes back turned by 90" {
  (a, b, pole) = (Position(0, 135), Position(0, -135), Position.north_pole())
  heading = Route(pole, a).carry(Route(b, pole).carry(Route(a, b).carry(10.0)))
  expect angle_between(heading, 280.0) < 1e-12
}

test "north becomes south over the pole" {
  route = Route(Position(80, 30), Position(80, -150))
  expect angle_between(route.carry(0.0, 0.4), 0.0) < 1e-12
  expect angle_between(route.carry(0.0, 0.6), 180.0) < 1e-12
}

test "a carried heading keeps its angle to the way ahead, and to the way back" (seed: u32) {
  var rng = random.new(seed)
  for _ in 0..100 {
    (start, end, heading) = (any_place(edit rng), any_place(edit rng), 360.0 * rng.float())
    if end == start or end == start.opposite() { continue }
    (there, back) = (Route(start, end), Route(end, start))
    carried = there.carry(heading)
    expect angle_between(carried - back.start_heading, heading - there.start_heading + 180.0)
      < 1e-12
    expect angle_between(back.carry(carried), heading) < 1e-12
  }
}

test "a journey can be resumed from any point, even a pole" (seed: u32) {
  var rng = random.new(seed)
  sphere = degree_sphere()
  for _ in 0..100 {
    (start, heading) = (any_place(edit rng), 22.5 * F64(rng.below(16)))
    route = sphere.route(start, Displacement(heading, 720.0))
    fraction = F64(rng.below(33) - 16) / 16.0
    rest = Displacement(route.heading_at(fraction), 60.0)
    nonstop = sphere.add(start, Displacement(heading, 720.0 * fraction + 60.0))
    expect sphere.distance(sphere.add(route.at(fraction), rest), nonstop) < 3e-9
  }
}

test "going nowhere turns nothing" (place: Position) {
  expect Route(place, place).carry(123.4) == 123.4
}

test "a heading to carry has to be finite" {
  expect Route(Position(0, 0), Position(0, 10)).carry(F64.nan()) fails :not_finite
}
