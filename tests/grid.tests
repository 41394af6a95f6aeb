import globe { BadNumber, BoundingBox, Degrees, Grid, Position, Route, Sphere }
import random { Rng }
import ./helpers { any_angle, any_place, any_route, band, degree_sphere, laps }
import ./helpers { tokyo_to_san_francisco }

test "a grid size has to be above 0" {
  size: Degrees = each(0, -1, -0.000_000_001, -90)
  expect Grid(size) fails :not_positive(refused) and refused == size
}

test "a grid size has to go into 90 a whole number of times" {
  size: Degrees = each(0.7, 4, 180, 60, 90.000_000_001, 0.000_000_007)
  expect Grid(size) fails :does_not_divide_90(refused) and refused == size
}

test "a grid may be as coarse as 90, or as fine as a step" {
  size: Degrees = each(90, 2.5, 0.25, 0.000_000_001)
  expect Grid(size).size == size
}

test "a refused grid size says why" {
  expect Grid(-1) fails problem and "{problem}" == "a grid size has to be above zero, but got -1"
  expect Grid(0.7) fails other
    and "{other}" == "a grid size has to go into 90 a whole number of times, but got 0.7"
}

// Grows the box of just one place on the Earth.
fn grown(place: Position, meters: F64, size: Degrees) -> BoundingBox {
  Sphere.earth().grow(BoundingBox.at(place), meters, Grid(size))
}

fn put_on_grid(box: BoundingBox, size: Degrees) -> BoundingBox {
  Sphere.earth().grow(box, 0.0, Grid(size))
}

test "a grown box is put on a grid, across the date line too" {
  expect grown(Position(51.47, -0.4543), 100e3, 0.01) == BoundingBox(50.57, -1.9, 52.37, 0.99)
  expect grown(Position(51.878, -176.646), 400e3, 0.25) == BoundingBox(48.25, 177.5, 55.5, -170.75)
}

test "growing by nothing puts the given box on the grid" {
  expect put_on_grid(BoundingBox(10.1, -40.9, 29.9, -20.1), 1) == BoundingBox(10, -41, 30, -20)
}

test "every edge goes outward, even when a line is nearer on the inside" {
  expect put_on_grid(BoundingBox(10.9, -40.1, 29.1, -20.9), 1) == BoundingBox(10, -41, 30, -20)
  expect put_on_grid(BoundingBox(-0.1, 0.9, -0.1, 0.9), 1) == BoundingBox(-1, 0, 0, 1)
}

test "an edge on a line stays there, and one that's a step past it goes on to the next" {
  box = BoundingBox(-10, 170, 20, -170)
  expect put_on_grid(box, each(10, 2.5, 0.000_000_001)) == box

  // Without a grid, its edges are at 1.000000001 or so.
  expect degree_sphere().grow(BoundingBox.at(Position(0, 0)), 1.0, Grid(1))
    == BoundingBox(-2, -2, 2, 2)
}

test "an edge that's rounded to a pole doesn't take the box all the way around" {
  expect grown(Position(80, 10), 1100e3, 1) == BoundingBox(70, -72, 90, 92)
  expect grown(Position(-80, 10), 1100e3, 1) == BoundingBox(-90, -72, -70, 92)
  expect grown(Position(85, 10), 1100e3, 1) == BoundingBox(75, -180, 90, 180)
}

test "a pole by itself is on every grid" {
  box = BoundingBox.at(each(Position.north_pole(), Position.south_pole()))
  expect put_on_grid(box, each(90, 0.25)) == box
}

test "a side that's rounded to the date line is spelled as usual" {
  ending = put_on_grid(band(170.5, 179.5), 1)
  expect (ending.west, ending.east) == (170, 180)
  starting = put_on_grid(band(-179.5, -170.5), 1)
  expect (starting.west, starting.east) == (-180, -170)
  expect put_on_grid(band(180, -180), 1) == band(180, -180)
}

test "sides that meet or pass each other go all the way around" {
  box = each(band(10.2, 9.8), band(10.2, 10.1), band(-179.5, 179.5), band(-180, 180))
  expect put_on_grid(box, 1) == band(-180, 180)
  expect put_on_grid(band(10.2, 8.8), 1) == band(10, 9)
}

test "growing takes the coarsest and the finest grid, and refuses a bad size or distance" {
  place = Position(51.47, -0.4543)
  expect grown(place, 100e3, 90) == BoundingBox(0, -90, 90, 90)
  expect grown(place, 100e3, 0.000_000_001) == Sphere.earth().grow(BoundingBox.at(place), 100e3)
  expect grown(place, 100e3, each(0, -1)) fails :not_positive(_)
  expect grown(place, 100e3, each(0.7, 4, 180)) fails :does_not_divide_90(_)
  expect grown(place, -1.0, 1) fails :negative_distance
  expect grown(place, F64.nan(), 1) fails :not_finite
}

// 90° is 2^10 * 3^2 * 5^10 steps, so this can be any grid that there is. Half are 0.1° or more.
fn any_grid(edit rng: Rng) -> Grid {
  least = if rng.below(2) == 0 { 0 } else { 8 }
  twos = 2.pow(least + rng.below(11 - least))
  fives = 5.pow(least + rng.below(11 - least))
  Grid(Degrees.units(twos * 3.pow(rng.below(3)) * fives))
}

// Whether a box is on the grid, holds the plain one, and is less than a size beyond each edge.
fn is_rounded_from(box: BoundingBox, plain: BoundingBox, grid: Grid) -> Bool {
  size = grid.size
  westward = Degrees.units((plain.west - box.west).units.floor_mod(360_000_000_000))
  eastward = Degrees.units((box.east - plain.east).units.floor_mod(360_000_000_000))

  [box.south, box.west, box.north, box.east].all(edge => edge.units % size.units == 0)
    and box.covers(plain)
    and plain.south - box.south < size
    and box.north - plain.north < size
    and box.width() - plain.width() < size * 2
    and (box.width() == 360 or (westward < size and eastward < size))
}

test "a grown box on any grid is the plain one, rounded outward" (seed: u32) {
  var rng = random.new(seed)
  sphere = degree_sphere()
  for _ in 0..100 {
    (a, b) = (any_place(edit rng).latitude, any_place(edit rng).latitude)
    box = BoundingBox(min(a, b), any_angle(edit rng), max(a, b), any_angle(edit rng))
    distance = if rng.below(2) == 0 { 0.0 } else { 90.0 * rng.float().powi(8) }
    grid = any_grid(edit rng)
    expect is_rounded_from(sphere.grow(box, distance, grid), sphere.grow(box, distance), grid)
  }
}

test "a route's box is put on a grid, across the date line too" {
  to_seattle = Route(Position(35.5494, 139.7798), Position(47.4502, -122.3088))
  box = to_seattle.bounding_box(Grid(0.25))
  expect box == BoundingBox(35.5, 139.75, 54.5, -122.25) and box.crosses_date_line()

  from_sydney = Route(Position(-33.9461, 151.1772), Position(33.9416, -118.4085))
  expect from_sydney.bounding_box(Grid(1)) == BoundingBox(-34, 151, 34, -118)
}

test "a route's box that's already on the grid stays as it is" {
  expect tokyo_to_san_francisco().bounding_box(Grid(0.0001))
    == BoundingBox(35.5494, 139.7798, 48.5125, -122.379)

  place = Position(10, 20)
  expect Route(place, place).bounding_box(Grid(2.5)) == BoundingBox(10, 20, 10, 20)
}

test "a route's box that's rounded to the date line doesn't cross it" {
  box = Route(Position(10.2, 170.3), Position(19.7, 179.8)).bounding_box(Grid(1))
  expect box == BoundingBox(10, 170, 20, 180) and not box.crosses_date_line()
}

test "a route's box on a grid goes all the way around for a full turn, but not for a pole" {
  expect laps(Position(0, 0), 60.0, 1.0).bounding_box(Grid(9)) == BoundingBox(-36, -180, 36, 180)
  expect Route(Position(80.5, 33.5), Position(89.5, 33.5)).bounding_box(Grid(1))
    == BoundingBox(80, 33, 90, 34)
}

fn flight_box(size: Degrees) -> BoundingBox { tokyo_to_san_francisco().bounding_box(Grid(size)) }

test "a route's box takes the coarsest and the finest grid, and refuses a bad size" {
  expect flight_box(90) == BoundingBox(0, 90, 90, -90)
  expect flight_box(0.000_000_001) == tokyo_to_san_francisco().bounding_box()
  expect flight_box(each(0, -1)) fails :not_positive(_)
  expect flight_box(each(0.7, 4, 180)) fails :does_not_divide_90(_)
}

test "a route's box on any grid is the plain one, rounded outward" (seed: u32) {
  var rng = random.new(seed)
  for _ in 0..50 {
    (route, grid) = (any_route(edit rng), any_grid(edit rng))
    box = route.bounding_box(grid)
    expect is_rounded_from(box, route.bounding_box(), grid)
    expect box.contains(route.at(rng.float()))
  }
}

// These compile only while a call without a grid can't fail because of one.
fn plain_box(route: Route) -> BoundingBox fails nothing { route.bounding_box() }

fn plain_growth(box: BoundingBox) -> BoundingBox fails BadNumber { Sphere.earth().grow(box, 100e3) }

test "a call without a grid can't fail because of one" {
  place = Position(51.47, -0.4543)
  expect plain_growth(plain_box(Route(place, place))).north == 52.369320364
}
