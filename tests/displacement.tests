import globe { Displacement }
import random { Rng }
import ./helpers { angle_between }

fn any_displacement(edit rng: Rng) -> Displacement {
  Displacement(360.0 * rng.float(), 10.0 * rng.float())
}

// Each number of bits is as likely, up to 52, so a float holds even the sum of two exactly.
fn any_whole_number(edit rng: Rng) -> Int {
  reach = 2.pow(rng.below(53))
  rng.below(2 * reach + 1) - reach
}

// Returns the arrow that arithmetic should give, which has heading 0 if it has no length.
fn along(heading: F64, length: F64) -> Displacement {
  Displacement(if length == 0.0 { 0.0 } else { heading }, length)
}

// Whether an arrow is the sum of some others, each times its weight, by schoolbook trigonometry.
fn is_weighted_sum(found: Displacement, terms: [(Displacement, F64)]) -> Bool {
  var east = 0.0, north = 0.0
  for (arrow, weight) in terms {
    east += weight * arrow.distance * arrow.heading.to_radians().sin()
    north += weight * arrow.distance * arrow.heading.to_radians().cos()
  }

  (found.distance * found.heading.to_radians().sin()).is_near(east, 1e-12)
    and (found.distance * found.heading.to_radians().cos()).is_near(north, 1e-12)
}

test "a heading wraps around" {
  expect Displacement(-90.0, 5.0) == Displacement(270.0, 5.0)
  expect Displacement(720.0, 5.0) == Displacement(0.0, 5.0)
  expect Displacement(-1e-20, 5.0).heading == 0.0
  expect "{Displacement(-0.0, -0.0)}" == "0 on heading 0"
}

expect Displacement(270.0, -5.0) == Displacement(90.0, 5.0)

test "a float that isn't finite is refused" {
  bad = each(F64.nan(), F64.infinity(), -F64.infinity())
  expect Displacement(bad, 1.0) fails :not_finite
  expect Displacement(0.0, bad) fails :not_finite
}

test "displacements add as arrows" {
  sum = Displacement(0.0, 4.0).plus(Displacement(270.0, 3.0))
  expect sum.distance == 5.0
  expect sum.east().is_near(-3.0, 1e-14) and sum.north().is_near(4.0, 1e-14)
  expect Displacement(90.0, 2.0).plus(Displacement(270.0, 2.0)) == Displacement(0.0, 0.0)
}

test "subtracting undoes adding" (seed: u32) {
  var rng = random.new(seed)
  a = Displacement(360.0 * rng.float(), 1.0 + rng.float())
  b = Displacement(360.0 * rng.float(), 1.0 + rng.float())
  back = a.plus(b).minus(b)
  expect angle_between(back.heading, a.heading) < 1e-12 and back.distance.is_near(a.distance, 1e-14)
  expect a.minus(a) == Displacement(0.0, 0.0)
}

expect Displacement(30.0, 2.0).scaled(1.5) == Displacement(30.0, 3.0)
expect Displacement(30.0, 2.0).scaled(-1.0) == Displacement(210.0, 2.0)

test "scaling by 0 keeps the heading" {
  scaled = Displacement(30.0, 2.0).scaled(0.0)
  expect scaled.distance == 0.0 and scaled.heading == 30.0
}

test "halfway between 350 and 10 is north" {
  (a, b) = (Displacement(350.0, 1.0), Displacement(10.0, 1.0))
  halfway = each(a.interpolate(b, 0.5), Displacement.average([a, b]))
  expect halfway.heading == 0.0
  expect halfway.distance.is_near(10.0.to_radians().cos(), 1e-15)
}

test "interpolating starts at one and ends at the other" {
  (a, b) = (Displacement(90.0, 4.0), Displacement(90.0, 8.0))
  expect [0.0, 0.25, 1.0].map(fraction => a.interpolate(b, fraction))
    == [a, Displacement(90.0, 5.0), b]
}

test "interpolating gives more weight to the nearer end" {
  heading = each(0.0, 90.0, 180.0, 270.0)
  (a, b) = (Displacement(heading, 4.0), Displacement(heading, 8.0))
  expect [-0.5, 0.25, 2.0].map(fraction => a.interpolate(b, fraction))
    == [2.0, 5.0, 12.0].map(distance => Displacement(heading, distance))
}

expect Displacement.average(List<Displacement>()) fails :empty

test "an average counts every displacement, even one that's repeated or has no length" {
  heading = each(0.0, 90.0)
  arrows = [8.0, 8.0, 2.0, 0.0].map(distance => Displacement(heading, distance))
  expect [1, 2, 3, 4].map(count => Displacement.average(arrows[..count]))
    == [8.0, 8.0, 6.0, 4.5].map(distance => Displacement(heading, distance))
}

test "arithmetic on any arrows agrees with schoolbook trigonometry" (seed: u32) {
  var rng = random.new(seed)
  (a, b) = (any_displacement(edit rng), any_displacement(edit rng))
  factor = 3.0 * rng.float() - 1.0
  expect is_weighted_sum(a.plus(b), [(a, 1.0), (b, 1.0)])
  expect is_weighted_sum(a.minus(b), [(a, 1.0), (b, -1.0)])
  expect is_weighted_sum(a.scaled(factor), [(a, factor)])
  expect is_weighted_sum(a.interpolate(b, factor), [(a, 1.0 - factor), (b, factor)])

  arrows = List.filled_by(1 + rng.below(20), _ => any_displacement(edit rng))
  share = 1.0 / F64(arrows.size)
  expect is_weighted_sum(Displacement.average(arrows), arrows.map(arrow => (arrow, share)))
}

test "only a result that's too large overflows" {
  huge = Displacement(90.0, F64.max_value())
  expect huge.plus(huge) fails :overflow
  expect huge.scaled(2.0) fails :overflow
  expect huge.scaled(F64.nan()) fails :not_finite
  expect huge.interpolate(huge, F64.nan()) fails :not_finite
  expect Displacement.average([huge, huge]) == huge
  expect huge.interpolate(huge.scaled(-1.0), 0.75) == huge.scaled(-0.5)
  expect (huge.interpolate(huge.scaled(-0.25), 1.5).east() / huge.distance).is_near(-0.875, 1e-15)
}

test "arrows that cancel out average to no displacement" {
  winds = [Displacement(90.0, 3.0), Displacement(270.0, 1.0), Displacement(270.0, 2.0)]
  expect Displacement.average(winds) == Displacement(0.0, 0.0)
}

test "copies of the longest or the shortest arrow average to that arrow" {
  arrow = Displacement(90.0, each(F64.max_value(), 5e-324))
  expect Displacement.average([arrow, arrow, arrow]) == arrow
}

// Whole numbers of one unit add up exactly, so the right answer is known to the last digit.
test "an average is the sum over the count, at any scale" (seed: u32) {
  var rng = random.new(seed)
  unit = 1.0.ldexp(each(-1074, -1030, 0, 1020))
  for _ in 0..20 {
    heading = 90.0 * F64(rng.below(4))
    lengths = List.filled_by(1 + rng.below(12), _ => rng.below(31) - 15)
    found = Displacement.average(lengths.map(length => Displacement(heading, F64(length) * unit)))
    expect found == along(heading, F64(lengths.sum()) / F64(lengths.size) * unit)
  }
}

test "an average never overflows, since it's no longer than its longest arrow" (seed: u32) {
  var rng = random.new(seed)
  for _ in 0..100 {
    (heading, spread) = (360.0 * rng.float(), 0.1.powi(6 + rng.below(10)))
    arrows = List.filled_by(
      1 + rng.below(12),
      _ => Displacement(heading + spread * rng.float(), F64.max_value()),
    )
    found = Displacement.average(arrows)
    expect found.distance / F64.max_value() > 1.0 - 1e-15
    expect angle_between(found.heading, heading) < spread + 1e-12
  }
}

test "interpolating between equal arrows goes nowhere, however far it's taken" {
  arrow = Displacement(90.0, 5.0)
  expect arrow.interpolate(arrow, each(1e17, -1e17, 1e308)) == arrow
}

// The lengths and the fraction are whole numbers, so integers give the answer to the last digit.
test "interpolating keeps its digits at any fraction and scale" (seed: u32) {
  var rng = random.new(seed)
  unit = 1.0.ldexp(each(-1074, 0, 970))
  for _ in 0..50 {
    heading = 90.0 * F64(rng.below(4))
    (first, change) = (any_whole_number(edit rng), any_whole_number(edit rng))
    fraction = any_whole_number(edit rng) * 2.pow(rng.below(10))
    a = Displacement(heading, F64(first) * unit)
    b = Displacement(heading, F64(first + change) * unit)
    length = F64(i128(first) + i128(change) * i128(fraction)) * unit
    if fraction == 0 or fraction == 1 {
      expect a.interpolate(b, F64(fraction)) == [a, b][fraction]
    } else if length.is_finite() {
      expect a.interpolate(b, F64(fraction)) == along(heading, length)
    } else {
      expect a.interpolate(b, F64(fraction)) fails :overflow
    }
  }
}

test "interpolating between the ends never overflows" (seed: u32) {
  var rng = random.new(seed)
  for _ in 0..100 {
    a = Displacement(360.0 * rng.float(), F64.max_value())
    b = Displacement(a.heading + 360.0 * 0.5.powi(rng.below(50)), F64.max_value())
    fraction = rng.float()
    (found, scale) = (a.interpolate(b, fraction), 1e-308)
    expect is_weighted_sum(found.scaled(scale), [
      (a.scaled(scale), 1.0 - fraction),
      (b.scaled(scale), fraction),
    ])
  }
}
