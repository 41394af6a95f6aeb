import globe { Displacement }
import random
import ./helpers { angle_between }

test "a heading wraps around" {
  expect Displacement(-90.0, 5.0) == Displacement(270.0, 5.0)
  expect Displacement(720.0, 5.0) == Displacement(0.0, 5.0)
  expect Displacement(-1e-20, 5.0).heading == 0.0
  expect "{Displacement(-0.0, -0.0)}" == "0 on heading 0"
}

expect Displacement(270.0, -5.0) == Displacement(90.0, 5.0)

test "a float that isn't finite is refused" {
  bad = each(F64.nan(), F64.infinity(), -F64.infinity())
  expect Displacement(bad, 1.0) fails :not_finite
  expect Displacement(0.0, bad) fails :not_finite
}

test "displacements add as arrows" {
  sum = Displacement(0.0, 4.0).plus(Displacement(270.0, 3.0))
  expect sum.distance == 5.0
  expect sum.east().is_near(-3.0, 1e-14) and sum.north().is_near(4.0, 1e-14)
  expect Displacement(90.0, 2.0).plus(Displacement(270.0, 2.0)) == Displacement(0.0, 0.0)
}

test "subtracting undoes adding" (seed: u32) {
  var rng = random.new(seed)
  a = Displacement(360.0 * rng.float(), 1.0 + rng.float())
  b = Displacement(360.0 * rng.float(), 1.0 + rng.float())
  back = a.plus(b).minus(b)
  expect angle_between(back.heading, a.heading) < 1e-12 and back.distance.is_near(a.distance, 1e-14)
  expect a.minus(a) == Displacement(0.0, 0.0)
}

expect Displacement(30.0, 2.0).scaled(1.5) == Displacement(30.0, 3.0)
expect Displacement(30.0, 2.0).scaled(-1.0) == Displacement(210.0, 2.0)

test "halfway between 350 and 10 is north" {
  (a, b) = (Displacement(350.0, 1.0), Displacement(10.0, 1.0))
  halfway = each(a.interpolate(b, 0.5), Displacement.average([a, b]))
  expect halfway.heading == 0.0
  expect halfway.distance.is_near(10.0.to_radians().cos(), 1e-15)
}

test "interpolating starts at one and ends at the other" {
  (a, b) = (Displacement(90.0, 4.0), Displacement(90.0, 8.0))
  expect [0.0, 0.25, 1.0].map(fraction => a.interpolate(b, fraction))
    == [a, Displacement(90.0, 5.0), b]
}

expect Displacement.average(List<Displacement>()) fails :empty

test "only a result that's too large overflows" {
  huge = Displacement(90.0, F64.max_value())
  expect huge.plus(huge) fails :overflow
  expect huge.scaled(2.0) fails :overflow
  expect huge.scaled(F64.nan()) fails :not_finite
  expect huge.interpolate(huge, F64.nan()) fails :not_finite
  expect Displacement.average([huge, huge]) == huge
}
