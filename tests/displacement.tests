import globe { Displacement }

test "a heading wraps around" {
  expect Displacement(-90.0, 5.0) == Displacement(270.0, 5.0)
  expect Displacement(720.0, 5.0) == Displacement(0.0, 5.0)
  expect Displacement(-1e-20, 5.0).heading == 0.0
  expect "{Displacement(-0.0, -0.0)}" == "0 on heading 0"
}

expect Displacement(270.0, -5.0) == Displacement(90.0, 5.0)

test "a float that isn't finite is refused" {
  bad = each(F64.nan(), F64.infinity(), -F64.infinity())
  expect Displacement(bad, 1.0) fails :not_finite
  expect Displacement(0.0, bad) fails :not_finite
}
