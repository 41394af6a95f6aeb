import globe { Degrees, Grid }

test "a grid size has to be above 0" {
  size: Degrees = each(0, -1, -0.000_000_001, -90)
  expect Grid(size) fails :not_positive(refused) and refused == size
}

test "a grid size has to go into 90 a whole number of times" {
  size: Degrees = each(0.7, 4, 180, 60, 90.000_000_001, 0.000_000_007)
  expect Grid(size) fails :does_not_divide_90(refused) and refused == size
}

test "a grid may be as coarse as 90, or as fine as a step" {
  size: Degrees = each(90, 2.5, 0.25, 0.000_000_001)
  expect Grid(size).size == size
}

test "a refused grid size says why" {
  expect Grid(-1) fails problem and "{problem}" == "a grid size has to be above zero, but got -1"
  expect Grid(0.7) fails other
    and "{other}" == "a grid size has to go into 90 a whole number of times, but got 0.7"
}
