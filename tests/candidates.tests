import symgrid { Grid, Symmetry }

test "an empty list, the longest short list and the shortest long one all get their answers" {
  grid = Grid<Int>.from_rows([[1, 2, 3, 1, 2, 3]])
  expect grid.symmetries_among([]) == []

  shifts = List.filled_by(4096, right => Symmetry.shift(right, 0))
  every_third = List.filled_by(1366, n => Symmetry.shift(3 * n, 0))
  expect grid.symmetries_among(shifts) == every_third
  expect grid.symmetries_among(shifts + [:shift(4096, 0)]) == every_third
}
