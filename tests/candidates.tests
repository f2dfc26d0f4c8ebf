// Asking which of some given symmetries a grid has.

import symgrid { Arrow, Grid, Symmetry }

test "the usual candidates depend on the grid's size" {
  expect Grid<Int>.new(6, 1, 0).usual_candidates() == [
    :mirror(:vertical, :middle),
    :mirror(:horizontal, :middle),
    :half_turn(:middle),
    :shift(1, 0),
    :shift(2, 0),
    :shift(3, 0),
  ]

  expect Grid<Int>.new(3, 3, 0).usual_candidates()[2..] == [
    :mirror(:diagonal, :middle),
    :mirror(:antidiagonal, :middle),
    :half_turn(:middle),
    :quarter_turn(:middle),
    :shift(1, 0),
    :shift(0, 1),
  ]
}

test "the usual shifts are those that divide a side, across first and then down" {
  expect Grid<Int>.new(9, 8, 0).usual_candidates()[3..]
    == [:shift(1, 0), :shift(3, 0), :shift(0, 1), :shift(0, 2), :shift(0, 4)]
  expect not Grid<Int>.new(1, 1, 0).usual_candidates().any(symmetry => symmetry is :shift(_, _))
}

test "an imported grid's symmetries are found, and can all be added" {
  rows: List<List<Int>> = [[1, 2, 1, 1, 2, 1], [3, 4, 3, 3, 4, 3]]
  var grid = Grid<Int>.from_rows(rows)
  found = grid.symmetries_among(grid.usual_candidates())
  expect found == [:mirror(:vertical, :middle), :shift(3, 0)]
  for symmetry in found { grid.add(symmetry) }
  expect grid.rows() == rows and grid.stored_count() == 4
}

test "arrows have a symmetry only if they turn with it" {
  pinwheel = Grid<Arrow>.from_rows([[:east, :south], [:north, :west]])
  expect pinwheel.symmetries_among(pinwheel.usual_candidates())
    == [:half_turn(:middle), :quarter_turn(:middle)]

  stream = Grid<Arrow>.new(2, 2, :east)
  expect stream.symmetries_among(stream.usual_candidates())
    == [:mirror(:horizontal, :middle), :shift(1, 0), :shift(0, 1)]
}

test "a candidate may be off the middle, or not fit at all" {
  grid = Grid<Int>.from_rows([[1, 2, 1, 3, 3]])
  expect grid.has_symmetry(:mirror(:vertical, :cell(1, 0)))
  expect not grid.has_symmetry(:mirror(:vertical, :middle))
  expect not grid.has_symmetry(:quarter_turn(:middle))
}

test "the candidates that a grid has keep their order, their words and their repeats" {
  grid = Grid<Int>.from_rows([[1, 2, 1, 2], [3, 4, 3, 4]])
  expect grid.symmetries_among([
    :shift(2, 0),
    :quarter_turn(:middle),
    :shift(1, 0),
    :mirror(:vertical, :cell(0, 0)),
    :shift(2, 0),
    :shift(-2, 0),
  ]) == [:shift(2, 0), :mirror(:vertical, :cell(0, 0)), :shift(2, 0), :shift(-2, 0)]
}

test "an empty list, the longest short list and the shortest long one all get their answers" {
  grid = Grid<Int>.from_rows([[1, 2, 3, 1, 2, 3]])
  expect grid.symmetries_among([]) == []

  shifts = List.filled_by(4096, right => Symmetry.shift(right, 0))
  every_third = List.filled_by(1366, n => Symmetry.shift(3 * n, 0))
  expect grid.symmetries_among(shifts) == every_third
  expect grid.symmetries_among(shifts + [:shift(4096, 0)]) == every_third
}
