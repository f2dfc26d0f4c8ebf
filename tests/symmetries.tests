// Which symmetries fit a grid, and how far off their numbers may be.

import symgrid { Grid, Misfit, Problem, Symmetry }

const mirror: Symmetry = :mirror(:vertical, :middle)

test "every call says the same of a symmetry that doesn't fit" {
  (height, symmetry, misfit) = each<(Int, Symmetry, Misfit)>(
    (2, :quarter_turn(:middle), :needs_square_grid),
    (2, :mirror(:antidiagonal, :cell(0, 0)), :needs_square_grid),
    (2, :quarter_turn(:top_edge(1, 1)), :needs_square_grid),
    (3, :quarter_turn(:left_edge(1, 1)), :splits_cells),
    (3, :mirror(:diagonal, :top_edge(1, 1)), :splits_cells),
    (2, :glide(:antidiagonal, :middle, 1), :needs_square_grid),
    (3, :glide(:antidiagonal, :left_edge(1, 1), 0), :splits_cells),
    (3, :glide(:diagonal, :corner(1, 1), -1), :splits_cells),
  )

  expected = Problem.does_not_fit(symmetry, misfit)
  var grid = Grid<Int>.new(3, height, 0, [mirror])
  expect grid.conflicts(symmetry) fails problem and problem == expected
  expect grid.add(symmetry) fails problem and problem == expected
  expect grid.relax(symmetry) fails problem and problem == :not_declared(symmetry)
  expect not grid.has_symmetry(symmetry) and not grid.enforces(symmetry)
  expect grid.symmetries_among([symmetry, mirror]) == [mirror] and grid.declared == [mirror]

  both = [mirror, symmetry]
  expect Grid<Int>.new(3, height, 0, both) fails problem and problem == expected
  expect Grid<Int>.from_rows(grid.rows(), both) fails problem and problem == expected
  expect Grid<Int>.generate(3, height, both, _ => 0) fails problem and problem == expected
}

test "a point, a shift or a glide may be as far outside the grid as an Int goes" {
  // On a side of 7, these come to 6 and 0.
  (low, high) = (Int.min_value(), Int.max_value())
  (far, near) = each<(Symmetry, Symmetry)>(
    (:shift(low, high), :shift(6, 0)),
    (:half_turn(:top_edge(low, low)), :half_turn(:top_edge(6, 6))),
    (:quarter_turn(:cell(high, low)), :quarter_turn(:cell(0, 6))),
    (:mirror(:antidiagonal, :corner(low, high)), :mirror(:antidiagonal, :corner(6, 0))),
    (:glide(:vertical, :cell(low, high), low), :glide(:vertical, :cell(6, 0), 6)),
    (:glide(:horizontal, :cell(low, low), high), :mirror(:horizontal, :cell(6, 6))),

    // A diagonal's lap is 14 units, so as distances there they come to 6 and 7.
    (:glide(:antidiagonal, :corner(high, low), low), :glide(:antidiagonal, :corner(0, 6), 6)),
    (:glide(:diagonal, :top_edge(low, high), high), :glide(:diagonal, :top_edge(6, 0), 7)),
  )

  var grid = Grid<Int>.generate(7, 7, [far], cell => 7 * cell.y + cell.x)
  expect grid.rows() == Grid<Int>.generate(7, 7, [near], cell => 7 * cell.y + cell.x).rows()
  grid.relax(near)
  expect grid.declared == []
}
