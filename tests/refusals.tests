import symgrid { Arrow, Cell, Conflict, Grid, Misfit, Problem, Symmetry, Vector }

const mirror: Symmetry = :mirror(:vertical, :middle)

test "every call says the same of a symmetry that doesn't fit" {
  (height, symmetry, misfit) = each<(Int, Symmetry, Misfit)>(
    (2, :quarter_turn(:middle), :needs_square_grid),
    (2, :mirror(:antidiagonal, :cell(0, 0)), :needs_square_grid),
    (2, :quarter_turn(:top_edge(1, 1)), :needs_square_grid),
    (3, :quarter_turn(:left_edge(1, 1)), :splits_cells),
    (3, :mirror(:diagonal, :top_edge(1, 1)), :splits_cells),
    (2, :glide(:antidiagonal, :middle, 1), :needs_square_grid),
    (3, :glide(:antidiagonal, :left_edge(1, 1), 0), :splits_cells),
    (3, :glide(:diagonal, :corner(1, 1), -1), :splits_cells),
  )

  expected = Problem.does_not_fit(symmetry, misfit)
  var grid = Grid<Int>.new(3, height, 0, [mirror])
  expect grid.conflicts(symmetry) fails problem and problem == expected
  expect grid.add(symmetry) fails problem and problem == expected
  expect grid.relax(symmetry) fails problem and problem == :not_declared(symmetry)
  expect not grid.has_symmetry(symmetry) and not grid.enforces(symmetry)
  expect grid.symmetries_among([symmetry, mirror]) == [mirror] and grid.declared == [mirror]

  both = [mirror, symmetry]
  expect Grid<Int>.new(3, height, 0, both) fails problem and problem == expected
  expect Grid<Int>.from_rows(grid.rows(), both) fails problem and problem == expected
  expect Grid<Int>.generate(3, height, both, _ => 0) fails problem and problem == expected
}

test "a refused write names the cell that was written, and not the first of its set" {
  var grid = Grid<Arrow?>.new(3, 3, none, [mirror, :shift(0, 1)])
  expect grid.set(1, 2, :east) fails :value_not_symmetric(Cell { x: 1, y: 2 })
  expect grid.set(3, -1, none) fails :outside(Cell { x: 3, y: -1 })
}

test "a NaN is refused inside another value, and changes nothing" {
  (x, y) = each((0.0 / 0.0, 1.0), (1.0, 0.0 / 0.0))
  var grid = Grid<Vector?>.new(2, 1, none, [mirror])
  expect grid.set(1, 0, Vector { x, y }) fails :not_a_number(Cell { x: 1, y: 0 })
  expect grid.rows() == [[none, none]]
  expect Grid<Vector>.new(2, 1, Vector { x, y }) fails :not_a_number(Cell { x: 0, y: 0 })
}

test "an import names the cell that holds a NaN, wherever it is" {
  cell = Cell { x: each(0..3), y: each(0..2) }
  var rows = List.filled(2, List.filled(3, 1.0))
  rows[cell.y][cell.x] = 0.0 / 0.0
  expect Grid<F64>.from_rows(rows, [mirror]) fails :not_a_number(blamed) and blamed == cell
}

test "a problem's message has its details" {
  cell = Cell { x: 1, y: 2 }
  (problem, message) = each<(Problem, Text)>(
    (:bad_size(0, 4), "a grid can't be 0 by 4, since it has from 1 to 4294967295 cells"),
    (:ragged_row(2), "row 2 isn't as long as row 0"),
    (
      :does_not_fit(:quarter_turn(:top_edge(1, 2)), :splits_cells),
      "quarter_turn(top_edge(1, 2)) would take cells to between cells",
    ),
    (:outside(cell), "(1, 2) is outside the grid"),
    (
      :value_not_symmetric(cell),
      "(1, 2) is on a mirror line or a turning center, which would change that value",
    ),
    (
      :value_clashes(Cell { x: 0, y: 2 }, cell),
      "(0, 2) and (1, 2) can't both show that value, since the symmetries turn it between them",
    ),
    (:not_a_number(cell), "the value for (1, 2) holds a NaN, which no cell could agree with"),
    (:not_declared(:shift(2, 0)), "shift(2, 0) isn't one of the grid's declared symmetries"),
    (
      :conflicts([Conflict { cells: [cell, cell] }, Conflict { cells: [cell] }]),
      "the symmetry doesn't hold at 3 cells",
    ),
  )

  expect "{problem}" == message
}

test "a large count of conflicting cells is written with commas" {
  var grid = Grid<Int>.new(1200, 1, 0)
  grid.set(0, 0, 1)
  expect grid.add(:shift(1, 0)) fails problem
    and "{problem}" == "the symmetry doesn't hold at 1,200 cells"
}
