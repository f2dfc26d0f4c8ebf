// What each problem says when it's printed.

import symgrid { Cell, Conflict, Grid, Problem }

test "a problem's message has its details" {
  cell = Cell { x: 1, y: 2 }
  (problem, message) = each<(Problem, Text)>(
    (:bad_size(0, 4), "a grid can't be 0 by 4, since it has from 1 to 4294967295 cells"),
    (:ragged_row(2), "row 2 isn't as long as row 0"),
    (
      :does_not_fit(:quarter_turn(:top_edge(1, 2)), :splits_cells),
      "quarter_turn(top_edge(1, 2)) would take cells to between cells",
    ),
    (:outside(cell), "(1, 2) is outside the grid"),
    (
      :value_not_symmetric(cell),
      "(1, 2) is on a mirror line or a turning center, which would change that value",
    ),
    (
      :value_clashes(Cell { x: 0, y: 2 }, cell),
      "(0, 2) and (1, 2) can't both show that value, since the symmetries turn it between them",
    ),
    (:not_a_number(cell), "the value for (1, 2) holds a NaN, which no cell could agree with"),
    (:not_declared(:shift(2, 0)), "shift(2, 0) isn't one of the grid's declared symmetries"),
    (
      :conflicts([Conflict { cells: [cell, cell] }, Conflict { cells: [cell] }]),
      "the symmetry doesn't hold at 3 cells",
    ),
  )

  expect "{problem}" == message
}

test "a problem explains itself" {
  expect "{Problem.conflicts([Conflict { cells: [Cell { x: 1, y: 0 }] }])}"
    == "the symmetry doesn't hold at 1 cell"
  expect "{Problem.does_not_fit(:quarter_turn(:middle), :needs_square_grid)}"
    == "quarter_turn(middle) needs a square grid"
}

test "a large count of conflicting cells is written with commas" {
  var grid = Grid<Int>.new(1200, 1, 0)
  grid.set(0, 0, 1)
  expect grid.add(:shift(1, 0)) fails problem
    and "{problem}" == "the symmetry doesn't hold at 1,200 cells"
}
