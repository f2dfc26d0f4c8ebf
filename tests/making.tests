// Making a grid, by `new`, `from_rows` or `generate`.

import symgrid { Arrow, Cell, Conflict, Grid, Symmetry }

const mirror: Symmetry = :mirror(:vertical, :middle)

test "a new grid shows its blank everywhere, or isn't made" {
  expect Grid<Arrow>.new(2, 1, :north, [mirror]).rows() == [[:north, :north]]
  expect Grid<Arrow>.new(2, 1, :east, [mirror]) fails :conflicts(_)
  expect Grid<Int>.new(1 << 16, 1 << 16, 0) fails :bad_size(_, _)
}

test "an imported grid shows what it was given, and stores each set once" {
  grid = Grid<Int>.from_rows([[1, 2, 1], [3, 4, 3]], [mirror])
  expect grid.rows() == [[1, 2, 1], [3, 4, 3]] and grid.stored_count() == 4
}

test "an import that lacks a declared symmetry lists the conflicts" {
  expect Grid<Int>.from_rows([[1, 2, 1], [3, 4, 5]], [mirror]) fails :conflicts(conflicts)
    and conflicts == [Conflict { cells: [Cell { x: 0, y: 1 }, Cell { x: 2, y: 1 }] }]
}

test "rows have to make a rectangle of numbers" {
  expect Grid<Int>.from_rows([]) fails :bad_size(0, 0)
  expect Grid<Int>.from_rows([[], []]) fails :bad_size(0, 2)
  expect Grid<Int>.from_rows([[1], [2], [3, 4]]) fails :ragged_row(2)
  expect Grid<F64>.from_rows([[1.0, 0.0 / 0.0]]) fails :not_a_number(Cell { x: 1, y: 0 })
}

test "an import names the cell that holds a NaN, wherever it is" {
  cell = Cell { x: each(0..3), y: each(0..2) }
  var rows = List.filled(2, List.filled(3, 1.0))
  rows[cell.y][cell.x] = 0.0 / 0.0
  expect Grid<F64>.from_rows(rows, [mirror]) fails :not_a_number(blamed) and blamed == cell
}

test "generate asks once for each set, and checks the answers" {
  var asked = List<Int>()
  grid = Grid<Arrow>.generate(4, 1, [mirror], cell => {
    asked.push(cell.x)
    :east
  })

  expect asked == [0, 1] and grid.rows() == [[:east, :east, :west, :west]]
  expect Grid<Arrow>.generate(3, 1, [mirror], _ => :east) fails :value_not_symmetric(Cell {
    x: 1,
    y: 0,
  })
}

test "a grid isn't made with a bad size or a symmetry that doesn't fit" {
  expect Grid<Arrow?>.generate(0, 4, [], _ => none) fails :bad_size(0, 4)
  expect Grid<Arrow?>.generate(3, 2, [:quarter_turn(:middle)], _ => none) fails problem
    and problem == :does_not_fit(:quarter_turn(:middle), :needs_square_grid)
}

test "with several faults, an import and generate each name the one that they come to first" {
  turn = Symmetry.quarter_turn(:middle)
  row: List<F64> = [1.0, 0.0 / 0.0]
  expect Grid<F64>.from_rows([row], [turn]) fails :not_a_number(Cell { x: 1, y: 0 })
  expect Grid<F64>.generate(2, 1, [turn], cell => row[cell.x]) fails problem
    and problem == :does_not_fit(turn, :needs_square_grid)
  expect Grid<F64>.from_rows([row, [1.0]], [turn]) fails :ragged_row(1)
}
