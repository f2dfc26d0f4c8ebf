import symgrid { Cell, Grid, Symmetry }

test "with several faults, an import and generate each name the one that they come to first" {
  turn = Symmetry.quarter_turn(:middle)
  row: List<F64> = [1.0, 0.0 / 0.0]
  expect Grid<F64>.from_rows([row], [turn]) fails :not_a_number(Cell { x: 1, y: 0 })
  expect Grid<F64>.generate(2, 1, [turn], cell => row[cell.x]) fails problem
    and problem == :does_not_fit(turn, :needs_square_grid)
  expect Grid<F64>.from_rows([row, [1.0]], [turn]) fails :ragged_row(1)
}
