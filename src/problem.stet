// Why a call was refused.

import ./shape { Cell, max_cells }
import ./symmetry { Misfit, Symmetry }

// Cells that the symmetries would make share a value, but that don't agree. A cell on a mirror line
// or a turning center can disagree with itself, so there may be just one. They're in reading order.
pub data Conflict { cells: List<Cell> }

pub type Problem =
  | bad_size(Int, Int)  // The width and the height.
  | ragged_row(Int)
  | does_not_fit(Symmetry, Misfit)
  | outside(Cell)
  | value_not_symmetric(Cell)  // The cell is on a mirror line or a turning center.
  | value_clashes(Cell, Cell)  // The cells match, and one would show the other's value turned.
  | not_a_number(Cell)
  | conflicts(List<Conflict>)
  | not_declared(Symmetry)

Problem is Shown {
  fn text(self) -> Text {
    match self {
      :bad_size(width, height) =>
        "a grid can't be {width} by {height}, since it has from 1 to {max_cells} cells"
      :ragged_row(y) => "row {y} isn't as long as row 0"
      :does_not_fit(symmetry, :needs_square_grid) => "{symmetry} needs a square grid"
      :does_not_fit(symmetry, :splits_cells) => "{symmetry} would take cells to between cells"
      :outside(cell) => "{cell} is outside the grid"
      :value_not_symmetric(cell) =>
        "{cell} is on a mirror line or a turning center, which would change that value"
      :value_clashes(first, second) =>
        "{first} and {second} can't both show that value, since the symmetries turn it between them"
      :not_a_number(cell) => "the value for {cell} holds a NaN, which no cell could agree with"
      :not_declared(symmetry) => "{symmetry} isn't one of the grid's declared symmetries"
      :conflicts(conflicts) => {
        count = conflicts.sum(conflict => i128(conflict.cells.size))
        noun = if count == 1 { "cell" } else { "cells" }
        "the symmetry doesn't hold at {"{count}".with_commas()} {noun}"
      }
    }
  }
}
