// Asks 1024 by 1024 grids about a million candidates at once, and allows five seconds for each
// answer. One pass over the grid for each candidate would take hours.

import symgrid { Arrow, Grid, Symmetry, Turnable }
import tasks

const side = 1024

data WrongAnswer { pattern: Text }
data Stopped { pattern: Text, reason: Text }

fn check<T: Turnable>(pattern: Str, grid: Grid<T>, candidates: [Symmetry], expected: [Symmetry]) {
  limits = tasks.Limits { cpu: :total(5s) }
  found = tasks.isolated(limits, () => grid.symmetries_among(candidates)) catch report {
    fail Stopped { pattern, reason: "{report}" }
  }

  if found != expected { fail WrongAnswer { pattern } }
}

fn at_each_cell(symmetry_at: fn(Int, Int) -> Symmetry) -> List<Symmetry> {
  List.filled_by(side * side, index => symmetry_at(index % side, index / side))
}

// The half turns that leave the cell at (at, at) in place, in reading order.
fn half_turns_fixing(at: Int) -> List<Symmetry> {
  (near, far) = (at % (side / 2), at % (side / 2) + side / 2)
  [(near, near), (far, near), (near, far), (far, far)].map(((x, y)) => :half_turn(:cell(x, y)))
}

fn check_turning_centers() {
  half_turns = at_each_cell((x, y) => :half_turn(:cell(x, y)))
  var dot = Grid<Int>.new(side, side, 0)
  dot.set(512, 512, 1)
  check("one dot", dot, half_turns, half_turns_fixing(512))
  check("one dot's quarter turns", dot, at_each_cell((x, y) => :quarter_turn(:cell(x, y))), [
    :quarter_turn(:cell(0, 0)),
    :quarter_turn(:cell(512, 512)),
  ])

  var checkers = Grid<Int>.generate(side, side, [], cell => (cell.x + cell.y) % 2)
  check("checkerboard", checkers, half_turns, half_turns)
  checkers.set(1023, 1023, 2)
  check("flawed checkerboard", checkers, half_turns, half_turns_fixing(1023))

  var arrows = Grid<Arrow?>.new(side, side, none)
  arrows.set(500, 512, :east)
  arrows.set(524, 512, :west)
  check("facing arrows", arrows, half_turns, half_turns_fixing(512))
  arrows.set(524, 512, :east)
  check("parallel arrows", arrows, half_turns, [])

  var floats = Grid<F64>.new(side, side, 0.0)
  floats.set(3, 5, -0.0)
  floats.set(512, 512, 1.0)
  check("floats", floats, half_turns, half_turns_fixing(512))
}

fn main() { check_turning_centers() }
