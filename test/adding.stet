// Adds a million symmetries that a grid already enforces, one at a time, and allows five seconds.
// Looking through those that are declared for each one would take minutes.

import symgrid { Grid, Symmetry }
import tasks

const side = 1024

data WrongAnswer { step: Text }
data Stopped { step: Text, reason: Text }

// Returns the grid with the symmetries added.
fn add_all(step: Str, grid: Grid<Int>, symmetries: [Symmetry]) -> Grid<Int> {
  tasks.isolated(tasks.Limits { cpu: :total(5s) }, () => {
    var stricter = copy grid
    for symmetry in symmetries { stricter.add(symmetry) }
    stricter
  }) catch tasks.StopReport(report) {
    fail Stopped { step, reason: "{report}" }
  }
}

fn check_every_shift() {
  shifts = List.filled_by(side * side, index => Symmetry.shift(index % side, index / side))
  grid = add_all("every shift", Grid<Int>.new(side, side, 0), shifts)
  if grid.declared != shifts or grid.stored_count() != 1 {
    fail WrongAnswer { step: "every shift" }
  }
}

fn main() { check_every_shift() }
