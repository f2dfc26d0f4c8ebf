// Adds a million symmetries that a grid already enforces, one at a time, and allows five seconds.
// Looking through those that are declared for each one would take minutes.

import random
import symgrid { Grid, Point, Symmetry }
import ./support/checks { check, in_time }
import ./support/draws { Choices, Numbers, any_symmetry }

const side = 1024

// Returns the grid with the symmetries added.
fn add_all(step: Str, grid: Grid<Int>, symmetries: [Symmetry]) -> Grid<Int> {
  in_time(step, () => {
    var stricter = copy grid
    for symmetry in symmetries { stricter.add(symmetry) }
    stricter
  })
}

fn check_every_shift() {
  shifts = List.filled_by(side * side, index => Symmetry.shift(index % side, index / side))
  grid = add_all("every shift", Grid<Int>.new(side, side, 0), shifts)
  check("every shift", grid.declared == shifts and grid.stored_count() == 1)
}

// These all fit a square grid. Their numbers are far apart, and few, so that some wordings come up
// twice.
fn any_symmetries(edit rng: random.Rng, count: Int) -> List<Symmetry> {
  choices = Choices {
    x: Numbers { first: 0, count: 500, step: 1 << 32 },
    y: Numbers { first: -250, count: 500 },
    distance: Numbers { first: 0, count: 4, step: 2 },
    points_at: center_and_corner(_, _),
  }

  List.filled_by(count, _ => any_symmetry(edit rng, choices))
}

fn center_and_corner(x: Int, y: Int) -> List<Point> { [:cell(x, y), :corner(y, x)] }

// The grid has to declare each new wording once, in the order in which they came.
fn check_any_symmetries(step: Str, grid: Grid<Int>, edit rng: random.Rng) {
  symmetries = any_symmetries(edit rng, side * side)
  var seen = Set.of(grid.declared)
  expected = grid.declared + symmetries.filter(symmetry => seen.add(symmetry))
  check(step, add_all(step, grid, symmetries).declared == expected)
}

fn main() {
  check_every_shift()

  // However a grid came by a long list, adding to it is quick.
  var rng = random.new(1)
  many = any_symmetries(edit rng, side * side / 4)
  var grid = Grid<Int>.new(6, 6, 0, many)
  check_any_symmetries("new", grid, edit rng)
  check_any_symmetries("from_rows", Grid<Int>.from_rows(grid.rows(), many), edit rng)
  check_any_symmetries("generate", Grid<Int>.generate(6, 6, many, _ => 0), edit rng)
  grid.relax(many[0])
  check_any_symmetries("relax", grid, edit rng)
}
