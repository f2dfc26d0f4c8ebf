// Adds a million symmetries that a grid already enforces, one at a time, and allows five seconds.
// Looking through those that are declared for each one would take minutes.

import random
import symgrid { Axis, Grid, Point, Symmetry }
import ./support/checks { check, in_time }

const side = 1024

// Returns the grid with the symmetries added.
fn add_all(step: Str, grid: Grid<Int>, symmetries: [Symmetry]) -> Grid<Int> {
  in_time(step, () => {
    var stricter = copy grid
    for symmetry in symmetries { stricter.add(symmetry) }
    stricter
  })
}

fn check_every_shift() {
  shifts = List.filled_by(side * side, index => Symmetry.shift(index % side, index / side))
  grid = add_all("every shift", Grid<Int>.new(side, side, 0), shifts)
  check("every shift", grid.declared == shifts and grid.stored_count() == 1)
}

// It fits a square grid. Its numbers are far apart, and few, so that some wordings come up twice.
fn any_symmetry(edit rng: random.Rng) -> Symmetry {
  (x, y) = (rng.below(500) << 32, rng.below(500) - 250)
  (axis, point) =
    (Axis.all[rng.below(4)], if rng.below(2) == 0 { Point.cell(x, y) } else { :corner(y, x) })
  match rng.below(5) {
    0 => :shift(x, y)
    1 => :mirror(axis, point)
    2 => :half_turn(point)
    3 => :quarter_turn(point)
    else => :glide(axis, point, 2 * rng.below(4))
  }
}

// The grid has to declare each new wording once, in the order in which they came.
fn check_any_symmetries(step: Str, grid: Grid<Int>, edit rng: random.Rng) {
  symmetries = List.filled_by(side * side, _ => any_symmetry(edit rng))
  var seen = Set.of(grid.declared)
  expected = grid.declared + symmetries.filter(symmetry => seen.add(symmetry))
  check(step, add_all(step, grid, symmetries).declared == expected)
}

fn main() {
  check_every_shift()

  // However a grid came by a long list, adding to it is quick.
  var rng = random.new(1)
  many = List.filled_by(side * side / 4, _ => any_symmetry(edit rng))
  var grid = Grid<Int>.new(6, 6, 0, many)
  check_any_symmetries("new", grid, edit rng)
  check_any_symmetries("from_rows", Grid<Int>.from_rows(grid.rows(), many), edit rng)
  check_any_symmetries("generate", Grid<Int>.generate(6, 6, many, _ => 0), edit rng)
  grid.relax(many[0])
  check_any_symmetries("relax", grid, edit rng)
}
