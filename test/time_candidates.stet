// Asks grids of a million cells about a million candidates at once, and allows five seconds for
// each answer. One pass over the grid for each candidate would take hours.

import random
import symgrid { Arrow, Grid, Symmetry, Turnable }
import ./support/checks { check, in_time }
import ./support/draws { Choices, Numbers, any_symmetry }

const side = 1024

fn check_among<T: Turnable>(
  pattern: Str,
  grid: Grid<T>,
  candidates: [Symmetry],
  expected: [Symmetry],
) {
  check(pattern, in_time(pattern, () => grid.symmetries_among(candidates)) == expected)
}

fn at_each_cell(symmetry_at: fn(Int, Int) -> Symmetry) -> List<Symmetry> {
  List.filled_by(side * side, index => symmetry_at(index % side, index / side))
}

// The half turns that leave the cell at (at, at) in place, in reading order.
fn half_turns_fixing(at: Int) -> List<Symmetry> {
  (near, far) = (at % (side / 2), at % (side / 2) + side / 2)
  [(near, near), (far, near), (near, far), (far, far)].map(((x, y)) => :half_turn(:cell(x, y)))
}

fn check_turning_centers() {
  half_turns = at_each_cell((x, y) => :half_turn(:cell(x, y)))
  var dot = Grid<Int>.new(side, side, 0)
  dot.set(512, 512, 1)
  check_among("one dot", dot, half_turns, half_turns_fixing(512))
  check_among("one dot's quarter turns", dot, at_each_cell((x, y) => :quarter_turn(:cell(x, y))), [
    :quarter_turn(:cell(0, 0)),
    :quarter_turn(:cell(512, 512)),
  ])

  var checkers = Grid<Int>.generate(side, side, [], cell => (cell.x + cell.y) % 2)
  check_among("checkerboard", checkers, half_turns, half_turns)
  checkers.set(1023, 1023, 2)
  check_among("flawed checkerboard", checkers, half_turns, half_turns_fixing(1023))

  var arrows = Grid<Arrow?>.new(side, side, none)
  arrows.set(500, 512, :east)
  arrows.set(524, 512, :west)
  check_among("facing arrows", arrows, half_turns, half_turns_fixing(512))
  arrows.set(524, 512, :east)
  check_among("parallel arrows", arrows, half_turns, [])

  var floats = Grid<F64>.new(side, side, 0.0)
  floats.set(3, 5, -0.0)
  floats.set(512, 512, 1.0)
  check_among("floats", floats, half_turns, half_turns_fixing(512))
}

// A small tile, repeated, with a few flaws or none. Most candidates hold of it, or very nearly do.
fn any_pattern<T: Turnable>(edit rng: random.Rng, width: Int, height: Int, values: [T]) -> Grid<T> {
  (across, down) = (1 << rng.below(3), 1 << rng.below(3))
  tile = List.filled_by(across * down, _ => values[rng.below(2) * rng.below(values.size)])
  var grid =
    Grid<T>.generate(width, height, [], cell => { tile[cell.y % down * across + cell.x % across] })

  for _ in 0..rng.below(2) * (1 + rng.below(3)) {
    grid.set(rng.below(width), rng.below(height), values[rng.below(values.size)])
  }

  grid
}

fn check_any_candidates<T: Turnable>(seed: u64, width: Int, height: Int, values: [T]) {
  var rng = random.new(seed)
  grid = any_pattern(edit rng, width, height, values)
  choices = Choices {
    x: Numbers { first: -width, count: 3 * width },
    y: Numbers { first: -height, count: 3 * height },
    distance: Numbers { first: 0, count: 2 * max(width, height) },
  }

  candidates = List.filled_by(side * side, _ => any_symmetry(edit rng, choices))

  // This grid is proved to enforce just the symmetries that it has.
  strict = Grid<T>.from_rows(grid.rows(), grid.find_symmetries())
  check_among("seed {seed}", grid, candidates, candidates.filter(one => strict.enforces(one)))
}

fn main() {
  check_turning_centers()

  sizes = [(side, side), (side, side), (side, side), (1000, 1048), (2, 1 << 19), (1 << 20, 1)]
  for number, (width, height) in sizes {
    check_any_candidates<Int>(u64(2 * number), width, height, [0, 1, 2])
    check_any_candidates<Arrow?>(u64(2 * number + 1), width, height, [none, :east, :west, :north])
  }
}
