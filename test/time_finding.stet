// Finds the symmetries of 1024 by 1024 grids that would each be slow for some simpler search, and
// allows five seconds for each.

import random
import symgrid { Arrow, Grid, Symmetry, Turnable }
import ./support/checks { check, in_time }

const side = 1024

fn check_found<T: Turnable>(pattern: Str, grid: Grid<T>, expected: [Symmetry]) {
  found = in_time(pattern, () => grid.find_symmetries())
  check(pattern, found == expected, "found {found}")
}

fn main() {
  var blank = Grid<Int>.new(side, side, 0)
  check_found("blank", blank, [
    :shift(1, 0),
    :shift(0, 1),
    :mirror(:vertical, :middle),
    :mirror(:horizontal, :middle),
    :mirror(:diagonal, :middle),
  ])

  var checkers = Grid<Int>.generate(side, side, [], cell => (cell.x + cell.y) % 2)
  check_found("checkerboard", checkers, [
    :shift(2, 0),
    :shift(1, 1),
    :mirror(:vertical, :cell(0, 0)),
    :mirror(:horizontal, :cell(0, 0)),
    :mirror(:diagonal, :middle),
  ])

  through_flaw: List<Symmetry> = [
    :mirror(:vertical, :cell(188, 0)),
    :mirror(:horizontal, :cell(0, 388)),
    :mirror(:diagonal, :cell(824, 0)),
  ]

  blank.set(700, 900, 2)
  check_found("one dot", blank, through_flaw)
  checkers.set(700, 900, 2)
  check_found("flawed checkerboard", checkers, through_flaw)

  var stream = Grid<Arrow>.new(side, side, :east)
  stream.set(700, 900, :west)
  check_found("one arrow against the stream", stream, [:mirror(:horizontal, :cell(0, 388))])

  var rng = random.new(1)
  check_found("noise", Grid<Int>.generate(side, side, [], _ => rng.below(2)), [])
  check_found(
    "noisy arrows",
    Grid<Arrow>.generate(side, side, [], _ => Arrow.all[rng.below(8)]),
    [],
  )
  check_found(
    "all different",
    Grid<Int>.generate(side, side, [], cell => cell.y * side + cell.x),
    [],
  )

  late: Symmetry = :glide(:horizontal, :cell(0, 510), 512)
  check_found("noise with a glide", Grid<Int>.generate(side, side, [late], _ => rng.below(2)), [
    late,
  ])

  var column = Grid<Int>.new(1, side * side, 0)
  for y in [900_000, 900_001, 900_003] { column.set(0, y, 1) }
  check_found("as many cells in one column", column, [:mirror(:vertical, :middle)])
}
