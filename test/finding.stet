// Finds the symmetries of 1024 by 1024 grids that would each be slow for some simpler search, and
// allows five seconds for each.

import random
import symgrid { Arrow, Grid, Symmetry, Turnable }

const side = 1024

data WrongAnswer { pattern: Text, found: Text }
data TooSlow { pattern: Text, milliseconds: Int }

fn check<T: Turnable>(pattern: Str, grid: Grid<T>, expected: [Symmetry]) {
  start = Clock.monotonic()
  found = grid.find_symmetries()
  took = Clock.monotonic() - start
  if found != expected { fail WrongAnswer { pattern, found: "{found}" } }
  if took >= 5s { fail TooSlow { pattern, milliseconds: took.ms() } }
}

fn main() {
  var blank = Grid<Int>.new(side, side, 0)
  check("blank", blank, [
    :shift(1, 0),
    :shift(0, 1),
    :mirror(:vertical, :middle),
    :mirror(:horizontal, :middle),
    :mirror(:diagonal, :middle),
  ])

  var checkers = Grid<Int>.generate(side, side, [], cell => (cell.x + cell.y) % 2)
  check("checkerboard", checkers, [
    :shift(2, 0),
    :shift(1, 1),
    :mirror(:vertical, :cell(0, 0)),
    :mirror(:horizontal, :cell(0, 0)),
    :mirror(:diagonal, :middle),
  ])

  through_flaw: List<Symmetry> = [
    :mirror(:vertical, :cell(188, 0)),
    :mirror(:horizontal, :cell(0, 388)),
    :mirror(:diagonal, :cell(824, 0)),
  ]

  blank.set(700, 900, 2)
  check("one dot", blank, through_flaw)
  checkers.set(700, 900, 2)
  check("flawed checkerboard", checkers, through_flaw)

  var stream = Grid<Arrow>.new(side, side, :east)
  stream.set(700, 900, :west)
  check("one arrow against the stream", stream, [:mirror(:horizontal, :cell(0, 388))])

  var rng = random.new(1)
  check("noise", Grid<Int>.generate(side, side, [], _ => rng.below(2)), [])
  check("noisy arrows", Grid<Arrow>.generate(side, side, [], _ => Arrow.all[rng.below(8)]), [])
  check("all different", Grid<Int>.generate(side, side, [], cell => cell.y * side + cell.x), [])

  late: Symmetry = :glide(:horizontal, :cell(0, 510), 512)
  check("noise with a glide", Grid<Int>.generate(side, side, [late], _ => rng.below(2)), [late])

  var column = Grid<Int>.new(1, side * side, 0)
  for y in [900_000, 900_001, 900_003] { column.set(0, y, 1) }
  check("as many cells in one column", column, [:mirror(:vertical, :middle)])
}
