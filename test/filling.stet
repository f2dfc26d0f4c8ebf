// Paints a quarter of a 1024 by 1024 grid with a brush of 2 by 2 cells, and allows five seconds. A
// fill that took time for each cell of the grid, or of a set, would need far longer.

import symgrid { Arrow, Grid, Turnable }

const side = 1024

data WrongAnswer { pattern: Text }
data TooSlow { pattern: Text, milliseconds: Int }

// Afterward, each row of the top half should show `top`, and each of the others `bottom`.
fn check<T: Turnable>(pattern: Str, take grid: Grid<T>, value: T, top: [T], bottom: [T]) {
  start = Clock.monotonic()
  for y in 0..side / 2 by 2 {
    for x in 0..side / 2 by 2 { grid.fill(x, y, x + 1, y + 1, value) }
  }

  took = Clock.monotonic() - start
  for y, row in grid.rows() {
    if row != if y < side / 2 { top } else { bottom } { fail WrongAnswer { pattern } }
  }

  if took >= 5s { fail TooSlow { pattern, milliseconds: took.ms() } }
}

fn main() {
  (zeros, ones) = (List.filled(side, 0), List.filled(side, 1))
  check("mirror", Grid<Int>.new(side, side, 0, [:mirror(:vertical, :middle)]), 1, ones, zeros)
  check("one set", Grid<Int>.new(side, side, 0, [:shift(1, 0), :shift(0, 1)]), 1, ones, ones)

  // The two rows of each fill store different arrows, so it has to look for clashes.
  halves = List.filled_by(side, x => if x < side / 2 { Arrow.east } else { Arrow.west })
  check(
    "glide",
    Grid<Arrow>.new(side, side, :north, [:glide(:vertical, :middle, 1)]),
    :east,
    halves,
    halves,
  )
}
