// Paints a quarter of a 1024 by 1024 grid with a brush of 2 by 2 cells, and allows five seconds. A
// fill that took time for each cell of the grid, or of a set, would need far longer.

import symgrid { Arrow, Grid, Turnable }
import ./support/checks { check, in_time }

const side = 1024

// Afterward, each row of the top half should show `top`, and each of the others `bottom`.
fn check_fills<T: Turnable>(pattern: Str, grid: Grid<T>, value: T, top: [T], bottom: [T]) {
  painted = in_time(pattern, () => {
    var painting = copy grid
    for y in 0..side / 2 by 2 {
      for x in 0..side / 2 by 2 { painting.fill(x, y, x + 1, y + 1, value) }
    }

    painting
  })

  for y, row in painted.rows() {
    check(pattern, row == if y < side / 2 { top } else { bottom })
  }
}

fn main() {
  (zeros, ones) = (List.filled(side, 0), List.filled(side, 1))
  check_fills("mirror", Grid<Int>.new(side, side, 0, [:mirror(:vertical, :middle)]), 1, ones, zeros)
  check_fills("one set", Grid<Int>.new(side, side, 0, [:shift(1, 0), :shift(0, 1)]), 1, ones, ones)

  // The two rows of each fill store different arrows, so it has to look for clashes.
  halves = List.filled_by(side, x => if x < side / 2 { Arrow.east } else { Arrow.west })
  check_fills(
    "glide",
    Grid<Arrow>.new(side, side, :north, [:glide(:vertical, :middle, 1)]),
    :east,
    halves,
    halves,
  )
}
