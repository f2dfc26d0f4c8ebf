// A repeating pattern has a great many symmetries, nearly all of which follow from a few. These
// tests run out of time if the others cost as much as those few.

import symgrid { Grid, Symmetry }

fn checkerboard(side: Int) -> List<List<Int>> {
  List.filled_by(side, y => List.filled_by(side, x => (x + y) % 2))
}

// The shifts of less than `limit` each way that take a checkerboard to itself.
fn even_shifts(limit: Int) -> List<Symmetry> {
  var shifts = List<Symmetry>()
  for down in 0..limit {
    for right in down % 2..limit by 2 { shifts.push(:shift(right, down)) }
  }

  shifts
}

test "a large pattern's many symmetries can be added one by one" {
  rows = checkerboard(256)
  shifts = even_shifts(64)
  var grid = Grid<Int>.from_rows(rows)
  for shift in shifts { grid.add(shift) }
  expect grid.declared == shifts and grid.stored_count() == 2 and grid.rows() == rows
}

test "a pattern's many symmetries can be relaxed one by one" {
  rows = checkerboard(48)
  var grid = Grid<Int>.from_rows(rows, even_shifts(48))
  while grid.declared.first() is some(shift) { grid.relax(shift) }
  expect grid.stored_count() == 48 * 48 and grid.rows() == rows
}
