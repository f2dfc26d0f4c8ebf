// Takes a grid of four million cells through each call, where a slow or recursive one would show.

import symgrid { Arrow, Grid }
import ./support/checks { check }

const side = 2048

fn main() {
  var grid = Grid<Arrow?>.new(side, side, none, [:quarter_turn(:middle), :shift(64, 0)])
  check("new", grid.stored_count() == 64 * 64 / 4)

  for _ in 0..1_000_000 { grid.set(3, 1, :east) }
  check("set", grid.get(side - 2, 3) == some(:south))
  check("matching_cells", grid.matching_cells(3, 1).size == 4 * 32 * 32)
  check("symmetries_among", grid.symmetries_among(grid.usual_candidates()).size == 12)
  check("enforces", grid.enforces(:shift(0, 64)))

  rows = grid.rows()
  grid.relax(:shift(64, 0))
  check("relax", grid.rows() == rows and grid.stored_count() == side * side / 4)

  var imported = Grid<Arrow?>.from_rows(rows)
  check("from_rows", imported.representatives().size == side * side)
  imported.add(:half_turn(:middle))
  check("add", imported.rows() == rows)

  // The second of these is refused halfway, and the third stores two different arrows.
  imported.fill(side - 1, side - 1, 0, 0, none)
  var refusal = ""
  imported.fill(0, 0, side - 1, side - 1, :east) catch problem { refusal = "{problem}" }
  check("refused fill", refusal.starts_with("(2047, 1023) and (0, 1024) can't both show"))
  check("clearing fill", imported.rows().all(row => row.all(cell => cell is none)))
  imported.fill(0, 0, side / 2 - 1, side - 1, :east)
  halves = List.filled_by(side, x => some(if x < side / 2 { Arrow.east } else { Arrow.west }))
  check("fill", imported.rows().all(row => row == halves))

  // These put every cell in one set.
  conflicts = grid.conflicts(:shift(1, 0))
  check("conflicts", conflicts.size == 1 and conflicts[0].cells.size == side * side)
  plain = Grid<u8>.new(side, side, 0, [:shift(1, 0), :shift(0, 1)])
  check("one set", plain.matching_cells(0, 0).size == side * side)

  var stairs = Grid<Arrow?>.new(side, side, none, [:glide(:diagonal, :top_edge(0, 0), 1)])
  stairs.set(0, 0, :east)
  check("glide", stairs.stored_count() == side / 2 and stairs.get(0, side - 1) == some(:south))
  check("find_symmetries", stairs.find_symmetries().first() == some(:shift(1, 1)))

  // Importing a pattern by its usual candidates, on a size with many divisors.
  pattern = List.filled_by(1080, y => List.filled_by(3840, x => y % 4 * 4 + x % 4))
  var tiles = Grid<Int>.from_rows(pattern)
  for symmetry in tiles.symmetries_among(tiles.usual_candidates()) { tiles.add(symmetry) }
  check("import", tiles.declared.size == 42 and tiles.stored_count() == 16)
}
