// Draws a border of pinwheels with four writes, breaks its repeat, and then mends it.

import symgrid { Arrow, Grid }

table glyph(arrow: Arrow) -> Str {
  :north     => "↑"
  :northeast => "↗"
  :east      => "→"
  :southeast => "↘"
  :south     => "↓"
  :southwest => "↙"
  :west      => "←"
  :northwest => "↖"
}

fn draw(title: Str, grid: Grid<Arrow?>) {
  Console.print("{title} ({grid.stored_count()} values stored):")
  for row in grid.rows() {
    Console.print(row.map(cell => if cell is some(arrow) { glyph(arrow) } else { "·" }).join(" "))
  }

  Console.print("")
}

fn main() {
  var tile = Grid<Arrow?>.new(5, 5, none, [:quarter_turn(:middle)])
  tile.set(1, 0, :northeast)
  tile.set(2, 0, :east)
  tile.set(3, 0, :southeast)
  tile.set(2, 1, :south)
  tile.set(2, 2, :north) catch problem { Console.print("Refused: {problem}\n") }
  draw("A tile", tile)

  // Lay three tiles side by side, import that, and keep the symmetries that it turns out to have.
  var border = Grid<Arrow?>.from_rows(tile.rows().map(row => row + row + row))
  for symmetry in border.symmetries_among(border.usual_candidates()) { border.add(symmetry) }
  draw("A border with {border.declared}", border)

  border.relax(:shift(5, 0))
  border.set(2, 1, :north)
  draw("Relaxed, and edited", border)

  for conflict in border.conflicts(:shift(5, 0)) {
    Console.print("These would have to agree: {conflict.cells}")
  }

  // Where cells disagree, the first of them wins.
  repeating = border.declared + [:shift(5, 0)]
  mended = Grid<Arrow?>.generate(15, 5, repeating, cell => border.get(cell.x, cell.y) else none)
  draw("\nRepeating again", mended)
}
