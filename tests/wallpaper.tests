// The twelve kinds of wallpaper that square cells allow, each cut at twenty random places.

import random
import symgrid { Grid, Point, Symmetry }

const side = 24

// What each kind has besides repeating every 12 cells, by its usual short name.
fn symmetries_of(kind: Str) -> List<Symmetry> {
  origin = Point.corner(0, 0)
  (left_right, top_bottom) =
    (Symmetry.mirror(:vertical, origin), Symmetry.mirror(:horizontal, origin))
  match kind {
    "p1" => []
    "p2" => [:half_turn(origin)]
    "pm" => [left_right]
    "pg" => [:glide(:horizontal, origin, 6)]
    "cm" => [left_right, :shift(6, 6)]
    "pmm" => [left_right, top_bottom]
    "pmg" => [left_right, :glide(:horizontal, origin, 6)]
    "pgg" => [:glide(:vertical, origin, 6), :glide(:horizontal, origin, 6)]
    "cmm" => [left_right, top_bottom, :shift(6, 6)]
    "p4" => [:quarter_turn(origin)]
    "p4m" => [:quarter_turn(origin), left_right]
    "p4g" => [:quarter_turn(origin), :mirror(:diagonal, :corner(6, 0))]
    else => panic("no such wallpaper")
  }
}

test "an imported wallpaper recovers its whole symmetry, wherever it was cut" {
  kind = each("p1", "p2", "pm", "pg", "cm", "pmm", "pmg", "pgg", "cmm", "p4", "p4m", "p4g")
  declared = symmetries_of(kind) + [:shift(12, 0), :shift(0, 12)]
  wallpaper = Grid<Int>.generate(side, side, declared, cell => cell.y * side + cell.x)
  rows = wallpaper.rows()
  var rng = random.new(1)
  for _ in 0..20 {
    (left, top) = (rng.below(side), rng.below(side))
    cut = List.filled_by(
      side,
      y => List.filled_by(side, x => rows[(top + y) % side][(left + x) % side]),
    )
    var grid = Grid<Int>.from_rows(cut)
    for symmetry in grid.find_symmetries() { grid.add(symmetry) }
    expect grid.rows() == cut and grid.stored_count() == wallpaper.stored_count()

    // Each set has its own number, so an edit has to change just the cells that show that one.
    grid.set(0, 0, -1)
    expect grid.rows()
      == cut.map(row => row.map(value => if value == cut[0][0] { -1 } else { value }))
  }
}
