test "arrows turn clockwise, and reflect in a mirror's line" {
  expect Arrow.north.turned(:quarter_turn) == :east
  expect Arrow.northeast.turned(:vertical_mirror) == :northwest
  expect Arrow.northeast.turned(:horizontal_mirror) == :southeast
  expect Arrow.east.turned(:diagonal_mirror) == :south
  expect Arrow.east.turned(:antidiagonal_mirror) == :north
}

test "a vector turns as the arrow that points the same way does" {
  arrow = each(Arrow.all)
  orientation = each(Orientation.all)
  turned = arrow.turned(orientation)
  expect Vector { x: F64(arrow.x), y: F64(arrow.y) }.turned(orientation)
    == Vector { x: F64(turned.x), y: F64(turned.y) }
}

test "the package's own values turn consistently" (arrow: Arrow?, motif: Orientation, n: Int) {
  expect turns_consistently(arrow) and turns_consistently(motif) and turns_consistently(n)
  expect turns_consistently(Vector { x: F64(n), y: 0.5 })
}

// It flips in one mirror, and forgets the other three.
data Careless { is_flipped: Bool }

Careless is Turnable {
  fn turned(self, orientation: Orientation) -> Careless {
    Careless { is_flipped: @is_flipped != (orientation is :vertical_mirror) }
  }
}

expect not turns_consistently(Careless { is_flipped: false })
