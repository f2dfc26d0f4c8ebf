import symgrid { Arrow, Cell, Grid, Orientation, Symmetry, Turnable, Vector }

const mirror: Symmetry = :mirror(:vertical, :middle)

test "a rectangle is filled from either pair of corners, in either order" {
  (from_x, from_y, to_x, to_y) = each((1, 0, 2, 1), (2, 1, 1, 0), (2, 0, 1, 1), (1, 1, 2, 0))
  var grid = Grid<Int>.new(4, 3, 0)
  grid.fill(from_x, from_y, to_x, to_y, 7)
  expect grid.rows() == [[0, 7, 7, 0], [0, 7, 7, 0], [0, 0, 0, 0]]
}

test "a fill is mirrored, and the grid stores and declares what it did before" {
  var grid = Grid<Int>.new(6, 2, 0, [mirror])
  grid.fill(0, 0, 1, 0, 5)
  expect grid.rows() == [[5, 5, 0, 0, 5, 5], [0, 0, 0, 0, 0, 0]]
  expect grid.stored_count() == 6 and grid.declared == [mirror]
}

test "a fill can cross from one repeat to the next, or be a single cell" {
  var grid = Grid<Int>.from_rows([[1, 2, 3, 1, 2, 3]], [:shift(3, 0)])
  grid.fill(2, 0, 3, 0, 9)
  expect grid.rows() == [[9, 2, 9, 9, 2, 9]]
  grid.fill(1, 0, 1, 0, 4)
  expect grid.rows() == [[9, 4, 9, 9, 4, 9]]
}

test "a fill follows a glide" {
  var grid = Grid<Arrow?>.new(8, 2, none, [:glide(:horizontal, :middle, 2)])
  grid.fill(0, 0, 1, 0, :northeast)
  expect grid.rows() == [
    [:northeast, :northeast, none, none, :northeast, :northeast, none, none],
    [none, none, :southeast, :southeast, none, none, :southeast, :southeast],
  ]
}

test "a filled quarter is turned into the other three, and can be cleared" {
  var grid = Grid<Arrow?>.new(4, 4, none, [:quarter_turn(:middle)])
  grid.fill(2, 2, 3, 3, :west)
  expect grid.rows() == [
    [:east, :east, :south, :south],
    [:east, :east, :south, :south],
    [:north, :north, :west, :west],
    [:north, :north, :west, :west],
  ]

  grid.fill(0, 0, 3, 3, none)
  expect grid.rows().all(row => row.all(cell => cell is none))
}

test "a fill names its first corner that's outside, and changes nothing" {
  (least, most) = (Int.min_value(), Int.max_value())
  (from_x, from_y, to_x, to_y, outside) = each(
    (2, 1, 4, 1, Cell { x: 4, y: 1 }),
    (9, 9, -1, 0, Cell { x: 9, y: 9 }),
    (0, 0, most, most, Cell { x: most, y: most }),
    (least, least, most, most, Cell { x: least, y: least }),
    (0, 3, 3, 0, Cell { x: 0, y: 3 }),
  )

  var grid = Grid<Int>.new(4, 3, 0)
  expect grid.fill(from_x, from_y, to_x, to_y, 7) fails :outside(blamed) and blamed == outside
  expect grid.rows() == List.filled(3, [0, 0, 0, 0])
}

test "a fill with a NaN names the top left cell, unless a corner is outside" {
  (from_x, from_y, to_x, to_y) = each((2, 1, 3, 2), (3, 2, 2, 1), (3, 1, 2, 2), (2, 2, 3, 1))
  var grid = Grid<F64>.new(4, 3, 0.0, [mirror])
  expect grid.fill(from_x, from_y, to_x, to_y, 0.0 / 0.0) fails :not_a_number(Cell { x: 2, y: 1 })
  expect grid.fill(from_x, from_y, 4, 0, 0.0 / 0.0) fails :outside(Cell { x: 4, y: 0 })
  expect grid.rows() == List.filled(3, [0.0, 0.0, 0.0, 0.0])

  var vectors = Grid<Vector?>.new(3, 1, none, [mirror])
  expect vectors.fill(2, 0, 0, 0, Vector { x: 1.0, y: 0.0 / 0.0 }) fails :not_a_number(blamed)
    and blamed == Cell { x: 0, y: 0 }
}

test "a fill over a mirror line takes only an arrow along that line" {
  var grid = Grid<Arrow?>.new(3, 1, none, [mirror])
  expect grid.fill(0, 0, each(1, 2), 0, :east) fails :value_not_symmetric(Cell { x: 1, y: 0 })
  expect grid.rows() == [[none, none, none]]
  grid.fill(0, 0, 2, 0, :south)
  expect grid.rows() == [[:south, :south, :south]]
}

test "cells that face each other across a mirror can't both be filled with an east arrow" {
  var grid = Grid<Arrow?>.new(4, 1, none, [mirror])
  expect grid.fill(3, 0, 0, 0, :east) fails :value_clashes(Cell { x: 1, y: 0 }, Cell { x: 2, y: 0 })
  expect grid.rows() == [[none, none, none, none]]
  grid.fill(3, 0, 0, 0, :north)
  expect grid.rows() == [[:north, :north, :north, :north]]
}

test "a fill across two mirrors is refused for whichever it comes to first" {
  var grid = Grid<Arrow?>.new(3, 2, none, [:mirror(:horizontal, :middle), mirror])
  expect grid.fill(0, 0, 2, 1, :east) fails :value_not_symmetric(Cell { x: 1, y: 0 })
  expect grid.fill(0, 0, 2, 1, :north) fails :value_clashes(first, second)
    and (first, second) == (Cell { x: 0, y: 0 }, Cell { x: 0, y: 1 })
  grid.fill(0, 0, 0, 1, :east)
  expect grid.rows() == [[:east, none, :west], [:east, none, :west]]
}

test "a fill can cross a glide line until it meets its own image" {
  var grid = Grid<Arrow?>.new(4, 2, none, [:glide(:horizontal, :middle, 2)])
  grid.fill(0, 0, 1, 1, :north)
  expect grid.fill(0, 0, 2, 1, :south) fails :value_clashes(first, second)
    and (first, second) == (Cell { x: 2, y: 0 }, Cell { x: 0, y: 1 })
  expect grid.rows() == [[:north, :north, :south, :south], [:north, :north, :south, :south]]
}

test "a fill keeps the sign of a zero, even over a value that's equal" {
  var numbers = Grid<F64>.new(2, 1, 0.0, [mirror])
  numbers.fill(0, 0, 1, 0, -0.0)
  expect numbers.rows()[0].all(shown => shown.bits() == (-0.0).bits())

  given = Vector { x: each(0.0, -0.0), y: each(0.0, -0.0, 2.0) }
  var vectors = Grid<Vector>.new(3, 1, Vector { x: 0.0, y: 0.0 }, [mirror])
  vectors.fill(0, 0, 2, 0, given)
  for shown in vectors.rows()[0] {
    expect (shown.x.bits(), shown.y.bits()) == (given.x.bits(), given.y.bits())
  }
}

// With its float, this can't be a Map's key, and it has no order.
data Sign { label: Text, height: F64, facing: Arrow }

Sign is Turnable {
  fn turned(self, orientation: Orientation) -> Sign {
    Sign { ..self, facing: @facing.turned(orientation) }
  }
}

test "a fill takes a type of the user's own" {
  sign = Sign { label: "exit", height: 2.5, facing: :east }
  mirrored = Sign { ..sign, facing: :west }
  var grid = Grid<Sign?>.new(4, 1, none, [mirror])
  grid.fill(2, 0, 3, 0, sign)
  expect grid.fill(0, 0, 2, 0, sign) fails :value_clashes(_, _)
  expect grid.rows() == [[mirrored, mirrored, sign, sign]]
}
