test "cells are numbered in reading order" {
  shape = Shape { width: 3, height: 2 }
  expect shape.cell_at(4) == Cell { x: 1, y: 1 }
  index = each(0..6)
  expect shape.index_of(shape.cell_at(index)) == index
}

test "a shape has at least one cell, and few enough to number" {
  expect Shape.checked(1, max_cells) is not none and Shape.checked(65_535, 65_537) is not none
  expect Shape.checked(65_536, 65_536) is none
  bad = each(0, -1, Int.min_value(), Int.max_value())
  expect Shape.checked(bad, 1) is none and Shape.checked(1, bad) is none
}

test "a rectangle's cells are in reading order, whichever corners give it" {
  (from, to) = each((1, 6), (6, 1), (2, 5), (5, 2))
  shape = Shape { width: 4, height: 3 }
  expect shape.indexes_between(shape.cell_at(from), shape.cell_at(to)) == [1, 2, 5, 6]
}
