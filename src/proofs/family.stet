// Lemmas that the families leave out no way to turn or flip a grid.

part of family

// A three-quarter turn has no wording, but it undoes a quarter turn.
pub proof fn some_family_includes(motion: Motion) {
  require motion.orientation is not :unchanged | :three_quarter_turn
  claim any family in turning_families {
    family.orientation() == motion.orientation and family.includes(motion)
  }

  if motion.orientation is :quarter_turn { quarter_turn_is_included(motion) }
  if motion.orientation is :half_turn { half_turn_is_included(motion) }

  // A reflection is a mirror or a glide along its own axis.
  if motion.orientation is :vertical_mirror { reflection_is_included(:vertical, motion) }
  if motion.orientation is :horizontal_mirror { reflection_is_included(:horizontal, motion) }

  // So is one on a diagonal.
  if motion.orientation is :diagonal_mirror { reflection_is_included(:diagonal, motion) }

  // And so is one on an antidiagonal, which is the last case.
  if motion.orientation is :antidiagonal_mirror { reflection_is_included(:antidiagonal, motion) }
}

proof fn half_turn_is_included(motion: Motion) {
  require motion.orientation is :half_turn
  claim Family.half_turns.includes(motion)

  point_is_numbered(motion.shape, motion.right, motion.down)
  is_included(:half_turns, motion, number_of(motion.shape, motion.right, motion.down), 0)
}

proof fn quarter_turn_is_included(motion: Motion) {
  require motion.orientation is :quarter_turn
  claim Family.quarter_turns.includes(motion)

  side = motion.shape.width
  (x, y) = (motion.right - motion.down + side, on_lap(motion.right + motion.down - side, side))
  point_is_numbered(motion.shape, x, y)
  is_included(:quarter_turns, motion, number_of(motion.shape, x, y), 0)
}

proof fn reflection_is_included(axis: Axis, motion: Motion) {
  require motion.orientation == axis.reflection
  claim Family.mirrors(axis).includes(motion) or Family.glides(axis).includes(motion)

  border = border_across(axis, motion.shape)
  (x, y, distance) = line_of(axis, motion)
  line_is_right(axis, motion)

  // The search comes to that point, since it's on the border.
  point_is_numbered(border, x, y)
  if distance == 0 {
    is_included(:mirrors(axis), motion, number_of(border, x, y), 0)
  } else {
    is_included(:glides(axis), motion, number_of(border, x, y), distance - 1)
  }
}

// Where a reflection's line meets the grid's top or left edge, and how far it slides along that
// line.
spec fn line_of(axis: Axis, motion: Motion) -> (Int, Int, Int) {
  (right, down) = (motion.right, motion.down)
  match axis {
    :vertical => (right, 0, down)
    :horizontal => (0, down, right)
    :diagonal => (on_lap(right - down, motion.shape.width), 0, right + down)
    :antidiagonal => (right + down, 0, on_lap(right - down, motion.shape.width))
  }
}

proof fn line_is_right(axis: Axis, motion: Motion) {
  require motion.orientation == axis.reflection

  spec line = line_of(axis, motion)
  spec point = point_of(line.0, line.1)
  claim Motion.of(:glide(axis, point, line.2), motion.shape) returns glide and glide == motion
  claim if line.2 == 0 {
    Motion.of(:mirror(axis, point), motion.shape) returns mirror and mirror == motion
  }
}

proof fn is_included(family: Family, motion: Motion, run: Int, step: Int) {
  spec shape = motion.shape

  require 0 <= run < family.extent(shape).0, 0 <= step < family.extent(shape).1
  require Motion.of(family.member(shape, run, step), shape) returns worded and worded == motion

  claim family.includes(motion)
}

// From here on, x and y count half cells from the grid's top left corner.

proof fn point_is_numbered(cells: Shape, x: Int, y: Int) {
  require 0 <= x < 2 * cells.width, 0 <= y < 2 * cells.height
  claim 0 <= number_of(cells, x, y) < point_count(cells)
  claim point_at(cells, number_of(cells, x, y)) == point_of(x, y)
}

spec fn point_of(x: Int, y: Int) -> Point {
  require 0 <= x < 2 * max_cells, 0 <= y < 2 * max_cells

  match (x % 2, y % 2) {
    (1, 1) => :cell(x / 2, y / 2)
    (0, 0) => :corner(x / 2, y / 2)
    (0, 1) => :left_edge(x / 2, y / 2)
    else => :top_edge(x / 2, y / 2)
  }
}

spec fn number_of(cells: Shape, x: Int, y: Int) -> Int {
  opaque

  require 0 <= x < 2 * cells.width, 0 <= y < 2 * cells.height

  4 * cells.index_of(Cell { x: x / 2, y: y / 2 }) + match (x % 2, y % 2) {
    (1, 1) => 1
    (0, 0) => 2
    (0, 1) => 3
    else => 4
  }
}

spec fn on_lap(half_cells: Int, side: Int) -> Int {
  if half_cells < 0 { half_cells + 2 * side } else { half_cells }
}
