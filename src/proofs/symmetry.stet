// Lemmas that a motion does what its symmetry means, and that its inverse undoes it.

part of symmetry

pub proof fn motion_follows_geometry(symmetry: Symmetry, shape: Shape, cell: Cell) {
  require shape.has(cell)
  claim if Motion.of(symmetry, shape) returns motion {
    takes(symmetry, shape, cell, motion.moved(cell))
  }

  still = (0, 0)
  if symmetry is :mirror(axis, point) {
    turns_about(point, axis.reflection, shape, cell, still, still)
  }

  if symmetry is :half_turn(point) { turns_about(point, :half_turn, shape, cell, still, still) }
  if symmetry is :quarter_turn(point) {
    turns_about(point, :quarter_turn, shape, cell, still, still)
  }

  if symmetry is :glide(axis, point, distance) {
    further = half_cells_along(axis, distance, shape)
    turns_about(point, axis.reflection, shape, cell, further, exact_slide(axis, distance))
  }

  // A shift is a slide along each axis.
  if symmetry is :shift(right, down) {
    slides(cell.x, false, right, shape.width)
    slides(cell.y, false, down, shape.height)
  }
}

spec fn signed(n: Int, is_flipped: Bool) -> Int {
  if is_flipped { -n } else { n }
}

// `half_cells_along`, before its whole laps are dropped.
spec fn exact_slide(axis: Axis, distance: Int) -> (Int, Int) {
  match axis {
    :vertical => (0, 2 * distance)
    :horizontal => (2 * distance, 0)
    :diagonal => (distance, distance)
    :antidiagonal => (distance, -distance)
  }
}

proof fn turns_about(
  point: Point,
  turn: Orientation,
  shape: Shape,
  cell: Cell,
  further: (Int, Int),
  slide: (Int, Int),
) {
  require shape.has(cell), further.0.abs() < 2 * shape.width, further.1.abs() < 2 * shape.height
  require is_whole_laps(slide.0 - further.0, shape.width),
    is_whole_laps(slide.1 - further.1, shape.height)

  spec pivot = position_of(point, shape)
  spec x = 2 * cell.x + 1 - pivot.0
  spec y = 2 * cell.y + 1 - pivot.1
  claim if around(point, turn, shape, further) returns motion {
    to = motion.moved(cell)
    is_whole_laps(
      pivot.0
        + slide.0
        + signed(if turn.swaps_axes { y } else { x }, turn.flips_x)
        - (2 * to.x + 1),
      shape.width,
    )
      and is_whole_laps(
        pivot.1
          + slide.1
          + signed(if turn.swaps_axes { x } else { y }, turn.flips_y)
          - (2 * to.y + 1),
        shape.height,
      )
  }

  if around(point, turn, shape, further) succeeds {
    near = half_cells_from_middle(point, shape)

    // Measured from the middle, the pivot is a whole number of laps from `near`.
    pivot_is_reduced(point, shape)

    // This is where the pivot slides to.
    end = (pivot.0 + slide.0, pivot.1 + slide.1)
    near_end = (near.0 + further.0, near.1 + further.1)

    // Both ways of working that out differ by whole laps, across and down.
    laps_add(pivot.0 - shape.width - near.0, slide.0 - further.0, shape.width)
    laps_add(pivot.1 - shape.height - near.1, slide.1 - further.1, shape.height)
    if turn.swaps_axes {
      turns_along(cell.y, turn.flips_x, shape.width, end.0, near_end.0, pivot.1, near.1)
      turns_along(cell.x, turn.flips_y, shape.height, end.1, near_end.1, pivot.0, near.0)
    } else {
      turns_along(cell.x, turn.flips_x, shape.width, end.0, near_end.0, pivot.0, near.0)
      turns_along(cell.y, turn.flips_y, shape.height, end.1, near_end.1, pivot.1, near.1)
    }
  }
}

proof fn laps_add(a: Int, b: Int, length: Side) {
  require is_whole_laps(a, length), is_whole_laps(b, length)
  claim is_whole_laps(a + b, length)
}

proof fn pivot_is_reduced(point: Point, shape: Shape) {
  spec pivot = position_of(point, shape)
  spec near = half_cells_from_middle(point, shape)
  claim is_whole_laps(pivot.0 - shape.width - near.0, shape.width)
  claim is_whole_laps(pivot.1 - shape.height - near.1, shape.height)
}

// One coordinate of a turn. It's worked out from the source coordinate, which may be the other one.
proof fn turns_along(
  position: Int,
  is_flipped: Bool,
  length: Side,
  pivot: Int,
  near: Int,
  source_pivot: Int,
  source_near: Int,
) {
  spec gap = near - signed(source_near, is_flipped)

  require 0 <= position < length, gap % 2 == 0, -4 * length <= gap <= 4 * length
  require is_whole_laps(pivot - length - near, length)
  require is_whole_laps(source_pivot - length - source_near, length)

  spec to = along_axis(position, is_flipped, (gap / 2).floor_mod(length), length)
  claim is_whole_laps(
    pivot + signed(2 * position + 1 - source_pivot, is_flipped) - (2 * to + 1),
    length,
  )
}

proof fn slides(position: Int, is_flipped: Bool, distance: Int, length: Side) {
  require 0 <= position < length

  spec start = if is_flipped { length - 1 - position } else { position }
  spec to = along_axis(position, is_flipped, distance.floor_mod(length), length)
  claim is_whole_laps(2 * (start + distance - to), length)
}

pub proof fn inverse_is_mutual(motion: Motion) { claim motion.inverse().inverse() == motion }

proof fn inverse_moves_back(motion: Motion, cell: Cell) {
  require motion.shape.has(cell)
  claim motion.inverse().moved(motion.moved(cell)) == cell
}

pub proof fn inverse_undoes(motion: Motion, index: Int) {
  require 0 <= index < motion.shape.cell_count()
  claim motion.inverse().target(motion.target(index)) == index

  inverse_moves_back(motion, motion.shape.cell_at(index))
}

// How far it is from one cell to another, going right and down and wrapping round.
pub spec fn gap(shape: Shape, from: Int, to: Int) -> (Int, Int) {
  if not (0 <= from < shape.cell_count() and 0 <= to < shape.cell_count()) { return (0, 0) }

  (a, b) = (shape.cell_at(from), shape.cell_at(to))
  (forward(b.x - a.x, shape.width), forward(b.y - a.y, shape.height))
}

pub spec fn turned_gap(shape: Shape, before: (Int, Int), turn: Orientation) -> (Int, Int) {
  (x, y) = if turn.swaps_axes { (before.1, before.0) } else { before }
  (forward(signed(x, turn.flips_x), shape.width), forward(signed(y, turn.flips_y), shape.height))
}

spec fn forward(distance: Int, length: Int) -> Int {
  if distance < 0 { distance + length } else { distance }
}

pub proof fn motion_turns_gap(motion: Motion, from: Int, to: Int) {
  spec shape = motion.shape

  require 0 <= from < shape.cell_count(), 0 <= to < shape.cell_count()

  claim gap(shape, motion.target(from), motion.target(to))
    == turned_gap(shape, gap(shape, from, to), motion.orientation)

  prove shape.cell_at(motion.target(from)) == motion.moved(shape.cell_at(from))
  prove shape.cell_at(motion.target(to)) == motion.moved(shape.cell_at(to))
}

pub proof fn gap_turns_compose(
  shape: Shape,
  before: (Int, Int),
  first: Orientation,
  second: Orientation,
) {
  require 0 <= before.0 < shape.width, 0 <= before.1 < shape.height
  require shape.allows(first), shape.allows(second)
  claim turned_gap(shape, turned_gap(shape, before, first), second)
    == turned_gap(shape, before, first.then(second))
}

pub proof fn like_motions_differ_by_shift(first: Motion, second: Motion, index: Int) {
  require first.shape == second.shape, first.orientation == second.orientation
  require 0 <= index < first.shape.cell_count()
  claim shift_between(first, second).target(first.target(index)) == second.target(index)

  cell = first.shape.cell_at(index)
  prove shift_between(first, second).moved(first.moved(cell)) == second.moved(cell)
}

// The motion that takes the top left cell to this one, turned this way.
pub spec fn motion_to(shape: Shape, index: Int, orientation: Orientation) -> Motion {
  opaque

  require 0 <= index < shape.cell_count(), shape.allows(orientation)
  claim result.shape == shape and result.orientation == orientation and result.target(0) == index

  Cell { x, y } = shape.cell_at(index)
  Motion {
    shape,
    orientation,
    right: if orientation.flips_x { along_axis(x, false, 1 % shape.width, shape.width) } else { x },
    down: if orientation.flips_y {
      along_axis(y, false, 1 % shape.height, shape.height)
    } else {
      y
    },
  }
}
