// The order in which a grid's symmetries are searched. A family is a stretch of that order whose
// members all turn values the same way, so any two of them differ by a shift.

part proofs/family

import ./orientation { Orientation }
import ./shape { Cell, Shape, max_cells }
import ./symmetry { Axis, Motion, Point, Symmetry }

pub type Family =
  | shifts_across
  | shifts_down
  | mirrors(Axis)
  | quarter_turns
  | half_turns
  | glides(Axis)

// These come after the two families of shifts.
pub const turning_families: [Family; 10] = [
  :mirrors(:vertical),
  :mirrors(:horizontal),
  :mirrors(:diagonal),
  :mirrors(:antidiagonal),
  :quarter_turns,
  :half_turns,
  :glides(:vertical),
  :glides(:horizontal),
  :glides(:diagonal),
  :glides(:antidiagonal),
]

pub fn Family.orientation(self) -> Orientation {
  match self {
    :shifts_across | :shifts_down => :unchanged
    :mirrors(axis) | :glides(axis) => axis.reflection
    :quarter_turns => :quarter_turn
    :half_turns => :half_turn
  }
}

// A family's members are in runs of one length, such as a run of glides for each point. This
// returns how many runs there are, and their length.
pub fn Family.extent(self, shape: Shape) -> (Int, Int) {
  match self {
    :shifts_across => (1, shape.width - 1)
    :shifts_down => (shape.height - 1, shape.width)
    :mirrors(axis) => (point_count(border_across(axis, shape)), 1)
    :quarter_turns | :half_turns => (point_count(shape), 1)
    :glides(axis) => (point_count(border_across(axis, shape)), lap(axis, shape) - 1)
  }
}

// A member may split cells, and several may be wordings of one symmetry.
pub fn Family.member(self, shape: Shape, run: Int, step: Int) -> Symmetry {
  proved require 0 <= run < @extent(shape).0 and 0 <= step < @extent(shape).1

  match self {
    :shifts_across => :shift(step + 1, 0)
    :shifts_down => :shift(step, run + 1)
    :mirrors(axis) => :mirror(axis, point_at(border_across(axis, shape), run))
    :quarter_turns => :quarter_turn(point_at(shape, run))
    :half_turns => :half_turn(point_at(shape, run))
    :glides(axis) => :glide(axis, point_at(border_across(axis, shape), run), step + 1)
  }
}

// The grid's first column or first row. Every line along the axis meets that before it meets any
// other cell, so the points of other cells would only repeat those lines.
fn border_across(axis: Axis, shape: Shape) -> Shape {
  if axis is :horizontal { Shape { ..shape, width: 1 } } else { Shape { ..shape, height: 1 } }
}

// The distance of a glide that slides all the way round, and so is a mirror.
fn lap(axis: Axis, shape: Shape) -> Int {
  match axis {
    :vertical => shape.height
    :horizontal => shape.width
    :diagonal | :antidiagonal => 2 * shape.width
  }
}

fn point_count(cells: Shape) -> Int { 1 + 4 * cells.cell_count() }

// The grid's middle, and then four points for each of these cells, in reading order.
fn point_at(cells: Shape, number: Int) -> Point {
  proved require 0 <= number < point_count(cells)

  if number == 0 { return :middle }
  Cell { x, y } = cells.cell_at((number - 1) / 4)
  match (number - 1) % 4 {
    0 => :cell(x, y)
    1 => :corner(x, y)
    2 => :left_edge(x, y)
    else => :top_edge(x, y)
  }
}

// One of the family's members is a wording of the motion.
pub spec fn Family.includes(self, motion: Motion) -> Bool {
  opaque

  any run in 0..@extent(motion.shape).0 {
    any step in 0..@extent(motion.shape).1 {
      Motion.of(@member(motion.shape, run, step), motion.shape) returns worded and worded == motion
    }
  }
}
