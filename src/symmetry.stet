// The symmetries that a user can declare, and where each one takes a cell.

part proofs/symmetry

import ./orientation { Orientation }
import ./shape { Cell, Shape, Side }

// A mirror has a line that runs along an axis and through a point. A shift goes that many cells to
// the right and down. A glide reflects as a mirror does, and then slides a distance along the line.
// Whatever any of them takes past an edge comes back in at the opposite one.
pub type Symmetry =
  | mirror(Axis, Point)
  | half_turn(Point)
  | quarter_turn(Point)
  | shift(Int, Int)
  | glide(Axis, Point, Int)

// The diagonal runs down and to the right, and the antidiagonal up and to the right.
pub table Axis | reflection: Orientation {
  vertical     | :vertical_mirror
  horizontal   | :horizontal_mirror
  diagonal     | :diagonal_mirror
  antidiagonal | :antidiagonal_mirror
}

// The middle of the grid, or a point of the cell at (x, y): its center, its top left corner, or the
// middle of its left or top edge.
pub type Point =
  | middle
  | cell(Int, Int)
  | corner(Int, Int)
  | left_edge(Int, Int)
  | top_edge(Int, Int)

// Why a symmetry doesn't take each of a grid's cells to another.
pub type Misfit = needs_square_grid | splits_cells

// A symmetry of one shape of grid, in a form that's the same however it was declared. It turns or
// flips the grid about its middle, and then slides it to the right and down.
pub data Motion { shape: Shape, orientation: Orientation, right: Int, down: Int }
  where 0 <= right < shape.width, 0 <= down < shape.height, shape.allows(orientation)

pub fn Motion.of(symmetry: Symmetry, shape: Shape) -> Motion fails Misfit {
  claim if succeeds {
    result.shape == shape and result.orientation == orientation_of(symmetry)
  }

  claim succeeds == (misfit_of(symmetry, shape) is none)
  claim if fails misfit { misfit_of(symmetry, shape) == some(misfit) }

  match symmetry {
    :mirror(axis, point) => around(point, axis.reflection, shape)
    :half_turn(point) => around(point, :half_turn, shape)
    :quarter_turn(point) => around(point, :quarter_turn, shape)
    :shift(right, down) => wrapped(shape, :unchanged, right, down)
    :glide(axis, point, distance) =>
      around(point, axis.reflection, shape, half_cells_along(axis, distance, shape))
  }
}

// A table of motions lists each one under the cell whose x and y are its `right` and `down`. This
// returns that cell's index.
pub fn Motion.slide_index(self) -> Int { @shape.index_of(Cell { x: @right, y: @down }) }

// Returns the shift that's listed under this index.
pub fn Motion.from_slide_index(shape: Shape, slide: Int) -> Motion {
  require 0 <= slide < shape.cell_count()
  claim result.shape == shape and result.orientation is :unchanged and result.slide_index() == slide

  Cell { x: right, y: down } = shape.cell_at(slide)
  Motion { shape, orientation: :unchanged, right, down }
}

// Returns the index of the cell that the one at `index` is taken to.
pub fn Motion.image(self, index: Int) -> Int {
  require 0 <= index < @shape.cell_count()
  claim result == @target(index)

  @shape.index_of(@moved(@shape.cell_at(index)))
}

pub fn Motion.inverse(self) -> Motion {
  claim result.shape == @shape and result.orientation == @orientation.inverse()

  back = @orientation.inverse()
  (right, down) = back.apply(-@right, -@down)
  wrapped(@shape, back, right, down)
}

// The shift that does the rest of what the second motion does, after the first.
pub fn shift_between(first: Motion, second: Motion) -> Motion {
  require first.shape == second.shape

  wrapped(first.shape, :unchanged, second.right - first.right, second.down - first.down)
}

pub fn fits(symmetry: Symmetry, shape: Shape) -> Bool {
  claim result == (misfit_of(symmetry, shape) is none)

  _ = Motion.of(symmetry, shape) catch _ { return false }
  true
}

// Whether two symmetries that fit a shape move its cells alike, or one undoes the other.
pub fn is_same(a: Symmetry, b: Symmetry, shape: Shape) -> Bool {
  first = Motion.of(a, shape) catch _ { return false }
  second = Motion.of(b, shape) catch _ { return false }
  first == second or first == second.inverse()
}

pub fn usual_candidates(shape: Shape) -> List<Symmetry> {
  var candidates = Axis.all.map(axis => Symmetry.mirror(axis, :middle))
  candidates.extend([:half_turn(:middle), :quarter_turn(:middle)])
  candidates.retain(symmetry => fits(symmetry, shape))
  for right in 1..=shape.width / 2 {
    if shape.width % right == 0 { candidates.push(:shift(right, 0)) }
  }

  for down in 1..=shape.height / 2 {
    if shape.height % down == 0 { candidates.push(:shift(0, down)) }
  }

  candidates
}

fn Motion.moved(self, cell: Cell) -> Cell {
  require @shape.has(cell)
  claim @shape.has(result)

  (x, y) = if @orientation.swaps_axes { (cell.y, cell.x) } else { (cell.x, cell.y) }
  Cell {
    x: along_axis(x, @orientation.flips_x, @right, @shape.width),
    y: along_axis(y, @orientation.flips_y, @down, @shape.height),
  }
}

fn along_axis(position: Int, is_flipped: Bool, slide: Int, length: Side) -> Int {
  require 0 <= position < length, 0 <= slide < length

  slid = (if is_flipped { length - 1 - position } else { position }) + slide
  if slid < length { slid } else { slid - length }
}

// Turning about a point is the same as turning about the middle, and then sliding that point back
// to where it was. A glide slides further, by a number of half cells to the right and down.
fn around(
  point: Point,
  orientation: Orientation,
  shape: Shape,
  further: (Int, Int) = (0, 0),
) -> Motion fails Misfit {
  proved require -2 * shape.width < further.0 < 2 * shape.width
  proved require -2 * shape.height < further.1 < 2 * shape.height

  if not shape.allows(orientation) { fail :needs_square_grid }

  (x, y) = half_cells_from_middle(point, shape)
  (turned_x, turned_y) = orientation.apply(x, y)
  (right, down) = (x - turned_x + further.0, y - turned_y + further.1)
  if right % 2 != 0 or down % 2 != 0 { fail :splits_cells }
  wrapped(shape, orientation, right / 2, down / 2)
}

// How far a glide slides to the right and down. Whole laps are dropped first, so nothing overflows.
fn half_cells_along(axis: Axis, distance: Int, shape: Shape) -> (Int, Int) {
  match axis {
    :vertical => (0, 2 * distance.floor_mod(shape.height))
    :horizontal => (2 * distance.floor_mod(shape.width), 0)
    :diagonal => (distance.floor_mod(2 * shape.width), distance.floor_mod(2 * shape.height))
    :antidiagonal => (distance.floor_mod(2 * shape.width), -distance.floor_mod(2 * shape.height))
  }
}

fn half_cells_from_middle(point: Point, shape: Shape) -> (Int, Int) {
  (x, y, halves_right, halves_down) = match point {
    :middle => return (0, 0)
    :cell(x, y) => (x, y, 1, 1)
    :corner(x, y) => (x, y, 0, 0)
    :left_edge(x, y) => (x, y, 0, 1)
    :top_edge(x, y) => (x, y, 1, 0)
  }

  (
    2 * x.floor_mod(shape.width) + halves_right - shape.width,
    2 * y.floor_mod(shape.height) + halves_down - shape.height,
  )
}

fn wrapped(shape: Shape, orientation: Orientation, right: Int, down: Int) -> Motion {
  require shape.allows(orientation)

  Motion {
    shape,
    orientation,
    right: right.floor_mod(shape.width),
    down: down.floor_mod(shape.height),
  }
}

// `image`, with a value for every index, and with its arithmetic hidden from other proofs.
pub spec fn Motion.target(self, index: Int) -> Int {
  opaque

  claim 0 <= result < @shape.cell_count()

  if 0 <= index < @shape.cell_count() { @shape.index_of(@moved(@shape.cell_at(index))) } else { 0 }
}

// A symmetry that exchanges rows and columns needs a square grid. It's on the middle of an edge
// just if it's a glide of an odd distance. Every other one fits every grid.
pub spec fn misfit_of(symmetry: Symmetry, shape: Shape) -> Misfit? {
  match symmetry {
    :quarter_turn(point) | :mirror(:diagonal | :antidiagonal, point) => {
      if shape.width != shape.height { return :needs_square_grid }
      if point is :left_edge(_, _) | :top_edge(_, _) { :splits_cells } else { none }
    }
    :glide(:diagonal | :antidiagonal, point, distance) => {
      if shape.width != shape.height { return :needs_square_grid }
      is_on_edge = point is :left_edge(_, _) | :top_edge(_, _)
      if is_on_edge == (distance % 2 == 0) { :splits_cells } else { none }
    }
    :half_turn(_) | :mirror(:vertical | :horizontal, _) | :shift(_, _) => none
    :glide(:vertical | :horizontal, _, _) => none
  }
}

// How a symmetry turns the values that it moves.
pub spec fn orientation_of(symmetry: Symmetry) -> Orientation {
  match symmetry {
    :mirror(:vertical, _) | :glide(:vertical, _, _) => :vertical_mirror
    :mirror(:horizontal, _) | :glide(:horizontal, _, _) => :horizontal_mirror
    :mirror(:diagonal, _) | :glide(:diagonal, _, _) => :diagonal_mirror
    :mirror(:antidiagonal, _) | :glide(:antidiagonal, _, _) => :antidiagonal_mirror
    :half_turn(_) => :half_turn
    :quarter_turn(_) => :quarter_turn
    :shift(_, _) => :unchanged
  }
}

// What a symmetry means, as geometry on a grid that wraps. This measures in half cells from the
// grid's top left corner, so that every Point and every cell's center is at whole numbers.
spec fn takes(symmetry: Symmetry, shape: Shape, from: Cell, to: Cell) -> Bool {
  (pivot_x, pivot_y) = match symmetry {
    :mirror(_, point) | :half_turn(point) | :quarter_turn(point) => position_of(point, shape)
    :glide(_, point, _) => position_of(point, shape)
    :shift(_, _) => (0, 0)
  }

  (x, y) = (2 * from.x + 1 - pivot_x, 2 * from.y + 1 - pivot_y)
  (moved_x, moved_y) = match symmetry {
    :mirror(:vertical, _) => (-x, y)
    :mirror(:horizontal, _) => (x, -y)
    :mirror(:diagonal, _) => (y, x)
    :mirror(:antidiagonal, _) => (-y, -x)
    :half_turn(_) => (-x, -y)
    :quarter_turn(_) => (-y, x)
    :shift(right, down) => (x + 2 * right, y + 2 * down)
    :glide(:vertical, _, distance) => (-x, y + 2 * distance)
    :glide(:horizontal, _, distance) => (x + 2 * distance, -y)
    :glide(:diagonal, _, distance) => (y + distance, x + distance)
    :glide(:antidiagonal, _, distance) => (-y + distance, -x - distance)
  }

  is_whole_laps(pivot_x + moved_x - (2 * to.x + 1), shape.width)
    and is_whole_laps(pivot_y + moved_y - (2 * to.y + 1), shape.height)
}

spec fn position_of(point: Point, shape: Shape) -> (Int, Int) {
  match point {
    :middle => (shape.width, shape.height)
    :cell(x, y) => (2 * x + 1, 2 * y + 1)
    :corner(x, y) => (2 * x, 2 * y)
    :left_edge(x, y) => (2 * x, 2 * y + 1)
    :top_edge(x, y) => (2 * x + 1, 2 * y)
  }
}

spec fn is_whole_laps(half_cells: Int, length: Side) -> Bool {
  opaque

  half_cells % (2 * length) == 0
}
