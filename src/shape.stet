// A grid's size, and how its cells are numbered.

import ./orientation { Orientation }

// Cells and their sets are numbered in 32 bits, which halves the memory that a grid needs.
pub const max_cells = 0xffff_ffff

// x counts columns from the left and y counts rows from the top, both from 0.
pub data Cell { x: Int, y: Int }

Cell is Shown {
  fn text(self) -> Text { "({@x}, {@y})" }
}

pub type Side = Int where 1 <= it <= max_cells

pub data Shape { width: Side, height: Side } where width <= max_cells / height

pub fn Shape.checked(width: Int, height: Int) -> Shape? {
  claim (result is not none) == is_allowed_size(width, height)
  claim if result is some(shape) { shape.width == width and shape.height == height }

  if width < 1 or height < 1 or width > max_cells / height { return none }
  Shape { width, height }
}

pub fn Shape.cell_count(self) -> Int {
  claim 1 <= result <= max_cells and result == @width * @height

  @width * @height
}

pub fn Shape.has(self, cell: Cell) -> Bool { 0 <= cell.x < @width and 0 <= cell.y < @height }

// Whether the grid can be turned or flipped this way onto itself. Swapping axes needs a square.
pub fn Shape.allows(self, orientation: Orientation) -> Bool {
  @width == @height or not orientation.swaps_axes
}

// A cell's index is its position in reading order: along the first row, and then the next.
pub fn Shape.index_of(self, cell: Cell) -> Int {
  require @has(cell)
  claim 0 <= result < @cell_count() and @cell_at(result) == cell

  cell.y * @width + cell.x
}

pub fn Shape.cell_at(self, index: Int) -> Cell {
  require 0 <= index < @cell_count()
  claim @has(result) and result.y * @width + result.x == index

  Cell { x: index % @width, y: index / @width }
}

// Returns the indexes of the rectangle that has these cells at opposite corners, in reading order.
pub fn Shape.indexes_between(self, from: Cell, to: Cell) -> List<Int> {
  require @has(from), @has(to)
  claim not result.is_empty()
  claim every index in result { is_between(self, index, from, to) }
  claim every index in 0..@cell_count() {
    not is_between(self, index, from, to) or result.has(index)
  }

  var indexes = List<Int>()
  for y in min(from.y, to.y)..max(from.y, to.y) + 1 {
    for x in min(from.x, to.x)..max(from.x, to.x) + 1 {
      invariant every index in indexes { is_between(self, index, from, to) }
      invariant every index in 0..y * @width + x {
        not is_between(self, index, from, to) or indexes.has(index)
      }

      indexes.push(@index_of(Cell { x, y }))
    }
  }

  indexes
}

// The limit is written out, so that a change to `max_cells` doesn't change what's claimed.
pub spec fn is_allowed_size(width: Int, height: Int) -> Bool {
  width >= 1 and height >= 1 and width * height <= 4_294_967_295
}

// The cell at this index is in the rectangle that has the other two at opposite corners.
pub spec fn is_between(shape: Shape, index: Int, from: Cell, to: Cell) -> Bool {
  (x, y) = (index % shape.width, index / shape.width)
  0 <= index < shape.cell_count()
    and (from.x <= x <= to.x or to.x <= x <= from.x)
    and (from.y <= y <= to.y or to.y <= y <= from.y)
}

// Each cell comes after the one before it, so none is repeated.
pub spec fn is_in_reading_order(cells: [Cell], shape: Shape) -> Bool {
  every at in 1..cells.size {
    cells[at - 1].y * shape.width + cells[at - 1].x < cells[at].y * shape.width + cells[at].x
  }
}
