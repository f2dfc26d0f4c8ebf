import symgrid { Arrow, Cell, Grid, Orientation, Symmetry, Turnable, Vector }

fn no_arrows(width: Int, height: Int, declared: [Symmetry]) -> Grid<Arrow?> {
  Grid<Arrow?>.generate(width, height, declared, _ => none)
}

test "a write appears in every matching cell" {
  var grid = Grid<Int>.generate(6, 2, [:shift(3, 0), :mirror(:horizontal, :middle)], _ => 0)
  grid.set(4, 1, 7)
  expect grid.rows() == [[0, 7, 0, 0, 7, 0], [0, 7, 0, 0, 7, 0]]
  expect grid.stored_count() == 3
}

test "arrows are turned to suit each cell" {
  var grid = no_arrows(2, 2, [:quarter_turn(:middle)])
  grid.set(1, 1, :west)
  expect grid.rows() == [[:east, :south], [:north, :west]]
}

test "a cell on a mirror line takes only an arrow along that line" {
  var grid = no_arrows(3, 1, [:mirror(:vertical, :middle)])
  grid.set(1, 0, :south)
  expect grid.set(1, 0, :east) fails :value_not_symmetric(Cell { x: 1, y: 0 })
  expect grid.rows() == [[none, :south, none]]
}

test "a refused write names the cell that was written, and not the first of its set" {
  var grid = Grid<Arrow?>.new(3, 3, none, [:mirror(:vertical, :middle), :shift(0, 1)])
  expect grid.set(1, 2, :east) fails :value_not_symmetric(Cell { x: 1, y: 2 })
  expect grid.set(3, -1, none) fails :outside(Cell { x: 3, y: -1 })
}

test "a turning center takes no arrow at all" {
  var grid = no_arrows(3, 3, [:half_turn(:middle)])
  expect grid.set(1, 1, each(Arrow.all)) fails :value_not_symmetric(_)
  grid.set(1, 1, none)
}

test "a vector on a mirror line may have a zero of either sign" {
  still = Vector { x: 0.0, y: 0.0 }
  var grid = Grid<Vector>.generate(3, 1, [:mirror(:vertical, :middle)], _ => still)
  grid.set(1, 0, Vector { x: each(0.0, -0.0), y: 2.0 })
  expect grid.get(1, 0) == Vector { x: 0.0, y: 2.0 }
}

test "a cell outside the grid can't be read or written" {
  var grid = Grid<Int>.generate(3, 2, [:shift(1, 1)], _ => 0)
  (x, y) = each((3, 0), (0, 2), (-1, 0), (0, -1), (Int.max_value(), Int.min_value()))
  expect grid.get(x, y) is none
  expect grid.matching_cells(x, y) == []
  expect grid.set(x, y, 1) fails :outside(_)
}

test "the cells that match are listed, and so is one cell of each set" {
  grid = no_arrows(3, 1, [:mirror(:vertical, :middle)])
  expect grid.matching_cells(2, 0) == [Cell { x: 0, y: 0 }, Cell { x: 2, y: 0 }]
  expect grid.representatives() == [Cell { x: 0, y: 0 }, Cell { x: 1, y: 0 }]
}

test "a copy of a grid keeps its own values" {
  var grid = Grid<Int>.generate(2, 1, [:shift(1, 0)], _ => 0)
  before = grid
  grid.set(0, 0, 1)
  expect before.rows() == [[0, 0]] and grid.rows() == [[1, 1]]
}

type Tile = floor | conveyor(Arrow)

Tile is Turnable {
  fn turned(self, orientation: Orientation) -> Tile {
    match self {
      :floor => :floor
      :conveyor(arrow) => :conveyor(arrow.turned(orientation))
    }
  }
}

test "a grid holds a type of the user's own" {
  expect symgrid.turns_consistently(Tile.conveyor(:north))
  var grid = Grid<Tile>.generate(2, 1, [:half_turn(:middle)], _ => :floor)
  grid.set(0, 0, :conveyor(:north))
  expect grid.get(1, 0) == :conveyor(:south)
}
