import symgrid { Arrow, Cell, Conflict, Grid, Problem, Symmetry }

const mirror: Symmetry = :mirror(:vertical, :middle)

fn coordinates(conflicts: [Conflict]) -> List<List<(Int, Int)>> {
  conflicts.map(conflict => conflict.cells.map(cell => (cell.x, cell.y)))
}

test "an imported grid shows what it was given, and stores each set once" {
  grid = Grid<Int>.from_rows([[1, 2, 1], [3, 4, 3]], [mirror])
  expect grid.rows() == [[1, 2, 1], [3, 4, 3]] and grid.stored_count() == 4
}

test "an import that lacks a declared symmetry lists the conflicts" {
  expect Grid<Int>.from_rows([[1, 2, 1], [3, 4, 5]], [mirror]) fails :conflicts(conflicts)
    and coordinates(conflicts) == [[(0, 1), (2, 1)]]
}

test "rows have to make a rectangle of numbers" {
  expect Grid<Int>.from_rows([]) fails :bad_size(0, 0)
  expect Grid<Int>.from_rows([[], []]) fails :bad_size(0, 2)
  expect Grid<Int>.from_rows([[1], [2], [3, 4]]) fails :ragged_row(2)
  expect Grid<F64>.from_rows([[1.0, 0.0 / 0.0]]) fails :not_a_number(Cell { x: 1, y: 0 })
}

test "a new grid shows its blank everywhere, or isn't made" {
  expect Grid<Arrow>.new(2, 1, :north, [mirror]).rows() == [[:north, :north]]
  expect Grid<Arrow>.new(2, 1, :east, [mirror]) fails :conflicts(_)
  expect Grid<Int>.new(1 << 16, 1 << 16, 0) fails :bad_size(_, _)
}

test "once the conflicts are mended, a symmetry can be added" {
  var grid = Grid<Int>.from_rows([[1, 2, 2, 9]])
  expect grid.add(mirror) fails :conflicts(conflicts)
    and coordinates(conflicts) == [[(0, 0), (3, 0)]]
  expect grid.rows() == [[1, 2, 2, 9]] and grid.declared == []

  grid.set(3, 0, 1)
  grid.add(mirror)
  grid.set(1, 0, 5)
  expect grid.rows() == [[1, 5, 5, 1]] and grid.declared == [mirror]
}

test "a conflict has every cell of its set" {
  grid = Grid<Int>.from_rows([[1, 0, 1, 0, 1, 0, 2, 0]])
  expect coordinates(grid.conflicts(:shift(2, 0))) == [[(0, 0), (2, 0), (4, 0), (6, 0)]]
}

test "an arrow across a new mirror line conflicts with itself" {
  grid = Grid<Arrow>.from_rows([[:east, :east, :west], [:north, :south, :north]])
  expect coordinates(grid.conflicts(mirror)) == [[(1, 0)]]
}

test "adding a symmetry twice declares it once" {
  var grid = Grid<Int>.new(2, 2, 0, [mirror])
  grid.add(mirror)
  expect grid.declared == [mirror]
}

test "a symmetry that was dropped in other words can be declared again" {
  var grid = Grid<Int>.new(6, 1, 0)
  for right in [1, 2, 4, 2] { grid.add(:shift(right, 0)) }
  expect grid.declared == [:shift(1, 0), :shift(2, 0), :shift(4, 0)]
  grid.relax(:shift(2, 0))
  expect grid.declared == [:shift(1, 0)]
  grid.add(:shift(4, 0))
  expect grid.declared == [:shift(1, 0), :shift(4, 0)]
}

test "a problem explains itself" {
  expect "{Problem.conflicts([Conflict { cells: [Cell { x: 1, y: 0 }] }])}"
    == "the symmetry doesn't hold at 1 cell"
  expect "{Problem.does_not_fit(:quarter_turn(:middle), :needs_square_grid)}"
    == "quarter_turn(middle) needs a square grid"
}

test "a symmetry that a grid was given twice stays twice, until it's relaxed once" {
  twice: List<Symmetry> = [:shift(2, 0), :shift(2, 0)]
  var grid = Grid<Int>.new(6, 1, 0, twice)
  expect grid.declared == twice and grid.stored_count() == 2
  grid.add(:shift(2, 0))
  expect grid.declared == twice
  grid.relax(:shift(2, 0))
  expect grid.declared == [] and grid.stored_count() == 6
}

test "a grid and its copy each declare just what's added to them" {
  var first = Grid<Int>.new(6, 1, 0, [:shift(1, 0)])
  var second = copy first
  second.add(:shift(2, 0))
  expect first.declared == [:shift(1, 0)]
  first.add(:shift(3, 0))
  first.add(:shift(2, 0))
  expect first.declared == [:shift(1, 0), :shift(3, 0), :shift(2, 0)]
  expect second.declared == [:shift(1, 0), :shift(2, 0)]
}

test "a symmetry that conflicts can't be added, but generate can force it" {
  row: List<Int> = [1, 2, 3, 4, 4, 3, 2, 1]
  var grid = Grid<Int>.from_rows([row], [mirror])
  expect grid.add(:shift(4, 0)) fails :conflicts(conflicts)
    and coordinates(conflicts)
      == [[(0, 0), (3, 0), (4, 0), (7, 0)], [(1, 0), (2, 0), (5, 0), (6, 0)]]

  forced = Grid<Int>.generate(8, 1, [mirror, :shift(4, 0)], cell => row[cell.x])
  expect forced.rows() == [[1, 2, 2, 1, 1, 2, 2, 1]] and forced.stored_count() == 2
}
