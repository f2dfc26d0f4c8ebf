import symgrid { Arrow, Conflict, Grid, Symmetry }

const mirror: Symmetry = :mirror(:vertical, :middle)

fn coordinates(conflicts: [Conflict]) -> List<List<(Int, Int)>> {
  conflicts.map(conflict => conflict.cells.map(cell => (cell.x, cell.y)))
}

test "once the conflicts are mended, a symmetry can be added" {
  var grid = Grid<Int>.from_rows([[1, 2, 2, 9]])
  expect grid.add(mirror) fails :conflicts(conflicts)
    and coordinates(conflicts) == [[(0, 0), (3, 0)]]
  expect grid.rows() == [[1, 2, 2, 9]] and grid.declared == []

  grid.set(3, 0, 1)
  grid.add(mirror)
  grid.set(1, 0, 5)
  expect grid.rows() == [[1, 5, 5, 1]] and grid.declared == [mirror]
}

test "a conflict has every cell of its set" {
  grid = Grid<Int>.from_rows([[1, 0, 1, 0, 1, 0, 2, 0]])
  expect coordinates(grid.conflicts(:shift(2, 0))) == [[(0, 0), (2, 0), (4, 0), (6, 0)]]
}

test "an arrow across a new mirror line conflicts with itself" {
  grid = Grid<Arrow>.from_rows([[:east, :east, :west], [:north, :south, :north]])
  expect coordinates(grid.conflicts(mirror)) == [[(1, 0)]]
}

test "adding a symmetry twice declares it once" {
  var grid = Grid<Int>.new(2, 2, 0, [mirror])
  grid.add(mirror)
  expect grid.declared == [mirror]
}

test "a symmetry that was dropped in other words can be declared again" {
  var grid = Grid<Int>.new(6, 1, 0)
  for right in [1, 2, 4, 2] { grid.add(:shift(right, 0)) }
  expect grid.declared == [:shift(1, 0), :shift(2, 0), :shift(4, 0)]
  grid.relax(:shift(2, 0))
  expect grid.declared == [:shift(1, 0)]
  grid.add(:shift(4, 0))
  expect grid.declared == [:shift(1, 0), :shift(4, 0)]
}

test "a symmetry that a grid was given twice stays twice, until it's relaxed once" {
  twice: List<Symmetry> = [:shift(2, 0), :shift(2, 0)]
  var grid = Grid<Int>.new(6, 1, 0, twice)
  expect grid.declared == twice and grid.stored_count() == 2
  grid.add(:shift(2, 0))
  expect grid.declared == twice
  grid.relax(:shift(2, 0))
  expect grid.declared == [] and grid.stored_count() == 6
}

test "a grid and its copy each declare just what's added to them" {
  var first = Grid<Int>.new(6, 1, 0, [:shift(1, 0)])
  var second = copy first
  second.add(:shift(2, 0))
  expect first.declared == [:shift(1, 0)]
  first.add(:shift(3, 0))
  first.add(:shift(2, 0))
  expect first.declared == [:shift(1, 0), :shift(3, 0), :shift(2, 0)]
  expect second.declared == [:shift(1, 0), :shift(2, 0)]
}

test "a symmetry that conflicts can't be added, but generate can force it" {
  row: List<Int> = [1, 2, 3, 4, 4, 3, 2, 1]
  var grid = Grid<Int>.from_rows([row], [mirror])
  expect grid.add(:shift(4, 0)) fails :conflicts(conflicts)
    and coordinates(conflicts)
      == [[(0, 0), (3, 0), (4, 0), (7, 0)], [(1, 0), (2, 0), (5, 0), (6, 0)]]

  forced = Grid<Int>.generate(8, 1, [mirror, :shift(4, 0)], cell => row[cell.x])
  expect forced.rows() == [[1, 2, 2, 1, 1, 2, 2, 1]] and forced.stored_count() == 2
}
