import symgrid { Arrow, Grid, Symmetry, Vector }

const left_right: Symmetry = :mirror(:vertical, :middle)
const top_bottom: Symmetry = :mirror(:horizontal, :middle)

test "relaxing keeps what each cell shows, and lets the cells part ways" {
  var grid = Grid<Arrow?>.new(2, 2, none, [left_right, top_bottom])
  grid.set(0, 0, :southeast)
  grid.relax(left_right)
  expect grid.rows() == [[:southeast, :southwest], [:northeast, :northwest]]
  expect grid.declared == [top_bottom] and grid.stored_count() == 2

  grid.set(0, 0, :north)
  expect grid.rows() == [[:north, :southwest], [:south, :northwest]]
}

test "a cell that's no longer on a mirror line takes any value" {
  var grid = Grid<Arrow?>.new(3, 1, none, [left_right])
  grid.relax(left_right)
  grid.set(1, 0, :east)
  expect grid.rows() == [[none, :east, none]]
}

test "a symmetry is relaxed however it's worded" {
  var grid = Grid<Int>.new(6, 1, 0, [:shift(2, 0), left_right, :shift(8, 0)])
  grid.relax(:shift(-2, 0))
  expect grid.declared == [left_right]
  grid.relax(:mirror(:vertical, :corner(3, 0)))
  expect grid.declared == []
}

test "relaxing one wording drops the other, which then can't be relaxed" {
  var grid = Grid<Int>.new(8, 1, 0, [:shift(3, 0), :shift(-3, 0)])
  grid.relax(:shift(3, 0))
  expect grid.relax(:shift(-3, 0)) fails :not_declared(:shift(-3, 0))
}

test "only a declared symmetry can be relaxed" {
  var grid = Grid<Int>.new(4, 2, 0, [left_right, top_bottom])
  expect grid.relax(:half_turn(:middle)) fails :not_declared(:half_turn(:middle))
  expect grid.relax(:quarter_turn(:middle)) fails :not_declared(_)
  expect grid.declared == [left_right, top_bottom]
}

test "a relaxed symmetry is still enforced if the others imply it" {
  var grid = Grid<Int>.new(4, 2, 0, [left_right, top_bottom, :half_turn(:middle)])
  grid.relax(:half_turn(:middle))
  expect grid.enforces(:half_turn(:middle))
  grid.relax(top_bottom)
  expect not grid.enforces(:half_turn(:middle))
}

test "a quarter turn enforces a half turn, even at its center" {
  grid = Grid<Int>.new(3, 3, 0, [:quarter_turn(:middle)])
  expect grid.enforces(:half_turn(:middle)) and not grid.enforces(left_right)
}

// The proofs about grids leave floats out.
test "a field of vectors survives having a symmetry relaxed and added again" (x: F64, y: F64) {
  value = Vector { x, y }
  var grid = Grid<Vector>.new(3, 3, Vector { x: 0.0, y: 0.0 }, [left_right, :quarter_turn(:middle)])
  if x.is_nan() or y.is_nan() {
    expect grid.set(1, 0, value) fails :not_a_number(_)
    return
  }

  if x != 0.0 { expect grid.set(1, 0, value) fails :value_not_symmetric(_) }
  grid.set(1, 0, Vector { x: -0.0, y })
  grid.set(2, 2, Vector { x, y: x })
  rows = grid.rows()
  expect rows[1][2] == Vector { x: -y, y: 0.0 } and rows[0][2] == Vector { x, y: -x }

  grid.relax(:quarter_turn(:middle))
  expect grid.rows() == rows and grid.has_symmetry(:quarter_turn(:middle))
  grid.add(:quarter_turn(:middle))
  expect grid.rows() == rows
}

test "relaxing leaves no weaker symmetry behind, and doesn't affect a copy" {
  var grid = Grid<Int>.new(2, 2, 0, [:quarter_turn(:middle)])
  var earlier = copy grid
  grid.relax(:quarter_turn(:middle))
  grid.set(0, 0, 1)
  earlier.set(0, 0, 2)
  expect grid.rows() == [[1, 0], [0, 0]] and earlier.rows() == [[2, 2], [2, 2]]
}
