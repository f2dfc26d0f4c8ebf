import symgrid { Arrow, Cell, Conflict, Grid, Symmetry }

const footprints: Symmetry = :glide(:horizontal, :middle, 2)
const staircase: Symmetry = :glide(:diagonal, :top_edge(0, 0), 1)

expect "{footprints}" == "glide(horizontal, middle, 2)"

test "a glide makes a trail of footprints, which stays when it's relaxed" {
  var grid = Grid<Arrow?>.new(8, 2, none, [footprints])
  expect grid.stored_count() == 4

  grid.set(0, 0, :northeast)
  trail: List<List<Arrow?>> = [
    [:northeast, none, none, none, :northeast, none, none, none],
    [none, none, :southeast, none, none, none, :southeast, none],
  ]

  expect grid.rows() == trail
  expect grid.enforces(:shift(4, 0)) and not grid.enforces(:mirror(:horizontal, :middle))
  expect grid.find_symmetries() == [:shift(4, 0), footprints]

  grid.relax(:glide(:horizontal, :middle, -2))
  expect grid.rows() == trail and grid.stored_count() == 16 and grid.declared == []
  expect grid.find_symmetries() == [:shift(4, 0), footprints]
}

test "a cell on a glide line takes any value, unless wrapping brings it back turned" {
  var wide = Grid<Arrow?>.new(4, 3, none, [footprints])
  wide.set(0, 1, :north)
  expect wide.rows()[1] == [:north, none, :south, none]

  var narrow = Grid<Arrow?>.new(2, 3, none, [footprints])
  expect narrow.set(0, 1, :north) fails :value_not_symmetric(Cell { x: 0, y: 1 })
  narrow.set(0, 1, :east)
  expect narrow.rows()[1] == [:east, none]
}

test "a diagonal glide goes by half cells" {
  var grid = Grid<Arrow?>.new(4, 4, none, [staircase])
  expect grid.stored_count() == 2

  grid.set(0, 0, :east)
  expect grid.rows() == [
    [:east, :south, none, none],
    [none, :east, :south, none],
    [none, none, :east, :south],
    [:south, none, none, :east],
  ]
}

test "a diagonal glide needs a square grid first, and then a distance that suits its point" {
  splitting = each<Symmetry>(:glide(:diagonal, :top_edge(0, 0), 2), :glide(:diagonal, :middle, 1))
  expect Grid<Int>.new(4, 4, 0, [splitting]) fails :does_not_fit(_, :splits_cells)
  expect Grid<Int>.new(6, 4, 0, [splitting]) fails :does_not_fit(_, :needs_square_grid)
  expect Grid<Int>.new(6, 4, 0, [staircase]) fails :does_not_fit(_, :needs_square_grid)
}

test "adding a glide lists the cells that conflict, and changes nothing" {
  rows: List<List<Int>> = [[1, 2, 3, 4], [3, 4, 1, 9]]
  var grid = Grid<Int>.from_rows(rows)
  expect grid.add(footprints) fails :conflicts(listed)
    and listed == [Conflict { cells: [Cell { x: 1, y: 0 }, Cell { x: 3, y: 1 }] }]
  expect grid.rows() == rows and grid.declared == [] and grid.stored_count() == 8
}

test "a glide of distance 0 is relaxed as its mirror" {
  var grid = Grid<Int>.new(5, 2, 0, [:mirror(:horizontal, :middle), footprints])
  grid.relax(:glide(:horizontal, :middle, 0))
  expect grid.declared == [footprints]
}
