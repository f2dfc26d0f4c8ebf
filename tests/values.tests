import symgrid { Arrow, Cell, Grid, Orientation, Symmetry, Turnable, Vector }

// Writes one cell of a grid that has all eight symmetries of a square. Returns what its images
// show, in the order of `Orientation.all`.
fn images_of<T: Turnable>(value: T) -> List<T> {
  var grid = Grid<T?>.new(4, 4, none, [:quarter_turn(:middle), :mirror(:vertical, :middle)])
  grid.set(1, 0, some(value))
  rows = grid.rows()
  images = [(1, 0), (3, 1), (2, 3), (0, 2), (2, 0), (1, 3), (0, 1), (3, 2)]
  images.filter_map(((x, y)) => rows[y][x])
}

fn expect_no_direction<T: Turnable>(value: T) {
  expect images_of(value) == List.filled(8, value)

  center = Grid<T>.new(1, 1, value, [:quarter_turn(:middle), :mirror(:vertical, :middle)])
  expect center.get(0, 0) == some(value)
}

test "a value with no direction looks the same in every cell, and suits a turning center" {
  expect_no_direction(true)
  expect_no_direction(false)
  expect_no_direction<Char>('/')
  expect_no_direction<Text>("ab")
  expect_no_direction<Int>(-3)
  expect_no_direction<i8>(-3)
  expect_no_direction<i16>(-3)
  expect_no_direction<i32>(-3)
  expect_no_direction<u8>(3)
  expect_no_direction<u16>(3)
  expect_no_direction<u32>(3)
  expect_no_direction<u64>(3)
  expect_no_direction<F32>(1.5)
  expect_no_direction<F64>(1.5)
  expect_no_direction(F64.infinity())
}

test "a motif is turned with its cell" {
  expect images_of(Orientation.unchanged) == Orientation.all

  // Here the order matters: the motif is flipped first, and its cell is turned afterward.
  expect images_of(Orientation.vertical_mirror) == [
    :vertical_mirror,
    :antidiagonal_mirror,
    :horizontal_mirror,
    :diagonal_mirror,
    :unchanged,
    :half_turn,
    :three_quarter_turn,
    :quarter_turn,
  ]
}

test "a mirror line takes no motif" {
  var grid = Grid<Orientation?>.new(3, 1, none, [:mirror(:vertical, :middle)])
  expect grid.set(1, 0, each(Orientation.all)) fails :value_not_symmetric(_)
}

test "each arrow points where its name says" {
  arrow = each(Arrow.all)
  expect (arrow.x == 1, arrow.x == -1) == (arrow.name.contains("east"), arrow.name.contains("west"))
  expect (arrow.y == 1, arrow.y == -1)
    == (arrow.name.contains("south"), arrow.name.contains("north"))
}

test "a vector is turned with its cell, and keeps its length" {
  expect images_of(Vector { x: 2.5, y: 0.5 }).map(vector => (vector.x, vector.y)) == [
    (2.5, 0.5),
    (-0.5, 2.5),
    (-2.5, -0.5),
    (0.5, -2.5),
    (-2.5, 0.5),
    (2.5, -0.5),
    (0.5, 2.5),
    (-0.5, -2.5),
  ]
}

test "floats have to agree exactly" {
  expect Grid<F64>.from_rows([[1.0, 1.0 + F64.epsilon()]], [:shift(1, 0)]) fails :conflicts(_)
  expect Grid<F64>.from_rows([[0.0, -0.0]], [:shift(1, 0)]).stored_count() == 1
}

test "a NaN is refused" {
  var grid = Grid<F64>.generate(2, 1, [], _ => 0.0)
  expect grid.set(1, 0, 0.0 / 0.0) fails :not_a_number(Cell { x: 1, y: 0 })
  expect Grid<F64>.generate(2, 1, [], _ => 0.0 / 0.0) fails :not_a_number(Cell { x: 0, y: 0 })
}

test "a NaN is refused inside another value, and changes nothing" {
  (x, y) = each((0.0 / 0.0, 1.0), (1.0, 0.0 / 0.0))
  var grid = Grid<Vector?>.new(2, 1, none, [:mirror(:vertical, :middle)])
  expect grid.set(1, 0, Vector { x, y }) fails :not_a_number(Cell { x: 1, y: 0 })
  expect grid.rows() == [[none, none]]
  expect Grid<Vector>.new(2, 1, Vector { x, y }) fails :not_a_number(Cell { x: 0, y: 0 })
}

// The direction of each vector, which is 180 for west unless its y is a negative zero.
fn headings(grid: Grid<Vector>) -> List<F64> {
  grid.rows().flat_map(row => row.map(vector => vector.y.atan2(vector.x).to_degrees()))
}

test "a vector keeps its heading when it's imported, and when a symmetry is added or relaxed" {
  west = Vector { x: -1.0, y: 0.0 }
  mirror = Symmetry.mirror(:horizontal, :middle)
  expect headings(Grid<Vector>.from_rows([[west], [west]], [mirror])) == [180.0, 180.0]

  var added = Grid<Vector>.from_rows([[west], [west]])
  added.add(mirror)
  expect headings(added) == [180.0, 180.0]

  var relaxed = Grid<Vector>.new(1, 2, west, [mirror, :shift(0, 1)])
  before = headings(relaxed)
  relaxed.relax(mirror)
  expect headings(relaxed) == before
}

// Scaling a vector by 0 leaves zeros of either sign, and only such a vector suits a turning center.
test "relaxing doesn't change a still vector, whatever the signs of its zeros" {
  still = Vector { x: each(0.0, -0.0), y: each(0.0, -0.0) }
  var grid = Grid<Vector>.new(2, 2, still, [:quarter_turn(:middle), :shift(1, 0)])
  before = headings(grid)
  grid.relax(:quarter_turn(:middle))
  expect headings(grid) == before
}

// Every turn resets it, so two turns do agree with their combination.
data Forgetful { height: Int }

Forgetful is Turnable {
  fn turned(self, _orientation: Orientation) -> Forgetful { Forgetful { height: 0 } }
}

test "a value that `:unchanged` changes doesn't turn consistently" {
  expect not symgrid.turns_consistently(Forgetful { height: 1 })
  expect symgrid.turns_consistently(Forgetful { height: 0 })
}

// It has `then` the wrong way round, which only shows when two different turns are combined.
data Backward { laid: Orientation }

Backward is Turnable {
  fn turned(self, orientation: Orientation) -> Backward {
    Backward { laid: orientation.then(@laid) }
  }
}

test "a value that combines turns in the wrong order doesn't turn consistently" {
  expect not symgrid.turns_consistently(Backward { laid: each(Orientation.all) })
}

// The proofs leave this out, since two Sets are equal whatever their order, and a turn changes
// that.
data Pipe { ends: Set<Arrow> }

Pipe is Turnable {
  fn turned(self, orientation: Orientation) -> Pipe {
    Pipe { ends: Set.of(@ends.map(end => end.turned(orientation))) }
  }
}

test "a value that holds a Set suits a mirror line if the mirror only reorders it" {
  mirror = Symmetry.mirror(:vertical, :middle)
  across = Pipe { ends: Set.of([Arrow.east, Arrow.west]) }
  bend = Pipe { ends: Set.of([Arrow.north, Arrow.east]) }
  var grid = Grid<Pipe>.new(3, 1, across, [mirror])
  expect grid.set(1, 0, bend) fails :value_not_symmetric(_)
  grid.set(0, 0, bend)
  grid.relax(mirror)
  grid.add(mirror)
  expect grid.rows() == [[bend, across, Pipe { ends: Set.of([Arrow.west, Arrow.north]) }]]
}
