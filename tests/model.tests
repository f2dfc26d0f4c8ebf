// Takes the same random steps in a grid and in the model.

import random
import symgrid { Axis, Cell, Conflict, Grid, Point, Problem, Symmetry, Turnable, Vector }
import /test/support/draws { Choices, Numbers, any_symmetry }
import ./dots { Model, Motif }

// Mirrors and glides come up most often, since they have four axes each.
const nearby = Choices {
  x: Numbers { first: -8, count: 17 },
  y: Numbers { first: -8, count: 17 },
  distance: Numbers { first: -14, count: 29 },
  kinds: [
    :half_turn,
    :quarter_turn,
    :shift,
    :shift,
    :glide,
    :glide,
    :glide,
    :mirror,
    :mirror,
    :mirror,
    :mirror,
  ],
}

// Half of these have some symmetry, so that cells on mirror lines often accept them.
fn any_motif(edit rng: random.Rng) -> Motif {
  symmetric: List<u8> = [0x00, 0xff, 0x55, 0x99, 0x66, 0x33, 0x11, 0x81, 0x09, 0x03, 0x06]
  Motif { ink: if rng.below(2) == 0 { symmetric[rng.below(11)] } else { u8(rng.below(256)) } }
}

fn any_blank_model(edit rng: random.Rng, longest_side: Int = 6) -> Model {
  width = 1 + rng.below(longest_side)
  height = if rng.below(2) == 0 { width } else { 1 + rng.below(longest_side) }
  var model = Model.blank(width, height)
  for _ in 0..rng.below(4) {
    symmetry = any_symmetry(edit rng, nearby)
    if model.fits(symmetry) { model.declared.push_unique(symmetry) }
  }

  model
}

fn write(edit grid: Grid<Motif>, edit model: Model, edit rng: random.Rng) {
  cell = Cell { x: rng.below(grid.width()), y: rng.below(grid.height()) }
  motif = any_motif(edit rng)
  if model.write(cell, motif) {
    grid.set(cell.x, cell.y, motif)
    expect grid.get(cell.x, cell.y) == motif
  } else {
    expect grid.set(cell.x, cell.y, motif) fails :value_not_symmetric(_)
  }
}

fn fill(edit grid: Grid<Motif>, edit model: Model, edit rng: random.Rng) {
  from = Cell { x: rng.below(grid.width()), y: rng.below(grid.height()) }
  to = Cell { x: rng.below(grid.width()), y: rng.below(grid.height()) }
  cells = model.rectangle(from, to)
  motif = any_motif(edit rng)
  if model.write_all(cells, motif) {
    grid.fill(from.x, from.y, to.x, to.y, motif)
    expect cells.all(cell => grid.get(cell.x, cell.y) == some(motif))
  } else {
    expect grid.fill(from.x, from.y, to.x, to.y, motif) fails problem
      and problem == refusal_of(model, cells, motif)
  }
}

// Blames the first cell that can't show the motif along with those before it.
fn refusal_of(take model: Model, cells: [Cell], motif: Motif) -> Problem {
  for done, cell in cells {
    if not model.write(cell, motif) { return :value_not_symmetric(cell) }
    if not model.write_all(cells[..done + 1], motif) {
      set = model.sets().filter(others => others.has(cell))[0]
      return :value_clashes(cells.filter(other => set.has(other))[0], cell)
    }
  }

  panic("the model refused these cells")
}

fn add(edit grid: Grid<Motif>, edit model: Model, symmetry: Symmetry) {
  if not model.fits(symmetry) {
    expect grid.add(symmetry) fails :does_not_fit(_, _)
    return
  }

  var stricter = model
  stricter.declared.push_unique(symmetry)
  conflicts = stricter.torn_sets().map(cells => Conflict { cells })
  expect grid.conflicts(symmetry) == conflicts
  if conflicts.is_empty() {
    grid.add(symmetry)
    model = stricter
  } else {
    expect grid.add(symmetry) fails :conflicts(listed) and listed == conflicts
  }
}

fn relax(edit grid: Grid<Motif>, edit model: Model, edit rng: random.Rng) {
  symmetry = rng.choice(grid.declared) else return
  grid.relax(symmetry)
  model.relax(symmetry)
  expect grid.enforces(symmetry) == model.enforces(symmetry)
}

fn expect_same(grid: Grid<Motif>, model: Model) {
  expect grid.rows() == model.rows()
  expect Grid<Motif>.from_rows(model.rows(), model.declared).rows() == model.rows()
  expect grid.symmetries_among(model.declared) == model.declared
  expect grid.declared == model.declared

  sets = model.sets()
  expect grid.stored_count() == sets.size and grid.representatives() == sets.map(set => set[0])
  for set in sets {
    expect set.all(cell => grid.matching_cells(cell.x, cell.y) == set)
  }
}

test "a grid agrees with the model" (seed: u64) {
  var rng = random.new(seed)
  var model = any_blank_model(edit rng)
  var grid = Grid<Motif>.generate(model.width, model.height, model.declared, _ => Motif { ink: 0 })
  for _ in 0..16 {
    symmetry = any_symmetry(edit rng, nearby)
    expect grid.enforces(symmetry) == model.enforces(symmetry)
    expect grid.has_symmetry(symmetry) == model.has_symmetry(symmetry)
    match rng.below(8) {
      0 | 1 => add(edit grid, edit model, symmetry)
      2 => relax(edit grid, edit model, edit rng)
      3 | 4 => fill(edit grid, edit model, edit rng)
      else => write(edit grid, edit model, edit rng)
    }

    expect_same(grid, model)
  }
}

test "generate takes and refuses the values that the model does" (seed: u64) {
  var rng = random.new(seed)
  var model = any_blank_model(edit rng)
  (width, height) = (model.width, model.height)
  given = Map.of(model.cells(), cell => (cell, any_motif(edit rng)))
  for set in model.sets() {
    if not model.write(set[0], given[set[0]]) {
      expect Grid<Motif>.generate(
        width,
        height,
        model.declared,
        cell => given[cell],
      ) fails :value_not_symmetric(blamed) and blamed == set[0]
      return
    }
  }

  expect_same(Grid<Motif>.generate(width, height, model.declared, cell => given[cell]), model)
}

// A pattern of a few motifs or of many, which may have a flaw. It declares nothing.
fn any_pattern(edit rng: random.Rng) -> Model {
  var model = any_blank_model(edit rng, longest_side: 8)
  cells = model.cells()
  motifs = List.filled_by(1 + rng.below(4), _ => any_motif(edit rng))
  for _ in 0..rng.below(12) {
    _ = model.write(cells[rng.below(cells.size)], motifs[rng.below(motifs.size)])
  }

  model.declared = []
  if rng.below(4) == 0 {
    _ = model.write(cells[rng.below(cells.size)], any_motif(edit rng))
  }

  model
}

test "finding gives the model's list, and then the grid enforces just what it has" (seed: u64) {
  var rng = random.new(seed)
  model = any_pattern(edit rng)
  var grid = Grid<Motif>.from_rows(model.rows())
  found = grid.find_symmetries()
  expect found == model.find_symmetries()

  for symmetry in found { grid.add(symmetry) }
  expect grid.rows() == model.rows() and grid.find_symmetries() == found
  expect model.every_symmetry().all(one => grid.enforces(one) == grid.has_symmetry(one))
}

// Every symmetry in every wording, some that don't fit, and some repeats, in any order.
fn many_candidates(edit rng: random.Rng, model: Model) -> List<Symmetry> {
  var candidates = model.every_symmetry()
  for _ in 0..candidates.size / 4 { candidates.push(any_symmetry(edit rng, nearby)) }
  rng.shuffle(edit candidates)
  candidates
}

test "a long list of candidates gets the model's answer" (seed: u64) {
  var rng = random.new(seed)
  model = any_pattern(edit rng)
  candidates = many_candidates(edit rng, model)
  expect Grid<Motif>.from_rows(model.rows()).symmetries_among(candidates)
    == candidates.filter(one => model.has_symmetry(one))
}

// Draws a pattern that has the model's symmetries, and then perhaps a flaw. The blanks are equal.
fn expect_each_in_turn<T: Turnable>(edit rng: random.Rng, blanks: [T], marks: [T]) {
  model = any_blank_model(edit rng)
  (width, height) = (model.width, model.height)
  var drawn = Grid<T>.new(width, height, blanks[0], model.declared)
  for _ in 0..rng.below(4) {
    drawn.set(rng.below(width), rng.below(height), marks[rng.below(marks.size)]) catch _ {}
  }

  var grid = Grid<T>.from_rows(drawn.rows().map(row => {
    row.map(value => if value == blanks[0] { blanks[rng.below(blanks.size)] } else { value })
  }))

  if rng.below(4) == 0 { grid.set(rng.below(width), rng.below(height), marks[0]) }
  candidates = many_candidates(edit rng, model)
  expect grid.symmetries_among(candidates) == candidates.filter(one => grid.has_symmetry(one))
}

test "a long list gives what each candidate would, for floats and vectors" (seed: u64) {
  var rng = random.new(seed)
  expect_each_in_turn(edit rng, [0.0, -0.0], [1.0, 1.0 + F64.epsilon(), F64.infinity()])

  still = [(0.0, 0.0), (-0.0, 0.0), (0.0, -0.0)].map(((x, y)) => Vector { x, y })
  moving = [(0.1, 0.0), (0.1, -0.0), (-0.0, 0.1), (0.1, 0.1), (2.5, F64.infinity())]
  expect_each_in_turn(edit rng, still, moving.map(((x, y)) => Vector { x, y }))
}

test "finding gives the model's list for every small pattern of two plain values" {
  (width, height) = each((1, 1), (6, 1), (1, 6), (2, 2), (4, 2), (2, 3), (3, 3))
  for bits in 0..2.pow(width * height) {
    var model = Model.blank(width, height)
    for index, cell in model.cells() {
      if ((bits >> index) & 1) == 1 { _ = model.write(cell, Motif { ink: 0xff }) }
    }

    numbers = model.rows().map(row => row.map(motif => motif.ink))
    expect Grid<u8>.from_rows(numbers).find_symmetries() == model.find_symmetries()
  }
}

// On a small grid, many of these are the same symmetry in other words, and many only nearly are.
fn wordings() -> List<Symmetry> {
  var all: List<Symmetry> = [:shift(0, 0), :shift(1, 0), :shift(-1, 0), :shift(2, 0), :shift(0, 1)]
  all.extend([:shift(1, 1), :shift(1, -1), :shift(-5, -5)])
  for point in [Point.middle, :cell(1, 1), :cell(-2, 0), :corner(0, 0), :left_edge(2, 0)] {
    all.extend([:half_turn(point), :quarter_turn(point)])
    all.extend(Axis.all.map(axis => Symmetry.mirror(axis, point)))
  }

  for (point, distance) in [(Point.middle, 0), (:middle, 2), (:middle, -2), (:left_edge(2, 0), 1)] {
    all.extend(Axis.all.map(axis => Symmetry.glide(axis, point, distance)))
  }

  all
}

// The random steps only relax a symmetry in the words that declared it.
test "relax and enforces agree with the model for each pair of wordings" {
  (width, height) = each((1, 1), (2, 2), (3, 3), (4, 2))
  var model = Model.blank(width, height)
  declared = each(wordings().filter(symmetry => model.fits(symmetry)))
  model.declared = [declared]
  for symmetry in wordings() {
    var grid = Grid<Int>.new(width, height, 0, [declared]), relaxed = copy model
    expect grid.enforces(symmetry) == model.enforces(symmetry)
    if model.fits(symmetry) { relaxed.relax(symmetry) }
    if relaxed.declared.is_empty() {
      grid.relax(symmetry)
    } else {
      expect grid.relax(symmetry) fails :not_declared(_)
    }

    expect grid.declared == relaxed.declared
  }
}
