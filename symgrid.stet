// A grid that stores one value for each set of cells that its mirrors, turns, glides and shifts
// relate, so that a write appears in all the matching places. A call that fails changes nothing.

pub module

must not panic
must terminate

part src/proofs/grid

import ./src/candidates { sift }
import ./src/declaration {
  all_fit, are_conflicts, declared_or_all_motions, is_layout_for, layout_for, names_misfit,
}
import ./src/layout as layouts { Layout, are_related, imply }
import ./src/orientation as orientations
import ./src/picture as pictures {
  has, has_all, joined, keeps, shape_of, shown_at, suit_their_sets,
}
import ./src/problem as problems
import ./src/search
import ./src/shape as shapes { Shape, is_allowed_size, is_between }
import ./src/storing {
  check_fill, check_value, is_unchanged_between, is_unsuitable, names_obstacle, stored_for,
  stored_value_suits, can_fill,
}
import ./src/symmetry as symmetries { Motion, misfit_of, orientation_of }
import ./src/turnable { compares_consistently, is_lawful }

pub type Cell = shapes.Cell
pub type Symmetry = symmetries.Symmetry
pub type Axis = symmetries.Axis
pub type Point = symmetries.Point
pub type Misfit = symmetries.Misfit
pub type Problem = problems.Problem
pub type Conflict = problems.Conflict

pub trait Turnable = turnable.Turnable
pub type Orientation = orientations.Orientation
pub type Arrow = turnable.Arrow
pub type Vector = turnable.Vector

pub type Grid<T: Turnable> {
  pub readonly declared: List<Symmetry>,
  layout: Frozen<Layout>,  // Copies of a grid share this, which keeps an undo history small.
  values: List<T>,         // One for each of the layout's sets.

  // What's declared, so that `add` needn't search the list. It isn't Frozen, since in a server's
  // request or in JavaScript each change would then copy it.
  wordings: Set<Symmetry>,
}
  claim is_layout_for(@layout.value, @declared) and @values.size == @layout.sets.size
  claim if is_lawful<T>() { suit_their_sets(@values, @layout.value) }
  claim every symmetry: Symmetry { @wordings.has(symmetry) == @declared.has(symmetry) }

// What every cell shows, in reading order. Most of the claims below are about this.
pub spec fn Grid.expanded(self) -> [T] { pictures.expanded(@values, @layout.value) }

// The rule that the package exists for. It holds of every grid, whatever calls made it.
pub proof fn has_every_declared_symmetry<T: Turnable>(grid: Grid<T>) {
  require is_lawful<T>()
  claim has_all(grid.expanded(), grid.layout.shape, grid.declared)

  pictures.shown_picture_is_symmetric(grid.values, grid.layout.value, grid.expanded())
  declared_or_all_motions(grid.expanded(), grid.layout.value, grid.declared)
}

// Makes a grid that shows `blank` in every cell. If the symmetries would turn that value, it fails
// with the conflicts, so a grid of arrows usually holds `Arrow?` and starts with none.
pub fn Grid.new(width: Int, height: Int, blank: T, declared: [Symmetry] = []) -> Grid<T>
    fails Problem {
  claim if succeeds {
    result.width() == width and result.height() == height and result.declared == declared
  }

  claim if succeeds and is_lawful<T>() {
    every value in result.expanded() { value == blank }
  }

  claim if not is_allowed_size(width, height) {
    fails problem and problem == :bad_size(width, height)
  }

  claim if is_lawful<T>() and Shape.checked(width, height) is some(shape) {
    succeeds == every symmetry in declared {
      misfit_of(symmetry, shape) is none and blank.turned(orientation_of(symmetry)) == blank
    }
  }

  shape = Shape.checked(width, height) else fail :bad_size(width, height)
  from_picture(List.filled(shape.cell_count(), blank), shape, declared)
}

// Imports a full grid, from the top row down. If it lacks a declared symmetry, this fails with the
// conflicts.
pub fn Grid.from_rows(rows: [List<T>], declared: [Symmetry] = []) -> Grid<T> fails Problem {
  claim if succeeds { result.declared == declared and result.height() == rows.size }
  claim if succeeds and is_lawful<T>() {
    every y, row in rows {
      row.size == result.width() and every x, value in row { result.get(x, y) == some(value) }
    }
  }

  claim if is_lawful<T>() {
    succeeds == (shape_of(rows) is some(shape) and has_all(joined(rows, shape), shape, declared))
  }

  claim if is_lawful<T>() and fails and shape_of(rows) is some(shape) and all_fit(declared, shape) {
    fails :conflicts(listed) and are_conflicts(listed, joined(rows, shape), shape, declared)
  }

  width = rows.first()?.size else 0
  if rows.find_where(row => row.size != width) is some(y) { fail :ragged_row(y) }
  shape = Shape.checked(width, rows.size) else fail :bad_size(width, rows.size)
  picture = List.filled_by(shape.cell_count(), index => {
    cell = shape.cell_at(index)
    rows[cell.y][cell.x]
  })

  prove identical(picture[..], joined(rows, shape))
  from_picture(picture, shape, declared)
}

// Makes a grid by asking for the value of each set's first cell, in reading order.
pub fn Grid.generate(
  width: Int,
  height: Int,
  declared: [Symmetry],
  value_at: fn(Cell) -> T,
) -> Grid<T> fails Problem {
  claim if succeeds {
    result.width() == width and result.height() == height and result.declared == declared
  }

  claim if not is_allowed_size(width, height) {
    fails problem and problem == :bad_size(width, height)
  }

  claim if succeeds and is_lawful<T>() {
    every set in result.layout.sets {
      result.expanded()[set.first] == value_at(result.layout.shape.cell_at(set.first))
    }
  }

  claim if Shape.checked(width, height) is some(checked) and not all_fit(declared, checked) {
    fails problem and names_misfit(problem, declared, checked)
  }

  // Otherwise, it only refuses a value that doesn't suit its cell.
  claim if is_lawful<T>()
      and Shape.checked(width, height) is some(checked)
      and all_fit(declared, checked)
      and fails {
    fails :value_not_symmetric(blamed)
      and is_unsuitable(value_at(blamed), blamed, checked, declared)
  }

  shape = Shape.checked(width, height) else fail :bad_size(width, height)
  layout = layout_for(shape, declared)
  var values = List<T>()
  for done, set in layout.sets {
    invariant values.size == done
    invariant every number, stored in values {
      identical(stored, value_at(shape.cell_at(layout.sets[number].first)))
    }

    cell = layout.first_cell(done)
    value = value_at(cell)
    proof if is_lawful<T>() { stored_value_suits(layout, set.first, value) }
    check_value(value, set, cell)
    values.push(value)
  }

  assemble(copy declared, layout, values)
}

pub fn Grid.width(self) -> Int { @layout.shape.width }

pub fn Grid.height(self) -> Int { @layout.shape.height }

// How many values are stored, which is one for each set of matching cells.
pub fn Grid.stored_count(self) -> Int {
  claim result == @representatives().size

  @values.size
}

// Returns what a cell shows, or none if it's outside the grid.
pub fn Grid.get(self, x: Int, y: Int) -> T? {
  claim (result is not none) == (0 <= x < @width() and 0 <= y < @height())
  claim if result is some(value) { identical(value, @expanded()[y * @width() + x]) }

  cell = Cell { x, y }
  if not @layout.shape.has(cell) { return none }
  some(shown_at(@values, @layout.value, @layout.shape.index_of(cell)))
}

// Makes a cell show the value, and each matching cell show it turned to suit.
pub fn Grid.set(edit self, x: Int, y: Int, value: T) fails Problem {
  spec is_inside = 0 <= x < old @width() and 0 <= y < old @height()
  spec index = y * old @width() + x

  claim if fails { identical(self, old self) }
  claim @declared == old @declared and identical(@layout, old @layout)
  claim if is_lawful<T>() {
    succeeds == (is_inside and is_unchanged_between(value, @layout.motions, index, index))
  }

  claim if not is_inside { fails :outside(blamed) and blamed == Cell { x, y } }
  claim if is_inside and fails and is_lawful<T>() {
    fails :value_not_symmetric(blamed) and blamed == Cell { x, y }
  }

  claim if succeeds and is_lawful<T>() { @get(x, y) == some(value) }
  claim if succeeds {
    every other, shown in @expanded() {
      are_related(@layout.motions, index, other) or identical(shown, (old self).expanded()[other])
    }
  }

  cell = Cell { x, y }
  if not @layout.shape.has(cell) { fail :outside(cell) }

  place = @layout.places[@layout.shape.index_of(cell)]
  stored = stored_for(value, place)
  proof layouts.sets_are_related_cells(@layout.value, index)
  proof if is_lawful<T>() { stored_value_suits(@layout.value, index, value) }
  check_value(stored, @layout.sets[place.set], cell)
  @values[place.set] = stored
}

// Makes every cell of a rectangle show the value, and each matching cell show it turned to suit.
// The two cells are opposite corners, in any order, and both are included.
pub fn Grid.fill(edit self, from_x: Int, from_y: Int, to_x: Int, to_y: Int, value: T)
    fails Problem {
  spec shape = old @layout.shape
  spec start = Cell { x: from_x, y: from_y }
  spec end = Cell { x: to_x, y: to_y }
  spec is_inside = shape.has(start) and shape.has(end)

  claim if fails { identical(self, old self) }
  claim @declared == old @declared and identical(@layout, old @layout)
  claim @stored_count() == (old self).stored_count()
  claim if is_lawful<T>() {
    succeeds == (is_inside and can_fill(value, @layout.value, start, end))
  }

  claim if not is_inside {
    fails :outside(blamed) and blamed == if shape.has(start) { end } else { start }
  }

  claim if is_inside and is_lawful<T>() and fails problem {
    names_obstacle(problem, value, @layout.value, start, end)
  }

  claim if succeeds and is_lawful<T>() {
    every index, shown in @expanded() { not is_between(shape, index, start, end) or shown == value }
  }

  claim if succeeds {
    every other, shown in @expanded() {
      identical(shown, (old self).expanded()[other]) or any index in 0..shape.cell_count() {
        is_between(shape, index, start, end) and are_related(@layout.motions, index, other)
      }
    }
  }

  (from, to) = (Cell { x: from_x, y: from_y }, Cell { x: to_x, y: to_y })
  if not @layout.shape.has(from) { fail :outside(from) }
  if not @layout.shape.has(to) { fail :outside(to) }

  indexes = @layout.shape.indexes_between(from, to)
  check_fill(value, @layout.value, indexes)
  for done, index in indexes {
    invariant @values.size == @layout.sets.size
    invariant if is_lawful<T>() { suit_their_sets(@values, @layout.value) }
    invariant if is_lawful<T>() {
      every filled in indexes[..done] {
        @values[@layout.places[filled].set].turned(@layout.places[filled].orientation) == value
      }
    }

    invariant every other, place in @layout.places {
      identical(@values[place.set], (old @values)[place.set])
        or any filled in indexes[..done] { are_related(@layout.motions, filled, other) }
    }

    proof layouts.sets_are_related_cells(@layout.value, index)
    proof if is_lawful<T>() { stored_value_suits(@layout.value, index, value) }
    place = @layout.places[index]
    @values[place.set] = stored_for(value, place)
  }
}

// Returns the expanded grid, from the top row down.
pub fn Grid.rows(self) -> List<List<T>> {
  claim result.size == @height()
  claim every y, row in result {
    row.size == @width() and every x, value in row { identical(some(value), @get(x, y)) }
  }

  List.filled_by(@height(), y => {
    List.filled_by(@width(), x => {
      shown_at(@values, @layout.value, @layout.shape.index_of(Cell { x, y }))
    })
  })
}

// Returns the cells that a write to this one changes, in reading order and including itself. There
// are none if it's outside the grid.
pub fn Grid.matching_cells(self, x: Int, y: Int) -> List<Cell> {
  claim every other in result { @layout.shape.has(other) }
  claim if 0 <= x < @width() and 0 <= y < @height() {
    every other in 0..@layout.places.size {
      result.has(@layout.shape.cell_at(other))
        == are_related(@layout.motions, y * @width() + x, other)
    }
  } else {
    result.is_empty()
  }

  claim shapes.is_in_reading_order(result, @layout.shape)

  shape = @layout.shape
  cell = Cell { x, y }
  if not shape.has(cell) { return [] }
  proof layouts.sets_are_related_cells(@layout.value, shape.index_of(cell))
  @layout.cells_with(shape.index_of(cell)).map(index => shape.cell_at(index))
}

// Returns the first cell of each set, in reading order. Writing to these fills the whole grid, so a
// simulation needs to work out no others.
pub fn Grid.representatives(self) -> List<Cell> {
  claim every cell in result { @layout.shape.has(cell) }
  claim shapes.is_in_reading_order(result, @layout.shape)

  // Each cell is related to just one of them, which doesn't come after it.
  claim every index, place in @layout.places {
    place.set < result.size
      and @layout.shape.index_of(result[place.set]) <= index
      and every number, cell in result {
        are_related(@layout.motions, index, @layout.shape.index_of(cell)) == (number == place.set)
      }
  } by {
    layouts.sets_are_related_cells(@layout.value, index)
  }

  @layout.sets.map(set => @layout.shape.cell_at(set.first))
}

// Declares another symmetry. If the grid doesn't have it, this fails with the conflicts.
pub fn Grid.add(edit self, symmetry: Symmetry) fails Problem {
  spec before = (old self).expanded()

  claim if fails { identical(self, old self) }
  claim if succeeds {
    @declared
      == if (old @declared).has(symmetry) { old @declared } else { old @declared + [symmetry] }
  }

  claim if is_lawful<T>() { succeeds == has(before, old @layout.shape, symmetry) }
  claim if is_lawful<T>() { @layout.shape == old @layout.shape and @expanded() == before }
  claim if is_lawful<T>() and misfit_of(symmetry, old @layout.shape) is some(misfit) {
    fails problem and problem == :does_not_fit(symmetry, misfit)
  }

  claim if is_lawful<T>() and symmetries.fits(symmetry, old @layout.shape) and fails {
    fails :conflicts(_)
  }

  claim if is_lawful<T>() and fails :conflicts(listed) {
    are_conflicts(listed, before, old @layout.shape, old @declared + [symmetry])
  }

  proof if is_lawful<T>() { has_every_declared_symmetry(self) }
  if @wordings.has(symmetry) { return }
  if @enforces(symmetry) {
    @declared.push(symmetry)
    @wordings.add(symmetry)
  } else {
    self = from_picture(@picture(), @layout.shape, copy @declared + [symmetry])
  }
}

// Returns the conflicts that `add` would fail with, in the order of their first cells.
pub fn Grid.conflicts(self, symmetry: Symmetry) -> List<Conflict> fails Problem {
  claim if misfit_of(symmetry, @layout.shape) is some(misfit) {
    fails problem and problem == :does_not_fit(symmetry, misfit)
  } else {
    succeeds
  }

  claim if is_lawful<T>() and succeeds {
    result.is_empty() == has(@expanded(), @layout.shape, symmetry)
  }

  claim if is_lawful<T>() and succeeds {
    are_conflicts(result, @expanded(), @layout.shape, @declared + [symmetry])
  }

  stricter = @declared + [symmetry]
  layout = layout_for(@layout.shape, stricter)
  proof if is_lawful<T>() {
    has_every_declared_symmetry(self)
    declared_or_all_motions(@expanded(), layout, stricter)
  }

  pictures.conflicts(@picture(), layout)
}

// Stops keeping a declared symmetry. Every cell shows what it did before. The symmetry may be
// worded differently, as `:shift(-2, 0)` is for `:shift(2, 0)`, and every wording of it is dropped.
pub fn Grid.relax(edit self, symmetry: Symmetry) fails Problem {
  claim if fails { identical(self, old self) }
  claim if fails problem { problem == :not_declared(symmetry) }
  claim succeeds
    == (old @declared).any(other => symmetries.is_same(other, symmetry, old @layout.shape))
  claim if (old @declared).has(symmetry) { succeeds and not @declared.has(symmetry) }
  claim @declared
    == (old @declared).filter(other => not symmetries.is_same(other, symmetry, old @layout.shape))
  claim if is_lawful<T>() {
    @layout.shape == old @layout.shape and @expanded() == (old self).expanded()
  }

  shape = @layout.shape
  kept = @declared.filter(other => not symmetries.is_same(other, symmetry, shape))
  if kept.size == @declared.size { fail :not_declared(symmetry) }

  layout = layout_for(shape, kept)
  proof if is_lawful<T>() {
    has_every_declared_symmetry(self)
    declared_or_all_motions(@expanded(), layout, kept)
  }

  values = pictures.pack(@picture(), layout)
  self = assemble(kept, layout, values)
}

// Whether every write will keep a symmetry, because it's declared or follows from those that are.
// Two mirrors at right angles enforce a half turn, for example, even after that's been relaxed.
pub fn Grid.enforces(self, symmetry: Symmetry) -> Bool {
  // Writes don't change the layout, so they can't change the answer or break the symmetry.
  claim result
    == (Motion.of(symmetry, @layout.shape) returns found and imply(@layout.motions, found))
  claim if result and is_lawful<T>() { has(@expanded(), @layout.shape, symmetry) }

  motion = Motion.of(symmetry, @layout.shape) catch _ { return false }
  proof if is_lawful<T>() and @layout.enforces(motion) { enforced_motion_is_kept(self, motion) }
  @layout.enforces(motion)
}

// Whether the values that the grid shows now have a symmetry, declared or not. It doesn't have one
// that doesn't fit it.
pub fn Grid.has_symmetry(self, symmetry: Symmetry) -> Bool {
  claim result == has(@expanded(), @layout.shape, symmetry)

  motion = Motion.of(symmetry, @layout.shape) catch _ { return false }
  pictures.first_break(@values, @layout.value, motion) is none
}

// Returns the candidates that the grid has, in their order and their words, with any repeats. If
// the values' `equals` has a tolerance, it may also return some that `has_symmetry` and `add` would
// refuse.
pub fn Grid.symmetries_among(self, candidates: [Symmetry]) -> List<Symmetry> {
  claim if compares_consistently<T>() {
    result == candidates.filter(one => has(@expanded(), @layout.shape, one))
  }

  // Whatever the type, none is missed or made up.
  claim every one in candidates { not has(@expanded(), @layout.shape, one) or result.has(one) }
  claim every one in result { candidates.has(one) }

  sift(@values, @layout.value, candidates)
}

// Returns a short list from which every symmetry of the visible values follows, whatever is
// declared. All of it can be added with no conflict. NOTES.md gives its order.
pub fn Grid.find_symmetries(self) -> List<Symmetry> {
  claim has_all(@expanded(), @layout.shape, result)

  // A grid that shows the same values and declares them all enforces just the symmetries it has.
  claim every other: Grid<T> {
    if is_lawful<T>() and shows_and_declares(other, self, result) {
      enforces_just_what_it_has(other)
    }
  } by {
    nothing_found_is_missed(other, self, result)
  }

  search.find_symmetries(@picture(), @layout.shape)
}

// The mirrors and turns about the middle that fit the grid, and then the shifts along a row or a
// column that divide it evenly, shortest first.
pub fn Grid.usual_candidates(self) -> List<Symmetry> { symmetries.usual_candidates(@layout.shape) }

// Whether a value keeps Turnable's rules. Call it from the tests of a type of your own.
pub fn turns_consistently<T: Turnable>(value: T) -> Bool {
  // These are the rules that `is_lawful` asks of every value.
  claim result == turnable.keeps_turning_rules(value)

  turnable.turns_consistently(value)
}

fn Grid.picture(self) -> List<T> {
  claim identical(result[..], @expanded())

  pictures.unpack(@values, @layout.value)
}

fn from_picture<T: Turnable>(picture: [T], shape: Shape, declared: [Symmetry]) -> Grid<T>
    fails Problem {
  require picture.size == shape.cell_count()
  claim if succeeds { result.layout.shape == shape and result.declared == declared }
  claim if is_lawful<T>() { succeeds == has_all(picture, shape, declared) }
  claim if is_lawful<T>() and succeeds { result.expanded() == picture }
  claim if is_lawful<T>() and not all_fit(declared, shape) {
    fails problem and names_misfit(problem, declared, shape)
  }

  claim if is_lawful<T>() and fails and all_fit(declared, shape) { fails :conflicts(_) }
  claim if is_lawful<T>() and fails :conflicts(listed) {
    are_conflicts(listed, picture, shape, declared)
  }

  if picture.find_where(value => turnable.holds_nan(value)) is some(index) {
    fail :not_a_number(shape.cell_at(index))
  }

  layout = layout_for(shape, declared)
  proof if is_lawful<T>() { declared_or_all_motions(picture, layout, declared) }
  conflicts = pictures.conflicts(picture, layout)
  if not conflicts.is_empty() { fail :conflicts(conflicts) }

  values = pictures.pack(picture, layout)
  assemble(copy declared, layout, values)
}

// Every grid is put together here.
fn assemble<T: Turnable>(
  take declared: List<Symmetry>,
  take layout: Layout,
  take values: List<T>,
) -> Grid<T> {
  proved require is_layout_for(layout, declared) and values.size == layout.sets.size
  proved require if is_lawful<T>() { suit_their_sets(values, layout) }

  Grid { wordings: Set.of(declared), declared, layout: Frozen.of(layout), values }
}
