// The package's claims about values suppose that their type is lawful. This shows that the
// package's own types are, apart from those with floats. A type that turned the wrong way, or not
// at all, could be lawful too, so it also says how each one turns.

import ./symgrid { Grid, Symmetry }
import ./src/orientation { Orientation, step_after }
import ./src/turnable { Arrow, Turnable, Vector, compares_consistently, is_lawful }

pub proof fn directed_types_are_lawful() {
  claim is_lawful<Arrow>() and is_lawful<Arrow?>()
  claim is_lawful<Orientation>() and is_lawful<Orientation?>()
}

pub proof fn plain_types_are_lawful() {
  claim is_lawful<Bool>() and is_lawful<Char>() and is_lawful<Text>()
  claim is_lawful<Int>() and is_lawful<i8>() and is_lawful<i16>() and is_lawful<i32>()
  claim is_lawful<u8>() and is_lawful<u16>() and is_lawful<u32>() and is_lawful<u64>()
}

// That's all that `symmetries_among` supposes, so its claim covers floats too.
pub proof fn float_types_compare_consistently() {
  claim compares_consistently<F32>() and compares_consistently<F64>()
  claim compares_consistently<Vector>()
}

pub proof fn optionals_compare_consistently<T: Turnable>() {
  require compares_consistently<T>()
  claim compares_consistently<T?>()
}

pub proof fn lawful_types_compare_consistently<T: Turnable>() {
  require is_lawful<T>()
  claim compares_consistently<T>()
}

pub proof fn arrows_turn_as_steps_do(arrow: Arrow, turn: Orientation) {
  claim (arrow.turned(turn).x, arrow.turned(turn).y) == step_after(turn, arrow.x, arrow.y)
}

// Each point of the motif is laid in its cell, and then turned with the cell.
pub proof fn motifs_turn_with_their_cells(motif: Orientation, turn: Orientation, x: Int, y: Int) {
  spec laid = step_after(motif, x, y)
  claim step_after(motif.turned(turn), x, y) == step_after(turn, laid.0, laid.1)
}

pub proof fn vectors_turn_as_geometry_says(vector: Vector, turn: Orientation) {
  require not vector.x.is_nan(), not vector.y.is_nan()

  spec x = vector.x
  spec y = vector.y
  claim (vector.turned(turn).x, vector.turned(turn).y) == match turn {
    :unchanged => (x, y)
    :quarter_turn => (-y, x)
    :half_turn => (-x, -y)
    :three_quarter_turn => (y, -x)
    :vertical_mirror => (-x, y)
    :horizontal_mirror => (x, -y)
    :diagonal_mirror => (y, x)
    :antidiagonal_mirror => (-y, -x)
  }
}

// A grid takes values that are `==` as the same, but a heading tells 0.0 from -0.0. Since no turn
// makes a negative zero, a grid of vectors shows none unless it was given one.
pub proof fn turns_make_no_negative_zero(vector: Vector, turn: Orientation) {
  claim has_negative_zero(vector.turned(turn)) == has_negative_zero(vector)
}

// A cell on a mirror line or a turning center can be reached by several routes, and relaxing may
// change which one is used. They all show the same vector, down to the signs of its zeros.
pub proof fn equal_turns_of_a_vector_are_alike(vector: Vector, a: Orientation, b: Orientation) {
  claim if vector.turned(a) == vector.turned(b) { identical(vector.turned(a), vector.turned(b)) }
}

pub proof fn vectors_turn_consistently(vector: Vector, first: Orientation, second: Orientation) {
  claim identical(vector.turned(:unchanged), vector)
  claim identical(vector.turned(first).turned(second), vector.turned(first.then(second)))
}

pub proof fn optionals_turn_what_they_hold<T: Turnable>(value: T?, turn: Orientation) {
  claim if value is some(held) {
    identical(value.turned(turn), some(held.turned(turn)))
  } else {
    value.turned(turn) is none
  }
}

pub proof fn plain_types_have_no_direction() {
  claim never_turns<Bool>() and never_turns<Char>() and never_turns<Text>()
  claim never_turns<Int>() and never_turns<i8>() and never_turns<i16>() and never_turns<i32>()
  claim never_turns<u8>() and never_turns<u16>() and never_turns<u32>() and never_turns<u64>()
  claim never_turns<F32>() and never_turns<F64>()
}

// Everything that finding lists can be added, and that changes no visible value. The grid then
// enforces exactly the symmetries that it has.
pub fn add_all_found<T: Turnable>(edit grid: Grid<T>) {
  claim if is_lawful<T>() { succeeds and grid.expanded() == (old grid).expanded() }
  claim if is_lawful<T>() {
    every symmetry: Symmetry { grid.enforces(symmetry) == grid.has_symmetry(symmetry) }
  }

  found = grid.find_symmetries()
  for done, symmetry in found {
    invariant if is_lawful<T>() { looks_the_same(grid, old grid) }
    invariant every added in found[..done] { grid.declared.has(added) }

    grid.add(symmetry)
  }
}

pub proof fn finding_sees_only_visible_values<T: Turnable>(a: Grid<T>, b: Grid<T>) {
  require a.width() == b.width(), a.height() == b.height(), identical(a.expanded(), b.expanded())
  claim a.find_symmetries() == b.find_symmetries()
}

spec fn looks_the_same<T: Turnable>(a: Grid<T>, b: Grid<T>) -> Bool {
  a.width() == b.width() and a.height() == b.height() and a.expanded() == b.expanded()
}

spec fn never_turns<T: Turnable>() -> Bool {
  every value: T {
    every turn: Orientation { identical(value.turned(turn), value) }
  }
}

spec fn has_negative_zero(vector: Vector) -> Bool {
  identical(vector.x, -0.0) or identical(vector.y, -0.0)
}
