// Says what a set has to store for its cells to show a value, or why it can't.

part proofs/storing

import ./declaration { is_layout_for }
import ./layout as layouts { CellSet, Layout, Place, leads }
import ./orientation { Orientation }
import ./picture as pictures
import ./problem { Problem }
import ./shape { Cell, Shape, is_between }
import ./symmetry { Motion, Symmetry }
import ./turnable { Turnable, is_lawful }

// What a set has to store for its cell at this place to show the value.
pub fn stored_for<T: Turnable>(value: T, place: Place) -> T {
  value.turned(place.orientation.inverse())
}

// Fails unless the value can be stored for the set. The cell is the one to blame.
pub fn check_value<T: Turnable>(stored: T, set: CellSet, cell: Cell) fails Problem {
  if turnable.holds_nan(stored) { fail :not_a_number(cell) }
  if not turnable.is_fixed_by(stored, set.fixed_by) { fail :value_not_symmetric(cell) }
}

// Fails unless all the cells can show the value at once.
pub fn check_fill<T: Turnable>(value: T, layout: Layout, indexes: [Int]) fails Problem {
  proved require not indexes.is_empty()
  proved require every index in indexes { 0 <= index < layout.places.size }
  claim if is_lawful<T>() and succeeds {
    every index in indexes { can_store(value, layout, index) }
  }

  claim if is_lawful<T>() and succeeds {
    every one in indexes {
      every other in indexes { store_alike(value, layout, one, other) }
    }
  }

  claim every one in indexes {
    every other in indexes {
      if is_lawful<T>() and succeeds { is_unchanged_between(value, layout.motions, one, other) }
    }
  } by {
    alike_cells_agree(value, layout, one, other)
  }

  claim if is_lawful<T>() and fails problem {
    any one in indexes {
      any other in indexes { blames(problem, value, layout, one, other) }
    }
  }

  // Cells that all store the same value can't clash, and then the Map would be most of the cost.
  usual = stored_for(value, layout.places[indexes[0]])
  may_clash = indexes.any(index => stored_for(value, layout.places[index]) != usual)

  var first_by_set = Map<u32, Int>()
  for done, index in indexes {
    invariant every set, first in first_by_set {
      indexes.has(first) and layout.places[first].set == set
    }

    invariant every earlier in indexes[..done] { can_store(value, layout, earlier) }
    invariant if may_clash and is_lawful<T>() {
      every earlier in indexes[..done] {
        first_by_set.get(layout.places[earlier].set) is some(first)
          and store_alike(value, layout, first, earlier)
      }
    }

    place = layout.places[index]
    stored = stored_for(value, place)
    cell = layout.shape.cell_at(index)
    proof if is_lawful<T>() { stored_value_suits(layout, index, value) }
    check_value(stored, layout.sets[place.set], cell)
    if not may_clash { continue }

    first = first_by_set.get_or_insert(place.set, index)
    if stored != stored_for(value, layout.places[first]) {
      proof if is_lawful<T>() { clash_is_real(value, layout, first, index) }
      fail :value_clashes(layout.shape.cell_at(first), cell)
    }
  }
}

// The claims above, and Grid's, are written in these terms.

// No sequence of motions that takes one cell to the other changes the value. Given one cell twice,
// this says that the value suits that cell.
pub spec fn is_unchanged_between<T: Turnable>(
  value: T,
  motions: [Motion],
  from: Int,
  to: Int,
) -> Bool {
  every turn: Orientation {
    not leads(motions, from, to, turn) or value.turned(turn) == value
  }
}

// The value is unchanged between any two of the rectangle's cells, and suits each one.
pub spec fn can_fill<T: Turnable>(value: T, layout: Layout, from: Cell, to: Cell) -> Bool {
  every one in 0..layout.places.size {
    every other in 0..layout.places.size {
      not (is_between(layout.shape, one, from, to) and is_between(layout.shape, other, from, to))
        or is_unchanged_between(value, layout.motions, one, other)
    }
  }
}

pub spec fn names_obstacle<T: Turnable>(
  problem: Problem,
  value: T,
  layout: Layout,
  from: Cell,
  to: Cell,
) -> Bool {
  any one in 0..layout.places.size {
    any other in 0..layout.places.size {
      is_between(layout.shape, one, from, to)
        and is_between(layout.shape, other, from, to)
        and blames(problem, value, layout, one, other)
    }
  }
}

// The symmetries change the value between these cells, which may be the same, and the problem names
// them.
spec fn blames<T: Turnable>(
  problem: Problem,
  value: T,
  layout: Layout,
  one: Int,
  other: Int,
) -> Bool {
  0 <= one < layout.places.size
    and 0 <= other < layout.places.size
    and not is_unchanged_between(value, layout.motions, one, other)
    and problem
      == if one == other {
        Problem.value_not_symmetric(layout.shape.cell_at(one))
      } else {
        Problem.value_clashes(layout.shape.cell_at(one), layout.shape.cell_at(other))
      }
}

// The cell's set may hold what the cell needs it to.
spec fn can_store<T: Turnable>(value: T, layout: Layout, index: Int) -> Bool {
  0 <= index < layout.places.size
    and turnable.is_fixed_by(
      stored_for(value, layout.places[index]),
      layout.sets[layout.places[index].set].fixed_by,
    )
}

// If the cells share a set, they need it to hold the same value.
spec fn store_alike<T: Turnable>(value: T, layout: Layout, one: Int, other: Int) -> Bool {
  0 <= one < layout.places.size
    and 0 <= other < layout.places.size
    and (layout.places[one].set != layout.places[other].set
      or stored_for(value, layout.places[one]) == stored_for(value, layout.places[other]))
}

// The cell is the first of its set, and symmetries that leave it in place would change the value.
pub spec fn is_unsuitable<T: Turnable>(
  value: T,
  cell: Cell,
  shape: Shape,
  declared: [Symmetry],
) -> Bool {
  any layout: Layout {
    layout.shape == shape and is_layout_for(layout, declared) and any set in layout.sets {
      shape.cell_at(set.first) == cell
        and not is_unchanged_between(value, layout.motions, set.first, set.first)
    }
  }
}
