// Lemmas that tie a grid's claims to those about layouts and pictures.

part of symgrid

// `set` tests a value as it would be stored. That comes to the same as testing it at its cell.
proof fn stored_value_suits<T: Turnable>(layout: Layout, index: Int, value: T) {
  require is_lawful<T>(), 0 <= index < layout.places.size

  spec place = layout.places[index]
  spec set = layout.sets[place.set]
  spec stored = value.turned(place.orientation.inverse())
  claim stored == stored and stored.turned(place.orientation) == value
  claim turnable.is_fixed_by(stored, set.fixed_by)
    == is_unchanged_in_place(value, layout.motions, index)

  back = place.orientation.inverse()
  turnable.turns_compose(value, back, place.orientation)
  prove every turn: Orientation {
    if turnable.is_fixed_by(stored, set.fixed_by) and leads(layout.motions, index, index, turn) {
      value.turned(turn) == value
    }
  } by {
    pictures.shown_value_is_carried(stored, layout, index, index, turn)
  }

  prove every turn: Orientation {
    if is_unchanged_in_place(value, layout.motions, index) and set.fixed_by.has(turn) {
      stored.turned(turn) == stored
    }
  } by {
    // Go from the cell to the first of its set, round by `turn`, and back.
    layouts.leads_to_first(layout, index)
    layouts.routes_meet(layout.motions, layout.shape, index, set.first, set.first, back, turn)
    there = back.then(turn.inverse())
    layouts.routes_meet(layout.motions, layout.shape, index, index, set.first, back, there)
    round = back.then(there.inverse())
    prove round.then(back) == back.then(turn)
    turnable.turns_compose(value, round, back)
    turnable.turns_compose(value, back, turn)
  }
}

// The cell's set may hold what the cell needs it to.
spec fn can_store<T: Turnable>(value: T, layout: Layout, index: Int) -> Bool {
  0 <= index < layout.places.size
    and turnable.is_fixed_by(
      stored_for(value, layout.places[index]),
      layout.sets[layout.places[index].set].fixed_by,
    )
}

// If the cells share a set, they need it to hold the same value.
spec fn store_alike<T: Turnable>(value: T, layout: Layout, one: Int, other: Int) -> Bool {
  0 <= one < layout.places.size
    and 0 <= other < layout.places.size
    and (layout.places[one].set != layout.places[other].set
      or stored_for(value, layout.places[one]) == stored_for(value, layout.places[other]))
}

// `fill` compares values as they would be stored. These two show that it comes to the same as
// following the symmetries from one cell to the other.
proof fn alike_cells_agree<T: Turnable>(value: T, layout: Layout, one: Int, other: Int) {
  require is_lawful<T>(), can_store(value, layout, one), store_alike(value, layout, one, other)
  claim is_unchanged_between(value, layout.motions, one, other)

  layouts.sets_are_related_cells(layout, one)
  stored_value_suits(layout, one, value)
  stored_value_suits(layout, other, value)
  prove every turn: Orientation {
    if leads(layout.motions, one, other, turn) { value.turned(turn) == value }
  } by {
    pictures.shown_value_is_carried(stored_for(value, layout.places[one]), layout, one, other, turn)
  }
}

proof fn clash_is_real<T: Turnable>(value: T, layout: Layout, one: Int, other: Int) {
  require is_lawful<T>(), 0 <= one < layout.places.size, 0 <= other < layout.places.size
  require not store_alike(value, layout, one, other)
  claim one != other and not is_unchanged_between(value, layout.motions, one, other)

  first = layout.sets[layout.places[one].set].first
  out = layout.places[one].orientation.inverse()
  back = layout.places[other].orientation.inverse()
  layouts.leads_to_first(layout, one)

  // The other cell leads there too, so the two routes join into one from cell to cell.
  layouts.leads_to_first(layout, other)
  layouts.routes_meet(layout.motions, layout.shape, one, other, first, out, back)
  across = out.then(back.inverse())
  prove across.then(back) == out
  turnable.turns_compose(value, across, back)
}

proof fn enforced_motion_is_kept<T: Turnable>(grid: Grid<T>, motion: Motion) {
  require is_lawful<T>()
  require motion.shape == grid.layout.shape, imply(grid.layout.motions, motion)
  claim keeps(grid.expanded(), motion)

  pictures.shown_picture_is_symmetric(grid.values, grid.layout.value, grid.expanded())
  pictures.implied_motion_is_kept(grid.expanded(), grid.layout.value, motion)
}

proof fn nothing_found_is_missed<T: Turnable>(grid: Grid<T>, shown: Grid<T>, found: [Symmetry]) {
  require is_lawful<T>(), shows_and_declares(grid, shown, found)
  require search.misses_nothing(found, shown.expanded(), shown.layout.shape)
  claim enforces_just_what_it_has(grid)

  pictures.shown_picture_is_symmetric(grid.values, grid.layout.value, grid.expanded())
  prove search.fits_found(grid.layout.value, shown.expanded(), found)
}
