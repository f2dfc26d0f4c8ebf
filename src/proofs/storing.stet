// Lemmas that testing a value as it would be stored comes to the same as following the symmetries.

part of storing

// `set` tests a value as it would be stored. That comes to the same as testing it at its cell.
pub proof fn stored_value_suits<T: Turnable>(layout: Layout, index: Int, value: T) {
  require is_lawful<T>(), 0 <= index < layout.places.size

  spec place = layout.places[index]
  spec set = layout.sets[place.set]
  spec stored = value.turned(place.orientation.inverse())
  claim stored == stored and stored.turned(place.orientation) == value
  claim turnable.is_fixed_by(stored, set.fixed_by)
    == is_unchanged_between(value, layout.motions, index, index)

  back = place.orientation.inverse()
  turnable.turns_compose(value, back, place.orientation)
  prove every turn: Orientation {
    if turnable.is_fixed_by(stored, set.fixed_by) and leads(layout.motions, index, index, turn) {
      value.turned(turn) == value
    }
  } by {
    pictures.shown_value_is_carried(stored, layout, index, index, turn)
  }

  prove every turn: Orientation {
    if is_unchanged_between(value, layout.motions, index, index) and set.fixed_by.has(turn) {
      stored.turned(turn) == stored
    }
  } by {
    // Go from the cell to the first of its set, round by `turn`, and back.
    layouts.leads_to_first(layout, index)
    layouts.routes_meet(layout.motions, layout.shape, index, set.first, set.first, back, turn)
    there = back.then(turn.inverse())
    layouts.routes_meet(layout.motions, layout.shape, index, index, set.first, back, there)
    round = back.then(there.inverse())
    prove round.then(back) == back.then(turn)
    turnable.turns_compose(value, round, back)
    turnable.turns_compose(value, back, turn)
  }
}

// `fill` compares values as they would be stored. These two show that it comes to the same as
// following the symmetries from one cell to the other.
proof fn alike_cells_agree<T: Turnable>(value: T, layout: Layout, one: Int, other: Int) {
  require is_lawful<T>(), can_store(value, layout, one), store_alike(value, layout, one, other)
  claim is_unchanged_between(value, layout.motions, one, other)

  layouts.sets_are_related_cells(layout, one)
  stored_value_suits(layout, one, value)
  stored_value_suits(layout, other, value)
  prove every turn: Orientation {
    if leads(layout.motions, one, other, turn) { value.turned(turn) == value }
  } by {
    pictures.shown_value_is_carried(stored_for(value, layout.places[one]), layout, one, other, turn)
  }
}

proof fn clash_is_real<T: Turnable>(value: T, layout: Layout, one: Int, other: Int) {
  require is_lawful<T>(), 0 <= one < layout.places.size, 0 <= other < layout.places.size
  require not store_alike(value, layout, one, other)
  claim one != other and not is_unchanged_between(value, layout.motions, one, other)

  first = layout.sets[layout.places[one].set].first
  out = layout.places[one].orientation.inverse()
  back = layout.places[other].orientation.inverse()
  layouts.leads_to_first(layout, one)

  // The other cell leads there too, so the two routes join into one from cell to cell.
  layouts.leads_to_first(layout, other)
  layouts.routes_meet(layout.motions, layout.shape, one, other, first, out, back)
  across = out.then(back.inverse())
  prove across.then(back) == out
  turnable.turns_compose(value, across, back)
}
