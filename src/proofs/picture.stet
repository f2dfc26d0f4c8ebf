// Lemmas that a picture has a layout's symmetries just when one value for each set can show it.

part of picture

// The set's first cell has a value that the set may hold, and its other cells show that value.
spec fn follows_first<T: Turnable>(picture: [T], layout: Layout, number: Int) -> Bool {
  picture.size == layout.places.size
    and 0 <= number < layout.sets.size
    and shows_set(picture[layout.sets[number].first], picture, layout, number)
}

spec fn shows_set<T: Turnable>(value: T, picture: [T], layout: Layout, number: Int) -> Bool {
  picture.size == layout.places.size
    and 0 <= number < layout.sets.size
    and is_fixed_by(value, layout.sets[number].fixed_by)
    and every index, place in layout.places {
      place.set != number or picture[index] == value.turned(place.orientation)
    }
}

pub proof fn shown_picture_is_symmetric<T: Turnable>(values: [T], layout: Layout, picture: [T]) {
  require is_lawful<T>()
  require suit_their_sets(values, layout), show(values, layout, picture)
  claim keeps_all(picture, layout.motions)

  prove every number in 0..layout.sets.size { is_whole(picture, layout, number) } by {
    shown_set_is_whole(values[number], picture, layout, number)
  }
}

pub proof fn keeps_inverse<T: Turnable>(picture: [T], motion: Motion) {
  require is_lawful<T>()
  require picture.size == motion.shape.cell_count(), keeps(picture, motion)
  claim keeps(picture, motion.inverse())

  prove every index in 0..picture.size { keeps_at(picture, motion.inverse(), index) } by {
    source = motion.inverse().target(index)
    inverse_undoes(motion.inverse(), index)
    inverse_is_mutual(motion)
    turns_compose(picture[source], motion.orientation, motion.orientation.inverse())
  }
}

pub proof fn implied_motion_is_kept<T: Turnable>(picture: [T], layout: Layout, motion: Motion) {
  require is_lawful<T>()
  require picture.size == layout.places.size, keeps_all(picture, layout.motions)
  require motion.shape == layout.shape, imply(layout.motions, motion)
  claim keeps(picture, motion)

  prove every index in 0..picture.size { keeps_at(picture, motion, index) } by {
    value_is_carried(picture, layout, index, motion.target(index), motion.orientation)
  }
}

proof fn followed_set_is_whole<T: Turnable>(picture: [T], layout: Layout, number: Int) {
  require is_lawful<T>()
  require follows_first(picture, layout, number)
  claim is_whole(picture, layout, number)

  shown_set_is_whole(picture[layout.sets[number].first], picture, layout, number)
}

proof fn shown_set_is_whole<T: Turnable>(value: T, picture: [T], layout: Layout, number: Int) {
  require is_lawful<T>()
  require shows_set(value, picture, layout, number)
  claim is_whole(picture, layout, number)

  prove every index, place in layout.places {
    if place.set == number {
      every motion in layout.motions { keeps_at(picture, motion, index) }
    }
  } by {
    prove every motion in layout.motions { keeps_at(picture, motion, index) } by {
      agreeing_places_match(
        value,
        place,
        motion.orientation,
        layout.places[motion.target(index)],
        layout.sets[number].fixed_by,
      )
    }
  }
}

proof fn agreeing_places_match<T: Turnable>(
  value: T,
  from: Place,
  turn: Orientation,
  to: Place,
  fixed_by: OrientationSet,
) {
  require is_lawful<T>()
  require agree(from, turn, to, fixed_by), is_fixed_by(value, fixed_by)
  claim value.turned(to.orientation) == value.turned(from.orientation).turned(turn)

  difference = from.orientation.then(turn).then(to.orientation.inverse())
  turns_compose(value, from.orientation, turn)
  turns_compose(value, difference, to.orientation)
}

proof fn whole_set_follows_first<T: Turnable>(picture: [T], layout: Layout, number: Int) {
  require is_lawful<T>()
  require picture.size == layout.places.size, 0 <= number < layout.sets.size
  require is_whole(picture, layout, number)
  claim follows_first(picture, layout, number)

  set = layout.sets[number]

  // The value is carried round to the first cell again, and out to each of the others.
  prove every orientation: Orientation {
    if set.fixed_by.has(orientation) {
      picture[set.first].turned(orientation) == picture[set.first]
    }
  } by {
    // Each of those orientations comes from a route that ends where it began.
    value_is_carried(picture, layout, set.first, set.first, orientation)
  }

  prove every index, place in layout.places {
    if place.set == number {
      picture[index] == picture[set.first].turned(place.orientation)
    }
  } by {
    value_is_carried(picture, layout, set.first, index, place.orientation)
  }
}

proof fn value_is_carried<T: Turnable>(
  picture: [T],
  layout: Layout,
  from: Int,
  to: Int,
  orientation: Orientation,
) {
  require is_lawful<T>()
  require picture.size == layout.places.size, 0 <= from < picture.size, 0 <= to < picture.size
  require is_whole(picture, layout, layout.places[from].set)
  require leads(layout.motions, from, to, orientation)
  claim picture[to] == picture[from].turned(orientation)

  prove every route: Route {
    if is_route(layout.motions, route.steps, from, to, orientation) {
      picture[to] == picture[from].turned(orientation)
    }
  } by {
    carried_along(picture, layout, from, route.steps)
  }
}

proof fn carried_along<T: Turnable>(picture: [T], layout: Layout, from: Int, steps: [Motion]) {
  require is_lawful<T>()
  require picture.size == layout.places.size, 0 <= from < picture.size
  require is_whole(picture, layout, layout.places[from].set)
  require every step in steps { layout.motions.has(step) }
  claim 0 <= end_of(steps, from) < picture.size
    and layout.places[end_of(steps, from)].set == layout.places[from].set
    and picture[end_of(steps, from)] == picture[from].turned(turn_of(steps))

  if steps.last() is some(last) {
    earlier = steps[..steps.size - 1]
    carried_along(picture, layout, from, earlier)
    prove keeps_at(picture, last, end_of(earlier, from))
    turns_compose(picture[from], turn_of(earlier), last.orientation)
  }
}

// If a set may hold a value, then every route from one of its cells turns what that cell shows into
// what the route's last cell shows.
pub proof fn shown_value_is_carried<T: Turnable>(
  value: T,
  layout: Layout,
  from: Int,
  to: Int,
  turn: Orientation,
) {
  require is_lawful<T>(), 0 <= from < layout.places.size, 0 <= to < layout.places.size

  spec place = layout.places[from]

  require is_fixed_by(value, layout.sets[place.set].fixed_by), leads(layout.motions, from, to, turn)

  claim value.turned(place.orientation).turned(turn) == value.turned(layout.places[to].orientation)

  picture = layout.places.map(each_place => value.turned(each_place.orientation))
  shown_set_is_whole(value, picture, layout, place.set)
  value_is_carried(picture, layout, from, to, turn)
}

// Given one symmetry, the picture has another that turns values the same way just if it repeats by
// the shift between them.
pub proof fn like_symmetries_repeat<T: Turnable>(picture: [T], first: Motion, second: Motion) {
  require compares_consistently<T>(), picture.size == first.shape.cell_count()
  require first.shape == second.shape, first.orientation == second.orientation
  require keeps(picture, first)

  spec shift = shift_between(first, second)
  claim keeps(picture, second) == repeats_by(picture, shift)

  prove every index in 0..picture.size {
    if repeats_by(picture, shift) { keeps_at(picture, second, index) }
  } by {
    like_motions_differ_by_shift(first, second, index)
  }

  prove every index in 0..picture.size {
    if keeps(picture, second) { picture[shift.target(index)] == picture[index] }
  } by {
    source = first.inverse().target(index)
    inverse_undoes(first.inverse(), index)
    inverse_is_mutual(first)
    like_motions_differ_by_shift(first, second, source)
  }
}

// A lawful value is unchanged by a shift, so a picture that repeats by one has it as a symmetry.
pub proof fn keeps_shift_between<T: Turnable>(picture: [T], first: Motion, second: Motion) {
  require is_lawful<T>(), picture.size == first.shape.cell_count()
  require first.shape == second.shape, first.orientation == second.orientation
  require keeps(picture, first), keeps(picture, second)
  claim keeps(picture, shift_between(first, second))

  like_symmetries_repeat(picture, first, second)
}
