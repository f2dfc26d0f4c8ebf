// Lemmas about routes from one cell to another.

part of layout

proof fn leads_by(motions: [Motion], route: Route, from: Int, to: Int, orientation: Orientation) {
  require is_route(motions, route.steps, from, to, orientation)
  claim leads(motions, from, to, orientation)
}

proof fn leads_nowhere(motions: [Motion], index: Int) {
  claim leads(motions, index, index, :unchanged)

  leads_by(motions, Route { steps: [] }, index, index, :unchanged)
}

proof fn leads_on(motions: [Motion], from: Int, to: Int, orientation: Orientation, step: Motion) {
  require leads(motions, from, to, orientation), motions.has(step)
  claim leads(motions, from, step.target(to), orientation.then(step.orientation))

  prove every route: Route {
    if is_route(motions, route.steps, from, to, orientation) {
      leads(motions, from, step.target(to), orientation.then(step.orientation))
    }
  } by {
    longer = Route { steps: route.steps + [step] }
    leads_by(motions, longer, from, step.target(to), orientation.then(step.orientation))
  }
}

// Two routes that end at one cell join into one, which goes out by the first and back by the
// second.
pub proof fn routes_meet(
  motions: [Motion],
  shape: Shape,
  from: Int,
  to: Int,
  meeting: Int,
  out: Orientation,
  back: Orientation,
) {
  require are_reversible(motions, shape), 0 <= to < shape.cell_count()
  require leads(motions, from, meeting, out), leads(motions, to, meeting, back)
  claim leads(motions, from, to, out.then(back.inverse()))

  prove every route: Route {
    if is_route(motions, route.steps, to, meeting, back) {
      leads(motions, from, to, out.then(back.inverse()))
    }
  } by {
    retrace(motions, shape, route.steps, from, to, out)
  }
}

proof fn retrace(
  motions: [Motion],
  shape: Shape,
  steps: [Motion],
  from: Int,
  to: Int,
  out: Orientation,
) {
  require are_reversible(motions, shape), 0 <= to < shape.cell_count()
  require every step in steps { motions.has(step) }
  require leads(motions, from, end_of(steps, to), out)
  claim leads(motions, from, to, out.then(turn_of(steps).inverse()))

  if steps.last() is some(last) {
    earlier = steps[..steps.size - 1]
    inverse_undoes(last, end_of(earlier, to))
    leads_on(motions, from, end_of(steps, to), out, last.inverse())
    retrace(motions, shape, earlier, from, to, out.then(last.orientation.inverse()))
    inverse_reverses(out, turn_of(earlier), last.orientation)
  }
}

pub proof fn leads_to_first(layout: Layout, index: Int) {
  require 0 <= index < layout.places.size

  spec place = layout.places[index]
  claim leads(layout.motions, index, layout.sets[place.set].first, place.orientation.inverse())

  leads_nowhere(layout.motions, index)
  routes_meet(
    layout.motions,
    layout.shape,
    index,
    layout.sets[place.set].first,
    index,
    :unchanged,
    place.orientation,
  )
}

// Each set is stored once: two cells share a value just if the motions lead from one to the other.
pub proof fn sets_are_related_cells(layout: Layout, index: Int) {
  require 0 <= index < layout.places.size
  claim every other, place in layout.places {
    (place.set == layout.places[index].set) == are_related(layout.motions, index, other)
  }

  here = layout.places[index]
  prove every other, place in layout.places {
    if place.set == here.set { are_related(layout.motions, index, other) }
  } by {
    // Both cells lead to the first of their set.
    leads_to_first(layout, index)
    leads_to_first(layout, other)
    routes_meet(
      layout.motions,
      layout.shape,
      index,
      other,
      layout.sets[here.set].first,
      here.orientation.inverse(),
      place.orientation.inverse(),
    )
  }

  prove every other, place in layout.places {
    every orientation: Orientation {
      if leads(layout.motions, index, other, orientation) { place.set == here.set }
    }
  } by {
    prove every route: Route {
      if is_route(layout.motions, route.steps, index, other, orientation) { place.set == here.set }
    } by {
      stays_in_set(layout, route.steps, index)
    }
  }
}

proof fn stays_in_set(layout: Layout, steps: [Motion], from: Int) {
  require 0 <= from < layout.places.size, every step in steps { layout.motions.has(step) }
  claim 0 <= end_of(steps, from) < layout.places.size
    and layout.places[end_of(steps, from)].set == layout.places[from].set

  if steps.last() is some(last) { stays_in_set(layout, steps[..steps.size - 1], from) }
}

proof fn closed_search_has_whole_set(layout: Layout, found: Set<Int>, index: Int) {
  require 0 <= index < layout.places.size, found.has(index)
  require every at in found { has_images(found, layout.motions, at) }
  claim every other, place in layout.places {
    place.set != layout.places[index].set or found.has(other)
  }

  sets_are_related_cells(layout, index)
  prove every other in 0..layout.places.size {
    every orientation: Orientation {
      if leads(layout.motions, index, other, orientation) { found.has(other) }
    }
  } by {
    prove every route: Route {
      if is_route(layout.motions, route.steps, index, other, orientation) { found.has(other) }
    } by {
      stays_found(layout, found, route.steps, index)
    }
  }
}

proof fn stays_found(layout: Layout, found: Set<Int>, steps: [Motion], from: Int) {
  require 0 <= from < layout.places.size,
    found.has(from),
    every step in steps { layout.motions.has(step) }
  require every at in found { has_images(found, layout.motions, at) }
  claim 0 <= end_of(steps, from) < layout.places.size and found.has(end_of(steps, from))

  if steps.last() is some(last) { stays_found(layout, found, steps[..steps.size - 1], from) }
}

proof fn inverse_reverses(start: Orientation, a: Orientation, b: Orientation) {
  claim start.then(a.then(b).inverse()) == start.then(b.inverse()).then(a.inverse())
}

// Nothing is lost by leaving out the implied motions: the rest lead wherever the declared ones do.
pub proof fn declared_routes_are_kept(
  layout: Layout,
  declared: [Motion],
  steps: [Motion],
  from: Int,
) {
  require 0 <= from < layout.places.size, every step in steps { declared.has(step) }
  require every motion in declared {
    motion.shape == layout.shape and imply(layout.motions, motion)
  }

  claim 0 <= end_of(steps, from) < layout.places.size
    and leads(layout.motions, from, end_of(steps, from), turn_of(steps))

  if steps.last() is some(last) {
    earlier = steps[..steps.size - 1]
    declared_routes_are_kept(layout, declared, earlier, from)
    (middle, to) = (end_of(earlier, from), end_of(steps, from))
    routes_join(layout.motions, layout.shape, from, middle, to, turn_of(earlier), last.orientation)
  }
}

proof fn own_motion_is_implied(motions: [Motion], motion: Motion) {
  require motions.has(motion)
  claim imply(motions, motion)

  prove every index in 0..motion.shape.cell_count() {
    leads(motions, index, motion.target(index), motion.orientation)
  } by {
    leads_nowhere(motions, index)
    leads_on(motions, index, index, :unchanged, motion)
  }
}

proof fn more_motions_imply(fewer: [Motion], more: [Motion], motion: Motion) {
  require imply(fewer, motion), every one in fewer { more.has(one) }
  claim imply(more, motion)

  prove every index in 0..motion.shape.cell_count() {
    leads(more, index, motion.target(index), motion.orientation)
  } by {
    more_motions_lead(fewer, more, index, motion.target(index), motion.orientation)
  }
}

proof fn more_motions_lead(fewer: [Motion], more: [Motion], from: Int, to: Int, turn: Orientation) {
  require leads(fewer, from, to, turn), every one in fewer { more.has(one) }
  claim leads(more, from, to, turn)
}

proof fn first_cell_decides(
  motions: [Motion],
  motion: Motion,
  arriving: Orientation,
  fixed_by: OrientationSet,
) {
  spec difference = motion.orientation.then(arriving.inverse())

  require are_reversible(motions, motion.shape), leads(motions, 0, motion.target(0), arriving)
  require leads_back(motions, 0, fixed_by), is_generated(difference, fixed_by)

  claim imply(motions, motion)

  // Go round the first cell by the difference, and then out to its image.
  generated_turn_leads_back(motions, motion.shape, fixed_by, difference)
  routes_join(motions, motion.shape, 0, 0, motion.target(0), difference, arriving)
  prove difference.then(arriving) == motion.orientation
  prove every index in 0..motion.shape.cell_count() {
    leads(motions, index, motion.target(index), motion.orientation)
  } by {
    leads_alike(motions, motion, index)
  }
}

// A route that does what the motion does to the first cell does so to every cell, since both turn
// the gap between the two cells in the same way.
proof fn leads_alike(motions: [Motion], motion: Motion, index: Int) {
  require are_reversible(motions, motion.shape), 0 <= index < motion.shape.cell_count()
  require leads(motions, 0, motion.target(0), motion.orientation)
  claim leads(motions, index, motion.target(index), motion.orientation)

  prove every route: Route {
    if is_route(motions, route.steps, 0, motion.target(0), motion.orientation) {
      leads(motions, index, motion.target(index), motion.orientation)
    }
  } by {
    route_turns_gap(route.steps, motion.shape, 0, index)
    motion_turns_gap(motion, 0, index)
  }
}

proof fn route_turns_gap(steps: [Motion], shape: Shape, a: Int, b: Int) {
  require 0 <= a < shape.cell_count(), 0 <= b < shape.cell_count()
  require every step in steps { step.shape == shape }
  claim 0 <= end_of(steps, a) < shape.cell_count() and 0 <= end_of(steps, b) < shape.cell_count()
  claim shape.allows(turn_of(steps))
  claim gap(shape, end_of(steps, a), end_of(steps, b))
    == turned_gap(shape, gap(shape, a, b), turn_of(steps))

  if steps.last() is some(last) {
    earlier = steps[..steps.size - 1]
    route_turns_gap(earlier, shape, a, b)
    motion_turns_gap(last, end_of(earlier, a), end_of(earlier, b))
    gap_turns_compose(shape, gap(shape, a, b), turn_of(earlier), last.orientation)
  }
}

// The turns that lead from the first cell back to itself make a group.
proof fn generated_turn_leads_back(
  motions: [Motion],
  shape: Shape,
  fixed_by: OrientationSet,
  turn: Orientation,
) {
  require are_reversible(motions, shape), leads_back(motions, 0, fixed_by)
  require is_generated(turn, fixed_by)
  claim leads(motions, 0, 0, turn)

  leads_nowhere(motions, 0)
  group = Group { members: Orientation.all.filter(one => leads(motions, 0, 0, one)) }
  prove every one: Orientation { group.members.has(one) == leads(motions, 0, 0, one) }
  prove every first in group.members {
    every second in group.members { group.members.has(first.then(second)) }
  } by {
    routes_join(motions, shape, 0, 0, 0, first, second)
  }

  prove encloses(group, fixed_by)
}

proof fn routes_join(
  motions: [Motion],
  shape: Shape,
  from: Int,
  middle: Int,
  to: Int,
  first: Orientation,
  second: Orientation,
) {
  require are_reversible(motions, shape)
  require 0 <= middle < shape.cell_count(), 0 <= to < shape.cell_count()
  require leads(motions, from, middle, first), leads(motions, middle, to, second)
  claim leads(motions, from, to, first.then(second))

  leads_nowhere(motions, to)
  routes_meet(motions, shape, to, middle, to, :unchanged, second)
  routes_meet(motions, shape, from, to, middle, first, second.inverse())
}

// The layout has taken every route from the top left cell into account.
proof fn route_agrees_with_places(layout: Layout, to: Int, turn: Orientation) {
  spec fixed_by = layout.sets[layout.places[0].set].fixed_by

  require leads(layout.motions, 0, to, turn)

  claim shows_turned(layout.places, fixed_by, to, turn)

  prove every route: Route {
    if is_route(layout.motions, route.steps, 0, to, turn) {
      shows_turned(layout.places, fixed_by, to, turn)
    }
  } by {
    steps_agree_with_places(layout, route.steps)
  }
}

proof fn steps_agree_with_places(layout: Layout, steps: [Motion]) {
  spec fixed_by = layout.sets[layout.places[0].set].fixed_by

  require every step in steps { layout.motions.has(step) }

  claim shows_turned(layout.places, fixed_by, end_of(steps, 0), turn_of(steps))

  if steps.last() is some(last) {
    earlier = steps[..steps.size - 1]
    steps_agree_with_places(layout, earlier)
    (from, to) = (layout.places[end_of(earlier, 0)], layout.places[end_of(steps, 0)])
    differences_add_up(turn_of(earlier), from, last.orientation, to, fixed_by)
  }
}

proof fn differences_add_up(
  turn: Orientation,
  from: Place,
  step: Orientation,
  to: Place,
  fixed_by: OrientationSet,
) {
  spec before = turn.then(from.orientation.inverse())
  spec after = turn.then(step).then(to.orientation.inverse())

  require is_generated(before, fixed_by), agree(from, step, to, fixed_by)

  claim is_generated(after, fixed_by)

  prove after == before.then(from.orientation.then(step).then(to.orientation.inverse()))
}

pub proof fn imply_by_shift(motions: [Motion], first: Motion, second: Motion) {
  require first.shape == second.shape, first.orientation == second.orientation
  require are_reversible(motions, first.shape)
  require imply(motions, first), imply(motions, shift_between(first, second))
  claim imply(motions, second)

  like_motions_differ_by_shift(first, second, 0)
  imply_in_turn(motions, first, shift_between(first, second), second)
}

proof fn imply_in_turn(motions: [Motion], first: Motion, second: Motion, both: Motion) {
  spec shape = both.shape

  require first.shape == shape, second.shape == shape, are_reversible(motions, shape)
  require imply(motions, first), imply(motions, second)
  require both.target(0) == second.target(first.target(0))
  require both.orientation == first.orientation.then(second.orientation)

  claim imply(motions, both)

  middle = first.target(0)
  routes_join(motions, shape, 0, middle, both.target(0), first.orientation, second.orientation)
  prove every index in 0..shape.cell_count() {
    leads(motions, index, both.target(index), both.orientation)
  } by {
    leads_alike(motions, both, index)
  }
}

pub proof fn standing_still_is_implied(motions: [Motion], motion: Motion) {
  require motion.orientation is :unchanged, motion.right == 0, motion.down == 0
  claim imply(motions, motion)

  prove every index in 0..motion.shape.cell_count() {
    leads(motions, index, motion.target(index), motion.orientation)
  } by {
    leads_nowhere(motions, index)
  }
}

// The ways in which implied motions turn values make a group.
pub proof fn generated_turn_is_implied(
  motions: [Motion],
  shape: Shape,
  turns: OrientationSet,
  turn: Orientation,
) {
  require are_reversible(motions, shape), is_generated(turn, turns)
  require every one: Orientation { not turns.has(one) or can_turn(motions, shape, one) }
  claim can_turn(motions, shape, turn)

  still = Motion { shape, orientation: :unchanged, right: 0, down: 0 }
  standing_still_is_implied(motions, still)
  group = Group { members: Orientation.all.filter(one => can_turn(motions, shape, one)) }
  prove every one: Orientation { group.members.has(one) == can_turn(motions, shape, one) }
  prove every first in group.members {
    every second in group.members { group.members.has(first.then(second)) }
  } by {
    can_turn_twice(motions, shape, first, second)
  }

  prove encloses(group, turns)
}

proof fn can_turn_twice(motions: [Motion], shape: Shape, a: Orientation, b: Orientation) {
  require are_reversible(motions, shape), can_turn(motions, shape, a), can_turn(motions, shape, b)
  claim can_turn(motions, shape, a.then(b))

  prove every first: Motion {
    every second: Motion {
      if is_implied_turn(motions, shape, a, first) and is_implied_turn(motions, shape, b, second) {
        can_turn(motions, shape, a.then(b))
      }
    }
  } by {
    both = motion_to(shape, second.target(first.target(0)), a.then(b))
    imply_in_turn(motions, first, second, both)
  }
}

// The motions imply one that turns values this way.
pub spec fn can_turn(motions: [Motion], shape: Shape, turn: Orientation) -> Bool {
  opaque

  any motion: Motion { is_implied_turn(motions, shape, turn, motion) }
}

pub spec fn is_implied_turn(
  motions: [Motion],
  shape: Shape,
  turn: Orientation,
  motion: Motion,
) -> Bool {
  motion.shape == shape and motion.orientation == turn and imply(motions, motion)
}
