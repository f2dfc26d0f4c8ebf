// Lemmas about routes from one cell to another.

part of layout

proof fn leads_by(motions: [Motion], route: Route, from: Int, to: Int, orientation: Orientation) {
  require is_route(motions, route.steps, from, to, orientation)
  claim leads(motions, from, to, orientation)
}

proof fn leads_nowhere(motions: [Motion], index: Int) {
  claim leads(motions, index, index, :unchanged)

  leads_by(motions, Route { steps: [] }, index, index, :unchanged)
}

proof fn leads_on(motions: [Motion], from: Int, to: Int, orientation: Orientation, step: Motion) {
  require leads(motions, from, to, orientation), motions.has(step)
  claim leads(motions, from, step.target(to), orientation.then(step.orientation))

  prove every route: Route {
    if is_route(motions, route.steps, from, to, orientation) {
      leads(motions, from, step.target(to), orientation.then(step.orientation))
    }
  } by {
    longer = Route { steps: route.steps + [step] }
    leads_by(motions, longer, from, step.target(to), orientation.then(step.orientation))
  }
}

// Two routes that end at one cell join into one, which goes out by the first and back by the
// second.
pub proof fn routes_meet(
  motions: [Motion],
  shape: Shape,
  from: Int,
  to: Int,
  meeting: Int,
  out: Orientation,
  back: Orientation,
) {
  require are_reversible(motions, shape), 0 <= to < shape.cell_count()
  require leads(motions, from, meeting, out), leads(motions, to, meeting, back)
  claim leads(motions, from, to, out.then(back.inverse()))

  prove every route: Route {
    if is_route(motions, route.steps, to, meeting, back) {
      leads(motions, from, to, out.then(back.inverse()))
    }
  } by {
    retrace(motions, shape, route.steps, from, to, out)
  }
}

proof fn retrace(
  motions: [Motion],
  shape: Shape,
  steps: [Motion],
  from: Int,
  to: Int,
  out: Orientation,
) {
  require are_reversible(motions, shape), 0 <= to < shape.cell_count()
  require every step in steps { motions.has(step) }
  require leads(motions, from, end_of(steps, to), out)
  claim leads(motions, from, to, out.then(turn_of(steps).inverse()))

  if steps.last() is some(last) {
    earlier = steps[..steps.size - 1]
    inverse_undoes(last, end_of(earlier, to))
    leads_on(motions, from, end_of(steps, to), out, last.inverse())
    retrace(motions, shape, earlier, from, to, out.then(last.orientation.inverse()))
    inverse_reverses(out, turn_of(earlier), last.orientation)
  }
}

pub proof fn leads_to_first(layout: Layout, index: Int) {
  require 0 <= index < layout.places.size

  spec place = layout.places[index]
  claim leads(layout.motions, index, layout.sets[place.set].first, place.orientation.inverse())

  leads_nowhere(layout.motions, index)
  routes_meet(
    layout.motions,
    layout.shape,
    index,
    layout.sets[place.set].first,
    index,
    :unchanged,
    place.orientation,
  )
}

// Each set is stored once: two cells share a value just if the motions lead from one to the other.
pub proof fn sets_are_related_cells(layout: Layout, index: Int) {
  require 0 <= index < layout.places.size
  claim every other, place in layout.places {
    (place.set == layout.places[index].set) == are_related(layout.motions, index, other)
  }

  here = layout.places[index]
  prove every other, place in layout.places {
    if place.set == here.set { are_related(layout.motions, index, other) }
  } by {
    // Both cells lead to the first of their set.
    leads_to_first(layout, index)
    leads_to_first(layout, other)
    routes_meet(
      layout.motions,
      layout.shape,
      index,
      other,
      layout.sets[here.set].first,
      here.orientation.inverse(),
      place.orientation.inverse(),
    )
  }

  prove every other, place in layout.places {
    every orientation: Orientation {
      if leads(layout.motions, index, other, orientation) { place.set == here.set }
    }
  } by {
    prove every route: Route {
      if is_route(layout.motions, route.steps, index, other, orientation) { place.set == here.set }
    } by {
      stays_in_set(layout, route.steps, index)
    }
  }
}

proof fn stays_in_set(layout: Layout, steps: [Motion], from: Int) {
  require 0 <= from < layout.places.size, every step in steps { layout.motions.has(step) }
  claim 0 <= end_of(steps, from) < layout.places.size
    and layout.places[end_of(steps, from)].set == layout.places[from].set

  if steps.last() is some(last) { stays_in_set(layout, steps[..steps.size - 1], from) }
}

proof fn closed_search_has_whole_set(layout: Layout, found: Set<Int>, index: Int) {
  require 0 <= index < layout.places.size, found.has(index)
  require every at in found { has_images(found, layout.motions, at) }
  claim every other, place in layout.places {
    place.set != layout.places[index].set or found.has(other)
  }

  sets_are_related_cells(layout, index)
  prove every other in 0..layout.places.size {
    every orientation: Orientation {
      if leads(layout.motions, index, other, orientation) { found.has(other) }
    }
  } by {
    prove every route: Route {
      if is_route(layout.motions, route.steps, index, other, orientation) { found.has(other) }
    } by {
      stays_found(layout, found, route.steps, index)
    }
  }
}

proof fn stays_found(layout: Layout, found: Set<Int>, steps: [Motion], from: Int) {
  require 0 <= from < layout.places.size,
    found.has(from),
    every step in steps { layout.motions.has(step) }
  require every at in found { has_images(found, layout.motions, at) }
  claim 0 <= end_of(steps, from) < layout.places.size and found.has(end_of(steps, from))

  if steps.last() is some(last) { stays_found(layout, found, steps[..steps.size - 1], from) }
}

proof fn inverse_reverses(start: Orientation, a: Orientation, b: Orientation) {
  claim start.then(a.then(b).inverse()) == start.then(b.inverse()).then(a.inverse())
}
