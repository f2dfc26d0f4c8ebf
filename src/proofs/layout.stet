// Lemmas about routes from one cell to another.

part of layout

proof fn leads_by(motions: [Motion], route: Route, from: Int, to: Int, orientation: Orientation) {
  require is_route(motions, route.steps, from, to, orientation)
  claim leads(motions, from, to, orientation)

  unfold leads(motions, from, to, orientation)
}

proof fn leads_nowhere(motions: [Motion], index: Int) {
  claim leads(motions, index, index, :unchanged)

  leads_by(motions, Route { steps: [] }, index, index, :unchanged)
}

proof fn leads_on(motions: [Motion], from: Int, to: Int, orientation: Orientation, step: Motion) {
  require leads(motions, from, to, orientation), motions.has(step)
  claim leads(motions, from, step.target(to), orientation.then(step.orientation))

  unfold leads(motions, from, to, orientation)
  prove every route: Route {
    if is_route(motions, route.steps, from, to, orientation) {
      leads(motions, from, step.target(to), orientation.then(step.orientation))
    }
  } by {
    longer = Route { steps: route.steps + [step] }
    prove longer.steps[..longer.steps.size - 1] == route.steps
    leads_by(motions, longer, from, step.target(to), orientation.then(step.orientation))
  }
}

// Going out by one route and coming back by another turns the cell by their difference.
proof fn leads_round(
  motions: [Motion],
  shape: Shape,
  from: Int,
  to: Int,
  out: Orientation,
  back: Orientation,
) {
  require are_reversible(motions, shape), 0 <= from < shape.cell_count()
  require leads(motions, from, to, out), leads(motions, from, to, back)
  claim leads(motions, from, from, out.then(back.inverse()))

  unfold leads(motions, from, to, back)
  prove every route: Route {
    if is_route(motions, route.steps, from, to, back) {
      leads(motions, from, from, out.then(back.inverse()))
    }
  } by {
    retrace(motions, shape, route.steps, from, out)
  }
}

proof fn retrace(motions: [Motion], shape: Shape, steps: [Motion], from: Int, out: Orientation) {
  require are_reversible(motions, shape), 0 <= from < shape.cell_count()
  require every step in steps { motions.has(step) }
  require leads(motions, from, end_of(steps, from), out)
  claim leads(motions, from, from, out.then(turn_of(steps).inverse()))

  if steps.last() is some(last) {
    earlier = steps[..steps.size - 1]
    ends_inside(motions, shape, earlier, from)
    inverse_undoes(last, end_of(earlier, from))
    leads_on(motions, from, end_of(steps, from), out, last.inverse())
    retrace(motions, shape, earlier, from, out.then(last.orientation.inverse()))
    inverse_reverses(out, turn_of(earlier), last.orientation)
  }
}

proof fn ends_inside(motions: [Motion], shape: Shape, steps: [Motion], from: Int) {
  require are_reversible(motions, shape), 0 <= from < shape.cell_count()
  require every step in steps { motions.has(step) }
  claim 0 <= end_of(steps, from) < shape.cell_count()
}

proof fn inverse_reverses(start: Orientation, a: Orientation, b: Orientation) {
  claim start.then(a.then(b).inverse()) == start.then(b.inverse()).then(a.inverse())
}
