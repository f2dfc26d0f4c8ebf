// Works out which cells share a value. Nothing here depends on what the values are.

part proofs/layout

import ./orientation { Group, Orientation, OrientationSet, encloses, is_generated }
import ./shape { Cell, Shape, max_cells }
import ./symmetry {
  Motion, gap, gap_turns_compose, inverse_is_mutual, inverse_undoes, like_motions_differ_by_shift,
  motion_to, motion_turns_gap, shift_between, turned_gap,
}

// A cell shows its set's value, turned by its orientation.
pub data Place { set: u32, orientation: Orientation }

// Cells that the symmetries relate. `first` is the index of the one that comes first, which shows
// the value as it's stored. On a mirror line or a turning center, the symmetries also take a cell
// to itself, turned. `fixed_by` has the orientations that therefore mustn't change the value.
pub data CellSet { first: u32, fixed_by: OrientationSet }

pub type Layout {
  pub readonly shape: Shape,
  pub readonly motions: List<Motion>,  // Just enough of the declared ones, and their inverses.
  pub readonly places: List<Place>,    // One for each cell.
  pub readonly sets: List<CellSet>,    // In the order of their first cells.
}
  claim @places.size == @shape.cell_count() and are_reversible(@motions, @shape)
  claim every place in @places { place.set < @sets.size }
  claim every number, set in @sets {
    set.first < @places.size
      and @places[set.first].set == number
      and @places[set.first].orientation is :unchanged
  }

  claim every index, place in @places { @sets[place.set].first <= index }
  claim every number in 1..@sets.size { @sets[number - 1].first < @sets[number].first }

  // Whatever the motions relate is shared.
  claim every index, place in @places {
    is_settled(@places, @motions, index, @sets[place.set].fixed_by)
  }

  // Nothing else is shared, and no value is ruled out for any other reason.
  claim every index, place in @places {
    leads(@motions, @sets[place.set].first, index, place.orientation)
  }
  claim every set in @sets { leads_back(@motions, set.first, set.fixed_by) }

// No set has this number, since they start at 0 and there's at most one for each cell.
const no_set: u32 = max_cells

pub fn Layout.new(shape: Shape, declared: [Motion]) -> Layout {
  require declared.all(motion => motion.shape == shape)
  claim result.shape == shape and stand_for(result.motions, declared)

  motions = needed_motions(shape, declared)
  var places = unplaced(shape)
  var sets = List<CellSet>()
  for index in 0..places.size {
    invariant places.size == shape.cell_count() and sets.size <= index
    invariant every set in sets { set.first < index }
    invariant every at, place in places {
      if place.set == no_set {
        index <= at
      } else {
        place.set < sets.size and sets[place.set].first <= at
      }
    }

    invariant every at, place in places {
      place.set == no_set or is_settled(places, motions, at, sets[place.set].fixed_by)
    }

    invariant every at, place in places {
      place.set == no_set or leads(motions, sets[place.set].first, at, place.orientation)
    }

    if places[index].set != no_set { continue }
    fixed_by = spread(edit places, shape, motions, index, u32(sets.size))
    sets.push(CellSet { first: u32(index), fixed_by })
  }

  Layout { shape, motions, places, sets }
}

pub fn Layout.first_cell(self, set: Int) -> Cell {
  require 0 <= set < @sets.size

  @shape.cell_at(@sets[set].first)
}

// Returns the indexes of the cells in one cell's set, in order. It follows the motions afresh,
// which takes time in proportion to the set and saves keeping a second table of every cell.
pub fn Layout.cells_with(self, index: Int) -> List<Int> {
  require 0 <= index < @places.size
  claim terminates
  claim every other in result { 0 <= other < @places.size }
  claim every other, place in @places { result.has(other) == (place.set == @places[index].set) }
  claim every at in 1..result.size { result[at - 1] < result[at] }

  var found = Set.of([index]), pending: List<Int> = [index]

  // No cell is visited twice, so there are enough passes to empty `pending`.
  for visited in 0..@places.size {
    invariant visited + pending.size == found.size
    invariant found.has(index) and every at in pending { found.has(at) }
    invariant every at in found {
      0 <= at < @places.size and @places[at].set == @places[index].set
    }

    invariant every at in found { pending.has(at) or has_images(found, @motions, at) }

    from = pending.pop() else break
    for done, motion in @motions {
      invariant visited + 1 + pending.size == found.size
      invariant found.has(index) and found.has(from) and every at in pending { found.has(at) }
      invariant every at in found {
        0 <= at < @places.size and @places[at].set == @places[index].set
      }

      invariant every at in found {
        at == from or pending.has(at) or has_images(found, @motions, at)
      }

      invariant has_images(found, @motions[..done], from)

      image = motion.image(from)
      if found.add(image) { pending.push(image) }
    }
  }

  prove pending.is_empty() by { pigeonhole_in_range(found.keys(), at => at, 0, @places.size) }
  proof closed_search_has_whole_set(self, found, index)
  found.keys().sorted()
}

// Whether every grid with this layout has the symmetry, whatever its values are.
pub fn Layout.enforces(self, motion: Motion) -> Bool {
  require motion.shape == @shape
  claim result == imply(@motions, motion)

  proof if imply(@motions, motion) {
    route_agrees_with_places(self, motion.target(0), motion.orientation)
  }

  is_implied(motion, @motions, @places, @sets[@places[0].set].fixed_by)
}

// Returns each declared motion that doesn't follow from those before it, and its inverse. A pattern
// can have thousands of symmetries, but each one that's kept at least doubles those that follow, so
// there are never more than 35 of them.
fn needed_motions(shape: Shape, declared: [Motion]) -> List<Motion> {
  proved require every motion in declared { motion.shape == shape }
  claim are_reversible(result, shape) and stand_for(result, declared)

  var motions = List<Motion>(), places = unplaced(shape)
  var fixed_by = spread(edit places, shape, motions, 0, 0)
  for done, motion in declared {
    invariant are_reversible(motions, shape) and stand_for(motions, declared[..done])
    invariant places.size == shape.cell_count() and has_first_set(places, motions, fixed_by)

    if is_implied(motion, motions, places, fixed_by) { continue }

    spec fewer = motions
    proof inverse_is_mutual(motion)
    motions.push(motion)
    motions.push_unique(motion.inverse())
    proof own_motion_is_implied(motions, motion)
    prove every earlier in declared[..done] { imply(motions, earlier) } by {
      more_motions_imply(fewer, motions, earlier)
    }

    places = unplaced(shape)
    fixed_by = spread(edit places, shape, motions, 0, 0)
  }

  motions
}

// Whether some sequence of the motions does just what this one does. Two motions that take one cell
// to the same place, turned the same way, are the same, so only the top left cell's set is needed.
fn is_implied(
  motion: Motion,
  motions: [Motion],
  places: [Place],
  fixed_by: OrientationSet,
) -> Bool {
  proved require places.size == motion.shape.cell_count() and are_reversible(motions, motion.shape)
  proved require has_first_set(places, motions, fixed_by)
  claim if result { imply(motions, motion) }
  claim if shows_turned(places, fixed_by, motion.target(0), motion.orientation) { result }

  to = places[motion.image(0)]
  difference = motion.orientation.then(to.orientation.inverse())
  if to.set != places[0].set or not fixed_by.generates(difference) { return false }

  proof first_cell_decides(motions, motion, to.orientation, fixed_by)
  true
}

fn unplaced(shape: Shape) -> List<Place> {
  List.filled(shape.cell_count(), Place { set: no_set, orientation: :unchanged })
}

// Puts the cell at `first` in a new set, with each cell that the motions lead to from there.
// Returns the orientations that mustn't change that set's value.
fn spread(
  edit places: List<Place>,
  shape: Shape,
  motions: [Motion],
  first: Int,
  set: u32,
) -> OrientationSet {
  proved require places.size == shape.cell_count() and are_reversible(motions, shape)
  proved require 0 <= first < places.size and places[first].set == no_set and set != no_set
  proved require every place in places { place.set != set }
  proved require every index, place in places {
    place.set == no_set or every motion in motions { places[motion.target(index)].set != no_set }
  }

  claim terminates
  claim grew(old places, places, set)
  claim places[first].set == set and places[first].orientation is :unchanged
  claim every index, place in places {
    place.set != set or is_settled(places, motions, index, result)
  }

  claim every index, place in places {
    place.set != set or leads(motions, first, index, place.orientation)
  }

  claim leads_back(motions, first, result)

  proof leads_nowhere(motions, first)
  var fixed_by = OrientationSet.empty(), pending: List<Int> = [first]
  places[first] = Place { set, orientation: :unchanged }

  // No cell is visited twice, so there are enough passes to empty `pending`.
  for visited in 0..shape.cell_count() {
    invariant visited + pending.size + unplaced_count(places) <= shape.cell_count()
    invariant every at in pending { 0 <= at < places.size and places[at].set == set }
    invariant every at, place in places {
      place.set != set or pending.has(at) or is_settled(places, motions, at, fixed_by)
    }

    index = pending.pop() else break
    spec work_left = pending.size + unplaced_count(places)
    for done, motion in motions {
      invariant pending.size + unplaced_count(places) == work_left
      invariant grew(old places, places, set)
      invariant places[first].set == set and places[first].orientation is :unchanged
      invariant places[index].set == set
      invariant every at, place in places {
        place.set != set
          or at == index
          or pending.has(at)
          or is_settled(places, motions, at, fixed_by)
      }

      invariant is_settled(places, motions[..done], index, fixed_by)
      invariant every at, place in places {
        place.set != set or leads(motions, first, at, place.orientation)
      }

      image = motion.image(index)
      arriving = places[index].orientation.then(motion.orientation)
      proof leads_on(motions, first, index, places[index].orientation, motion)
      prove places[image].set == no_set or places[image].set == set by {
        inverse_undoes(motion, index)
        prove motions.has(motion.inverse())
      }

      if places[image].set == no_set {
        places[image] = Place { set, orientation: arriving }
        pending.push(image)
      } else if arriving != places[image].orientation {
        // Two routes reach this cell, and the value has to look the same by both.
        proof routes_meet(motions, shape, first, first, image, arriving, places[image].orientation)
        fixed_by.add(arriving.then(places[image].orientation.inverse()))
      }
    }
  }

  fixed_by
}

// The claims above are written in these terms.

// The motions imply every declared one, and each of them is a declared one or its inverse.
pub spec fn stand_for(motions: [Motion], declared: [Motion]) -> Bool {
  (every motion in declared { imply(motions, motion) }) and every motion in motions {
    any other in declared { motion == other or motion == other.inverse() }
  }
}

// From every cell, the motions lead to where this one takes it, and turn it the same way.
pub spec fn imply(motions: [Motion], motion: Motion) -> Bool {
  every index in 0..motion.shape.cell_count() {
    leads(motions, index, motion.target(index), motion.orientation)
  }
}

pub spec fn are_reversible(motions: [Motion], shape: Shape) -> Bool {
  every motion in motions { motion.shape == shape and motions.has(motion.inverse()) }
}

// Each motion takes the cell to one in the same set, which shows a value that `fixed_by` leaves
// unchanged just as the motion would turn it.
pub spec fn is_settled(
  places: [Place],
  motions: [Motion],
  index: Int,
  fixed_by: OrientationSet,
) -> Bool {
  0 <= index < places.size and every motion in motions {
    motion.target(index) < places.size
      and agree(places[index], motion.orientation, places[motion.target(index)], fixed_by)
  }
}

pub spec fn agree(from: Place, turn: Orientation, to: Place, fixed_by: OrientationSet) -> Bool {
  arriving = from.orientation.then(turn)
  to.set == from.set
    and (arriving == to.orientation or fixed_by.has(arriving.then(to.orientation.inverse())))
}

pub spec data Route { steps: List<Motion> }

// Some sequence of the motions takes one cell to another, and turns it by that orientation.
pub spec fn leads(motions: [Motion], from: Int, to: Int, orientation: Orientation) -> Bool {
  opaque

  any route: Route { is_route(motions, route.steps, from, to, orientation) }
}

pub spec fn is_route(
  motions: [Motion],
  steps: [Motion],
  from: Int,
  to: Int,
  orientation: Orientation,
) -> Bool {
  (every step in steps { motions.has(step) })
    and end_of(steps, from) == to
    and turn_of(steps) == orientation
}

pub spec fn end_of(steps: [Motion], from: Int) -> Int {
  last = steps.last() else return from
  last.target(end_of(steps[..steps.size - 1], from))
}

pub spec fn turn_of(steps: [Motion]) -> Orientation {
  last = steps.last() else return :unchanged
  turn_of(steps[..steps.size - 1]).then(last.orientation)
}

pub spec fn are_related(motions: [Motion], from: Int, to: Int) -> Bool {
  any orientation: Orientation { leads(motions, from, to, orientation) }
}

pub spec fn leads_back(motions: [Motion], index: Int, orientations: OrientationSet) -> Bool {
  every orientation: Orientation {
    not orientations.has(orientation) or leads(motions, index, index, orientation)
  }
}

// The motions lead from the top left cell to each one in its set, and back to it by `fixed_by`.
spec fn has_first_set(places: [Place], motions: [Motion], fixed_by: OrientationSet) -> Bool {
  leads_back(motions, 0, fixed_by) and every index, place in places {
    place.set != places[0].set or leads(motions, 0, index, place.orientation)
  }
}

// The cell is in the top left cell's set, and has to show that cell's value turned this way.
spec fn shows_turned(
  places: [Place],
  fixed_by: OrientationSet,
  index: Int,
  turn: Orientation,
) -> Bool {
  0 <= index < places.size
    and places[index].set == places[0].set
    and is_generated(turn.then(places[index].orientation.inverse()), fixed_by)
}

// The only change is that some cells that had no set are now in this one.
spec fn grew(before: [Place], after: [Place], set: u32) -> Bool {
  after.size == before.size and every index, place in after {
    place == before[index] or (before[index].set == no_set and place.set == set)
  }
}

spec fn unplaced_count(places: [Place]) -> Int { places.count(place => place.set == no_set) }

spec fn has_images(found: Set<Int>, motions: [Motion], index: Int) -> Bool {
  every motion in motions { found.has(motion.target(index)) }
}
