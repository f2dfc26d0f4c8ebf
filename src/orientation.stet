// The eight ways to turn or flip a square.

part proofs/orientation

// An orientation first swaps x and y if it says so, and then negates the ones that it flips. Since
// y grows downward, a quarter turn is clockwise. A mirror is named after its line, and the diagonal
// runs down and to the right.
pub table Orientation | swaps_axes: Bool | flips_x: Bool | flips_y: Bool {
  unchanged           | false            | false         | false
  quarter_turn        | true             | true          | false
  half_turn           | false            | true          | true
  three_quarter_turn  | true             | false         | true
  vertical_mirror     | false            | true          | false
  horizontal_mirror   | false            | false         | true
  diagonal_mirror     | true             | false         | false
  antidiagonal_mirror | true             | true          | true
}

table from_parts(swaps_axes: Bool, flips_x: Bool, flips_y: Bool) -> Orientation {
  false | false | false => :unchanged
  true  | true  | false => :quarter_turn
  false | true  | true  => :half_turn
  true  | false | true  => :three_quarter_turn
  false | true  | false => :vertical_mirror
  false | false | true  => :horizontal_mirror
  true  | false | false => :diagonal_mirror
  true  | true  | true  => :antidiagonal_mirror
}

// Returns where a step of x to the right and y down points afterward. The smallest Int has no
// opposite, so it can't be a coordinate that the orientation negates.
pub fn Orientation.apply(self, x: Int, y: Int) -> (Int, Int) {
  require not @flips_x or (if @swaps_axes { y } else { x }) > Int.min_value()
  require not @flips_y or (if @swaps_axes { x } else { y }) > Int.min_value()
  claim result == step_after(self, x, y)

  (across, down) = if @swaps_axes { (y, x) } else { (x, y) }
  (if @flips_x { -across } else { across }, if @flips_y { -down } else { down })
}

// Returns the orientation that has the effect of this one followed by `next`.
pub fn Orientation.then(self, next: Orientation) -> Orientation {
  claim result.apply(2, 1) == next.apply(@apply(2, 1).0, @apply(2, 1).1)

  (flips_x, flips_y) = if next.swaps_axes { (@flips_y, @flips_x) } else { (@flips_x, @flips_y) }
  from_parts(@swaps_axes != next.swaps_axes, flips_x != next.flips_x, flips_y != next.flips_y)
}

pub fn Orientation.inverse(self) -> Orientation {
  claim @then(result) is :unchanged and result.then(self) is :unchanged

  match self {
    :quarter_turn => :three_quarter_turn
    :three_quarter_turn => :quarter_turn
    else => self
  }
}

// A grid has one of these for each value that it stores, so it's a byte and not a Set.
pub type OrientationSet { bits: u8 }

pub fn OrientationSet.empty() -> OrientationSet {
  claim every orientation: Orientation { not result.has(orientation) }

  OrientationSet { bits: 0 }
}

pub fn OrientationSet.has(self, orientation: Orientation) -> Bool {
  (@bits & bit_of(orientation)) != 0
}

pub fn OrientationSet.add(edit self, orientation: Orientation) {
  claim every other: Orientation {
    @has(other) == (other == orientation or (old self).has(other))
  }

  @bits |= bit_of(orientation)
}

// Whether some sequence of the set's orientations, which may be empty, has the effect of this one.
pub fn OrientationSet.generates(self, wanted: Orientation) -> Bool {
  claim result == is_generated(wanted, self)

  if wanted is :unchanged or @has(wanted) { return true }

  // Each pass but the last reaches another orientation, so eight passes are enough.
  var reached = OrientationSet { bits: bit_of(:unchanged) }
  for pass in 0..8 {
    invariant reached.has(:unchanged) and pass < size_of(reached)
    invariant are_generated(reached, self)

    further = reached.stepped_by(self)
    if further == reached { break }
    proof larger_set_has_more(reached, further)
    reached = further
  }

  proof closed_set_has_all_generated(reached, self, wanted)
  reached.has(wanted)
}

// Returns these orientations, and each of them followed by one of the steps.
fn OrientationSet.stepped_by(self, steps: OrientationSet) -> OrientationSet {
  claim every one: Orientation { not @has(one) or result.has(one) }
  claim every from: Orientation { not @has(from) or has_steps_from(result, from, steps) }
  claim if are_generated(self, steps) { are_generated(result, steps) }

  var further = self
  for done, from in Orientation.all {
    for taken, step in Orientation.all {
      invariant every one in Orientation.all[..done] {
        not @has(one) or has_steps_from(further, one, steps)
      }

      invariant every one in Orientation.all[..taken] {
        not (@has(from) and steps.has(one)) or further.has(from.then(one))
      }

      invariant if are_generated(self, steps) { are_generated(further, steps) }

      if @has(from) and steps.has(step) { further.add(from.then(step)) }
    }
  }

  further
}

fn bit_of(orientation: Orientation) -> u8 { u8(1) << Int(orientation) }

// What each orientation's name means, with no use of the table's columns.
pub spec fn step_after(orientation: Orientation, x: Int, y: Int) -> (Int, Int) {
  match orientation {
    :unchanged => (x, y)
    :quarter_turn => (-y, x)
    :half_turn => (-x, -y)
    :three_quarter_turn => (y, -x)
    :vertical_mirror => (-x, y)
    :horizontal_mirror => (x, -y)
    :diagonal_mirror => (y, x)
    :antidiagonal_mirror => (-y, -x)
  }
}

pub spec data Group { members: List<Orientation> }

// The group has the set's orientations, and all that can be made by combining its members.
pub spec fn encloses(group: Group, set: OrientationSet) -> Bool {
  group.members.has(:unchanged)
    and (every one: Orientation { not set.has(one) or group.members.has(one) })
    and every first in group.members {
      every second in group.members { group.members.has(first.then(second)) }
    }
}

pub spec fn is_generated(wanted: Orientation, set: OrientationSet) -> Bool {
  every group: Group { not encloses(group, set) or group.members.has(wanted) }
}

spec fn are_generated(orientations: OrientationSet, set: OrientationSet) -> Bool {
  every one: Orientation { not orientations.has(one) or is_generated(one, set) }
}

spec fn has_steps_from(reached: OrientationSet, from: Orientation, steps: OrientationSet) -> Bool {
  every step: Orientation { not steps.has(step) or reached.has(from.then(step)) }
}
