// Lemmas that a search for the combinations of some orientations finds them all.

part of orientation

spec fn size_of(set: OrientationSet) -> Int {
  claim result <= 8

  Orientation.all.count(one => set.has(one))
}

proof fn larger_set_has_more(smaller: OrientationSet, larger: OrientationSet) {
  require smaller != larger, every one: Orientation { not smaller.has(one) or larger.has(one) }
  claim size_of(smaller) < size_of(larger)
}

// The turns that lead nowhere new make a group, and it has all the steps.
proof fn closed_set_has_all_generated(
  reached: OrientationSet,
  steps: OrientationSet,
  wanted: Orientation,
) {
  require reached.has(:unchanged), reached.stepped_by(steps) == reached
  claim not is_generated(wanted, steps) or reached.has(wanted)

  group = Group { members: Orientation.all.filter(turn => stays_within(reached, turn)) }
  prove every turn: Orientation { group.members.has(turn) == stays_within(reached, turn) }
  prove every turn: Orientation { not steps.has(turn) or stays_within(reached, turn) }
  prove every first: Orientation {
    every second: Orientation {
      if stays_within(reached, first) and stays_within(reached, second) {
        stays_within(reached, first.then(second))
      }
    }
  }

  prove encloses(group, steps)
}

spec fn stays_within(set: OrientationSet, turn: Orientation) -> Bool {
  every from: Orientation { not set.has(from) or set.has(from.then(turn)) }
}
