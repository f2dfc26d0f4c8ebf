// Finds a few symmetries of a picture from which all of its others follow.

import ./family { Family, turning_families }
import ./orientation { Orientation, OrientationSet }
import ./picture { has, has_all }
import ./shape { Shape }
import ./sieve { Sieve }
import ./symmetry { Motion, Symmetry, suits }
import ./turnable { Turnable }

// Returns each of the picture's symmetries that doesn't follow from those before it.
pub fn find_symmetries<T: Turnable>(picture: [T], shape: Shape) -> List<Symmetry> {
  proved require picture.size == shape.cell_count()
  claim has_all(picture, shape, result)

  // Every shift that the picture has follows from the first one across and the first one down.
  var found = List<Symmetry>(), sieve = Sieve.new(shape)
  if first_in(:shifts_across, picture, edit sieve) is some(shift) { found.push(shift) }
  if first_in(:shifts_down, picture, edit sieve) is some(shift) { found.push(shift) }

  // So any other symmetry follows as soon as those found can turn values in the same way.
  var turns = OrientationSet.empty()
  for family in turning_families {
    invariant sieve.shape == shape and has_all(picture, shape, found)

    turn = family.orientation()
    if turns.generates(turn) or not has_any_with(turn, picture, edit sieve) { continue }
    found.push(first_in(family, picture, edit sieve) else continue)
    turns.add(turn)
  }

  found
}

// Whether any of the picture's symmetries turns values this way. A family words each motion several
// times, so this is several times quicker than going through one in vain.
fn has_any_with<T: Turnable>(orientation: Orientation, picture: [T], edit sieve: Sieve) -> Bool {
  proved require picture.size == sieve.shape.cell_count()
  claim sieve.shape == old sieve.shape

  shape = sieve.shape
  if not suits(orientation, shape) { return false }
  for down in 0..shape.height {
    for right in 0..shape.width {
      if sieve.passes(picture, Motion { shape, orientation, right, down }) { return true }
    }
  }

  false
}

// Returns the first of the family's members that the picture has.
fn first_in<T: Turnable>(family: Family, picture: [T], edit sieve: Sieve) -> Symmetry? {
  proved require picture.size == sieve.shape.cell_count()
  claim sieve.shape == old sieve.shape
  claim if result is some(found) { has(picture, sieve.shape, found) }

  shape = sieve.shape
  (runs, steps) = family.extent(shape)
  for run in 0..runs {
    for step in 0..steps {
      symmetry = family.member(shape, run, step)
      motion = Motion.of(symmetry, shape) catch _ { continue }
      if sieve.passes(picture, motion) { return symmetry }
    }
  }

  none
}
