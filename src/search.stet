// Finds a few symmetries of a picture from which all of its others follow.

part proofs/search

import ./family { Family, some_family_includes, turning_families }
import ./layout as layouts { Layout, can_turn, imply }
import ./orientation { Orientation, OrientationSet, is_generated }
import ./picture as pictures { has, has_all, keeps, keeps_all }
import ./shape { Shape }
import ./sieve { Sieve }
import ./symmetry { Motion, Symmetry, orientation_of, shift_between }
import ./turnable { Turnable, is_lawful }

// Returns each of the picture's symmetries that doesn't follow from those before it.
pub fn find_symmetries<T: Turnable>(picture: [T], shape: Shape) -> List<Symmetry> {
  proved require picture.size == shape.cell_count()
  claim has_all(picture, shape, result)
  claim if is_lawful<T>() { misses_nothing(result, picture, shape) }

  // Every shift that the picture has follows from the first one across and the first one down.
  var found = List<Symmetry>(), sieve = Sieve.new(shape)
  if first_in(:shifts_across, picture, edit sieve) is some(shift) { found.push(shift) }
  if first_in(:shifts_down, picture, edit sieve) is some(shift) { found.push(shift) }

  // So any other symmetry follows as soon as those found can turn values in the same way.
  var turns = OrientationSet.empty()
  for done, family in turning_families {
    invariant sieve.shape == shape and has_all(picture, shape, found) and lists_turns(found, turns)
    invariant lists_first(found, picture, shape, :shifts_across)
    invariant lists_first(found, picture, shape, :shifts_down)
    invariant every earlier in turning_families[..done] {
      is_covered(earlier, turns, picture, shape)
    }

    turn = family.orientation()
    if turns.generates(turn) or not has_any_with(turn, picture, edit sieve) { continue }
    proof if lacks_all(picture, shape, family) { lacks_included(picture, shape, family) }
    found.push(first_in(family, picture, edit sieve) else continue)
    turns.add(turn)
  }

  proof if is_lawful<T>() { list_misses_nothing(picture, shape, found, turns) }
  found
}

// Whether any of the picture's symmetries turns values this way. A family words each motion several
// times, so this is several times quicker than going through one in vain.
fn has_any_with<T: Turnable>(orientation: Orientation, picture: [T], edit sieve: Sieve) -> Bool {
  proved require picture.size == sieve.shape.cell_count()
  claim sieve.shape == old sieve.shape
  claim result == any motion: Motion {
    motion.orientation == orientation and is_symmetry_of(picture, sieve.shape, motion)
  }

  shape = sieve.shape
  if not shape.allows(orientation) { return false }
  for down in 0..shape.height {
    invariant sieve.shape == shape and lacks_slides_before(picture, shape, orientation, 0, down)

    for right in 0..shape.width {
      invariant sieve.shape == shape
        and lacks_slides_before(picture, shape, orientation, right, down)

      if sieve.passes(picture, Motion { shape, orientation, right, down }) { return true }
    }
  }

  false
}

// Returns the first of the family's members that the picture has.
fn first_in<T: Turnable>(family: Family, picture: [T], edit sieve: Sieve) -> Symmetry? {
  proved require picture.size == sieve.shape.cell_count()
  claim sieve.shape == old sieve.shape
  claim if result is some(found) {
    is_first(picture, sieve.shape, family, found) and orientation_of(found) == family.orientation()
  } else {
    lacks_all(picture, sieve.shape, family)
  }

  shape = sieve.shape
  (runs, steps) = family.extent(shape)
  for run in 0..runs {
    invariant sieve.shape == shape and lacks_before(picture, shape, family, run, 0)

    for step in 0..steps {
      invariant sieve.shape == shape and lacks_before(picture, shape, family, run, step)

      symmetry = family.member(shape, run, step)
      motion = Motion.of(symmetry, shape) catch _ { continue }
      if sieve.passes(picture, motion) { return symmetry }
    }
  }

  none
}

// A layout that can show the picture, and implies the found symmetries, implies all that it has.
pub spec fn misses_nothing<T: Turnable>(found: [Symmetry], picture: [T], shape: Shape) -> Bool {
  opaque

  every layout: Layout {
    if layout.shape == shape and fits_found(layout, picture, found) {
      every motion: Motion {
        if motion.shape == shape and keeps(picture, motion) { imply(layout.motions, motion) }
      }
    }
  }
}

pub spec fn fits_found<T: Turnable>(layout: Layout, picture: [T], found: [Symmetry]) -> Bool {
  picture.size == layout.places.size
    and keeps_all(picture, layout.motions)
    and every symmetry in found {
      Motion.of(symmetry, layout.shape) returns motion and imply(layout.motions, motion)
    }
}
