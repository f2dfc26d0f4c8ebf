// Finds a few symmetries of a picture from which all of its others follow.

import ./family { Family, turning_families }
import ./orientation { OrientationSet }
import ./shape { Shape }
import ./symmetry { Motion, Symmetry }
import ./turnable { Turnable }

// Returns each of the picture's symmetries that doesn't follow from those before it.
pub fn find_symmetries<T: Turnable>(picture: [T], shape: Shape) -> List<Symmetry> {
  proved require picture.size == shape.cell_count()

  // Every shift that the picture has follows from the first one across and the first one down.
  var found = List<Symmetry>()
  if first_in(:shifts_across, picture, shape) is some(shift) { found.push(shift) }
  if first_in(:shifts_down, picture, shape) is some(shift) { found.push(shift) }

  // So any other symmetry follows as soon as those found can turn values in the same way.
  var turns = OrientationSet.empty()
  for family in turning_families {
    if turns.generates(family.orientation()) { continue }
    found.push(first_in(family, picture, shape) else continue)
    turns.add(family.orientation())
  }

  found
}

// Returns the first of the family's members that the picture has.
fn first_in<T: Turnable>(family: Family, picture: [T], shape: Shape) -> Symmetry? {
  proved require picture.size == shape.cell_count()

  (runs, steps) = family.extent(shape)
  for run in 0..runs {
    for step in 0..steps {
      symmetry = family.member(shape, run, step)
      motion = Motion.of(symmetry, shape) catch _ { continue }
      if is_kept(picture, motion) { return symmetry }
    }
  }

  none
}

fn is_kept<T: Turnable>(picture: [T], motion: Motion) -> Bool {
  proved require picture.size == motion.shape.cell_count()

  for index, value in picture {
    if picture[motion.image(index)] != value.turned(motion.orientation) { return false }
  }

  true
}
