// Lemmas that every symmetry of a picture follows from those that are found.

part of search

// The picture has none of the family's members that come before this one.
spec fn lacks_before<T: Turnable>(
  picture: [T],
  shape: Shape,
  family: Family,
  run: Int,
  step: Int,
) -> Bool {
  every earlier_run in 0..family.extent(shape).0 {
    every earlier_step in 0..family.extent(shape).1 {
      if earlier_run < run or (earlier_run == run and earlier_step < step) {
        not has(picture, shape, family.member(shape, earlier_run, earlier_step))
      }
    }
  }
}

spec fn lacks_all<T: Turnable>(picture: [T], shape: Shape, family: Family) -> Bool {
  lacks_before(picture, shape, family, family.extent(shape).0, 0)
}

spec fn is_first<T: Turnable>(picture: [T], shape: Shape, family: Family, found: Symmetry) -> Bool {
  has(picture, shape, found) and any run in 0..family.extent(shape).0 {
    any step in 0..family.extent(shape).1 {
      found == family.member(shape, run, step) and lacks_before(picture, shape, family, run, step)
    }
  }
}

// If the picture has any of the family's members, the first of those is listed.
spec fn lists_first<T: Turnable>(
  found: [Symmetry],
  picture: [T],
  shape: Shape,
  family: Family,
) -> Bool {
  lacks_all(picture, shape, family) or any one in found { is_first(picture, shape, family, one) }
}

spec fn is_symmetry_of<T: Turnable>(picture: [T], shape: Shape, motion: Motion) -> Bool {
  motion.shape == shape and keeps(picture, motion)
}

spec fn lists_turns(found: [Symmetry], turns: OrientationSet) -> Bool {
  every turn: Orientation {
    not turns.has(turn) or any one in found { orientation_of(one) == turn }
  }
}

// The turns can be combined to turn values as the family does, or else the picture has no need to.
spec fn is_covered<T: Turnable>(
  family: Family,
  turns: OrientationSet,
  picture: [T],
  shape: Shape,
) -> Bool {
  is_generated(family.orientation(), turns) or every motion: Motion {
    not (is_symmetry_of(picture, shape, motion)
      and motion.orientation == family.orientation()
      and family.includes(motion))
  }
}

proof fn lacks_included<T: Turnable>(picture: [T], shape: Shape, family: Family) {
  require lacks_all(picture, shape, family)
  claim every motion: Motion {
    not (is_symmetry_of(picture, shape, motion) and family.includes(motion))
  }
}

spec fn lacks_slides_before<T: Turnable>(
  picture: [T],
  shape: Shape,
  turn: Orientation,
  right: Int,
  down: Int,
) -> Bool {
  every motion: Motion {
    if motion.orientation == turn and is_symmetry_of(picture, shape, motion) {
      motion.down > down or (motion.down == down and motion.right >= right)
    }
  }
}

proof fn list_misses_nothing<T: Turnable>(
  picture: [T],
  shape: Shape,
  found: [Symmetry],
  turns: OrientationSet,
) {
  require is_lawful<T>(), lists_turns(found, turns)
  require lists_first(found, picture, shape, :shifts_across)
  require lists_first(found, picture, shape, :shifts_down)
  require every family in turning_families { is_covered(family, turns, picture, shape) }
  claim misses_nothing(found, picture, shape)

  prove every layout: Layout {
    every motion: Motion {
      if layout.shape == shape
          and fits_found(layout, picture, found)
          and is_symmetry_of(picture, shape, motion) {
        imply(layout.motions, motion)
      }
    }
  } by {
    nothing_is_missed(picture, layout, found, turns, motion)
  }
}

proof fn nothing_is_missed<T: Turnable>(
  picture: [T],
  layout: Layout,
  found: [Symmetry],
  turns: OrientationSet,
  motion: Motion,
) {
  spec shape = layout.shape

  require is_lawful<T>(), fits_found(layout, picture, found), is_symmetry_of(picture, shape, motion)
  require lists_first(found, picture, shape, :shifts_across)
  require lists_first(found, picture, shape, :shifts_down)
  require lists_turns(found, turns)
  require every family in turning_families { is_covered(family, turns, picture, shape) }

  claim imply(layout.motions, motion)

  // Some implied motion turns values as this one does.
  turn_is_generated(picture, shape, turns, motion)
  prove every turn: Orientation { not turns.has(turn) or can_turn(layout.motions, shape, turn) }

  layouts.generated_turn_is_implied(layout.motions, shape, turns, motion.orientation)

  // The two differ by a shift, which the picture has too.
  prove every like: Motion {
    if layouts.is_implied_turn(layout.motions, shape, motion.orientation, like) {
      imply(layout.motions, motion)
    }
  } by {
    pictures.implied_motion_is_kept(picture, layout, like)
    pictures.keeps_shift_between(picture, like, motion)
    no_shift_is_missed(picture, layout, found, shift_between(like, motion))
    layouts.imply_by_shift(layout.motions, like, motion)
  }
}

proof fn turn_is_generated<T: Turnable>(
  picture: [T],
  shape: Shape,
  turns: OrientationSet,
  motion: Motion,
) {
  require is_lawful<T>(), picture.size == shape.cell_count(), is_symmetry_of(picture, shape, motion)
  require every family in turning_families { is_covered(family, turns, picture, shape) }
  claim is_generated(motion.orientation, turns)

  if motion.orientation is :three_quarter_turn {
    pictures.keeps_inverse(picture, motion)
    some_family_includes(motion.inverse())
    prove is_generated(:quarter_turn, turns)
    prove Orientation.quarter_turn.then(:quarter_turn).then(:quarter_turn) is :three_quarter_turn
  } else if motion.orientation is not :unchanged {
    some_family_includes(motion)
  }
}

// Taking a listed shift away from this one leaves an earlier one, and so on until nothing is left.
proof fn no_shift_is_missed<T: Turnable>(
  picture: [T],
  layout: Layout,
  found: [Symmetry],
  shift: Motion,
) {
  spec shape = layout.shape

  decreases (shift.down, shift.right)
  require is_lawful<T>(), fits_found(layout, picture, found)
  require is_symmetry_of(picture, shape, shift), shift.orientation is :unchanged
  require lists_first(found, picture, shape, :shifts_across)
  require lists_first(found, picture, shape, :shifts_down)

  claim imply(layout.motions, shift)

  if shift.right == 0 and shift.down == 0 {
    layouts.standing_still_is_implied(layout.motions, shift)
  } else {
    earlier_shift_is_listed(picture, shape, found, shift)
    if found.first_where(one => is_no_longer(one, shift)) is some(one)
        and Motion.of(one, shape) returns listed {
      pictures.implied_motion_is_kept(picture, layout, listed)
      pictures.keeps_shift_between(picture, listed, shift)
      no_shift_is_missed(picture, layout, found, shift_between(listed, shift))
      layouts.imply_by_shift(layout.motions, listed, shift)
    }
  }
}

proof fn earlier_shift_is_listed<T: Turnable>(
  picture: [T],
  shape: Shape,
  found: [Symmetry],
  shift: Motion,
) {
  spec family = if shift.down == 0 { Family.shifts_across } else { Family.shifts_down }

  require is_symmetry_of(picture, shape, shift), shift.orientation is :unchanged
  require shift.right > 0 or shift.down > 0, lists_first(found, picture, shape, family)

  claim any one in found { is_no_longer(one, shift) }

  (run, step) = if shift.down == 0 { (0, shift.right - 1) } else { (shift.down - 1, shift.right) }
  prove has(picture, shape, family.member(shape, run, step))
}

spec fn is_no_longer(symmetry: Symmetry, shift: Motion) -> Bool {
  symmetry is :shift(right, down)
    and if shift.down == 0 {
      down == 0 and 0 < right <= shift.right
    } else {
      0 < down <= shift.down
    }
}
