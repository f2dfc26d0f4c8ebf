// Remembers some symmetries of one picture, and knows a great many others from them.
//
// A checkerboard has a million half turns, and it takes the whole picture to confirm any one. But
// two symmetries that turn values the same way differ by a shift at which the picture repeats. So
// this keeps one symmetry for each way of turning, and all the sums of those shifts. Any other
// symmetry that's news at least doubles the shifts, so a million cells have no more than 29.

part proofs/repeats

import ./picture { keeps, like_symmetries_repeat, repeats_by }
import ./shape { Cell, Shape }
import ./symmetry { Motion, like_motions_differ_by_shift, shift_between }
import ./turnable { Turnable, compares_consistently }

pub type Repeats {
  pub readonly shape: Shape,
  examples: List<Motion>,  // The first symmetry that was added with each orientation.
  has_shift: List<Bool>,   // Each shift is listed under its `slide_index`.
}
  claim @has_shift.size == @shape.cell_count()
  claim every example in @examples { example.shape == @shape }

pub fn Repeats.new(shape: Shape) -> Repeats {
  claim result.shape == shape

  Repeats { shape, examples: [], has_shift: List.filled(shape.cell_count(), false) }
}

// Whether the symmetries that were added show that the picture has this one. If not, it still may.
pub fn Repeats.vouches_for(self, motion: Motion) -> Bool {
  proved require motion.shape == @shape

  @shift_to(motion) is some(shift) and @has_shift[shift.slide_index()]
}

// Takes note of a symmetry that the picture has. Only the proofs look at the picture.
pub fn Repeats.add<T: Turnable>(edit self, motion: Motion, picture: ProofOnly<[T]>) {
  spec is_sound =
    compares_consistently<T>() and (old self).hold_of(picture) and keeps(picture, motion)

  proved require motion.shape == @shape
  claim @shape == old @shape
  claim if is_sound { @hold_of(picture) }

  shift = @shift_to(motion) else {
    @examples.push(motion)
    return
  }

  prove if is_sound { repeats_by(picture, shift) } by {
    if @examples.first_where(one => one.orientation == motion.orientation) is some(example) {
      like_symmetries_repeat(picture, example, motion)
    }
  }

  // Add the new shift to each known one, again and again, until that comes to another known one.
  @has_shift[shift.slide_index()] = true
  for start in 0..@shape.cell_count() {
    invariant @has_shift.size == @shape.cell_count()
    invariant if is_sound { all_repeat(picture, @shape, @has_shift) }

    if not @has_shift[start] { continue }
    var slide = start
    for _ in 0..@shape.cell_count() {
      invariant 0 <= slide < @has_shift.size and @has_shift[slide]
      invariant if is_sound { all_repeat(picture, @shape, @has_shift) }

      proof if is_sound { repeats_add_up(picture, slide, shift) }
      slide = shift.image(slide)
      if @has_shift[slide] { break }
      @has_shift[slide] = true
    }
  }
}

// How the motion differs from the example that turns values as it does, if there is one.
fn Repeats.shift_to(self, motion: Motion) -> Motion? {
  proved require motion.shape == @shape

  example = try @examples.first_where(one => one.orientation == motion.orientation)
  shift_between(example, motion)
}

// The picture has each example, and repeats by each shift.
pub spec fn Repeats.hold_of<T: Turnable>(self, picture: [T]) -> Bool {
  picture.size == @shape.cell_count()
    and (every example in @examples { keeps(picture, example) })
    and all_repeat(picture, @shape, @has_shift)
}

pub proof fn vouched_motion_is_kept<T: Turnable>(repeats: Repeats, picture: [T], motion: Motion) {
  require compares_consistently<T>(), repeats.hold_of(picture)
  require motion.shape == repeats.shape, repeats.vouches_for(motion)
  claim keeps(picture, motion)

  if repeats.examples.first_where(one => one.orientation == motion.orientation) is some(example) {
    like_symmetries_repeat(picture, example, motion)
  }
}
