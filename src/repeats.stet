// Remembers some symmetries of one picture, and knows a great many others from them.
//
// A checkerboard has a million half turns, and it takes the whole picture to confirm any one. But
// two symmetries that turn values the same way differ by a shift at which the picture repeats. So
// this keeps one symmetry for each way of turning, and all the sums of those shifts. Any other
// symmetry that's news at least doubles the shifts, so a million cells have no more than 29.

import ./shape { Cell, Shape }
import ./symmetry { Motion, shift_between }

pub type Repeats {
  pub readonly shape: Shape,
  examples: List<Motion>,  // The first symmetry that was added with each orientation.

  // A shift is listed under the cell whose x and y are its `right` and `down`.
  has_shift: List<Bool>,
}
  claim @has_shift.size == @shape.cell_count()
  claim every example in @examples { example.shape == @shape }

pub fn Repeats.new(shape: Shape) -> Repeats {
  claim result.shape == shape

  Repeats { shape, examples: [], has_shift: List.filled(shape.cell_count(), false) }
}

// Whether the symmetries that were added show that the picture has this one. If not, it still may.
pub fn Repeats.vouches_for(self, motion: Motion) -> Bool {
  proved require motion.shape == @shape

  @shift_to(motion) is some(shift) and @has_shift[slide_of(shift)]
}

// Takes note of a symmetry that the picture has.
pub fn Repeats.add(edit self, motion: Motion) {
  proved require motion.shape == @shape
  claim @shape == old @shape

  shift = @shift_to(motion) else {
    @examples.push(motion)
    return
  }

  // Add the new shift to each known one, again and again, until that comes to another known one.
  @has_shift[slide_of(shift)] = true
  for start in 0..@shape.cell_count() {
    if not @has_shift[start] { continue }
    var slide = start
    for _ in 0..@shape.cell_count() {
      slide = shift.image(slide)
      if @has_shift[slide] { break }
      @has_shift[slide] = true
    }
  }
}

// How the motion differs from the example that turns values as it does, if there is one.
fn Repeats.shift_to(self, motion: Motion) -> Motion? {
  proved require motion.shape == @shape

  example = try @examples.first_where(one => one.orientation == motion.orientation)
  shift_between(example, motion)
}

fn slide_of(shift: Motion) -> Int { shift.shape.index_of(Cell { x: shift.right, y: shift.down }) }
