import random
import ./draws { any_motion, any_shape }
import ./orientation { Orientation }

// Only proofs look at the picture.
fn any_picture() -> ProofOnly<[Int]> { proof_only([]) }

// A long list's speed rests on this, since each symmetry that's news costs a pass over the picture.
test "each symmetry that's news, but for the first few, at least doubles the shifts" (seed: u64) {
  var rng = random.new(seed)
  shape = any_shape(edit rng, 16)
  var repeats = Repeats.new(shape), added = List<Motion>()
  for _ in 0..60 {
    motion = any_motion(edit rng, shape)
    if repeats.vouches_for(motion) { continue }

    repeats.add(motion, any_picture())
    added.push(motion)
    shifts = added.size - repeats.examples.size
    expect repeats.examples.size <= 8
    if shifts > 0 {
      expect repeats.has_shift.count(is_known => is_known) >= 2.pow(shifts - 1)
      expect added.all(one => repeats.vouches_for(one))
    }
  }
}

test "two half turns vouch for those that their shift leads to, and no other motion" {
  shape = Shape { width: 6, height: 2 }
  var repeats = Repeats.new(shape)
  for right in [1, 5] {
    repeats.add(Motion { shape, orientation: :half_turn, right, down: 1 }, any_picture())
  }

  (orientation, right, down) = (each(Orientation.half_turn, :unchanged), each(0..6), each(0..2))
  expect repeats.vouches_for(Motion { shape, orientation, right, down })
    == (orientation is :half_turn and right % 2 == 1 and down == 1)
}
