// Random shapes and motions, for the tests of the modules beside this file.

import random
import ./orientation { Orientation }
import ./shape { Shape }
import ./symmetry { Motion }

// At least half of these are square, since only those have every kind of motion.
pub fn any_shape(edit rng: random.Rng, longest_side: Int) -> Shape {
  width = 1 + rng.below(longest_side)
  Shape { width, height: if rng.below(2) == 0 { width } else { 1 + rng.below(longest_side) } }
}

pub fn any_motion(edit rng: random.Rng, shape: Shape) -> Motion {
  orientations = orientations_for(shape)
  orientation = orientations[rng.below(orientations.size)]
  Motion { shape, orientation, right: rng.below(shape.width), down: rng.below(shape.height) }
}

pub fn orientations_for(shape: Shape) -> List<Orientation> {
  Orientation.all.filter(orientation => shape.allows(orientation))
}
