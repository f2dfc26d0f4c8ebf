import random
import ./draws { any_shape, orientations_for }
import ./shape { Cell }
import ./turnable { Arrow }

// A repeating tile, which may be one cell or the whole picture, with a few flaws.
fn any_picture(edit rng: random.Rng, shape: Shape) -> List<Arrow?> {
  values: List<Arrow?> = [none, none, :east, :west, :north, :southeast]
  kinds = 1 + rng.below(values.size)
  tile = Shape { width: 1 + rng.below(shape.width), height: 1 + rng.below(shape.height) }
  motif = List.filled_by(tile.cell_count(), _ => values[rng.below(kinds)])
  var picture = List.filled_by(shape.cell_count(), index => {
    Cell { x, y } = shape.cell_at(index)
    motif[tile.index_of(Cell { x: x % tile.width, y: y % tile.height })]
  })

  for _ in 0..rng.below(4) {
    picture[rng.below(picture.size)] = values[rng.below(values.size)]
  }

  picture
}

// Finding's speed rests on this, since each time costs a pass over the picture.
test "each time that a sieve is fooled, half of its placements or more drop out" (seed: u64) {
  var rng = random.new(seed)
  shape = any_shape(edit rng, 16)
  picture = any_picture(edit rng, shape)
  var sieve = Sieve.new(shape)
  for orientation in orientations_for(shape) {
    for slide in 0..picture.size {
      _ = sieve.passes(picture, Motion { ..Motion.from_slide_index(shape, slide), orientation })
      in_play = sieve.placements.sum(set => Orientation.all.count(one => set.has(one)))
      expect 1 <= in_play and in_play * 2.pow(sieve.telltales.size) <= 8 * picture.size
    }
  }
}
