// Lemmas that a picture has each symmetry that its repeats vouch for.

part of repeats

spec fn shift_at(shape: Shape, slide: Int) -> Motion {
  require 0 <= slide < shape.cell_count()

  Cell { x: right, y: down } = shape.cell_at(slide)
  Motion { shape, orientation: :unchanged, right, down }
}

spec fn all_repeat<T: Turnable>(picture: [T], shape: Shape, has_shift: [Bool]) -> Bool {
  has_shift.size == shape.cell_count() and every slide in 0..has_shift.size {
    not has_shift[slide] or repeats_by(picture, shift_at(shape, slide))
  }
}

proof fn repeats_add_up<T: Turnable>(picture: [T], slide: Int, shift: Motion) {
  spec shape = shift.shape

  require compares_consistently<T>(), shift.orientation is :unchanged
  require 0 <= slide < shape.cell_count()
  require repeats_by(picture, shift_at(shape, slide)), repeats_by(picture, shift)

  spec sum = shift_at(shape, shift.target(slide))
  claim repeats_by(picture, sum)

  prove every index in 0..picture.size { picture[sum.target(index)] == picture[index] } by {
    shifts_add_up(slide, shift, index)
  }
}

proof fn shifts_add_up(slide: Int, shift: Motion, index: Int) {
  spec shape = shift.shape

  require shift.orientation is :unchanged
  require 0 <= slide < shape.cell_count(), 0 <= index < shape.cell_count()

  claim shift_at(shape, shift.target(slide)).target(index)
    == shift.target(shift_at(shape, slide).target(index))

  first = shift_at(shape, slide)
  sum = shift_at(shape, shift.target(slide))
  prove shift_between(first, sum) == shift
  like_motions_differ_by_shift(first, sum, index)
}
