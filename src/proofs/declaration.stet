// A lemma that a picture has the declared symmetries just if it has their layout's.

part of declaration

pub proof fn declared_or_all_motions<T: Turnable>(
  picture: [T],
  layout: Layout,
  declared: [Symmetry],
) {
  require is_lawful<T>(), is_layout_for(layout, declared), picture.size == layout.places.size
  claim has_all(picture, layout.shape, declared) == keeps_all(picture, layout.motions)

  prove every symmetry in declared {
    if Motion.of(symmetry, layout.shape) returns motion and keeps(picture, motion) {
      keeps(picture, motion.inverse())
    }
  } by {
    if Motion.of(symmetry, layout.shape) returns found { pictures.keeps_inverse(picture, found) }
  }

  prove every symmetry in declared {
    if keeps_all(picture, layout.motions) { has(picture, layout.shape, symmetry) }
  } by {
    if Motion.of(symmetry, layout.shape) returns found {
      pictures.implied_motion_is_kept(picture, layout, found)
    }
  }
}
