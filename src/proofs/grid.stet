// Lemmas that tie a grid's claims to those about layouts and pictures.

part of symgrid

proof fn enforced_motion_is_kept<T: Turnable>(grid: Grid<T>, motion: Motion) {
  require is_lawful<T>()
  require motion.shape == grid.layout.shape, imply(grid.layout.motions, motion)
  claim keeps(grid.expanded(), motion)

  pictures.shown_picture_is_symmetric(grid.values, grid.layout.value, grid.expanded())
  pictures.implied_motion_is_kept(grid.expanded(), grid.layout.value, motion)
}

spec fn enforces_just_what_it_has<T: Turnable>(grid: Grid<T>) -> Bool {
  every symmetry: Symmetry { grid.enforces(symmetry) == grid.has_symmetry(symmetry) }
}

spec fn shows_and_declares<T: Turnable>(grid: Grid<T>, shown: Grid<T>, found: [Symmetry]) -> Bool {
  grid.layout.shape == shown.layout.shape
    and grid.expanded() == shown.expanded()
    and every symmetry in found { grid.declared.has(symmetry) }
}

proof fn nothing_found_is_missed<T: Turnable>(grid: Grid<T>, shown: Grid<T>, found: [Symmetry]) {
  require is_lawful<T>(), shows_and_declares(grid, shown, found)
  require search.misses_nothing(found, shown.expanded(), shown.layout.shape)
  claim enforces_just_what_it_has(grid)

  pictures.shown_picture_is_symmetric(grid.values, grid.layout.value, grid.expanded())
  prove search.fits_found(grid.layout.value, shown.expanded(), found)
}
