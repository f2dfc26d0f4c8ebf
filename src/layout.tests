import random
import ./draws { any_motion, any_shape }
import ./symmetry { Symmetry }

fn layout_of(width: Int, height: Int, symmetries: [Symmetry]) -> Layout {
  shape = Shape { width, height }
  Layout.new(shape, symmetries.map(symmetry => Motion.of(symmetry, shape)))
}

// Shows each cell's set as a letter.
fn letters(layout: Layout) -> Text {
  names = layout.places.map(place => "{Char('a' + u8(place.set))}")
  names.chunks(layout.shape.width).map(row => row.join("")).join("/")
}

fn fixed_by(layout: Layout, set: Int) -> List<Orientation> {
  Orientation.all.filter(orientation => layout.sets[set].fixed_by.has(orientation))
}

test "cells that the symmetries relate share a set" {
  expect letters(layout_of(3, 2, [])) == "abc/def"
  expect letters(layout_of(3, 2, [:mirror(:vertical, :middle)])) == "aba/cdc"
  expect letters(layout_of(4, 4, [:quarter_turn(:middle)])) == "abca/cddb/bddc/acba"
  expect letters(layout_of(4, 2, [:shift(1, 1)])) == "abab/baba"
  expect letters(layout_of(8, 1, [:shift(4, 0), :mirror(:vertical, :middle)])) == "abbaabba"
}

test "a shift that doesn't divide the grid goes round until it does" {
  expect letters(layout_of(6, 1, [:shift(4, 0)])) == "ababab"
  expect letters(layout_of(5, 1, [:shift(2, 0)])) == "aaaaa"
}

test "only a set on a mirror line or a turning center limits its value" {
  mirrored = layout_of(3, 1, [:mirror(:vertical, :middle)])
  expect fixed_by(mirrored, 0) == [] and fixed_by(mirrored, 1) == [:vertical_mirror]

  turned = layout_of(3, 3, [:half_turn(:middle)])
  expect fixed_by(turned, 3) == [] and fixed_by(turned, 4) == [:half_turn]
}

test "a mirror and a shift together make mirror lines that weren't declared" {
  layout = layout_of(6, 1, [:mirror(:vertical, :middle), :shift(3, 0)])
  expect letters(layout) == "abaaba" and fixed_by(layout, 1) == [:vertical_mirror]
}

// Every call that walks a grid follows each of its layout's motions from each cell. A symmetry that
// says something new at least doubles the ways to move the grid onto itself, and there are at most
// eight of those for each cell.
test "a layout has few motions, however many symmetries are declared" (seed: u64) {
  var rng = random.new(seed)
  shape = any_shape(edit rng, 12)
  declared = List.filled_by(rng.below(200), _ => any_motion(edit rng, shape))

  // A symmetry brings its inverse too.
  followed = Layout.new(shape, declared).motions.size.ceil_div(2)
  expect followed < 32 and 2.pow(followed) <= 8 * shape.cell_count()
}
