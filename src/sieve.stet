// Tests a great many motions against one picture, with nothing but `==` on its values.
//
// Comparing cells until one differs can take the whole picture for every motion, as it does for one
// dot on a blank. So a sieve first tries a few telltale cells, and learns another whenever a wrong
// motion gets past them. Each new telltale at least halves the motions that can get past. There are
// at most eight motions for each cell, so a million cells fool a sieve no more than 23 times.
//
// The telltales only save time. An answer never depends on which cells they are.

import ./orientation { Orientation, OrientationSet }
import ./shape { Cell, Shape }
import ./symmetry { Motion }
import ./turnable { Turnable }

// Think of the telltales as the holes in a stencil. Each motion is a way to lay the stencil on the
// picture, and `home` is the one that puts the holes on the telltales.
pub type Sieve {
  pub readonly shape: Shape,
  telltales: List<Int>,
  home: Motion,

  // The ways to lay the stencil that are still in play, which include all that show what `home`
  // does. A motion is listed under the cell whose x and y are its `right` and `down`.
  placements: List<OrientationSet>,
}
  claim @home.shape == @shape and @placements.size == @shape.cell_count()
  claim every index in @telltales { 0 <= index < @shape.cell_count() }

pub fn Sieve.new(shape: Shape) -> Sieve {
  claim result.shape == shape

  var fitting = OrientationSet.empty()
  for orientation in Orientation.all {
    if shape.width == shape.height or not orientation.swaps_axes { fitting.add(orientation) }
  }

  Sieve {
    shape,
    telltales: [],
    home: Motion { shape, orientation: :unchanged, right: 0, down: 0 },
    placements: List.filled(shape.cell_count(), fitting),
  }
}

// Whether the picture has the symmetry.
pub fn Sieve.passes<T: Turnable>(edit self, picture: [T], motion: Motion) -> Bool {
  proved require motion.shape == @shape and picture.size == @shape.cell_count()
  claim @shape == old @shape

  if @telltales.any(index => is_broken_at(picture, motion, index)) { return false }
  for index in 0..picture.size {
    if is_broken_at(picture, motion, index) {
      @learn(picture, index)
      return false
    }
  }

  true
}

// Cuts a hole over a cell at which a motion broke after passing the telltales. Some placements show
// what `home` does through it, and some don't. The fewer stay in play, even if that moves `home`,
// so on a nearly blank picture the hole ends up over a dot.
fn Sieve.learn<T: Turnable>(edit self, picture: [T], index: Int) {
  proved require picture.size == @shape.cell_count() and 0 <= index < picture.size
  claim @shape == old @shape

  holes = (@telltales + [index]).map(telltale => @home.inverse().image(telltale))
  hole = @home.inverse().image(index)
  at_home = seen_through(picture, @home, hole)
  var alike = Group.new(@home), unlike = Group.new(@home)
  for slide, orientations in @placements {
    if orientations == OrientationSet.empty() { continue }
    Cell { x: right, y: down } = @shape.cell_at(slide)
    for orientation in Orientation.all {
      if not orientations.has(orientation) { continue }
      placement = Motion { shape: @shape, orientation, right, down }
      edit group = if seen_through(picture, placement, hole) == at_home { alike } else { unlike }
      group.add(placement)
    }
  }

  fewer = if alike.count <= unlike.count { alike } else { unlike }
  @home = fewer.latest
  @telltales = holes.map(one => @home.image(one))
  @placements = fewer.placements
}

type Group { placements: List<OrientationSet>, count: Int, latest: Motion }

fn Group.new(home: Motion) -> Group {
  Group {
    placements: List.filled(home.shape.cell_count(), OrientationSet.empty()),
    count: 0,
    latest: home,
  }
}

fn Group.add(edit self, placement: Motion) {
  @placements[placement.shape.index_of(Cell { x: placement.right, y: placement.down })].add(
    placement.orientation
  )
  @count += 1
  @latest = placement
}

// What a hole shows when the stencil is laid that way, as it looks from the stencil.
fn seen_through<T: Turnable>(picture: [T], placement: Motion, hole: Int) -> T {
  proved require picture.size == placement.shape.cell_count() and 0 <= hole < picture.size

  picture[placement.image(hole)].turned(placement.orientation.inverse())
}

fn is_broken_at<T: Turnable>(picture: [T], motion: Motion, index: Int) -> Bool {
  proved require picture.size == motion.shape.cell_count() and 0 <= index < picture.size

  picture[motion.image(index)] != picture[index].turned(motion.orientation)
}
