// Tests a great many motions against one picture, with nothing but `==` on its values.
//
// Comparing cells until one differs can take the whole picture for every motion, as it does for one
// dot on a blank. So a sieve first tries a few telltale cells, and learns another whenever a wrong
// motion gets past them. Each new telltale at least halves the motions that can get past. There are
// at most eight motions for each cell, so a million cells fool a sieve no more than 23 times.
//
// The telltales only save time. An answer never depends on which cells they are.

import ./orientation { Orientation, OrientationSet }
import ./picture { keeps, keeps_at }
import ./shape { Shape, max_cells }
import ./symmetry { Motion }
import ./turnable { Turnable }

// Think of the telltales as the holes in a stencil. Each motion is a way to lay the stencil on the
// picture, and `home` is the one that puts the holes on the telltales.
pub type Sieve {
  pub readonly shape: Shape,
  telltales: List<Int>,
  home: Motion,

  // The ways to lay the stencil that are still in play, which include all that show what `home`
  // does. Each is listed under its `slide_index`.
  placements: List<OrientationSet>,
}
  claim @home.shape == @shape and @placements.size == @shape.cell_count()
  claim every index in @telltales { 0 <= index < @shape.cell_count() }

pub fn Sieve.new(shape: Shape) -> Sieve {
  claim result.shape == shape

  var fitting = OrientationSet.empty()
  for orientation in Orientation.all {
    if shape.allows(orientation) { fitting.add(orientation) }
  }

  Sieve {
    shape,
    telltales: [],
    home: Motion { shape, orientation: :unchanged, right: 0, down: 0 },
    placements: List.filled(shape.cell_count(), fitting),
  }
}

// Whether the picture has the symmetry.
pub fn Sieve.passes<T: Turnable>(edit self, picture: [T], motion: Motion) -> Bool {
  proved require motion.shape == @shape and picture.size == @shape.cell_count()
  claim @shape == old @shape and result == keeps(picture, motion)

  if @telltales.any(index => is_broken_at(picture, motion, index)) { return false }
  for index in 0..picture.size {
    if is_broken_at(picture, motion, index) {
      @learn(picture, index)
      return false
    }
  }

  true
}

// Cuts a hole over a cell at which a motion broke after passing the telltales. Some placements show
// what `home` does through it, and some don't. The fewer stay in play, even if that moves `home`,
// so on a nearly blank picture the hole ends up over a dot.
fn Sieve.learn<T: Turnable>(edit self, picture: [T], index: Int) {
  proved require picture.size == @shape.cell_count() and 0 <= index < picture.size
  claim @shape == old @shape

  shape = @shape
  back = @home.inverse()
  hole = back.image(index)
  at_home = seen_through(picture, @home, hole)
  var alike = Pile.new(@home), unlike = Pile.new(@home)
  for slide, orientations in @placements {
    if orientations == OrientationSet.empty() { continue }
    shift = Motion.from_slide_index(shape, slide)
    for done, orientation in Orientation.all {
      invariant alike.latest.shape == shape and unlike.latest.shape == shape
      invariant alike.count + unlike.count <= 8 * slide + done

      if not orientations.has(orientation) or not shape.allows(orientation) { continue }
      placement = Motion { ..shift, orientation }
      is_alike = seen_through(picture, placement, hole) == at_home
      if is_alike { alike.add(placement) } else { unlike.add(placement) }
    }
  }

  fewer = if alike.count <= unlike.count { alike } else { unlike }
  @telltales.push(index)
  @telltales = @telltales.map(telltale => fewer.latest.image(back.image(telltale)))
  @home = fewer.latest
  @placements = fewer.placements
}

// Some placements, listed as a sieve's are, and the one that was added last.
type Pile { placements: List<OrientationSet>, count: Size, latest: Motion }
  claim @placements.size == @latest.shape.cell_count()

fn Pile.new(home: Motion) -> Pile {
  placements = List.filled(home.shape.cell_count(), OrientationSet.empty())
  Pile { placements, count: 0, latest: home }
}

fn Pile.add(edit self, placement: Motion) {
  proved require placement.shape == @latest.shape

  // If this were a `proved require`, `stet add` would warn users that the count might overflow.
  require @count < 8 * max_cells

  @placements[placement.slide_index()].add(placement.orientation)
  @count += 1
  @latest = placement
}

// What a hole shows when the stencil is laid that way, as it looks from the stencil.
fn seen_through<T: Turnable>(picture: [T], placement: Motion, hole: Int) -> T {
  proved require picture.size == placement.shape.cell_count() and 0 <= hole < picture.size

  picture[placement.image(hole)].turned(placement.orientation.inverse())
}

fn is_broken_at<T: Turnable>(picture: [T], motion: Motion, index: Int) -> Bool {
  proved require picture.size == motion.shape.cell_count() and 0 <= index < picture.size
  claim result != keeps_at(picture, motion, index)

  picture[motion.image(index)] != picture[index].turned(motion.orientation)
}
