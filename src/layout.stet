// Works out which cells share a value. Nothing here depends on what the values are.

import ./orientation { Orientation, OrientationSet }
import ./shape { Shape, max_cells }
import ./symmetry { Motion }

// A cell shows its set's value, turned by its orientation.
pub data Place { set: u32, orientation: Orientation }

// Cells that the symmetries relate. `first` is the index of the one that comes first, which shows
// the value as it's stored. On a mirror line or a turning center, the symmetries also take a cell
// to itself, turned. `fixed_by` has the orientations that therefore mustn't change the value.
pub data CellSet { first: u32, fixed_by: OrientationSet }

pub type Layout {
  pub readonly shape: Shape,
  pub readonly motions: List<Motion>,  // The declared ones and their inverses.
  pub readonly places: List<Place>,    // One for each cell.
  pub readonly sets: List<CellSet>,    // In the order of their first cells.
}

// No set has this number, since they start at 0 and there's at most one for each cell.
const no_set: u32 = max_cells

pub fn Layout.new(shape: Shape, declared: [Motion]) -> Layout {
  require declared.all(motion => motion.shape == shape)

  motions = with_inverses(declared)
  var places = List.filled(shape.cell_count(), Place { set: no_set, orientation: :unchanged })
  var sets = List<CellSet>()
  for index in 0..places.size {
    if places[index].set != no_set { continue }
    fixed_by = spread(edit places, motions, index, u32(sets.size))
    sets.push(CellSet { first: u32(index), fixed_by })
  }

  Layout { shape, motions, places, sets }
}

// Returns the indexes of the cells in one cell's set, in order. It follows the motions afresh,
// which takes time in proportion to the set and saves keeping a second table of every cell.
pub fn Layout.cells_with(self, index: Int) -> List<Int> {
  require 0 <= index < @places.size

  var found = Set.of([index]), pending: List<Int> = [index]
  while pending.pop() is some(from) {
    for motion in @motions {
      image = motion.image(from)
      if found.add(image) { pending.push(image) }
    }
  }

  found.keys().sorted()
}

// Whether every grid with this layout has the symmetry, whatever its values are.
pub fn Layout.enforces(self, motion: Motion) -> Bool {
  require motion.shape == @shape

  for index, from in @places {
    to = @places[motion.image(index)]
    difference = from.orientation.then(motion.orientation).then(to.orientation.inverse())
    if to.set != from.set or not @sets[to.set].fixed_by.generates(difference) { return false }
  }

  true
}

fn with_inverses(declared: [Motion]) -> List<Motion> {
  var motions = List<Motion>()
  for motion in declared {
    motions.push_unique(motion)
    motions.push_unique(motion.inverse())
  }

  motions
}

// Puts the cell at `first` in a new set, with each cell that the motions lead to from there.
// Returns the orientations that mustn't change that set's value.
fn spread(edit places: List<Place>, motions: [Motion], first: Int, set: u32) -> OrientationSet {
  var fixed_by = OrientationSet.empty(), pending: List<Int> = [first]
  places[first] = Place { set, orientation: :unchanged }
  while pending.pop() is some(index) {
    for motion in motions {
      image = motion.image(index)
      arriving = places[index].orientation.then(motion.orientation)
      if places[image].set == no_set {
        places[image] = Place { set, orientation: arriving }
        pending.push(image)
      } else if arriving != places[image].orientation {
        // Two routes reach this cell, and the value has to look the same by both.
        fixed_by.add(arriving.then(places[image].orientation.inverse()))
      }
    }
  }

  fixed_by
}
