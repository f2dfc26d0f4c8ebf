// A picture is an expanded grid: a value for every cell, in reading order. This compares one with a
// layout, and packs it into a value for each set.

import ./layout { Layout }
import ./problem { Conflict }
import ./turnable { Turnable, is_fixed_by }

// Returns the value of each set's first cell. That loses nothing if there are no conflicts.
pub fn pack<T: Turnable>(picture: [T], layout: Layout) -> List<T> {
  require picture.size == layout.places.size

  layout.sets.map(set => picture[set.first])
}

// Returns the sets whose cells no one value could show as the picture has them.
pub fn conflicts<T: Turnable>(picture: [T], layout: Layout) -> List<Conflict> {
  require picture.size == layout.places.size

  is_torn = torn_sets(picture, layout)
  var by_set = Map<u32, Conflict>()
  for index, place in layout.places {
    if is_torn[place.set] {
      by_set.get_or_insert(place.set, Conflict { cells: [] }).cells
        .push(layout.shape.cell_at(index))
    }
  }

  by_set.values()
}

fn torn_sets<T: Turnable>(picture: [T], layout: Layout) -> List<Bool> {
  require picture.size == layout.places.size

  var is_torn = layout.sets.map(set => not is_fixed_by(picture[set.first], set.fixed_by))
  for index, place in layout.places {
    first = layout.sets[place.set].first
    if picture[index] != picture[first].turned(place.orientation) { is_torn[place.set] = true }
  }

  is_torn
}
