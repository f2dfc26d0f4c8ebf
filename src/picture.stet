// A picture is an expanded grid: a value for every cell, in reading order. This compares one with a
// layout, packs it into a value for each set, and reads it back from those.

part proofs/picture

import ./layout { Layout, Place, Route, agree, end_of, imply, is_route, leads, turn_of }
import ./orientation { Orientation, OrientationSet }
import ./shape { Shape }
import ./symmetry {
  Motion, Symmetry, inverse_is_mutual, inverse_undoes, like_motions_differ_by_shift, shift_between,
}
import ./problem { Conflict }
import ./turnable { Turnable, compares_consistently, is_fixed_by, is_lawful, turns_compose }

// Returns the value of each set's first cell. That loses nothing if there are no conflicts.
pub fn pack<T: Turnable>(picture: [T], layout: Layout) -> List<T> {
  require picture.size == layout.places.size
  claim if is_lawful<T>() and keeps_all(picture, layout.motions) {
    suit_their_sets(result, layout) and show(result, layout, picture)
  }

  prove every number in 0..layout.sets.size {
    if is_lawful<T>() and keeps_all(picture, layout.motions) {
      follows_first(picture, layout, number)
    }
  } by {
    whole_set_follows_first(picture, layout, number)
  }

  layout.sets.map(set => picture[set.first])
}

pub fn unpack<T: Turnable>(values: [T], layout: Layout) -> List<T> {
  proved require values.size == layout.sets.size
  claim identical(result[..], expanded(values, layout))

  List.filled_by(layout.places.size, index => shown_at(values, layout, index))
}

// Reads one cell of a packed picture.
pub fn shown_at<T: Turnable>(values: [T], layout: Layout, index: Int) -> T {
  proved require values.size == layout.sets.size
  require 0 <= index < layout.places.size

  place = layout.places[index]
  values[place.set].turned(place.orientation)
}

// Returns the index of the first cell of a packed picture whose image doesn't show its value,
// turned. There's none if the picture has the symmetry.
pub fn first_break<T: Turnable>(values: [T], layout: Layout, motion: Motion) -> Int? {
  require values.size == layout.sets.size, motion.shape == layout.shape
  claim (result is none) == keeps(expanded(values, layout), motion)
  claim if result is some(index) { 0 <= index < layout.places.size }

  for index in 0..layout.places.size {
    image = motion.image(index)
    if shown_at(values, layout, image)
        != shown_at(values, layout, index).turned(motion.orientation) {
      return index
    }
  }

  none
}

// Returns the sets whose cells no one value could show as the picture has them.
pub fn conflicts<T: Turnable>(picture: [T], layout: Layout) -> List<Conflict> {
  require picture.size == layout.places.size
  claim if is_lawful<T>() { result.is_empty() == keeps_all(picture, layout.motions) }
  claim if is_lawful<T>() { lists_torn_cells(result, picture, layout) }
  claim are_grouped_by_set(result, layout)

  is_torn = torn_sets(picture, layout)
  var by_set = Map<u32, Conflict>()
  for index, place in layout.places {
    invariant every set, conflict in by_set {
      set < is_torn.size
        and is_torn[set]
        and not conflict.cells.is_empty()
        and every cell in conflict.cells {
          layout.shape.has(cell) and layout.places[layout.shape.index_of(cell)].set == set
        }
    }

    invariant every done in 0..index {
      set = layout.places[done].set
      not is_torn[set]
        or (by_set.get(set) is some(conflict) and conflict.cells.has(layout.shape.cell_at(done)))
    }

    if is_torn[place.set] {
      by_set.get_or_insert(place.set, Conflict { cells: [] }).cells
        .push(layout.shape.cell_at(index))
    }
  }

  listed = by_set.values()

  // This keeps the search for the claims above short.
  prove every index, place in layout.places {
    is_torn[place.set] == any conflict in listed { conflict.cells.has(layout.shape.cell_at(index)) }
  }

  listed
}

fn torn_sets<T: Turnable>(picture: [T], layout: Layout) -> List<Bool> {
  require picture.size == layout.places.size
  claim result.size == layout.sets.size
  claim every number in 0..result.size {
    if is_lawful<T>() { result[number] == not is_whole(picture, layout, number) }
  } by {
    prove result[number] == not follows_first(picture, layout, number)
    if is_whole(picture, layout, number) { whole_set_follows_first(picture, layout, number) }
    if follows_first(picture, layout, number) { followed_set_is_whole(picture, layout, number) }
  }

  var is_torn = layout.sets.map(set => not is_fixed_by(picture[set.first], set.fixed_by))
  for index, place in layout.places {
    invariant every number, set in layout.sets {
      is_torn[number]
        == (not is_fixed_by(picture[set.first], set.fixed_by) or any done in 0..index {
          layout.places[done].set == number
            and picture[done] != picture[set.first].turned(layout.places[done].orientation)
        })
    }

    first = layout.sets[place.set].first
    if picture[index] != picture[first].turned(place.orientation) { is_torn[place.set] = true }
  }

  is_torn
}

// The claims above, and Grid's, are written in these terms.

// The picture that a value for each set makes.
pub spec fn expanded<T: Turnable>(values: [T], layout: Layout) -> [T] {
  require values.size == layout.sets.size

  layout.places.map(place => values[place.set].turned(place.orientation))
}

// The cell's image shows the cell's value, turned.
pub spec fn keeps_at<T: Turnable>(picture: [T], motion: Motion, index: Int) -> Bool {
  0 <= index < picture.size
    and motion.target(index) < picture.size
    and picture[motion.target(index)] == picture[index].turned(motion.orientation)
}

// The picture has the symmetry.
pub spec fn keeps<T: Turnable>(picture: [T], motion: Motion) -> Bool {
  every index in 0..picture.size { keeps_at(picture, motion, index) }
}

// Each cell shows what the one that's this shift away does.
pub spec fn repeats_by<T: Turnable>(picture: [T], shift: Motion) -> Bool {
  picture.size == shift.shape.cell_count()
    and every index in 0..picture.size { picture[shift.target(index)] == picture[index] }
}

pub spec fn keeps_all<T: Turnable>(picture: [T], motions: [Motion]) -> Bool {
  every motion in motions { keeps(picture, motion) }
}

pub spec fn has<T: Turnable>(picture: [T], shape: Shape, symmetry: Symmetry) -> Bool {
  Motion.of(symmetry, shape) returns motion and keeps(picture, motion)
}

pub spec fn has_all<T: Turnable>(picture: [T], shape: Shape, declared: [Symmetry]) -> Bool {
  every symmetry in declared { has(picture, shape, symmetry) }
}

// The picture has the layout's symmetries at each cell of one set.
pub spec fn is_whole<T: Turnable>(picture: [T], layout: Layout, set: Int) -> Bool {
  every index, place in layout.places {
    place.set != set or every motion in layout.motions { keeps_at(picture, motion, index) }
  }
}

// A cell is listed just if its set isn't whole.
pub spec fn lists_torn_cells<T: Turnable>(
  conflicts: [Conflict],
  picture: [T],
  layout: Layout,
) -> Bool {
  every index, place in layout.places {
    is_whole(picture, layout, place.set)
      != any conflict in conflicts { conflict.cells.has(layout.shape.cell_at(index)) }
  }
}

// No conflict is empty or has a cell from outside the grid, and two of the listed cells are in the
// same conflict just if they're in the same set.
pub spec fn are_grouped_by_set(conflicts: [Conflict], layout: Layout) -> Bool {
  opaque

  (every conflict in conflicts {
    not conflict.cells.is_empty() and every cell in conflict.cells { layout.shape.has(cell) }
  })
    and every i, one in conflicts {
      every j, other in conflicts {
        every a in one.cells {
          every b in other.cells {
            (i == j)
              == (layout.places[layout.shape.index_of(a)].set
                == layout.places[layout.shape.index_of(b)].set)
          }
        }
      }
    }
}

// There's a value for each set, and it's one that the set may hold.
pub spec fn suit_their_sets<T: Turnable>(values: [T], layout: Layout) -> Bool {
  values.size == layout.sets.size
    and every number, set in layout.sets { is_fixed_by(values[number], set.fixed_by) }
}

// The values expand to the picture.
pub spec fn show<T: Turnable>(values: [T], layout: Layout, picture: [T]) -> Bool {
  values.size == layout.sets.size
    and picture.size == layout.places.size
    and every index, place in layout.places {
      picture[index] == values[place.set].turned(place.orientation)
    }
}

// Rows have a shape if they make a rectangle of an allowed size.
pub spec fn shape_of<T: Turnable>(rows: [List<T>]) -> Shape? {
  first = try rows.first()
  if every row in rows { row.size == first.size } {
    Shape.checked(first.size, rows.size)
  } else {
    none
  }
}

// The rows' values, in reading order.
pub spec fn joined<T: Turnable>(rows: [List<T>], shape: Shape) -> [T] {
  require shape_of(rows) == some(shape)

  range_list(0, shape.cell_count()).map(index => rows[index / shape.width][index % shape.width])
}
