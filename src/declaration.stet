// Turns a list of declared symmetries into a layout, or says which of them doesn't fit.

part proofs/declaration

import ./layout { Layout, imply }
import ./picture as pictures { has, has_all, keeps, keeps_all, lists_torn_cells }
import ./problem { Conflict, Problem }
import ./shape { Shape }
import ./symmetry { Motion, Symmetry, misfit_of }
import ./turnable { Turnable, is_lawful }

pub fn layout_for(shape: Shape, declared: [Symmetry]) -> Layout fails Problem {
  claim succeeds == all_fit(declared, shape)
  claim if fails problem { names_misfit(problem, declared, shape) }
  claim if succeeds { result.shape == shape and is_layout_for(result, declared) }

  var motions = List<Motion>()
  for done, symmetry in declared {
    invariant motions.size == done
    invariant every at in 0..done {
      Motion.of(declared[at], shape) returns motion and motion == motions[at]
    }

    motions.push(motion_for(symmetry, shape))
  }

  Layout.new(shape, motions)
}

fn motion_for(symmetry: Symmetry, shape: Shape) -> Motion fails Problem {
  Motion.of(symmetry, shape) catch misfit { fail :does_not_fit(symmetry, misfit) }
}

// The claims above, and Grid's, are written in these terms.

pub spec fn all_fit(declared: [Symmetry], shape: Shape) -> Bool {
  every symmetry in declared { Motion.of(symmetry, shape) succeeds }
}

pub spec fn names_misfit(problem: Problem, declared: [Symmetry], shape: Shape) -> Bool {
  problem is :does_not_fit(symmetry, misfit)
    and declared.has(symmetry)
    and misfit_of(symmetry, shape) == some(misfit)
}

// The layout's motions imply every symmetry, and each is that of a symmetry or its inverse.
pub spec fn is_layout_for(layout: Layout, declared: [Symmetry]) -> Bool {
  (every symmetry in declared {
    Motion.of(symmetry, layout.shape) returns motion and imply(layout.motions, motion)
  })
    and every motion in layout.motions {
      any symmetry in declared {
        Motion.of(symmetry, layout.shape) returns other
          and (motion == other or motion == other.inverse())
      }
    }
}

pub spec fn are_conflicts<T: Turnable>(
  listed: [Conflict],
  picture: [T],
  shape: Shape,
  declared: [Symmetry],
) -> Bool {
  any layout: Layout {
    layout.shape == shape
      and is_layout_for(layout, declared)
      and lists_torn_cells(listed, picture, layout)
      and pictures.are_grouped_by_set(listed, layout)
  }
}
