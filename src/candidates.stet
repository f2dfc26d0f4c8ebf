// Picks out the candidates that a grid has, in one of two ways. Trying each in turn needs no
// setting up, but may take a pass over the grid for every one. Trying them in bulk takes a few
// dozen passes at most, but has to expand the grid and teach a sieve first. So they're tried in
// turn until that has used up a budget, and the rest are tried in bulk.

import ./layout { Layout }
import ./picture { expanded, first_break, has, unpack }
import ./repeats { Repeats, vouched_motion_is_kept }
import ./shape { Shape }
import ./sieve { Sieve }
import ./symmetry { Motion, Symmetry }
import ./turnable { Turnable, compares_consistently }

// This is a round number that keeps the usual candidates short on any grid. They have a shift for
// each divisor of a side, which comes to fewer than 2,000 at every allowed size.
const longest_short_list = 4096

// Setting up can cost a dozen passes. A short list has to be about as quick as it would be in turn,
// so it only pays for that once it has spent a few times as much.
const passes_for_short_list = 32

// A long list that's slow in turn is likely to stay so, and 32 passes would be most of its time. A
// few still spare a noisy grid the setting up, since each candidate breaks there within a few
// cells.
const passes_for_long_list = 4

pub fn sift<T: Turnable>(values: [T], layout: Layout, candidates: [Symmetry]) -> List<Symmetry> {
  proved require values.size == layout.sets.size
  claim are_those_among(result, expanded(values, layout), layout.shape, candidates)

  cells = layout.places.size
  is_short = candidates.size <= longest_short_list
  budget = cells * if is_short { passes_for_short_list } else { passes_for_long_list }
  var found = List<Symmetry>(), compared = 0
  for done, candidate in candidates {
    invariant are_those_among(found, expanded(values, layout), layout.shape, candidates[..done])

    if compared >= budget {
      return found + sift_in_bulk(unpack(values, layout), layout.shape, candidates[done..])
    }

    motion = Motion.of(candidate, layout.shape) catch _ { continue }
    if first_break(values, layout, motion) is some(index) {
      compared += index
    } else {
      compared += cells
      found.push(candidate)
    }
  }

  found
}

// However many candidates there are, only a few dozen take a pass over the picture: the sieve soon
// learns to refuse the wrong ones, and the repeats to vouch for the rest.
fn sift_in_bulk<T: Turnable>(picture: [T], shape: Shape, candidates: [Symmetry]) -> List<Symmetry> {
  proved require picture.size == shape.cell_count()
  claim are_those_among(result, picture, shape, candidates)

  var found = List<Symmetry>(), sieve = Sieve.new(shape), repeats = Repeats.new(shape)
  for done, candidate in candidates {
    invariant if compares_consistently<T>() { repeats.hold_of(picture) }
    invariant are_those_among(found, picture, shape, candidates[..done])

    motion = Motion.of(candidate, shape) catch _ { continue }
    proof if compares_consistently<T>() and repeats.vouches_for(motion) {
      vouched_motion_is_kept(repeats, picture, motion)
    }

    if not repeats.vouches_for(motion) {
      if not sieve.passes(picture, motion) { continue }
      repeats.add<T>(motion, proof_only(picture))
    }

    found.push(candidate)
  }

  found
}

// Those found are the candidates that the picture has, in their order. Only a type that doesn't
// compare consistently can get any other candidates among them.
pub spec fn are_those_among<T: Turnable>(
  found: [Symmetry],
  picture: [T],
  shape: Shape,
  candidates: [Symmetry],
) -> Bool {
  (every one in found { candidates.has(one) })
    and (every one in candidates { not has(picture, shape, one) or found.has(one) })
    and (not compares_consistently<T>()
      or found == candidates.filter(one => has(picture, shape, one)))
}
