# Notes

## Rules that must always hold
1. The grid that I see has every symmetry that I declared, with arrows turned to match.
2. What I write, to one cell or to a rectangle, is what I read back from each of those cells. It appears in every matching cell, and no other cell changes. Nor does what's declared, or the number of values stored.
3. Each set of matching cells is stored once.
4. A cell on a mirror line or a turning center takes just the values that the symmetry leaves unchanged. A cell on a glide line takes any value, unless the symmetries, with wrapping, bring it back to itself turned.
5. Relaxing a symmetry changes nothing that I can see.
6. Importing a grid or adding a symmetry never overwrites a cell. It succeeds, or lists the cells that conflict.
7. A call that's refused changes nothing.
8. Arrows, vectors and motifs turn as geometry says, and a value with no direction never changes.
9. No call hangs or panics, except that `Orientation.apply` can't negate the smallest Int.
10. No call asks anything of a value's type beyond `Turnable`.
11. Finding symmetries and asking about candidates change nothing, and never fail.
12. What `find_symmetries` lists depends on the visible values alone, and can all be added with no conflict. The grid then enforces exactly the symmetries that it has, with none missed.
13. For values that turn consistently, floats and vectors included, asking about a list of candidates gives just what asking about each one in turn would, in the same order and words, with any repeats. The limit is that a long list trusts equal values to be equal to the same things. So if a type's own `equals` has a tolerance, the answer may include a candidate that `has_symmetry` would refuse.
14. A fill's time grows with the rectangle's cells, and not with the grid's.
15. Finding's time grows roughly in step with the cells, whatever they show, and is under five seconds for 1024 by 1024 numbers or arrows.
16. The time for a list of candidates grows with the cells plus the candidates, and not with their product. It's under five seconds for a million of them on 1024 by 1024 numbers or arrows. A short list takes about as long as asking about each in turn.
17. Adding a symmetry that's already enforced doesn't get slower as more are declared. A million of them take under five seconds.

## Other rules
- Reads and writes don't wrap: `get` returns none outside the grid, and `set` fails. So does a fill with a corner outside, which names that corner, or the one given first if both are.
- A fill inside the grid is refused at the first cell, in reading order, that can't take the value or clashes with an earlier one. So a NaN names the top left cell, and a clash names the rectangle's first cell of that set and then the one that clashes with it.
- `matching_cells`, `representatives` and each conflict list their cells in reading order, and conflicts come in the order of their first cells.
- A point, a shift or a glide's distance may be any distance outside the grid, and wraps into it.
- Wrapping can make a second mirror line, or more turning centers, half the grid away. In a row of 6 with a mirror through cell 1, cell 4 refuses an east arrow too.
- A grid that only repeats a square tile doesn't count as square, so its rows and columns can't be exchanged.
- A value that holds a NaN, however deep inside, is refused with `:not_a_number`, since it agrees with nothing.
- A new grid whose blank the symmetries would turn, such as an east arrow with a vertical mirror, fails with the conflicts.
- Adding a symmetry that's already declared in the same words does nothing.
- Two wordings are one symmetry to `relax` if they move and turn the cells the same way or the opposite way. So a glide of distance 0 is its mirror, and a glide of -2 is the glide of 2. Relaxing leaves no weaker symmetry behind, such as a quarter turn's half turn, and the others may still enforce the one that was dropped.
- A candidate that doesn't fit the grid counts as a symmetry that the grid doesn't have.
- `find_symmetries` answers as if it went through all the symmetries that the grid has, in this order, and kept each one that those kept so far wouldn't enforce:
  1. Shifts of less than the width to the right and less than the height down, neither negative. Fewest down comes first, and then fewest right.
  2. Mirrors, by axis and then by point.
  3. Quarter turns, by point.
  4. Half turns, by point.
  5. Glides, by axis, then by point, and then by distance from 1 upward.

  Axes go vertical, horizontal, diagonal, antidiagonal. Points begin with the middle, and then go through the cells in reading order, taking each one's center, corner, left edge and top edge.
- Finding never lists a symmetry that moves and turns nothing, so its list may be empty. But a single row of numbers does list `mirror(horizontal, middle)`, which moves no cell and would turn an arrow.
