# Notes

## Open questions about the spec
None.

## Rules that must always hold
1. The grid that I see has every symmetry that I declared, with arrows turned to match.
2. What I write is what I read back. It appears in every matching cell, and in no other.
3. Each set of matching cells is stored once.
4. A cell on a mirror line or a turning center takes just the values that the symmetry leaves unchanged. A cell on a glide line takes any value, unless the symmetries, with wrapping, bring it back to itself turned.
5. Relaxing a symmetry changes nothing that I can see.
6. Importing a grid or adding a symmetry never overwrites a cell. It succeeds, or lists the cells that conflict.
7. A call that's refused changes nothing.
8. Arrows, vectors and motifs turn as geometry says, and a value with no direction never changes.
9. No call hangs or panics, except that `Orientation.apply` can't negate the smallest Int.
10. Every rule that holds for mirrors, turns and shifts holds for glides too.
11. Everything in the list that `find_symmetries` returns can be added with no conflict. The grid then enforces exactly the symmetries that it has, with none missed.
12. Finding changes nothing, never fails, and depends on the visible values alone. Its time grows roughly in step with the cells, whatever they show, and is under five seconds for 1024 by 1024 numbers or arrows. It asks nothing of a value's type beyond `Turnable`.
13. After a fill succeeds, every cell of the rectangle shows the value that I gave.
14. A fill changes no cell that's outside the rectangle and matches none of its cells. What's declared stays as it is, and so does the number of values stored.
15. A fill's time grows with the rectangle's cells, and not with the grid's. It asks nothing of a value's type beyond `Turnable`.
16. For values that turn consistently, floats and vectors included, asking about a list of candidates gives just what asking about each one in turn would, in the same order and words, with any repeats.
17. Asking about candidates changes nothing and never fails. Its time grows with the cells plus the candidates, and not with their product, and is under five seconds for a million of them on 1024 by 1024 numbers or arrows. A short list takes about as long as asking about each in turn. It asks nothing of a value's type beyond `Turnable`.
18. Adding a symmetry that's already enforced doesn't get slower as more are declared. A million of them take under five seconds.

## Other rules
- Symmetries wrap, but reads and writes don't: `get` returns none outside the grid, and `set` fails. So does a fill with a corner outside, which names that corner, or the one given first if both are.
- A fill whose cells can't all show the value is refused whole. If it's inside the grid, it's refused at the first cell, in reading order, that can't take the value or clashes with an earlier one. So a NaN names the top left cell, and a clash names the rectangle's first cell of that set and then the one that clashes with it.
- A point, a shift or a glide's distance may be any distance outside the grid, and wraps into it.
- Wrapping can make a second mirror line, or more turning centers, half the grid away. In a row of 6 with a mirror through cell 1, cell 4 refuses an east arrow too.
- Rows and columns can be exchanged only on a square grid, even if another grid repeats a square tile. Cells are square, so turns are by a quarter or a half.
- A conflict lists every cell of its set, and not only the odd one out.
- Values agree when they're `==`, with no tolerance for floats. So 0.0 and -0.0 agree, and a set that's given both keeps one of them. A value that holds a NaN is refused, since it agrees with nothing.
- A new grid whose blank the symmetries would turn, such as an east arrow with a vertical mirror, fails with the conflicts. So does an import that lacks a declared symmetry.
- Adding a symmetry that's already declared in the same words does nothing.
- Relaxing drops every declared symmetry that moves and turns the cells the same way or the opposite way, and fails if there's none. So a glide of distance 0 is its mirror, and a glide of -2 is the glide of 2. It leaves no weaker symmetry behind, such as a quarter turn's half turn, and the others may still enforce the one that was dropped.
- A long list of candidates trusts that equal values are equal to the same things. If a type's own `equals` has a tolerance, the answer may include a candidate that `has_symmetry` would refuse.
- A candidate that doesn't fit the grid counts as a symmetry that the grid doesn't have.
