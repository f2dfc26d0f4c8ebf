# Notes

## Open questions about the spec
- **What does a mirror or a turn that's off the middle do at the edges?** It wraps, as shifts do, so every cell has an image. That can make a second mirror line, or more turning centers, half the grid away: in a row of 6 with a mirror through cell 1, cell 4 refuses an east arrow too. The other reading, in which a cell whose image is outside stays free, would leave a grid that doesn't have the symmetry as a whole.
- **May a grid that isn't square have a quarter turn or a diagonal mirror, if it repeats a square tile?** No, so an 8 by 4 border with `:shift(4, 0)` refuses one. Edit the tile and repeat it, as the demo does. Allowing it would make one symmetry depend on another, so that the shift couldn't be relaxed alone.
- **Are cells always square?** Yes, so turns are by a quarter or a half, and there are no hexagons.
- **Which cells "conflict" with a new symmetry?** Every cell of each set that couldn't share one value, and not only the odd one out, since the grid can't know which one is wrong.

## Rules that must always hold
1. The grid that I see has every symmetry that I declared, with arrows turned to match.
2. What I write is what I read back. It appears in every matching cell, and in no other.
3. Each set of matching cells is stored once.
4. A cell on a mirror line or a turning center takes just the values that the symmetry leaves unchanged.
5. Relaxing a symmetry changes nothing that I can see.
6. Importing a grid or adding a symmetry never overwrites a cell. It succeeds, or lists the cells that conflict.
7. A call that's refused changes nothing.
8. Arrows, vectors and motifs turn as geometry says, and a value with no direction never changes.
9. No call hangs or panics, except that `Orientation.apply` can't negate the smallest Int.

## Other rules
- Symmetries wrap, but reads and writes don't: `get` returns none outside the grid, and `set` fails.
- A point or a shift may be any distance outside the grid, and wraps into it.
- Values agree when they're `==`, with no tolerance for floats. So 0.0 and -0.0 agree, and a set that's given both keeps one of them. A value that holds a NaN is refused, since it agrees with nothing.
- A new grid whose blank the symmetries would turn, such as an east arrow with a vertical mirror, fails with the conflicts. So does an import that lacks a declared symmetry.
- Adding a symmetry that's already declared in the same words does nothing.
- Relaxing drops every declared symmetry that moves and turns the cells the same way or the opposite way, and fails if there's none. It leaves no weaker symmetry behind, such as a quarter turn's half turn, and the others may still enforce the one that was dropped.
- A candidate that doesn't fit the grid counts as a symmetry that the grid doesn't have.
