# Reviews

## 2027-01-09, after filling was added (e0fb1a1)
**No bug found.**

### What was tried
- 10,000 random grids of up to 10 by 10, with 24 calls each, against a separate model that lists every motion. They held Text, arrows, motifs, and vectors with signed zeros, infinities and NaNs, and had points and corners out to Int's limits. All 128,000 fills and writes agreed, down to the cells that a refusal names and the signs of the zeros filled. So did adding, conflicts and their order, relaxing, 2,645 findings, importing a saved grid, and copies made before each call.
- Fill times on grids from 64 by 64 to 4096 by 4096, a tall one and a single row: 65,536 small fills took 1 to 13 ms. Filling all of a 16384 by 16384 grid of arrows took 2.7 s. The limit of 2^32 - 1 cells needs more memory than there was, and wasn't run.
- Finding on twelve more patterns of a million cells, such as fractals, sparse dots and near repeats: at most 0.15 s each.
- README.md's two examples, in a new project by `stet add`. Nested optionals, and types with a float, a Set, a Map or a looser `equals`.

### Gaps for the owner to decide
README.md or NOTES.md names each of these, so none is counted as a bug. Here the mirror is `mirror(vertical, middle)`.

1. **A `turned` that breaks the rules gives wrong values with no warning.** That's easy to do with an angle. Take a heading in degrees that the mirror turns to `180.0 - d`, on a 4 by 1 grid with the mirror. Filling (2, 0) to (3, 0) with 0.1 succeeds, and those cells show 0.09999999999999432. `turns_consistently` is false for 0.1 but true for 30.0, so a test of round angles misses it. Should a write or a fill refuse a value that won't read back?
2. **Values that are `==` but not alike replace each other with no warning.** The ticket asks that a fill show the value "exactly as it was given".
   - Take a user's own pair of floats that the mirror turns to `(-x, y)`, on the same grid. Filling the whole row with (0.0, 1.0) succeeds, and the left half shows (-0.0, 1.0). The built-in `Vector` keeps its signs.
   - Take names whose `equals` ignores case. Import the row "a" "A" and add the mirror. It succeeds, and the row shows "a" "a".
3. **A field of arrows can't be laid across a mirror that turns them.** On the same grid, a fill of (0, 0) to (2, 0) with east is refused whole, with `:value_clashes`. That keeps the ticket's rules, but an editor has to handle it on an ordinary drag. It's the open question in NOTES.md.
4. **A value can be accepted, and then panic when it's read.** Take a step whose `turned` calls `Orientation.apply`, on a 2 by 1 grid with the mirror. Filling (0, 0) with an x of `Int.min_value()` succeeds, and `rows()` then panics. The range that README.md advises prevents it.
