# Reviews

## 2027-01-09, after filling was added (e0fb1a1)
**No bug found.**

### What was tried
- 10,000 random grids of up to 10 by 10, with 24 calls each, against a separate model that lists every motion. They held Text, arrows, motifs, and vectors with signed zeros, infinities and NaNs, and had points and corners out to Int's limits. All 128,000 fills and writes agreed, down to the cells that a refusal names and the signs of the zeros filled. So did adding, conflicts and their order, relaxing, 2,645 findings, importing a saved grid, and copies made before each call.
- Fill times on grids from 64 by 64 to 4096 by 4096, a tall one and a single row: 65,536 small fills took 1 to 13 ms. Filling all of a 16384 by 16384 grid of arrows took 2.7 s. The limit of 2^32 - 1 cells needs more memory than there was, and wasn't run.
- Finding on twelve more patterns of a million cells, such as fractals, sparse dots and near repeats: at most 0.15 s each.
- README.md's two examples, in a new project by `stet add`. Nested optionals, and types with a float, a Set, a Map or a looser `equals`.

### Gaps for the owner to decide
README.md or NOTES.md names each of these, so none is counted as a bug. Here the mirror is `mirror(vertical, middle)`.

1. **A `turned` that breaks the rules gives wrong values with no warning.** That's easy to do with an angle. Take a heading in degrees that the mirror turns to `180.0 - d`, on a 4 by 1 grid with the mirror. Filling (2, 0) to (3, 0) with 0.1 succeeds, and those cells show 0.09999999999999432. `turns_consistently` is false for 0.1 but true for 30.0, so a test of round angles misses it. Should a write or a fill refuse a value that won't read back?
2. **Values that are `==` but not alike replace each other with no warning.** The ticket asks that a fill show the value "exactly as it was given".
   - Take a user's own pair of floats that the mirror turns to `(-x, y)`, on the same grid. Filling the whole row with (0.0, 1.0) succeeds, and the left half shows (-0.0, 1.0). The built-in `Vector` keeps its signs.
   - Take names whose `equals` ignores case. Import the row "a" "A" and add the mirror. It succeeds, and the row shows "a" "a".
3. **A field of arrows can't be laid across a mirror that turns them.** On the same grid, a fill of (0, 0) to (2, 0) with east is refused whole, with `:value_clashes`. That keeps the ticket's rules, but an editor has to handle it on an ordinary drag. It's the open question in NOTES.md.
4. **A value can be accepted, and then panic when it's read.** Take a step whose `turned` calls `Orientation.apply`, on a 2 by 1 grid with the mirror. Filling (0, 0) with an x of `Int.min_value()` succeeds, and `rows()` then panics. The range that README.md advises prevents it.

## 2027-01-09, a second look, at the calls other than filling (da3f5b8)
**One bug, which is about time. No wrong answer was found.**

### Bug
1. **`symmetries_among` takes 19 minutes to find the turning centers of a nearly blank grid.** An editor that marks every center has to ask about each cell, since `find_symmetries` lists only a few symmetries from which the rest follow.
   - **Input:** Make a 1024 by 1024 grid of zeros with no symmetries, and write 1 at (512, 512). Call `symmetries_among` with `half_turn(cell(x, y))` for each of its cells, in an optimized build.
   - **Right answer:** The half turns at (0, 0), (512, 0), (0, 512) and (512, 512), within seconds. SPEC.md offers "which candidate symmetries it has", and README.md warns of no cost. The same candidates take 0.03 s on a grid of noise. On this grid, adding what `find_symmetries` lists to a copy, and asking `enforces` about each candidate, gives those four in 0.15 s.
   - **What it did:** It gave those four after 1,155 s. For a quicker try, draw a plus sign, 11 cells across, in the middle of a blank grid. That takes 0.2 s at 128 by 128, 3.9 s at 256 by 256 and 69 s at 512 by 512. At 1024 by 1024, just the 4,096 vertical and horizontal mirror lines take 5 s.

### What was tried
- 3,000 grids of optional motifs, up to 36 by 36, built from known symmetries and sometimes given a flaw, against a separate model. All agreed on the found list and its order, `usual_candidates`, `symmetries_among`, `enforces`, `stored_count`, conflicts and their order, and what `relax` drops.
- Times for making, writing, adding, relaxing, conflicts, matching and finding on about a million cells, with numbers, arrows, vectors, motifs and Text. The shapes included a prime side, a single row and two columns. Each of those calls took under a second. On four million cells, adding 22 shifts that each halve the repeat took 20 s in all.
- Saving `rows()` and `declared` as JSON and importing them, an undo history, 2,000 copies edited on several threads, and tiles that are themselves pictures against one flat grid.
- A NaN inside a List, a Map, a Box, a Frozen and a `Vector`, at each of the five calls that take values. Empty, ragged and oversized grids.
- Peak memory at 4096 by 4096. Copies share the layout, and relaxing and adding 15 times takes no more than doing it once.
- The demo, and `stet prove deps` in a user's project. Builds for JavaScript and Wasm weren't tried.

### Gaps for the owner to decide
These carry on from the four above.

5. **Adding a great many symmetries one by one takes time that grows with the square of their number.** README.md says that one which follows from those before it "costs almost nothing". Adding every shift of a blank grid takes 2.7 s for the 65,536 of 256 by 256, and 45 s for the 262,144 of 512 by 512. Giving `from_rows` the same list takes 0.01 s. It isn't counted as a bug, since each call is still quick, and `find_symmetries` gives a short list that enforces the same.
6. **A loop that relaxes everything in `declared` can fail partway.** Declare `shift(3, 0)` and `shift(-3, 0)` on a 6 by 6 grid, and relax each entry of a copy of `declared`. The first call drops both, as NOTES.md says, so the second fails with `:not_declared`. Relaxing `declared.first()` until there's none avoids that.
