# symgrid
A grid that keeps its symmetry, for ornament editors, puzzle makers and simulations. You declare mirrors, turns, glides and repeats. The grid stores one value for each set of cells that they relate, so a write appears in all the matching places, with arrows turned to suit.

Add it to a project with `stet add PATH_TO_THIS_FOLDER art/symgrid`.

```stet
import art/symgrid { Arrow, Grid }

fn main() {
  var grid = Grid<Arrow?>.new(3, 3, none, [:quarter_turn(:middle)])
  grid.set(1, 0, :east)
  Console.print("{grid.get(2, 1) == some(:south)}")  // true

  // (2, 2) is a corner, and (1, 1) is the turning center, where no arrow can be.
  grid.set(2, 2, :northwest)
  grid.set(1, 1, :north) catch problem { Console.print("{problem}") }

  // Import a full grid, and keep the symmetries that it turns out to have.
  var tiles = Grid<Int>.from_rows([[1, 2, 1, 2], [3, 4, 3, 4]])
  for symmetry in tiles.find_symmetries() { tiles.add(symmetry) }
  Console.print("{tiles.declared}")  // [shift(2, 0), mirror(vertical, cell(0, 0)), …]

  tiles.relax(:shift(2, 0))
  tiles.set(0, 0, 9)
  for conflict in tiles.conflicts(:shift(2, 0)) {
    Console.print("{conflict.cells}")  // [(0, 0), (2, 0)]
  }
}
```
demo/main.stet is a longer program, which draws a border of pinwheels.

## Symmetries
x runs to the right and y down, both from 0.

| Symmetry | What it does |
|-|-|
| `:mirror(axis, point)` | Reflects in a line through the point. The axis is the line's direction: `:vertical`, `:horizontal`, `:diagonal` (╲) or `:antidiagonal` (╱). |
| `:half_turn(point)`, `:quarter_turn(point)` | Turns about the point. |
| `:shift(right, down)` | Repeats the grid at that distance. |
| `:glide(axis, point, distance)` | Reflects as that mirror does, and then slides along its line, like a trail of footprints. The distance is any Int, and a positive one slides to the right, or down on a vertical line. It counts cells on a vertical or horizontal line. On a diagonal one, each unit is half a cell across and half a cell down or up. |

A point is the grid's `:middle`, or is in a cell: `:cell(x, y)` is its center, `:corner(x, y)` its top left corner, and `:left_edge(x, y)` and `:top_edge(x, y)` the middles of those edges.

Everything wraps around the grid's edges. So a mirror that's off the middle also pairs up the cells that are left over, and a shift of 4 in a grid that's 6 wide repeats every 2 cells. A quarter turn or a diagonal mirror needs a square grid, and can't be on the middle of an edge. A glide on either diagonal needs a square grid too, and its distance has to be odd if its point is the middle of an edge, and otherwise even.

## Calls
| Call | What it does |
|-|-|
| `Grid.new(width, height, blank, symmetries)` | Makes a grid that shows `blank` everywhere. |
| `Grid.from_rows(rows, symmetries)` | Imports a full grid. |
| `Grid.generate(width, height, symmetries, cell => value)` | Makes a grid from a value for the first cell of each set. Use it to force a symmetry on cells that conflict. A cell on a mirror line or a turning center still has to be given a value that suits it. |
| `get(x, y)`, `set(x, y, value)` | Reads or writes a cell, in constant time. |
| `fill(from_x, from_y, to_x, to_y, value)` | Makes every cell of a rectangle show the value, in time that grows with the rectangle. The two cells are opposite corners, in any order, and both are included. |
| `rows()` | Returns the expanded grid. To save a grid, keep this and `declared`. |
| `add(symmetry)` | Declares another symmetry, or fails with `:conflicts(list)`. |
| `conflicts(symmetry)` | Returns that list without adding anything. Each conflict has the cells of one set that don't agree. |
| `relax(symmetry)` | Drops a declared symmetry, in every wording. If `:shift(3, 0)` and `:shift(-3, 0)` are both declared, relaxing one drops both, and relaxing the other then fails with `:not_declared`. |
| `find_symmetries()` | Returns a short list from which every symmetry of the visible values follows. It can all be added with no conflict. |
| `has_symmetry(symmetry)`, `symmetries_among(candidates)` | Says which symmetries the values have now. Candidates come back in the order and the words that you gave, with any repeats. `usual_candidates()` lists some to try. |
| `enforces(symmetry)` | Says whether the declared symmetries imply this one, even for values with a direction. So `:shift(1, 0)` doesn't enforce a mirror, though a grid of numbers then always has it. |
| `matching_cells(x, y)`, `representatives()` | Lists the cells of one set, or one cell of each set. |
| `width()`, `height()`, `stored_count()`, `declared` | Describe the grid. |

A refused call fails with a `Problem`. A grid has from 1 to 4,294,967,295 cells. Making a grid, `add` and `relax` take time in proportion to the cells times the symmetries, and expand the grid while they work. A symmetry that follows from those before it costs almost nothing. Four million cells with two symmetries take about 0.4 s.

Adding a symmetry that's already enforced takes about the same time on average, however large the grid is and however many are declared. A million of them, one at a time, take about 0.2 s.

Besides its values, a grid keeps 8 bytes for each cell and 8 for each set, which its copies share. Each copy has its own list of what's declared, and an index of that list.

## Filling
A fill is done in full, or refused with nothing changed. Each of its cells has to accept the value as it would from `set`. It also fails, with `:value_clashes(first, second)`, if two of its cells match and one would have to show the value turned. So a rectangle with cells that face each other across a vertical mirror can be filled with north arrows, but not with east ones. Numbers and `none` never clash.

While it works, a fill keeps a list of its cells, and if they might clash, a table of their sets. A million cells take about 2 ms for a number, and up to about 0.1 s for arrows that need the table.

## Trying candidates
`has_symmetry` takes up to one pass over the grid, so ask about many candidates with one call of `symmetries_among`. Its time grows roughly with the cells plus the candidates, whatever the grid shows. A million candidates on a 1024 by 1024 grid of numbers or arrows take about 0.1 to 0.3 s.

It tries each candidate in turn for as long as that's cheap, so a short list seldom needs any setting up. After that, it expands the grid while it works, and needs 4 more bytes for each cell.

## Finding
`find_symmetries` looks only at the visible values, and never fails. Its list is as if you went through all the symmetries that the grid has, in this order, and kept each one that those kept so far wouldn't enforce:
1. Shifts of less than the width to the right and less than the height down, neither negative. Fewest down comes first, and then fewest right.
2. Mirrors, by axis and then by point.
3. Quarter turns, by point.
4. Half turns, by point.
5. Glides, by axis, then by point, and then by distance from 1 upward.

Axes go vertical, horizontal, diagonal, antidiagonal. Points begin with the middle, and then go through the cells in reading order, taking each one's center, corner, left edge and top edge. A symmetry that moves and turns nothing is never listed, so the list may be empty. But a single row of numbers does list `mirror(horizontal, middle)`, which moves no cell and would turn an arrow.

Its time grows roughly in step with the cells, whatever they show. A 1024 by 1024 grid of numbers or arrows takes from 0.05 to 0.6 s. It expands the grid while it works, and needs 3 more bytes for each cell.

## Values
Integers of up to 64 bits, floats, Bool, Char and Text have no direction. `Arrow` (eight ways), `Vector` (two floats) and `Orientation` (how a motif is laid) turn. Any of them may be optional. For a type of your own, even one that's just an Int with a range, say how it turns:

```stet
import art/symgrid { Arrow, Orientation, Turnable }

type Tile = floor | conveyor(Arrow)

Tile is Turnable {
  fn turned(self, orientation: Orientation) -> Tile {
    match self {
      :floor => :floor
      :conveyor(arrow) => :conveyor(arrow.turned(orientation))
    }
  }
}

test "tiles turn consistently" (tile: Tile) { expect symgrid.turns_consistently(tile) }
```
Keep that test. The grid trusts two rules, and can't keep its symmetry without them: `:unchanged` changes nothing, and two turns in a row have the effect of their combination.

**An angle that's kept as a float breaks those rules,** through rounding. If a mirror turns `degrees` to `180.0 - degrees`, then 0.1 degrees can read back as 0.09999999999999432, and nothing warns you. Keep a `Vector` or a whole number instead.

To turn a step or an offset, `orientation.apply(x, y)` returns where it points afterward. It requires that a coordinate which it negates isn't `Int.min_value()`, whose opposite doesn't fit in an Int, and panics if it is. So give such a field a range, as in `Int where it > Int.min_value()`.

## What's proved
**For any type of value:**
- Every call ends, and none panics, apart from `Orientation.apply` beyond the limit above. Some indexes are still checked at run time, but those checks are proved to pass. This leaves out running out of memory, and your own code: a `turned`, an `equals`, or the closure for `generate`.
- The sizes and symmetries that fit are just those described above. A symmetry takes each cell where geometry says, and turns its value by the matching orientation.
- Two cells share a stored value exactly when the declared symmetries lead from one to the other. `matching_cells` lists those cells and `representatives` the first of each set, both in reading order, and `stored_count` counts the sets.
- `enforces` is true exactly when the symmetry fits, and the declared ones lead from each cell to its image, turned the same way.
- A `set`, `fill`, `add` or `relax` that's refused changes nothing.
- A fill changes no cell that's outside its rectangle and matches none of its cells. It leaves `declared` and `stored_count` as they were. If a corner is outside the grid, it fails with `:outside`, naming the first such corner.
- A declared symmetry can always be relaxed, and `relax` fails only with `:not_declared`. That it keeps the other declared symmetries is only tested.
- `conflicts` fails exactly when the symmetry doesn't fit, with `:does_not_fit` and the reason.
- `find_symmetries` lists only symmetries that the grid has. It gives the same list for any two grids of one size that show exactly the same values.
- `symmetries_among` returns only candidates, and leaves out none that the grid has.
- `turns_consistently` is true exactly when the value keeps both rules for turning.

**For the built-in values:**
- Integers, floats, Bool, Char and Text are never changed by a turn.
- An `Arrow`, a `Vector`, an `Orientation` and a step that's given to `apply` turn as geometry says. An optional turns what it holds.
- Turning a `Vector` never makes a -0.0, which would change its heading. Two turns have exactly the effect of their combination, and turns of one vector that are `==` have the same signs on their zeros.

**For any type whose equal values are equal to the same things.** The built-in values and their optionals are proved to be such types, floats and `Vector` included. A type whose `equals` has a tolerance isn't one.
- `symmetries_among` returns just the candidates for which `has_symmetry` is true, in their order and their words, with any repeats.

**For any type that turns consistently, and whose equal values are exactly alike.** The integers, Bool, Char, Text, `Arrow`, `Arrow?`, `Orientation` and `Orientation?` are proved to be such types. A type with a float, a Set, a Map or a looser `equals` of its own isn't one. With those, a cell may show an equal value in place of the one that you gave, such as -0.0 for 0.0.
- The expanded grid has every declared symmetry, and every one that `enforces` reports, whatever is written to it.
- A write inside the grid is accepted exactly when the symmetries that leave its cell in place leave its value unchanged. It then reads back as it was written, and no unrelated cell changes. A refusal is `:outside` or `:value_not_symmetric`, and names that cell.
- A fill inside the grid is accepted exactly when the symmetries let every cell of the rectangle show the value at once. They all then show it. A refusal is `:value_not_symmetric`, naming one of those cells that can't show it, or `:value_clashes`, naming two that can't both show it.
- A new grid of an allowed size is made exactly when each symmetry fits it and leaves the blank unchanged. It shows the blank everywhere.
- An import succeeds exactly when its rows make a rectangle of an allowed size that has the declared symmetries. It shows just what it was given.
- If `generate` succeeds, the first cell of each set shows the closure's value for it. Given an allowed size and symmetries that fit, it fails only with `:value_not_symmetric`, naming a set's first cell whose value doesn't suit it. That's proved for closures with no effects.
- Relaxing changes no visible value.
- `add` succeeds exactly when `has_symmetry` is true, and changes no visible value. It fails with `:does_not_fit` for a symmetry that doesn't fit, and otherwise only with conflicts.
- Everything that `find_symmetries` lists can be added, with no conflict and no change to a visible value. `enforces` and `has_symmetry` then agree on every symmetry, so none is missed.
- The conflicts from `add`, `conflicts` or an import have one entry for each set in which the symmetries are broken, with just that set's cells.

## What's only tested
Random writes, fills, additions, relaxations and findings are compared with a model that uses only points and plain geometry. That and the examples in the tests cover the rest:
- The last group of rules above, in some examples for floats and `Vector`, and in one for a value that holds a Set. No test has a value with a Map or a looser `equals`.
- That a NaN is refused, and which cell is named.
- That a refused fill names the first cell that it can't fill, in reading order. Its speed is tested with 65,536 small fills on each of three large grids.
- The order of conflicts and of their cells, and that no cell is listed twice.
- That `find_symmetries` keeps to the order and the wordings above, and lists nothing that follows from earlier entries. Its speed is tested on ten large patterns.
- The speed of `symmetries_among`, with a million candidates on each of 19 large grids. That a short list is as quick as it would be one candidate at a time was only measured by hand.
- The speed of adding what's already enforced, with a million symmetries on each of five grids.
- Which wordings `relax` takes as the same, and that it drops no other symmetry.
- That `generate` asks once for each set, and names the first cell that it refuses.
- Which problem a grid that isn't made fails with, apart from an import's conflicts and `generate`'s, and each problem's message.
- `usual_candidates`, and that each arrow's name matches its direction.

Nothing checks your own `turned` unless you call `turns_consistently`, and that tries only the value that it's given.
