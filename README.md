# symgrid
A grid that keeps its symmetry, for ornament editors, puzzle makers and simulations. You declare mirrors, turns and repeats. The grid stores one value for each set of cells that they relate, so a write appears in all the matching places, with arrows turned to suit.

Add it to a project with `stet add PATH_TO_THIS_FOLDER art/symgrid`.

```stet
import art/symgrid { Arrow, Grid }

fn main() {
  var grid = Grid<Arrow?>.new(3, 3, none, [:quarter_turn(:middle)])
  grid.set(1, 0, :east)
  Console.print("{grid.get(2, 1) == some(:south)}")  // true

  // (2, 2) is a corner, and (1, 1) is the turning center, where no arrow can be.
  grid.set(2, 2, :northwest)
  grid.set(1, 1, :north) catch problem { Console.print("{problem}") }

  // Import a full grid, and keep the symmetries that it turns out to have.
  var tiles = Grid<Int>.from_rows([[1, 2, 1, 2], [3, 4, 3, 4]])
  for symmetry in tiles.symmetries_among(tiles.usual_candidates()) { tiles.add(symmetry) }
  Console.print("{tiles.declared}")  // [shift(2, 0)]

  tiles.relax(:shift(2, 0))
  tiles.set(0, 0, 9)
  for conflict in tiles.conflicts(:shift(2, 0)) {
    Console.print("{conflict.cells}")  // [(0, 0), (2, 0)]
  }
}
```
demo/main.stet is a longer program, which draws a border of pinwheels.

## Symmetries
x runs to the right and y down, both from 0.

| Symmetry | What it does |
|-|-|
| `:mirror(axis, point)` | Reflects in a line through the point. The axis is the line's direction: `:vertical`, `:horizontal`, `:diagonal` (╲) or `:antidiagonal` (╱). |
| `:half_turn(point)`, `:quarter_turn(point)` | Turns about the point. |
| `:shift(right, down)` | Repeats the grid at that distance. |

A point is the grid's `:middle`, or is in a cell: `:cell(x, y)` is its center, `:corner(x, y)` its top left corner, and `:left_edge(x, y)` and `:top_edge(x, y)` the middles of those edges.

Everything wraps around the grid's edges. So a mirror that's off the middle also pairs up the cells that are left over, and a shift of 4 in a grid that's 6 wide repeats every 2 cells. A quarter turn or a diagonal mirror needs a square grid, and can't be on the middle of an edge.

## Calls
| Call | What it does |
|-|-|
| `Grid.new(width, height, blank, symmetries)` | Makes a grid that shows `blank` everywhere. |
| `Grid.from_rows(rows, symmetries)` | Imports a full grid. |
| `Grid.generate(width, height, symmetries, cell => value)` | Makes a grid from a value for the first cell of each set. Use it to force a symmetry on cells that conflict. |
| `get(x, y)`, `set(x, y, value)` | Reads or writes a cell, in constant time. |
| `rows()` | Returns the expanded grid. To save a grid, keep this and `declared`. |
| `add(symmetry)` | Declares another symmetry, or fails with `:conflicts(list)`. |
| `conflicts(symmetry)` | Returns that list without adding anything. Each conflict has the cells of one set that don't agree. |
| `relax(symmetry)` | Drops a declared symmetry. |
| `has_symmetry(symmetry)`, `symmetries_among(candidates)` | Says which symmetries the values have now. `usual_candidates()` lists some to try. |
| `enforces(symmetry)` | Says whether the declared symmetries imply this one. |
| `matching_cells(x, y)`, `representatives()` | Lists the cells of one set, or one cell of each set. |
| `width()`, `height()`, `stored_count()`, `declared` | Describe the grid. |

A refused call fails with a `Problem`. Making a grid, `add` and `relax` take time in proportion to the cells times the symmetries, and expand the grid while they work. Four million cells with two symmetries take about 0.4 s. Besides its values, a grid keeps 8 bytes for each cell and 8 for each set, which its copies share.

## Values
Integers, floats, Bool, Char and Text have no direction. `Arrow` (eight ways), `Vector` (two floats) and `Orientation` (how a motif is laid) turn. Any of them may be optional. For a type of your own, say how it turns:

```stet
import art/symgrid { Arrow, Orientation, Turnable }

type Tile = floor | conveyor(Arrow)

Tile is Turnable {
  fn turned(self, orientation: Orientation) -> Tile {
    match self {
      :floor => :floor
      :conveyor(arrow) => :conveyor(arrow.turned(orientation))
    }
  }
}

test "tiles turn consistently" (tile: Tile) { expect symgrid.turns_consistently(tile) }
```
Keep that test. The grid trusts that two turns in a row have the effect of their combination, and can't keep its symmetry if they don't.

To turn a step or an offset, `orientation.apply(x, y)` returns where it points afterward. It requires that a coordinate which it negates isn't `Int.min_value()`, whose opposite doesn't fit in an Int, and panics if it is. So give such a field a range, as in `Int where it > Int.min_value()`.

## What's proved
These hold for calls that return, and for any type of value that turns consistently and has no floats. The integers, Bool, Char, Text, `Arrow`, `Arrow?`, `Orientation` and `Orientation?` are proved to be such types.
- The expanded grid has every declared symmetry, and a symmetry that's accepted takes each cell where geometry says.
- Two cells share a stored value exactly when the declared symmetries lead from one to the other.
- A write inside the grid is accepted exactly when the symmetries that leave its cell in place leave its value unchanged. It then reads back as it was written, and no unrelated cell changes.
- An import that succeeds shows just what it was given.
- A declared symmetry can always be relaxed, and that changes no visible value.
- `add` succeeds exactly when `has_symmetry` is true, and changes no visible value. If a symmetry that fits is refused, the conflicts include a cell exactly when the symmetries are broken somewhere in its set.
- A `set`, `add` or `relax` that's refused changes nothing.

## What's only tested
Random writes, additions and relaxations are compared with a model that uses only points and plain geometry. That and the examples in the tests cover the rest: which symmetries fit a grid, which imports are accepted, how conflicts are grouped and ordered, which wordings `relax` takes as the same, `enforces`, `matching_cells`, `representatives`, `usual_candidates`, the values that `generate` stores, which way arrows point after a turn, and grids of floats. Some indexes and sums are checked at run time.
