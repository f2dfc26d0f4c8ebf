# symgrid
This package is a grid that keeps its symmetry, for ornament editors, puzzle makers and simulations. You declare mirrors, turns, glides and repeats. The grid stores one value for each set of cells that they relate, so a write appears in all the matching places, with arrows turned to suit.

## A first program
Add the package to your project with `stet add PATH_TO_THIS_FOLDER art/symgrid`, and run this:

```stet
import art/symgrid { Arrow, Grid }

fn main() {
  // Declare a quarter turn, and one write draws all four arms of a pinwheel.
  var pinwheel = Grid<Arrow?>.new(3, 3, none, [:quarter_turn(:middle)])
  pinwheel.set(1, 0, :east)
  for row in pinwheel.rows() {
    Console.print(row.map(cell => if cell is some(arrow) { "{arrow}" } else { "." }).join(" "))
  }

  // No arrow looks the same after a quarter turn, so the center refuses one.
  pinwheel.set(1, 1, :north) catch problem { Console.print("{problem}") }

  // Import a full grid, and keep the symmetries that it turns out to have.
  var tiles = Grid<Int>.from_rows([[1, 2, 3, 1, 2, 3], [4, 5, 6, 4, 5, 6], [7, 8, 9, 7, 8, 9]])
  for symmetry in tiles.find_symmetries() { tiles.add(symmetry) }
  Console.print("{tiles.declared} leaves {tiles.stored_count()} values to store")

  // Relax the repeat to change one cell alone, and ask what stops it from being added again.
  tiles.relax(:shift(3, 0))
  tiles.set(0, 0, 0)
  for conflict in tiles.conflicts(:shift(3, 0)) { Console.print("{conflict.cells} disagree") }
}
```
It prints:
```text
. east .
north . south
. west .
(1, 1) is on a mirror line or a turning center, which would change that value
[shift(3, 0)] leaves 9 values to store
[(0, 0), (3, 0)] disagree
```
demo/main.stet is a longer program, which draws a border of pinwheels.

## Symmetries
x runs to the right and y down, both from 0.

| Symmetry | What it does |
|-|-|
| `:mirror(axis, point)` | It reflects in a line through the point. The axis is the line's direction: `:vertical`, `:horizontal`, `:diagonal` (╲) or `:antidiagonal` (╱). |
| `:half_turn(point)`, `:quarter_turn(point)` | It turns about the point. |
| `:shift(right, down)` | It repeats the grid at that distance. |
| `:glide(axis, point, distance)` | It reflects as that mirror does, and then slides along the line, like a trail of footprints. A positive distance slides to the right, or down on a vertical line. It counts cells, but on a diagonal each unit is half a cell across and half a cell down or up. |

A point is the grid's `:middle`, or is in a cell: `:cell(x, y)` is its center, `:corner(x, y)` its top left corner, and `:left_edge(x, y)` and `:top_edge(x, y)` the middles of those edges.

Symmetries wrap around the grid's edges. So a mirror that's off the middle also pairs up the cells that are left over, and a shift of 4 in a grid that's 6 wide repeats every 2 cells.

A quarter turn, and a mirror or a glide on either diagonal, needs a square grid. Such a turn or mirror can't be on the middle of an edge. Such a glide needs an odd distance there, and an even one anywhere else. A symmetry that breaks these rules is refused with `:does_not_fit`.

## Calls
A grid has from 1 to 4,294,967,295 cells. A call that's refused fails with a `Problem`, and changes nothing.

| Call | What it does |
|-|-|
| `Grid.new(width, height, blank, symmetries)` | It makes a grid that shows `blank` everywhere. |
| `Grid.from_rows(rows, symmetries)` | It imports a full grid, or fails with the conflicts. |
| `Grid.generate(width, height, symmetries, cell => value)` | It asks for the value of the first cell of each set. Use it to force a symmetry on cells that conflict. |
| `get(x, y)`, `set(x, y, value)` | These read and write a cell. A cell on a mirror line or a turning center takes only a value that the symmetry leaves unchanged. |
| `fill(from_x, from_y, to_x, to_y, value)` | It writes every cell of the rectangle that has those two cells at opposite corners. It fails with `:value_clashes` if two of them match and one would have to show the value turned, as an east arrow would across a vertical mirror. |
| `rows()` | It returns the expanded grid. To save a grid, keep this and `declared`. |
| `add(symmetry)`, `conflicts(symmetry)` | `add` declares another symmetry, or fails with `:conflicts(list)`. `conflicts` just returns that list. Each conflict has all the cells of one set that doesn't agree. |
| `relax(symmetry)` | It drops a declared symmetry, and every cell shows what it did. |
| `find_symmetries()` | It returns a short list from which every symmetry of the visible values follows. NOTES.md gives its order. |
| `has_symmetry(symmetry)`, `symmetries_among(candidates)` | These say which symmetries the values have now. `usual_candidates()` lists some to try. |
| `enforces(symmetry)` | It says whether the declared symmetries imply this one, even for values with a direction. So `:shift(1, 0)` doesn't enforce a mirror, though a grid of numbers then always has it. |
| `matching_cells(x, y)`, `representatives()` | These list the cells of one set, and the first cell of each set. |
| `width()`, `height()`, `stored_count()`, `declared` | These describe the grid. |

## Values
Integers of up to 64 bits, floats, Bool, Char and Text have no direction. `Arrow` (eight ways), `Vector` (two floats) and `Orientation` (how a motif is laid) turn. Any of them may be optional. For a type of your own, even one that's just an Int with a range, say how it turns:

```stet
import art/symgrid { Arrow, Orientation, Turnable }

type Tile = floor | conveyor(Arrow)

Tile is Turnable {
  fn turned(self, orientation: Orientation) -> Tile {
    match self {
      :floor => :floor
      :conveyor(arrow) => :conveyor(arrow.turned(orientation))
    }
  }
}

test "tiles turn consistently" (tile: Tile) { expect symgrid.turns_consistently(tile) }
```
Keep that test, since nothing else checks your `turned`. The grid trusts it to turn consistently, which means that `:unchanged` changes nothing, and two turns in a row have the effect of their combination.

## Warnings
- **An angle that's kept as a float doesn't turn consistently.** If a mirror turns `degrees` to `180.0 - degrees`, then 0.1 can read back as 0.09999999999999432, and nothing warns you. Keep a `Vector` or a whole number instead.
- **Values that are `==` count as the same.** With a float, a Set, a Map or a looser `equals` of your own, a cell may show an equal value in place of the one that you gave, such as -0.0 for 0.0. If your `equals` has a tolerance, `symmetries_among` may return a candidate that `has_symmetry` and `add` refuse.
- **The smallest Int has no opposite.** `orientation.apply(x, y)` turns a step or an offset, and panics if it has to negate `Int.min_value()`. So give such a field a range, as in `Int where it > Int.min_value()`.
- **Relaxing drops a symmetry in every wording.** If `:shift(3, 0)` and `:shift(-3, 0)` are both declared, relaxing one drops both, and relaxing the other then fails with `:not_declared`.

## Costs
The times are for numbers or arrows, in an optimized build. To expand the grid is to hold a value for every cell until the call ends.

| Call | What it costs |
|-|-|
| `get`, `set` | These take constant time. |
| `fill` | Its time and memory grow with the rectangle. A million cells take about 2 ms, or up to 0.1 s for arrows that might clash. |
| Making a grid, `add`, `relax` | These expand the grid, and take time in proportion to the cells times the symmetries that don't follow from earlier ones. Four million cells with two symmetries take about 0.4 s. |
| `add`, if the symmetry is already enforced | This takes constant time on average. A million take about 0.2 s. |
| `has_symmetry` | It takes up to one pass over the grid, so give many candidates to `symmetries_among`. |
| `symmetries_among` | Its time grows with the cells plus the candidates. A million of each take 0.1 to 0.3 s. Once trying each in turn gets slow, it expands the grid and needs 4 more bytes for each cell. |
| `find_symmetries` | Its time grows with the cells, and a million take 0.05 to 0.6 s. It expands the grid, and needs 3 more bytes for each cell. |

Besides its values, a grid keeps 8 bytes for each cell and 8 for each set, which its copies share. Each copy has its own list of what's declared, and its own index of that list.

## What's proved
Every promise in this table is proved for **integers, Bool, Char, Text, `Arrow`, `Orientation`, `Arrow?` and `Orientation?`**. The columns say how far it goes for other values. A type is *exact* if it turns consistently and its equal values are exactly alike, which rules out floats, Sets and Maps. Nothing proves that of your own type, or of another optional, for you.

| Promise | Floats and `Vector` | Your own type |
|-|-|-|
| Every call ends, and none panics but `Orientation.apply`, as above. This leaves out running out of memory, and your own `turned`, `equals` or closure. | Proved | Proved |
| A refused `set`, `fill`, `add` or `relax` changes nothing. | Proved | Proved |
| Just the sizes and symmetries described above fit, and each symmetry moves and turns cells as geometry says. | Proved | Proved |
| Two cells share a stored value exactly when the declared symmetries lead from one to the other. `matching_cells`, `representatives` and `stored_count` describe those sets, and `enforces` is true of just the symmetries that the declared ones imply. | Proved | Proved |
| A write or a fill changes no cell but its own and those that match them. | Proved | Proved |
| A declared symmetry can always be relaxed. | Proved | Proved |
| `find_symmetries` lists only symmetries that the grid has, and depends on the visible values alone. `symmetries_among` leaves out no candidate that the grid has. | Proved | Proved |
| `symmetries_among` returns just the candidates for which `has_symmetry` is true, in their order and their words, with any repeats. | Proved | Proved if equal values are equal to the same things |
| Values turn as geometry says, and those with no direction never change. Turning a `Vector` never makes a -0.0. | Proved | Up to you |
| The grid has every symmetry that it declares or enforces, whatever is written. | Only tested | Proved if exact |
| A write or a fill inside the grid is accepted exactly when the symmetries let its cells show the value, and they then do. A refusal names cells that can't. | Only tested | Proved if exact |
| `new` and `from_rows` succeed exactly when they're given a rectangle of an allowed size that has the symmetries, and the grid shows just that. | Only tested | Proved if exact |
| `generate` shows your value in the first cell of each set. If the size and symmetries fit, it refuses only a value that doesn't suit its cell. This is for closures with no effects. | Only tested | Proved if exact |
| `add` succeeds exactly when `has_symmetry` is true. Neither it nor `relax` changes a visible value. | Only tested | Proved if exact |
| There's one conflict for each set in which the symmetries are broken, with just that set's cells. | Only tested | Proved if exact |
| All that `find_symmetries` lists can be added, and the grid then enforces every symmetry that it has. | Only tested | Proved if exact |

## What's only tested
For floats and `Vector`, "only tested" means a few examples. One test has a value that holds a Set, and none has a Map or a looser `equals`.

For every type, the following rest on examples, and on random calls that are compared with a model made of plain geometry:
- A NaN is refused, each message is right, and a grid that can't be made fails with the right problem.
- A refused fill or `generate` names the first cell at fault, and `generate` asks once for each set.
- Conflicts and their cells come in order, with none listed twice.
- `find_symmetries` keeps to its order, and lists nothing that follows from earlier entries.
- `relax` knows which wordings are the same, and drops no other symmetry.
- `usual_candidates` lists what it should, and each arrow's name matches its direction.

No cost is proved. Scripts hold filling, finding, long lists of candidates and adding what's already enforced to five seconds on large grids. The other costs were measured by hand.
