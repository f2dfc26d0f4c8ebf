// A slow model that knows nothing of orientations or stored values. A cell is six units wide, and
// has eight dots, each a knight's move from its center. A picture is the dots that are inked, and a
// symmetry is plain geometry on those.

import symgrid { Axis, Cell, Orientation, Point, Symmetry, Turnable }

const dot_offsets = [(2, 1), (1, 2), (-1, 2), (-2, 1), (-2, -1), (-1, -2), (1, -2), (2, -1)]

// A bit for each dot of a cell. Whichever turns and flips a cell must ignore, some motifs do.
pub data Motif { ink: u8 }

pub Motif is Turnable {
  fn turned(self, orientation: Orientation) -> Motif {
    var ink: u8 = 0
    for bit, (x, y) in dot_offsets {
      to = dot_offsets.find(orientation.apply(x, y)) else panic("a dot turns to a dot")
      if @has(bit) { ink |= u8(1) << to }
    }

    Motif { ink }
  }
}

fn Motif.has(self, bit: Int) -> Bool { ((@ink >> bit) & 1) == 1 }

data Dot { x: Int, y: Int }

fn dots_of(cell: Cell) -> List<Dot> {
  dot_offsets.map(((x, y)) => Dot { x: 6 * cell.x + 3 + x, y: 6 * cell.y + 3 + y })
}

pub type Model { pub width: Int, pub height: Int, pub declared: List<Symmetry>, inked: Set<Dot> }

pub fn Model.blank(width: Int, height: Int) -> Model {
  Model { width, height, declared: [], inked: Set() }
}

pub fn Model.cells(self) -> List<Cell> {
  List.filled_by(@width * @height, i => Cell { x: i % @width, y: i / @width })
}

pub fn Model.rows(self) -> List<List<Motif>> {
  List.filled_by(@height, y => List.filled_by(@width, x => @motif_at(Cell { x, y })))
}

fn Model.motif_at(self, cell: Cell) -> Motif {
  var ink: u8 = 0
  for bit, dot in dots_of(cell) {
    if @inked.has(dot) { ink |= u8(1) << bit }
  }

  Motif { ink }
}

// Whether the symmetry takes the grid to itself, and the center of a cell to the center of a cell.
pub fn Model.fits(self, symmetry: Symmetry) -> Bool {
  needs_square = symmetry is :quarter_turn(_) | :mirror(:diagonal | :antidiagonal, _)
    or symmetry is :glide(:diagonal | :antidiagonal, _, _)
  center = @image(symmetry, Dot { x: 3, y: 3 })
  (@width == @height or not needs_square) and center.x % 6 == 3 and center.y % 6 == 3
}

// The cells of the rectangle with these opposite corners, in reading order.
pub fn Model.rectangle(self, from: Cell, to: Cell) -> List<Cell> {
  @cells().filter(cell => {
    (cell.x - from.x) * (cell.x - to.x) <= 0 and (cell.y - from.y) * (cell.y - to.y) <= 0
  })
}

pub fn Model.write(edit self, cell: Cell, motif: Motif) -> Bool { @write_all([cell], motif) }

// Inks or clears each of the cells' dots, and all that match them. Returns false, and does nothing,
// if some dot would have to be both.
pub fn Model.write_all(edit self, cells: [Cell], motif: Motif) -> Bool {
  var inked = Set<Dot>(), cleared = Set<Dot>()
  for cell in cells {
    for bit, dot in dots_of(cell) {
      if motif.has(bit) { inked.extend(@matching(dot)) } else { cleared.extend(@matching(dot)) }
    }
  }

  if inked.has_any(cleared) { return false }
  @inked = @inked.union(inked).difference(cleared)
  true
}

// The sets of matching cells, all in reading order.
pub fn Model.sets(self) -> List<List<Cell>> {
  var sets = List<List<Cell>>()
  for cell in @cells() {
    if sets.any(set => set.has(cell)) { continue }
    reached = @matching(dots_of(cell)[0]).map(dot => Cell { x: dot.x / 6, y: dot.y / 6 })
    sets.push(@cells().filter(other => reached.has(other)))
  }

  sets
}

// The sets in which some dot is inked, and one that matches it isn't.
pub fn Model.torn_sets(self) -> List<List<Cell>> {
  @sets().filter(set => set.flat_map(cell => dots_of(cell)).any(dot => {
    @matching(dot).any(other => @inked.has(other) != @inked.has(dot))
  }))
}

pub fn Model.has_symmetry(self, symmetry: Symmetry) -> Bool {
  @fits(symmetry) and @inked.all(dot => @inked.has(@image(symmetry, dot)))
}

pub fn Model.enforces(self, symmetry: Symmetry) -> Bool {
  @fits(symmetry) and @dots().all(dot => @matching(dot).has(@image(symmetry, dot)))
}

// Goes through the picture's symmetries, and keeps each that those kept so far wouldn't enforce.
pub fn Model.find_symmetries(self) -> List<Symmetry> {
  // No dot is on a mirror line or a turning center, so where one goes says where they all do.
  dot = @dots()[0]
  var kept = Model.blank(@width, @height), reached: List<Dot> = [dot]
  for symmetry in @every_symmetry() {
    if reached.has(@image(symmetry, dot)) or not @has_symmetry(symmetry) { continue }
    kept.declared.push(symmetry)
    reached = kept.matching(dot)
  }

  kept.declared
}

// These are in the order for finding, and some don't fit.
pub fn Model.every_symmetry(self) -> List<Symmetry> {
  var points: List<Point> = [:middle]
  for Cell { x, y } in @cells() {
    points.extend([:cell(x, y), :corner(x, y), :left_edge(x, y), :top_edge(x, y)])
  }

  var all = @cells().map(cell => Symmetry.shift(cell.x, cell.y))
  for axis in Axis.all {
    all.extend(points.map(point => Symmetry.mirror(axis, point)))
  }

  all.extend(points.map(point => Symmetry.quarter_turn(point)))
  all.extend(points.map(point => Symmetry.half_turn(point)))
  for axis in Axis.all {
    for point in points {
      for distance in 1..=2 * max(@width, @height) { all.push(:glide(axis, point, distance)) }
    }
  }

  all
}

// Drops each declared symmetry that does or undoes what this one does.
pub fn Model.relax(edit self, symmetry: Symmetry) {
  @declared = @declared.filter(other => {
    does = @dots().all(dot => @image(other, dot) == @image(symmetry, dot))
    undoes = @dots().all(dot => @image(other, @image(symmetry, dot)) == dot)
    not does and not undoes
  })
}

fn Model.dots(self) -> List<Dot> { @cells().flat_map(cell => dots_of(cell)) }

// Each dot that the declared symmetries lead to from this one.
fn Model.matching(self, dot: Dot) -> List<Dot> {
  var found: List<Dot> = [dot], done = 0
  while done < found.size {
    for symmetry in @declared { found.push_unique(@image(symmetry, found[done])) }
    done += 1
  }

  found
}

fn Model.image(self, symmetry: Symmetry, dot: Dot) -> Dot {
  pivot = match symmetry {
    :mirror(_, point) | :half_turn(point) | :quarter_turn(point) => @position(point)
    :glide(_, point, _) => @position(point)
    :shift(_, _) => Dot { x: 0, y: 0 }
  }

  (x, y) = (dot.x - pivot.x, dot.y - pivot.y)
  (to_x, to_y) = match symmetry {
    :mirror(:vertical, _) => (-x, y)
    :mirror(:horizontal, _) => (x, -y)
    :mirror(:diagonal, _) => (y, x)
    :mirror(:antidiagonal, _) => (-y, -x)
    :half_turn(_) => (-x, -y)
    :quarter_turn(_) => (-y, x)
    :shift(right, down) => (x + 6 * right, y + 6 * down)
    :glide(:vertical, _, distance) => (-x, y + 6 * distance)
    :glide(:horizontal, _, distance) => (x + 6 * distance, -y)
    :glide(:diagonal, _, distance) => (y + 3 * distance, x + 3 * distance)
    :glide(:antidiagonal, _, distance) => (-y + 3 * distance, -x - 3 * distance)
  }

  Dot { x: (pivot.x + to_x).floor_mod(6 * @width), y: (pivot.y + to_y).floor_mod(6 * @height) }
}

fn Model.position(self, point: Point) -> Dot {
  match point {
    :middle => Dot { x: 3 * @width, y: 3 * @height }
    :cell(x, y) => Dot { x: 6 * x + 3, y: 6 * y + 3 }
    :corner(x, y) => Dot { x: 6 * x, y: 6 * y }
    :left_edge(x, y) => Dot { x: 6 * x, y: 6 * y + 3 }
    :top_edge(x, y) => Dot { x: 6 * x + 3, y: 6 * y }
  }
}
