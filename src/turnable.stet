// How values look after a turn or a flip.

import type_parts { Optional }
import ./orientation { Orientation, OrientationSet }

// What a grid can hold. Turning by `a` and then by `b` has to be the same as turning by
// `a.then(b)`, and `:unchanged` has to change nothing. `turns_consistently` tests that.
pub trait Turnable: Owned + Copy + Equal {
  turned(self, orientation: Orientation) -> Self uses nothing
}

pub fn turns_consistently<T: Turnable>(value: T) -> Bool {
  value.turned(:unchanged) == value and Orientation.all.all(first => {
    Orientation.all.all(second => {
      value.turned(first).turned(second) == value.turned(first.then(second))
    })
  })
}

pub spec fn keeps_turning_rules<T: Turnable>(value: T) -> Bool {
  value.turned(:unchanged) == value and every first: Orientation {
    every second: Orientation {
      value.turned(first).turned(second) == value.turned(first.then(second))
    }
  }
}

// Every value of the type keeps those rules, and equal values are the same, which rules out floats.
// The package's claims about values are for such types.
pub spec fn is_lawful<T: Turnable>() -> Bool {
  opaque

  (every a: T {
    every b: T { (a == b) == identical(a, b) }
  }) and every value: T { keeps_turning_rules(value) }
}

pub proof fn turns_compose<T: Turnable>(value: T, first: Orientation, second: Orientation) {
  require is_lawful<T>()
  claim value.turned(:unchanged) == value
  claim value.turned(first).turned(second) == value.turned(first.then(second))
}

// Equal values are equal to the same things. Unlike `is_lawful`, this allows for floats, and says
// nothing about turning. It rules out an `equals` that takes nearby values to be the same.
pub spec fn compares_consistently<T: Turnable>() -> Bool {
  opaque

  every a: T {
    every b: T {
      if a == b {
        b == a and every c: T { (a == c) == (b == c) }
      }
    }
  }
}

// A NaN is the one value that isn't equal to itself.
pub fn holds_nan<T: Turnable>(value: T) -> Bool { value != value }

pub fn is_fixed_by<T: Turnable>(value: T, orientations: OrientationSet) -> Bool {
  claim result == every orientation: Orientation {
    not orientations.has(orientation) or value.turned(orientation) == value
  }

  Orientation.all.all(orientation => {
    not orientations.has(orientation) or value.turned(orientation) == value
  })
}

// North is toward the first row.
pub table Arrow | x: Int | y: Int {
  north         | 0      | -1
  northeast     | 1      | -1
  east          | 1      | 0
  southeast     | 1      | 1
  south         | 0      | 1
  southwest     | -1     | 1
  west          | -1     | 0
  northwest     | -1     | -1
}

pub Arrow is Turnable {
  fn turned(self, orientation: Orientation) -> Arrow {
    match orientation.apply(@x, @y) {
      (0, -1) => :north
      (1, -1) => :northeast
      (1, 0) => :east
      (1, 1) => :southeast
      (0, 1) => :south
      (-1, 1) => :southwest
      (-1, 0) => :west
      (-1, -1) => :northwest
      else => never  // A turn takes a step to a neighbor to another such step.
    }
  }
}

// A velocity or a force, with y downward.
pub data Vector { x: F64, y: F64 }

pub Vector is Turnable {
  fn turned(self, orientation: Orientation) -> Vector {
    // A still vector has no direction, so zeros of different signs don't change places.
    if @x == 0.0 and @y == 0.0 { return self }

    (x, y) = if orientation.swaps_axes { (@y, @x) } else { (@x, @y) }
    Vector {
      x: if orientation.flips_x { opposite(x) } else { x },
      y: if orientation.flips_y { opposite(y) } else { y },
    }
  }
}

// A zero keeps its sign, which would otherwise show in a heading or a saved file.
fn opposite(coordinate: F64) -> F64 {
  if coordinate == 0.0 { coordinate } else { -coordinate }
}

// As a value, an orientation says how a motif with no symmetry of its own is laid in its cell.
pub Orientation is Turnable {
  fn turned(self, orientation: Orientation) -> Orientation { @then(orientation) }
}

pub Optional<T: Turnable> is Turnable {
  fn turned(self, orientation: Orientation) -> T? { @map(value => value.turned(orientation)) }
}

// These have no direction.
pub Bool is Turnable {
  fn turned(self, _orientation: Orientation) -> Bool { self }
}

pub Char is Turnable {
  fn turned(self, _orientation: Orientation) -> Char { self }
}

pub Text is Turnable {
  fn turned(self, _orientation: Orientation) -> Text { self }
}

pub Int is Turnable {
  fn turned(self, _orientation: Orientation) -> Int { self }
}

pub i8 is Turnable {
  fn turned(self, _orientation: Orientation) -> i8 { self }
}

pub i16 is Turnable {
  fn turned(self, _orientation: Orientation) -> i16 { self }
}

pub i32 is Turnable {
  fn turned(self, _orientation: Orientation) -> i32 { self }
}

pub u8 is Turnable {
  fn turned(self, _orientation: Orientation) -> u8 { self }
}

pub u16 is Turnable {
  fn turned(self, _orientation: Orientation) -> u16 { self }
}

pub u32 is Turnable {
  fn turned(self, _orientation: Orientation) -> u32 { self }
}

pub u64 is Turnable {
  fn turned(self, _orientation: Orientation) -> u64 { self }
}

pub F32 is Turnable {
  fn turned(self, _orientation: Orientation) -> F32 { self }
}

pub F64 is Turnable {
  fn turned(self, _orientation: Orientation) -> F64 { self }
}
