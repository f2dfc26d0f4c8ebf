// A grid that stores one value for each set of cells that its mirrors, turns and shifts relate.

pub module

import ./src/orientation
import ./src/turnable

pub type Orientation = orientation.Orientation
pub type Arrow = turnable.Arrow
pub type Vector = turnable.Vector
pub trait Turnable = turnable.Turnable
