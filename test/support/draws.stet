// Random symmetries, for the scripts in test/ and for tests/model.tests.

import random
import symgrid { Axis, Point, Symmetry }

pub type Kind = shift | mirror | half_turn | quarter_turn | glide

// `count` numbers, which are `step` apart.
pub data Numbers { first: Int, count: Int, step: Int = 1 }

// What to draw from. x and y make a shift or a point, and a kind that's listed twice comes up twice
// as often.
pub data Choices {
  x: Numbers,
  y: Numbers,
  distance: Numbers,
  points_at: fn(Int, Int) -> List<Point> = every_point(_, _),
  kinds: List<Kind> = Kind.all,
}

// It may not fit a grid.
pub fn any_symmetry(edit rng: random.Rng, choices: Choices) -> Symmetry {
  (x, y) = (any_number(edit rng, choices.x), any_number(edit rng, choices.y))
  (axis, point) = (any_of(edit rng, Axis.all), any_of(edit rng, choices.points_at(x, y)))
  match any_of(edit rng, choices.kinds) {
    :shift => :shift(x, y)
    :mirror => :mirror(axis, point)
    :half_turn => :half_turn(point)
    :quarter_turn => :quarter_turn(point)
    :glide => :glide(axis, point, any_number(edit rng, choices.distance))
  }
}

fn every_point(x: Int, y: Int) -> List<Point> {
  [:middle, :cell(x, y), :corner(x, y), :left_edge(x, y), :top_edge(x, y)]
}

fn any_number(edit rng: random.Rng, numbers: Numbers) -> Int {
  numbers.first + numbers.step * rng.below(numbers.count)
}

fn any_of<T: Copy + Owned>(edit rng: random.Rng, items: [T]) -> T { items[rng.below(items.size)] }
