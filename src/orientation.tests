test "each orientation moves a step as its name says" {
  expect Orientation.all.map(orientation => orientation.apply(2, 1))
    == [(2, 1), (-1, 2), (-2, -1), (1, -2), (-2, 1), (2, -1), (1, 2), (-1, -2)]
}

test "a step can be turned whenever the answer fits in an Int" {
  (low, high) = (Int.min_value(), Int.max_value())
  expect Orientation.half_turn.apply(high, -high) == (-high, high)
  expect Orientation.unchanged.apply(low, low) == (low, low)
  expect Orientation.diagonal_mirror.apply(low, low) == (low, low)
  expect Orientation.quarter_turn.apply(low, high) == (-high, low)
  expect Orientation.three_quarter_turn.apply(high, low) == (low, -high)
  expect Orientation.vertical_mirror.apply(high, low) == (-high, low)
  expect Orientation.horizontal_mirror.apply(low, high) == (low, -high)
}

test "`then` does one and then the other" {
  first = each(Orientation.all)
  second = each(Orientation.all)
  (x, y) = first.apply(2, 1)
  expect first.then(second).apply(2, 1) == second.apply(x, y)
}

test "an inverse undoes its orientation" {
  orientation = each(Orientation.all)
  expect orientation.then(orientation.inverse()) == :unchanged
}

test "a set has just what was added to it" (added: List<Orientation>) {
  var set = OrientationSet.empty()
  for orientation in added { set.add(orientation) }
  expect Orientation.all.all(orientation => set.has(orientation) == added.has(orientation))
}

test "a set generates each product of its members, and nothing else" {
  set = OrientationSet { bits: u8(each(0..256)) }
  var products: List<Orientation> = [:unchanged], done = 0
  while done < products.size {
    for step in Orientation.all {
      if set.has(step) { products.push_unique(products[done].then(step)) }
    }

    done += 1
  }

  expect Orientation.all.all(orientation => set.generates(orientation) == products.has(orientation))
}
