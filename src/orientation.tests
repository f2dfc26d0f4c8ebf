test "each orientation moves a step as its name says" {
  expect Orientation.all.map(orientation => orientation.apply(2, 1))
    == [(2, 1), (-1, 2), (-2, -1), (1, -2), (-2, 1), (2, -1), (1, 2), (-1, -2)]
}

test "`then` does one and then the other" {
  first = each(Orientation.all)
  second = each(Orientation.all)
  (x, y) = first.apply(2, 1)
  expect first.then(second).apply(2, 1) == second.apply(x, y)
}

test "an inverse undoes its orientation" {
  orientation = each(Orientation.all)
  expect orientation.then(orientation.inverse()) == :unchanged
}

test "a set has just what was added to it" (added: List<Orientation>) {
  var set = OrientationSet.empty()
  for orientation in added { set.add(orientation) }
  expect Orientation.all.all(orientation => set.has(orientation) == added.has(orientation))
}
