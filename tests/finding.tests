import symgrid { Arrow, Grid, Vector }

// Lists what's found for rows of numbers, such as "1 2 / 3 4".
fn found_in(rows: Str) -> Text {
  numbers = rows.split('/').map(row => row.words().filter_map(word => word.to_int()))
  "{Grid<Int>.from_rows(numbers).find_symmetries()}"
}

test found_in {
  "1 2 3 4 / 5 6 7 8 / 3 4 1 2 / 7 8 5 6" => "[shift(2, 2)]"
  "1 2 3 4 / 5 6 5 6 / 3 4 1 2"           => "[glide(horizontal, middle, 2)]"
  "1 2 3 / 4 5 6 / 7 8 9"                 => "[]"
  "1 2 1 3 4 3"                           => "[mirror(vertical, cell(1, 0)), mirror(horizontal, middle)]"
  "1"                                     => "[mirror(vertical, middle), mirror(horizontal, middle), mirror(diagonal, middle)]"
}

test "finding turns the values" {
  expect Grid<Arrow>.new(4, 1, :east).find_symmetries()
    == [:shift(1, 0), :mirror(:horizontal, :middle)]
  expect Grid<Arrow>.from_rows([[:east, :south], [:north, :west]]).find_symmetries()
    == [:quarter_turn(:middle)]
}

test "finding takes 0.0 and -0.0 to agree" {
  var grid = Grid<Vector>.from_rows([[Vector { x: 1.0, y: 0.0 }, Vector { x: 1.0, y: -0.0 }]])
  found = grid.find_symmetries()
  expect found == [:shift(1, 0), :mirror(:horizontal, :middle)]
  for symmetry in found { grid.add(symmetry) }
  expect grid.stored_count() == 1
}
