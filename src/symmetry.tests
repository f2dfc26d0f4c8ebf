// Shows where the letters of a grid, such as "ab/cd", end up.
fn moved_letters(symmetry: Symmetry, letters: Str) -> Text {
  rows = letters.split('/').list()
  shape = Shape { width: rows[0].size, height: rows.size }
  motion = Motion.of(symmetry, shape)
  before = rows.join("")
  var after = copy before.bytes
  for index, letter in before.bytes { after[motion.image(index)] = letter }
  after.chunks(shape.width).map(row => row.utf8_lossy()).join("/")
}

test "mirrors and turns about the middle" {
  expect moved_letters(:mirror(:vertical, :middle), "abc/def") == "cba/fed"
  expect moved_letters(:mirror(:horizontal, :middle), "abc/def") == "def/abc"
  expect moved_letters(:mirror(:diagonal, :middle), "abc/def/ghi") == "adg/beh/cfi"
  expect moved_letters(:mirror(:antidiagonal, :middle), "abc/def/ghi") == "ifc/heb/gda"
  expect moved_letters(:half_turn(:middle), "abc/def") == "fed/cba"
  expect moved_letters(:quarter_turn(:middle), "abc/def/ghi") == "gda/heb/ifc"
}

test "shifts, and mirrors and turns that are off the middle, wrap around" {
  expect moved_letters(:shift(1, -1), "abc/def") == "fde/cab"
  expect moved_letters(:mirror(:vertical, :cell(1, 0)), "abcde") == "cbaed"
  expect moved_letters(:mirror(:vertical, :left_edge(1, 0)), "abcde") == "baedc"
  expect moved_letters(:half_turn(:top_edge(0, 1)), "abc/def/ghi") == "dfe/acb/gih"
  expect moved_letters(:quarter_turn(:corner(1, 1)), "abc/def/ghi") == "dag/ebh/fci"
}

test "a glide reflects, and then slides along its line" {
  expect moved_letters(:glide(:horizontal, :middle, 1), "abc/def") == "fde/cab"
  expect moved_letters(:glide(:vertical, :middle, 1), "ab/cd/ef") == "fe/ba/dc"
  expect moved_letters(:glide(:diagonal, :middle, 2), "abc/def/ghi") == "icf/gad/hbe"
  expect moved_letters(:glide(:antidiagonal, :middle, 2), "abc/def/ghi") == "bhe/agd/cif"
}

test "a symmetry has to take cells to cells" {
  expect moved_letters(:quarter_turn(:middle), "abc/def") fails :needs_square_grid
  expect moved_letters(:mirror(:diagonal, :cell(0, 0)), "abc/def") fails :needs_square_grid
  expect moved_letters(:quarter_turn(:left_edge(1, 0)), "ab/cd") fails :splits_cells
  expect moved_letters(:mirror(:antidiagonal, :top_edge(1, 0)), "ab/cd") fails :splits_cells
}

test "an inverse takes each cell back" (symmetry: Symmetry, shape: Shape, pick: Int) {
  for fitted in [shape, Shape { width: 7, height: 7 }] {
    motion = Motion.of(symmetry, fitted) catch _ { continue }
    index = pick.floor_mod(fitted.cell_count())
    expect motion.inverse().image(motion.image(index)) == index
  }
}
