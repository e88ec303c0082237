test "north is up, west is left, and walls are in the way" {
  corner = Square { column: 0, row: 0 }
  expect corner.neighbor(:north) is none
  expect corner.neighbor(:west) is none
  expect corner.neighbor(:east) == Square { column: 1, row: 0 }
  expect corner.neighbor(:south) == Square { column: 0, row: 1 }

  far_corner = Square { column: 5, row: 4 }
  expect far_corner.neighbor(:south) is none
  expect far_corner.neighbor(:east) is none
  expect far_corner.neighbor(:north) == Square { column: 5, row: 3 }
  expect far_corner.neighbor(:west) == Square { column: 4, row: 4 }
}

test "each square has its own index" {
  expect all_squares().size == 30
  for index, square in all_squares() { expect square.index() == index }
}

test "the north-west half of the yard is yours" {
  for square in all_squares() {
    expect (square.nearer_window() == :you) == (square.column + square.row <= 4)
  }

  expect all_squares().count(square => square.nearer_window() == :you) == 15
}
