import ./symmetry { is_symmetric }

test "pegs go in and come out together" (x: i8, y: i8, repeat: Repeat) {
  var board = with_pegs_at(Board(), Point(Int(x) * 8, Int(y) * 8), repeat)
  expect board.pegs.size == repeat or board.pegs == [center]
  expect is_symmetric(board.pegs, repeat)
  last = board.pegs[board.pegs.size - 1]
  pull_twins(edit board, last, repeat)
  expect board.pegs.is_empty()
}

test "a twin that has no room is left out" {
  board = with_pegs_at(with_pegs_at(Board(), Point(1050, 0), 1), Point(0, -1000), 4)
  expect board.pegs == [Point(1050, 0), Point(0, -1000), Point(0, 1000), Point(-1000, 0)]
  expect twins(Point(0, -1000), 4, board.pegs).map(twin => twin.steps) == [0, 2, 3]
}
