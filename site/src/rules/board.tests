import ./geometry { perimeter }
import ./models { board_of, once_round, square }
import ./winding { count_turns }

test "a peg needs room, on the board and away from the others" {
  var board = board_of([center], [])
  expect board.add_peg(Point(169, 0)) fails Refusal.no_room
  expect board.add_peg(Point(0, 2901)) fails Refusal.no_room
  board.add_peg(Point(170, 0))
  board.add_peg(Point(0, 2900))
  expect board.pegs.size == 3
}

test "a band that runs through a peg is refused" {
  var board = board_of([Point(0, 530)], [])
  expect board.add_band(Band(square(500))) fails Refusal.no_room
}

test "a new peg pushes a band to the side that it was already on" {
  for (y, turns) in [(1070, 1), (1090, 0)] {
    var board = board_of(square(1000), square(2000))
    board.add_peg(Point(0, y))
    expect count_turns(board.settled().bands[0].corners, Point(0, y)) == turns
  }
}

test "when its peg is pulled out, a band catches on the next one in" {
  var board = board_of([center, Point(1000, 0), Point(600, 0)], square(2000))
  board.pull_peg(Point(1000, 0))
  expect perimeter(board.settled().bands[0].corners).is_near(1200.0 + once_round, 0.01)
}

test "a band goes with its last peg" {
  var board = board_of([center], square(2000))
  expect board.bands.size == 1
  board.pull_peg(center)
  expect board.settled() == Board()
}

test "a full board takes no more" {
  var board = Board()
  for at in 0..150 {
    board.add_peg(Point(at % 15 * 200 - 1400, at / 15 * 200 - 1000))
  }

  for _ in 0..72 { board.add_band(Band(square(2000))) }
  expect board.add_peg(Point(0, 2500)) fails Refusal.too_many_pegs
  expect board.add_band(Band(square(2000))) fails Refusal.too_many_bands
}
