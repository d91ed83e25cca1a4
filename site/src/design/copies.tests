import ../rules/band { Band }
import ../rules/family { Family, Repeat }
import ../rules/geometry { center }
import ../rules/models { board_of, scribble, square }
import ./adding { with_pegs_near }
import ./layouts { Layout }
import ./pen { with_stroke }
import ./symmetry { with_loop }

// Six bands, each round the pegs at 700 and 2050 from the center.
pub fn spokes() -> Board {
  var board = Board()
  for peg in [Point(0, -700), Point(0, -2050), Point(600, -1500)] {
    board = with_pegs_near(board, peg, 6)
  }

  box = [Point(-200, -2300), Point(200, -2300), Point(200, -500), Point(-200, -500)]
  with_loop(board, box, Family { id: 1, repeat: 6 }).settled()
}

fn turns_from(board: Board, band: Int) -> List<(Int, Int)> {
  copies_alike(board, band, 0).map(it => (it.band, it.steps))
}

test "copies are found from any of them" {
  expect turns_from(spokes(), 4) == [(4, 0), (5, 1), (0, 2), (1, 3), (2, 4), (3, 5)]
}

test "a copy that has lost a peg isn't alike, and one that has fallen off leaves a gap" {
  var board = spokes()
  board.pull_peg(Point(0, 2050))
  expect turns_from(board.settled(), 1) == [(1, 0), (2, 1), (4, 3), (5, 4), (0, 5)]
  expect turns_from(board.settled(), 3) == [(3, 0)]
  board.pull_peg(Point(0, 700))
  expect turns_from(board.settled(), 1) == [(1, 0), (2, 1), (3, 3), (4, 4), (0, 5)]
}

test "a peg that bends just one copy sets it apart, but one that's only inside it doesn't" {
  var board = spokes()
  board.add_peg(Point(0, 1400))
  expect turns_from(board.settled(), 0).size == 6
  board = spokes()
  board.add_peg(Point(each(30, 130), 1400))
  expect turns_from(board.settled(), 0).map(it => it.0) == [0, 1, 2, 4, 5]
}

test "copies that lie together each get a turn of their own" (repeat: Repeat) {
  board = with_loop(board_of([center], []), square(300), Family { repeat }).settled()
  expect turns_from(board, 0) == List.filled_by(repeat, at => (at, at))
}

test "a band that runs the other way, or goes round twice, isn't alike" {
  var board = board_of([center], square(300))
  board.add_band(Band(each(square(300).reversed(), square(300).repeat(2)), Family { repeat: 2 }))
  expect turns_from(board.settled(), 1) == [(1, 0)]
}

test "on symmetric pegs every copy is alike, from any corner" (
  layout: Layout,
  wanted: Repeat,
  places: [(i8, i8); 5],
  which: (u8, u8),
) {
  repeat = layout.suited_repeat(wanted)
  board = with_stroke(layout.board(repeat), scribble(places, 500), Family { repeat }).settled()
  if board.bands.is_empty() { return }
  band = Int(which.0) % repeat
  found = copies_alike(board, band, Int(which.1) % board.bands[band].corners.size)
  expect found.map(it => it.steps) == List.filled_by(repeat, steps => steps)
}
