import ../rules/band { Band }
import ../rules/collar { collar }
import ../rules/family { Family }
import ../rules/geometry { center }
import ../rules/models { Hole, Spacing, board_of, pegs_in, scribble, square }
import ./layouts { Layout }
import ./symmetry { is_symmetric, with_loop }

fn drag_first(board: Board, target: Point) -> Board {
  dragged(board, Grip(board.pegs[0], 1, board.pegs), target)
}

test "a peg goes round one that's dead ahead" {
  board = drag_first(board_of([Point(-1000, 0), center], []), Point(1000, 0))
  expect board.pegs == [Point(1000, 0), center]
}

test "a peg that's dragged onto another comes to rest beside it" {
  board = drag_first(board_of([Point(-1000, 0), center], []), center)
  expect 170.0 <= distance(board.pegs[0], center) <= 220.0
  expect drag_first(board, center) == board
}

test "a peg stops at the rim" {
  expect drag_first(board_of([center], []), Point(3020, 0)).pegs == [Point(2900, 0)]
}

test "no band jams, however crowded the pegs are" (
  holes: List<Hole>,
  places: List<(i8, i8)>,
  spacing: Spacing,
  targets: List<(i8, i8)>,
) {
  var board =
    board_of(pegs_in([Hole { column: 0, row: 0 }] + holes, spacing), scribble(places, spacing))
  for target in scribble(targets, spacing) {
    // Stirring at random can wind a band up to its limit, which isn't a jam.
    board = drag_first(board, target) catch :overwound { break }
  }

  expect board.bands.all(band => not band.is_slack(board.pegs))
}

test "twins stay symmetric, even when they're dragged at the center" (target: (i8, i8)) {
  var board = with_loop(Layout.rings.board(12), square(1200), Family { repeat: 2 }).settled()
  grip = Grip(Point(0, -700), 12, board.pegs)
  for place in [center] + scribble([target], 500) {
    board = dragged(board, grip, place)
    expect is_symmetric(board.pegs, 12)
  }
}

test "bands that are wound too far take no more, but can still be eased" {
  var board = board_of([Point(0, -500), Point(-900, 0), Point(900, 0)], square(2000))
  board.add_band(Band(collar(Point(900, 0)).repeat(500)))
  board.add_peg(Point(0, 500))
  expect dragged(board, Grip(Point(0, 500), 1, board.pegs), Point(0, -200)) fails Stuck.overwound
  expect drag_first(board, center).pegs[0] == center
}

test "a peg gets across the board, though its twins crowd the center" {
  board = Layout.rings.board(12)
  grip = Grip(Point(0, -2050), 12, board.pegs)
  expect grip.peg(dragged(board, grip, Point(300, 2350)).pegs) == Point(300, 2350)
}
