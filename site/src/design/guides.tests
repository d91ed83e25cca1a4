import ../rules/band { Band }
import ../rules/board { can_stand }
import ../rules/collar { collar }
import ../rules/family { Repeat }
import ../rules/models { Threads, board_of, expect_same_routes, square }
import ./adding { with_pegs_near, with_pegs_on_marks }
import ./drag { drag_both }
import ./marks { mark_near, marks }
import ./patterns
import ./symmetry { turned }

fn first_to_mark(board: Board, repeat: Repeat) -> Board? {
  peg = board.pegs[0]
  dragged_to_mark(board, Grip(peg, repeat, board.pegs), mark_near(peg, repeat))
}

test "with nothing in the way, twins get to their marks unless they'd crowd each other" (
  x: i8,
  y: i8,
  which: u8,
) {
  repeats: List<Repeat> = [1, 2, 3, 4, 5, 6, 8, 12]
  repeat = repeats[which % 8]
  board = with_pegs_near(Board(), Point(Int(x) * 16, Int(y) * 16), repeat)
  expected = with_pegs_on_marks(Board(), mark_near(board.pegs[0], repeat), repeat)
  expect first_to_mark(board, repeat)
    == if expected.pegs.size == board.pegs.size { some(expected) } else { none }
}

test "a peg gets to a mark that has only just room, and not to one that hasn't" {
  (held, mark) = (Point(-100, -1450), Point(0, -1500))
  expect first_to_mark(board_of([held, Point(170, -1500)], []), 1)?.pegs.first() == mark
  expect first_to_mark(board_of([held, Point(169, -1500)], []), 1) is none
}

test "room is judged at a twin's own mark, and not at the turned one beside it" {
  var board = with_pegs_near(Board(), Point(440, -1400), 5)
  board.add_peg(Point(1670, 0))
  expect first_to_mark(board, 5)?.pegs.get(1) == Point(1500, 0)
}

test "if only a twin's mark has no room, no peg in hand goes to its mark" {
  board = board_of([Point(150, -1590), Point(-150, 1590), Point(0, 1400)], [])
  expect first_to_mark(board, 1) is not none and first_to_mark(board, 2) is none
}

test "a peg goes round one that's between it and its mark, but not through a fence" {
  (held, mark) = (Point(345, -2680), Point(0, -2700))
  board = board_of([held, Point(172, -2700)], [])
  expect first_to_mark(board, 1)?.pegs.first() == mark

  posts = List.filled_by(6, at => turned(Point(0, -180), at, 6))
  fenced = board_of([held] + posts.map(post => Point(post.x, post.y - 2700)), [])
  expect can_stand(fenced.pegs, 0, mark)
  expect first_to_mark(fenced, 1) is none
}

test "a peg doesn't go on its mark if that would wind the bands too far" {
  var board = board_of([Point(-900, -1400), Point(900, -1400)], square(2000))
  board.add_peg(Point(0, -1630))
  grip = Grip(Point(0, -1630), 1, board.pegs)
  expect dragged_to_mark(board, grip, Point(0, -1500)) is not none
  board.add_band(Band(collar(Point(900, -1400)).repeat(500)))
  expect dragged_to_mark(board, grip, Point(0, -1500)) is none
}

test "on any surprise, going to a mark leaves the bands on the model's routes" (
  seed: u16,
  which: u8,
  shift: (i8, i8),
) {
  set_time_limit(120s)
  (loose, repeat) = patterns.surprise(seed)
  start = loose.settled()
  peg = start.pegs[which % start.pegs.size]
  grip = Grip(peg, repeat, start.pegs)
  var model = Threads(start)
  board =
    drag_both(start, edit model, grip, [Point(peg.x + Int(shift.0) * 3, peg.y + Int(shift.1) * 3)])
  mark = mark_near(grip.peg(board.pegs), repeat)
  next = dragged_to_mark(board, grip, mark) else return

  _ = drag_both(board, edit model, grip, [mark])
  for twin in grip.twins {
    expect marks(repeat).has(next.pegs[twin.index])
    model.slide(twin.index, next.pegs[twin.index])
  }

  expect grip.peg(next.pegs) == mark
  expect_same_routes(next, model)
}
