// Takes a peg and its twins exactly to their marks, or else leaves the board alone.
import ../rules/band { is_taut }
import ../rules/board { Board, all_follow, frees_no_band }
import ../rules/clearance { is_short_step }
import ../rules/geometry { Point }
import ./course { Course }
import ./drag { Grip, moves_only, steps_a_frame }
import ./marks { twin_mark }
import ./plane { Spot }
import ./turn_limit { corner_limit, refuse_if_overwound }

pub spec fn are_on_marks(grip: Grip, mark: Point, pegs: [Point]) -> Bool {
  every twin in grip.twins {
    pegs.get(twin.index) == twin_mark(mark, twin.steps, grip.repeat)
  }
}

// Drags the held peg on to the mark, and its twins to theirs. It's none if any can't get there.
pub fn dragged_to_mark(take board: Board, grip: Grip, mark: Point) -> Board? {
  claim if result is some(next) {
    are_on_marks(grip, mark, next.pegs) and moves_only(grip, next.pegs, (old board).pegs)
  }

  claim if result is some(next) {
    all_follow(next, old board)
      and frees_no_band(next, old board)
      and every band in next.bands { is_taut(band, next.pegs) }
  }

  var course = Course(grip, board.pegs)
  course.extend(Spot.of(mark), board.pegs)
  while not course.places.is_empty() {
    invariant all_follow(board, old board) and moves_only(grip, board.pegs, (old board).pegs)

    board = course.follow(copy board, steps_a_frame(board, grip)) catch _ { return none }
  }

  stepped_to_mark(board, grip, mark)
}

// A drag can leave a twin a unit or so from its mark, so each peg takes one last step of its own.
pub fn stepped_to_mark(take board: Board, grip: Grip, mark: Point) -> Board? {
  claim if result is some(next) {
    are_on_marks(grip, mark, next.pegs) and moves_only(grip, next.pegs, (old board).pegs)
  }

  claim if result is some(next) {
    all_follow(next, old board)
      and frees_no_band(next, old board)
      and every band in next.bands { is_taut(band, next.pegs) }
  }

  limit = corner_limit(board)
  for twin in grip.twins {
    invariant all_follow(board, old board) and moves_only(grip, board.pegs, (old board).pegs)

    (from, to) = (board.pegs[twin.index], twin_mark(mark, twin.steps, grip.repeat))
    if not is_short_step(from, to) { return none }
    if from != to { board = try board.after_step(twin.index, to) }
  }

  board.snap_tight()
  refuse_if_overwound(board, limit) catch _ { return none }
  board
}
