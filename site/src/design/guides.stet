// Puts a peg and its twins exactly on their marks, or else leaves the board alone.
import ../rules/board { Board, can_stand }
import ../rules/clearance { is_short_step }
import ../rules/family { Repeat }
import ../rules/geometry { Point }
import ./course { Course }
import ./drag { Grip, corner_count, corner_limit, steps_a_frame }
import ./marks { twin_mark }
import ./plane { Spot }

// Adds a peg on the mark, and each of its twins that there's room for on theirs.
pub fn with_pegs_on(take board: Board, mark: Point, repeat: Repeat) -> Board {
  var pegs = board.pegs + [mark]
  for steps in 1..repeat {
    twin = twin_mark(mark, steps, repeat)
    if can_stand(pegs, pegs.size, twin) { pegs.push(twin) }
  }

  board.add_pegs(pegs[board.pegs.size..])
  board
}

// Drags the held peg on to the mark, and its twins to theirs. It's none if any can't get there.
pub fn dragged_to_mark(take board: Board, grip: Grip, mark: Point) -> Board? {
  var course = Course(grip, board.pegs)
  course.extend(Spot.of(mark), board.pegs)
  while not course.places.is_empty() {
    board = course.follow(board, steps_a_frame(board, grip)) catch _ { return none }
  }

  stepped_to_mark(board, grip, mark)
}

// A drag can leave a twin a unit or so from its mark, so each peg takes one last step of its own.
fn stepped_to_mark(take board: Board, grip: Grip, mark: Point) -> Board? {
  limit = corner_limit(board)
  for twin in grip.twins {
    (from, to) = (board.pegs[twin.index], twin_mark(mark, twin.steps, grip.repeat))
    if not is_short_step(from, to) { return none }
    if from != to { board = try board.after_step(twin.index, to) }
  }

  board.snap_tight()
  if corner_count(board) > limit { none } else { board }
}

// Pegs that go out and come back can leave a band as it was, but starting from another corner.
pub fn lies_as(board: Board, earlier: Board) -> Bool {
  if board.pegs != earlier.pegs or board.bands.size != earlier.bands.size { return false }
  for at, band in board.bands {
    if not is_same_loop(band.corners, earlier.bands[at].corners) { return false }
  }

  true
}

fn is_same_loop(corners: [Point], others: [Point]) -> Bool {
  for at, corner in corners {
    if corner == others.first() and corners[at..] + corners[..at] == others { return true }
  }

  false
}
