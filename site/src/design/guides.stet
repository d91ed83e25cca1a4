// Puts a peg and its twins exactly on their marks, or else leaves the board alone.
import ../rules/board { Board, can_stand }
import ../rules/clearance { is_short_step }
import ../rules/family { Repeat }
import ../rules/geometry { Point }
import ../rules/push { passes_near }
import ../rules/winding { count_turns }
import ./course { Course }
import ./drag { Grip, corner_count, corner_limit, steps_a_frame }
import ./marks { twin_mark }
import ./plane { Spot }
import ./symmetry { tolerance, turned }
import ./twins { Twin, has_leeway, shifts }

// Adds a peg on the mark, and each of its twins that there's room for on theirs.
pub fn with_pegs_on(take board: Board, mark: Point, repeat: Repeat) -> Board {
  first = board.pegs.size
  var pegs = board.pegs + [mark], twins: List<Twin> = [Twin { index: first, steps: 0 }]
  for steps in 1..repeat {
    place = twin_mark(mark, steps, repeat)
    if not can_stand(pegs, pegs.size, place) { continue }
    twins.push(Twin { index: pegs.size, steps })
    pegs.push(place)
  }

  var next = board
  next.add_pegs(pegs[first..])
  is_close_call = board.bands.any(band => passes_near(band.corners, mark, tolerance))
  if twins.size == 1 or not is_close_call { return next }
  eased_on(board, Grip { twins, repeat }, mark) else next
}

// Rounding could put a peg on one side of a band's middle, and its twin on the other side of the
// copy. So these are put down where there's no doubt, and step to their marks from there.
fn eased_on(board: Board, grip: Grip, mark: Point) -> Board? {
  spots = shifts.map(shift => Point(mark.x + shift.x, mark.y + shift.y))
  spot = try spots
    .filter(it => has_leeway(it, board))
    .min_by(
      it => board.bands.count(
        band => count_turns(band.corners, it) != count_turns(band.corners, mark)
      )
    )

  var aside = board
  aside.add_pegs(grip.twins.map(twin => turned(spot, twin.steps, grip.repeat))) catch _ {
    return none
  }

  aside.snap_tight()
  eased = try stepped_to_mark(aside, grip, mark)

  // That mustn't change the side of a band that a mark is plainly on.
  for at, band in board.bands {
    for peg in eased.pegs[board.pegs.size..] {
      has_swapped = count_turns(eased.bands[at].corners, peg) != count_turns(band.corners, peg)
      if has_swapped and not passes_near(band.corners, peg, tolerance) { return none }
    }
  }

  eased
}

// Drags the held peg on to the mark, and its twins to theirs. It's none if any can't get there.
pub fn dragged_to_mark(take board: Board, grip: Grip, mark: Point) -> Board? {
  var course = Course(grip, board.pegs)
  course.extend(Spot.of(mark), board.pegs)
  while not course.places.is_empty() {
    board = course.follow(board, steps_a_frame(board, grip)) catch _ { return none }
  }

  stepped_to_mark(board, grip, mark)
}

// A drag can leave a twin a unit or so from its mark, so each peg takes one last step of its own.
fn stepped_to_mark(take board: Board, grip: Grip, mark: Point) -> Board? {
  limit = corner_limit(board)
  for twin in grip.twins {
    (from, to) = (board.pegs[twin.index], twin_mark(mark, twin.steps, grip.repeat))
    if not is_short_step(from, to) { return none }
    if from != to { board = try board.after_step(twin.index, to) }
  }

  board.snap_tight()
  if corner_count(board) > limit { none } else { board }
}

// Pegs that go out and come back can leave a band as it was, but starting from another corner.
pub fn lies_as(board: Board, earlier: Board) -> Bool {
  if board.pegs != earlier.pegs or board.bands.size != earlier.bands.size { return false }
  for at, band in board.bands {
    if not is_same_loop(band.corners, earlier.bands[at].corners) { return false }
  }

  true
}

fn is_same_loop(corners: [Point], others: [Point]) -> Bool {
  for at, corner in corners {
    if corner == others.first() and corners[at..] + corners[..at] == others { return true }
  }

  false
}
