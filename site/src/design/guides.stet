// Puts a peg and its twins exactly on their marks, or else leaves the board alone.
import ../rules/band { is_taut }
import ../rules/board {
  Board, all_follow, are_apart, can_stand, frees_no_band, is_in_field, keep_routes,
}
import ../rules/clearance { is_short_step }
import ../rules/family { Repeat }
import ../rules/geometry { Point }
import ../rules/push { is_to_one_side, passes_near }
import ../rules/winding { count_turns, winding }
import ./course { Course }
import ./drag { Grip, moves_only, steps_a_frame }
import ./marks { twin_mark }
import ./plane { Spot }
import ./symmetry { tolerance, turned }
import ./turn_limit { corner_limit, refuse_if_overwound }
import ./twins { Twin, has_leeway, shifts }

spec fn are_on_marks(grip: Grip, mark: Point, pegs: [Point]) -> Bool {
  every twin in grip.twins {
    pegs.get(twin.index) == twin_mark(mark, twin.steps, grip.repeat)
  }
}

spec fn is_taken(place: Point, pegs: [Point]) -> Bool {
  not is_in_field(place) or any peg in pegs { not are_apart(peg, place) }
}

// The bands kept their routes as pegs were put down, and then followed any that stepped.
spec fn is_added_to(board: Board, earlier: Board) -> Bool {
  any put: Board {
    put.pegs.starts_with(earlier.pegs)
      and keep_routes(put.bands, earlier.bands, earlier.pegs)
      and all_follow(board, put)
  }
}

// Each band winds round each new peg as it did round that spot, unless it lay right over it.
spec fn keeps_plain_sides(board: Board, earlier: Board) -> Bool {
  board.bands.size == earlier.bands.size and every at, band in earlier.bands {
    every peg in board.pegs[earlier.pegs.size..] {
      if is_to_one_side(band.corners, peg) and not passes_near(band.corners, peg, tolerance) {
        winding(board.bands[at].corners, peg) == winding(band.corners, peg)
      }
    }
  }
}

// Adds a peg on the mark, and each of its twins that there's room for on theirs.
pub fn with_pegs_on(take board: Board, mark: Point, repeat: Repeat) -> Board {
  claim if succeeds { result.pegs.starts_with((old board).pegs + [mark]) }
  claim if succeeds {
    every peg in result.pegs[(old board).pegs.size..] {
      any steps in 0..repeat { peg == twin_mark(mark, steps, repeat) }
    }
  }

  // A twin is left out only if there's no room for it.
  claim if succeeds {
    every steps in 0..repeat { is_taken(twin_mark(mark, steps, repeat), result.pegs) }
  }

  claim if succeeds {
    is_added_to(result, old board) and frees_no_band(result, old board)
  }

  claim if succeeds { keeps_plain_sides(result, old board) }

  first = board.pegs.size
  var pegs = board.pegs + [mark], twins: List<Twin> = [Twin { index: first, steps: 0 }]
  for steps in 1..repeat {
    invariant pegs.size == first + twins.size and pegs.starts_with(board.pegs + [mark])
    invariant every done in 0..steps { is_taken(twin_mark(mark, done, repeat), pegs) }
    invariant twins[0].steps == 0 and every at, twin in twins {
      twin.index == first + at
        and 0 <= twin.steps < repeat
        and pegs[first + at] == twin_mark(mark, twin.steps, repeat)
    }

    place = twin_mark(mark, steps, repeat)
    if not can_stand(pegs, pegs.size, place) { continue }
    twins.push(Twin { index: pegs.size, steps })
    pegs.push(place)
  }

  var next = board
  next.add_pegs(pegs[first..])
  is_close_call = board.bands.any(band => passes_near(band.corners, mark, tolerance))
  if twins.size == 1 or not is_close_call { return next }
  eased_on(board, Grip.of(twins, repeat), mark) else next
}

// Rounding could put a peg on one side of a band's middle, and its twin on the other side of the
// copy. So these are put down where there's no doubt, and step to their marks from there.
fn eased_on(board: Board, grip: Grip, mark: Point) -> Board? {
  claim if result is some(eased) {
    are_on_marks(grip, mark, eased.pegs)
      and eased.pegs.size == board.pegs.size + grip.twins.size
      and is_added_to(eased, board)
      and frees_no_band(eased, board)
      and keeps_plain_sides(eased, board)
  }

  claim if result is some(eased) {
    every at, peg in board.pegs {
      eased.pegs[at] == peg or any twin in grip.twins { twin.index == at }
    }
  }

  spots = shifts.map(shift => Point(mark.x + shift.x, mark.y + shift.y))
  spot = try spots
    .filter(it => has_leeway(it, board))
    .min_by(
      it => board.bands.count(
        band => count_turns(band.corners, it) != count_turns(band.corners, mark)
      )
    )

  var aside = board
  aside.add_pegs(grip.twins.map(twin => turned(spot, twin.steps, grip.repeat))) catch _ {
    return none
  }

  spec put = aside
  aside.snap_tight()
  eased = try stepped_to_mark(aside, grip, mark)
  prove all_follow(eased, put)
  if has_plain_sides(eased, board) { eased } else { none }
}

fn has_plain_sides(board: Board, earlier: Board) -> Bool {
  require board.bands.size == earlier.bands.size
  claim if result { keeps_plain_sides(board, earlier) }

  for at, band in earlier.bands {
    for peg in board.pegs[earlier.pegs.size..] {
      has_swapped = count_turns(board.bands[at].corners, peg) != count_turns(band.corners, peg)
      if has_swapped and not passes_near(band.corners, peg, tolerance) { return false }
    }
  }

  true
}

// Drags the held peg on to the mark, and its twins to theirs. It's none if any can't get there.
pub fn dragged_to_mark(take board: Board, grip: Grip, mark: Point) -> Board? {
  claim if result is some(next) {
    are_on_marks(grip, mark, next.pegs) and moves_only(grip, next.pegs, (old board).pegs)
  }

  claim if result is some(next) {
    all_follow(next, old board)
      and frees_no_band(next, old board)
      and every band in next.bands { is_taut(band, next.pegs) }
  }

  var course = Course(grip, board.pegs)
  course.extend(Spot.of(mark), board.pegs)
  while not course.places.is_empty() {
    invariant all_follow(board, old board) and moves_only(grip, board.pegs, (old board).pegs)

    board = course.follow(copy board, steps_a_frame(board, grip)) catch _ { return none }
  }

  stepped_to_mark(board, grip, mark)
}

// A drag can leave a twin a unit or so from its mark, so each peg takes one last step of its own.
fn stepped_to_mark(take board: Board, grip: Grip, mark: Point) -> Board? {
  claim if result is some(next) {
    are_on_marks(grip, mark, next.pegs) and moves_only(grip, next.pegs, (old board).pegs)
  }

  claim if result is some(next) {
    all_follow(next, old board)
      and frees_no_band(next, old board)
      and every band in next.bands { is_taut(band, next.pegs) }
  }

  limit = corner_limit(board)
  for twin in grip.twins {
    invariant all_follow(board, old board) and moves_only(grip, board.pegs, (old board).pegs)

    (from, to) = (board.pegs[twin.index], twin_mark(mark, twin.steps, grip.repeat))
    if not is_short_step(from, to) { return none }
    if from != to { board = try board.after_step(twin.index, to) }
  }

  board.snap_tight()
  refuse_if_overwound(board, limit) catch _ { return none }
  board
}
