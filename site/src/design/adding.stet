// Adding a peg and its twins, either near a tap or, with Guides, exactly on their marks.
import math { pi }
import ../rules/board {
  Board, all_follow, are_apart, can_stand, field_radius, frees_no_band, is_in_field, keep_routes,
  keeps_sides, peg_gap,
}
import ../rules/family { Repeat }
import ../rules/geometry { Point, center, distance }
import ../rules/push { is_to_one_side, passes_near }
import ../rules/winding { count_turns, winding }
import ./drag { Grip }
import ./guides { are_on_marks, stepped_to_mark }
import ./marks { twin_mark }
import ./plane { point_near, polar }
import ./symmetry { tolerance, turned }
import ./twins { Twin }

// No move at all, and then sixteen directions at each of four small distances.
const shifts: List<Point> =
  [center] + List.filled_by(64, at => polar(F64(at / 16 + 1) * 10.0, F64(at) / 16.0))

spec fn is_taken(place: Point, pegs: [Point]) -> Bool {
  not is_in_field(place) or any peg in pegs { not are_apart(peg, place) }
}

// The bands kept their routes as pegs were put down, and then followed any that stepped.
spec fn is_added_to(board: Board, earlier: Board) -> Bool {
  any put: Board {
    put.pegs.starts_with(earlier.pegs)
      and keep_routes(put.bands, earlier.bands, earlier.pegs)
      and all_follow(board, put)
  }
}

// Each band winds round each new peg as it did round that spot, unless it lay right over it.
spec fn keeps_plain_sides(board: Board, earlier: Board) -> Bool {
  board.bands.size == earlier.bands.size and every at, band in earlier.bands {
    every peg in board.pegs[earlier.pegs.size..] {
      if is_to_one_side(band.corners, peg) and not passes_near(band.corners, peg, tolerance) {
        winding(board.bands[at].corners, peg) == winding(band.corners, peg)
      }
    }
  }
}

// Adds a peg at this place or near it, and each of its twins that there's room for.
pub fn with_pegs_near(take board: Board, place: Point, repeat: Repeat) -> Board {
  claim if succeeds {
    result.pegs.starts_with((old board).pegs)
      and 1 <= result.pegs.size - (old board).pegs.size <= repeat
      and keep_routes(result.bands, (old board).bands, (old board).pegs)
      and frees_no_band(result, old board)
  }

  claim if succeeds { keeps_sides(result, old board) }

  peg = alike_for_twins(clear_of_twins(place, repeat), repeat, board)
  _ = put_down(edit board, List.filled_by(repeat, steps => turned(peg, steps, repeat)))
  board
}

// Adds a peg on the mark, and each of its twins that there's room for on theirs.
pub fn with_pegs_on_marks(take board: Board, mark: Point, repeat: Repeat) -> Board {
  claim if succeeds { result.pegs.starts_with((old board).pegs + [mark]) }
  claim if succeeds {
    every peg in result.pegs[(old board).pegs.size..] {
      any steps in 0..repeat { peg == twin_mark(mark, steps, repeat) }
    }
  }

  // A twin is left out only if there's no room for it.
  claim if succeeds {
    every steps in 0..repeat { is_taken(twin_mark(mark, steps, repeat), result.pegs) }
  }

  claim if succeeds {
    is_added_to(result, old board) and frees_no_band(result, old board)
  }

  claim if succeeds { keeps_plain_sides(result, old board) }

  var next = board
  twins = put_down(edit next, List.filled_by(repeat, steps => twin_mark(mark, steps, repeat)))
  is_close_call = board.bands.any(band => passes_near(band.corners, mark, tolerance))
  if twins.size == 1 or not is_close_call { return next }
  grip = Grip.of(twins, repeat)
  eased = eased_on(board, grip, mark) else return next

  // Either way, the same pegs end up in the same places.
  prove every at in 0..grip.twins.size {
    eased.pegs[board.pegs.size + at] == next.pegs[board.pegs.size + at]
      and grip.twins[at].index == board.pegs.size + at
  }

  eased
}

// `places` has a new peg's, and then each twin's in order of their turns. A twin that has no room
// is left out. The result has the ones that went in, with the peg first.
fn put_down(edit board: Board, places: [Point]) -> List<Twin> {
  require places.size > 0
  spec earlier = (old board).pegs
  claim if succeeds {
    board.pegs.starts_with(earlier + [places[0]])
      and board.pegs.size == earlier.size + result.size
      and result.size <= places.size
      and result[0].steps == 0
  }

  claim if succeeds {
    every at, twin in result {
      twin.index == earlier.size + at
        and 0 <= twin.steps < places.size
        and board.pegs[twin.index] == places[twin.steps]
    }
  }

  claim if succeeds {
    every place in places { is_taken(place, board.pegs) }
  }

  claim if succeeds {
    keep_routes(board.bands, (old board).bands, earlier)
      and frees_no_band(board, old board)
      and keeps_sides(board, old board)
  }

  first = board.pegs.size
  var pegs = board.pegs + [places[0]], twins: List<Twin> = [Twin { index: first, steps: 0 }]
  for steps in 1..places.size {
    invariant every done in 0..steps { is_taken(places[done], pegs) }

    if not can_stand(pegs, pegs.size, places[steps]) { continue }
    twins.push(Twin { index: pegs.size, steps })
    pegs.push(places[steps])
  }

  board.add_pegs(pegs[first..])
  twins
}

// Near the center, twins would crowd each other. So a peg goes on the center, or far enough out.
fn clear_of_twins(place: Point, repeat: Repeat) -> Point {
  if repeat == 1 { return place }
  least = F64(peg_gap + 4) / 2.0 / (pi / F64(repeat)).sin()
  radius = distance(place, center)
  if radius < least / 2.0 { return center }

  scale = max(least / radius, 1.0)
  point_near(F64(place.x) * scale, F64(place.y) * scale)
}

// Rounding could settle a close call one way for a peg and the other for its twins. So a peg that
// has room moves a little, if it can, to where there's none.
fn alike_for_twins(place: Point, repeat: Repeat, board: Board) -> Point {
  if repeat == 1 or place == center or not can_stand(board.pegs, board.pegs.size, place) {
    return place
  }

  first_with_leeway(spots_near(place).map(spot => clear_of_twins(spot, repeat)), board) else place
}

// Rounding could put a peg on one side of a band's middle, and its twin on the other side of the
// copy. So these are put down where there's no doubt, and step to their marks from there.
fn eased_on(board: Board, grip: Grip, mark: Point) -> Board? {
  claim if result is some(eased) {
    are_on_marks(grip, mark, eased.pegs)
      and eased.pegs.size == board.pegs.size + grip.twins.size
      and is_added_to(eased, board)
      and frees_no_band(eased, board)
      and keeps_plain_sides(eased, board)
  }

  claim if result is some(eased) {
    every at, peg in board.pegs {
      eased.pegs[at] == peg or any twin in grip.twins { twin.index == at }
    }
  }

  // The best spots are on the mark's own side of the most bands.
  spots = spots_near(mark).sorted_by(it => count_bands_between(it, mark, board))
  spot = try first_with_leeway(spots, board)

  var aside = board
  aside.add_pegs(grip.twins.map(twin => turned(spot, twin.steps, grip.repeat))) catch _ {
    return none
  }

  spec put = aside
  aside.snap_tight()
  eased = try stepped_to_mark(aside, grip, mark)
  prove all_follow(eased, put)
  if has_plain_sides(eased, board) { eased } else { none }
}

fn count_bands_between(a: Point, b: Point, board: Board) -> Int {
  board.bands.count(band => count_turns(band.corners, a) != count_turns(band.corners, b))
}

fn has_plain_sides(board: Board, earlier: Board) -> Bool {
  require board.bands.size == earlier.bands.size
  claim if result { keeps_plain_sides(board, earlier) }

  for at, band in earlier.bands {
    for peg in board.pegs[earlier.pegs.size..] {
      has_swapped = count_turns(board.bands[at].corners, peg) != count_turns(band.corners, peg)
      if has_swapped and not passes_near(band.corners, peg, tolerance) { return false }
    }
  }

  true
}

// The spots that a new peg may move to from this place, nearest first.
fn spots_near(place: Point) -> List<Point> {
  shifts.map(shift => Point(place.x + shift.x, place.y + shift.y))
}

// A spot has leeway if it's so far from the rim, the pegs and every band's middle that rounding
// can't treat a peg there differently from its twins.
fn first_with_leeway(spots: [Point], board: Board) -> Point? {
  spots.first_where(spot => {
    distance(spot, center) < F64(field_radius - tolerance)
      and board.pegs.all(peg => distance(peg, spot) > F64(peg_gap + tolerance))
      and not board.bands.any(band => passes_near(band.corners, spot, tolerance))
  })
}
