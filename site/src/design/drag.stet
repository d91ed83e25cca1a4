// A dragged peg never jumps. It walks from place to place in short steps, round any pegs in its
// way, and its twins keep pace with it.
import ../rules/band { is_taut }
import ../rules/board { Board, all_follow, are_apart, can_stand, frees_no_band, kept_routes_follow }
import ../rules/family { Repeat }
import ../rules/geometry { Point, distance }
import ./plane { point_near }
import ./symmetry { turned }
import ./turn_limit { corner_limit, refuse_if_overwound }
import ./twins { Twin, are_different_pegs, twins }

// This is still less than a peg's radius after a twin's rounding.
pub const stride = 50.0

// The directions to try, in degrees from straight ahead. The last few back out of a dead end.
const swerves: List<F64> = [
  0.0, 25.0, -25.0, 50.0, -50.0, 75.0, -75.0, 95.0, -95.0, 125.0, -125.0, 155.0, -155.0,
]

// How many steps a peg will try without getting any nearer.
const patience = 8

// The limit on turns is checked at least this often, so that a band can't grow far past it in
// between.
const most_steps_at_once = 32

// A band couldn't give way to a peg.
pub type Jammed {}

// The peg that's held comes first.
pub type Grip { pub readonly twins: List<Twin>, pub readonly repeat: Repeat }
  claim are_different_pegs(@twins)

pub fn Grip.new(peg: Point, repeat: Repeat, pegs: [Point]) -> Grip {
  Grip.of(twins(peg, repeat, pegs), repeat)
}

pub fn Grip.of(take held: List<Twin>, repeat: Repeat) -> Grip {
  proved require are_different_pegs(held)

  Grip { twins: held, repeat }
}

pub fn Grip.peg(self, pegs: [Point]) -> Point { pegs[@twins[0].index] }

pub fn Grip.peg_in_the_way(self, place: Point, pegs: [Point]) -> Point? {
  for at, peg in pegs {
    if not are_apart(peg, place) and not @twins.any(twin => twin.index == at) { return peg }
  }

  none
}

pub spec fn moves_only(grip: Grip, pegs: [Point], earlier: [Point]) -> Bool {
  pegs.size == earlier.size and every at, peg in pegs {
    peg == earlier[at] or any twin in grip.twins { twin.index == at }
  }
}

// Takes the held peg through the steps of a route.
pub fn dragged(take board: Board, grip: Grip, steps: [Point]) -> Board {
  claim if succeeds {
    all_follow(result, old board) and frees_no_band(result, old board)
  }

  claim if succeeds and result != old board {
    every band in result.bands { is_taut(band, result.pegs) }
  }

  // Only the pegs in hand move.
  claim if succeeds { moves_only(grip, result.pegs, (old board).pegs) }

  limit = corner_limit(board)
  if steps.is_empty() { return board }

  for place in steps {
    invariant all_follow(board, old board) and moves_only(grip, board.pegs, (old board).pegs)

    for twin in grip.twins {
      to = turned(place, twin.steps, grip.repeat)
      board = board.after_step(twin.index, to) else fail Jammed {}
    }
  }

  spec slack = board
  board.snap_tight()

  // Tightening only bends the bands, so they still follow from where the drag began.
  proof kept_routes_follow(board, slack)
  refuse_if_overwound(board, limit)
  board
}

// As many steps as there's time for in one frame. Each of them moves every twin past every band.
pub fn steps_a_frame(board: Board, grip: Grip) -> Int {
  (2400 / (grip.twins.size * (board.bands.size + 1))).clamp(4, most_steps_at_once)
}

// About `most_steps` steps through these places in turn, and how many of the places that passes.
// One is passed when the held peg is there, or can get no nearer.
pub fn route(
  take pegs: List<Point>,
  grip: Grip,
  places: [Point],
  most_steps: Int,
) -> (List<Point>, Int) {
  var steps = List<Point>(), passed = 0, spent = 0
  while passed < places.size and spent < most_steps {
    walked = walk(copy pegs, grip, places[passed], most_steps - spent)
    if walked.is_empty() or walked.last() == places[passed] { passed += 1 }
    if walked.last() is some(end) {
      for twin in grip.twins { pegs[twin.index] = turned(end, twin.steps, grip.repeat) }
    }

    steps.extend(walked)
    spent += max(walked.size, 1)
  }

  (steps, passed)
}

// Takes the held peg as near to `target` as it can get, in about `most_steps`.
fn walk(take pegs: List<Point>, grip: Grip, target: Point, most_steps: Int) -> List<Point> {
  var trail: List<Point> = [grip.peg(pegs)], best = 0
  while trail[best] != target and best < most_steps and trail.size - best <= patience {
    trail.push(take_step(edit pegs, grip, target, trail) else break)

    // A detour has to be well worth it, or a peg would keep circling one that's under the pointer.
    last = trail.size - 1
    margin = if best == last - 1 { 0.0 } else { stride / 2.0 }
    if distance(trail[last], target) + margin < distance(trail[best], target) { best = last }
  }

  trail[1..best + 1]
}

// Moves the held pegs one step, as straight toward the target as they can without doubling back.
fn take_step(edit pegs: List<Point>, grip: Grip, target: Point, trail: [Point]) -> Point? {
  here = grip.peg(pegs)
  length = min(distance(here, target), stride)
  heading = F64(target.y - here.y).atan2(F64(target.x - here.x))
  for swerve in swerves {
    angle = heading + swerve.to_radians()
    place = point_near(F64(here.x) + length * angle.cos(), F64(here.y) + length * angle.sin())
    if trail.any(visited => distance(visited, place) < length / 2.0) { continue }
    pegs = pegs_after_step(copy pegs, grip, place) else continue
    return place
  }

  none
}

fn pegs_after_step(take pegs: List<Point>, grip: Grip, place: Point) -> List<Point>? {
  for twin in grip.twins {
    to = turned(place, twin.steps, grip.repeat)
    if not can_stand(pegs, twin.index, to) { return none }
    pegs[twin.index] = to
  }

  pegs
}

// Whether a drag has left the board as it was at the start. Pegs that go out and come back can
// leave a band just where it was, but beginning from another corner, so `==` won't do.
pub fn is_unchanged(board: Board, start: Board) -> Bool {
  if board.pegs != start.pegs or board.bands.size != start.bands.size { return false }
  for at, band in board.bands {
    if not is_same_loop(band.corners, start.bands[at].corners) { return false }
  }

  true
}

fn is_same_loop(corners: [Point], others: [Point]) -> Bool {
  for at, corner in corners {
    if corner == others.first() and corners[at..] + corners[..at] == others { return true }
  }

  false
}
