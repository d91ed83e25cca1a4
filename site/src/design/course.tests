import ../rules/family { Repeat }
import ../rules/geometry { center, part_way }
import ../rules/models { Hole, Spacing, board_of, go_the_same_way, pegs_in }
import ../rules/push { passes_near }
import ./drag { course_through, drag_along, random_path }
import ./layouts { Layout }
import ./turn_limit { Overwound }

import random

// How many of the pointer's moves come in each frame, and how many steps there's time for.
type Moves = Int where 1 <= it <= 40
type Steps = Int where 1 <= it <= 32
data Pace { moves: Moves, steps: Steps }

// Each peg's place after each frame would hide the way that it went, so this has every step.
fn steps_taken(pegs: [Point], grip: Grip, path: [Point], pace: Pace) -> List<Point> {
  var board = board_of(pegs, []), course = Course(grip, pegs)
  var trail: List<Point> = [grip.peg(pegs)], unheard: List<Point> = path
  while not unheard.is_empty() or not course.places.is_empty() {
    for _ in 0..min(pace.moves, unheard.size) {
      course.extend(Spot.of(unheard.remove(0)), board.pegs)
    }

    trail.extend(route(board.pegs, grip, course.places, pace.steps).0)
    board = course.follow(board, pace.steps)
    expect grip.peg(board.pegs) == trail.last()
  }

  trail
}

// Going out by a peg's way and back by the pointer's makes a loop that's caught on nothing.
fn expect_same_sides(pegs: [Point], grip: Grip, path: [Point], pace: Pace) {
  trail = steps_taken(pegs, grip, path, pace)
  expect trail.last() == path.last()
  others = pegs.filter(peg => not grip.twins.any(twin => pegs[twin.index] == peg))
  for twin in grip.twins {
    there_and_back = quarter_turned(trail + path.reversed(), twin.steps * 4 / grip.repeat)
    expect go_the_same_way(there_and_back, [], others)
  }
}

// Unlike `turned`, this leaves a place that's off the board where it is.
fn quarter_turned(take line: List<Point>, times: Int) -> List<Point> {
  for _ in 0..times { line = line.map(place => Point(-place.y, place.x)) }
  line
}

fn in_pieces(path: [Point], pieces: Int) -> List<Point> {
  var finer: List<Point> = [path[0]]
  for at in 1..path.size {
    for piece in 1..=pieces {
      finer.push(part_way(path[at - 1], path[at], 1000 * piece / pieces))
    }
  }

  finer
}

test "a peg and its twins pass each peg on the pointer's side, even one that the path runs into" (
  seed: u32,
  pace: Pace,
  has_twins: Bool,
  is_slow: Bool,
) {
  set_time_limit(120s)
  pegs = Layout.squares.board(4).pegs
  grip = Grip(Point(630, 630), if has_twins { 4 } else { 1 }, pegs)
  path = random_path(pegs, grip, 4, 5, seed)
  expect_same_sides(pegs, grip, in_pieces(path, if is_slow { 200 } else { 1 }), pace)
}

// A line that wanders from the first peg, and keeps `margin` from the centers of the others.
fn wander(pegs: [Point], reach: Int, margin: u8, seed: Int) -> List<Point> {
  var rng = random.new(seed), path: List<Point> = [pegs[0]]
  for _ in 0..150 {
    from = path[path.size - 1]
    to = Point(from.x + rng.below(2 * reach + 1) - reach, from.y + rng.below(2 * reach + 1) - reach)
    is_clear = not pegs[1..].any(peg => passes_near([from, to], peg, margin))
    if is_clear and distance(to, center) < 2000.0 { path.push(to) }
  }

  path
}

test "a peg passes crowded pegs on the pointer's side, wherever the path leaves room" (
  holes: [Hole; 30],
  spacing: Spacing,
  seed: u32,
  pace: Pace,
) {
  pegs = pegs_in(holes, spacing)
  expect_same_sides(pegs, Grip(pegs[0], 1, pegs), wander(pegs, 400, 172, seed), pace)
}

test "a pointer that fidgets on top of a peg leads the held one round it just as often" (
  seed: u32,
  repeat: Repeat,
  pace: Pace,
) {
  var rng = random.new(seed), path: List<Point> = [Point(0, -1000)]
  while path.size < 30 {
    to = Point(rng.below(200) - 100, rng.below(200) - 100)
    if not passes_near([path[path.size - 1], to, path[0]], center, 5) { path.push(to) }
  }

  // Here the twins crowd each other too.
  path.push(path[0])
  pegs = [center] + List.filled_by(repeat, steps => turned(path[0], steps, repeat))
  trail = steps_taken(pegs, Grip(path[0], repeat, pegs), path, pace)
  expect trail.last() == path[0] and go_the_same_way(trail, path, [center])
}

test "a twin goes round a peg that only it meets, on the side that the turned path does" {
  pegs = [Point(-1000, -1000), Point(1000, 1000), Point(0, 1000 + each(-20, 20))]
  path = [pegs[0], Point(1000, -1000)]
  expect_same_sides(pegs, Grip(pegs[0], 2, pegs), path, Pace { moves: 1, steps: 4 })
}

test "a path that leaves the board takes a peg round the rim, and not across" {
  pegs = [Point(-2000, -2000), Point(0, -2700)]
  path = [pegs[0], Point(-3200, -3200), Point(3200, -3200), Point(2000, -2000)]
  expect_same_sides(pegs, Grip(pegs[0], 1, pegs), path, Pace { moves: 4, steps: 4 })
}

test "a peg that's hemmed in goes on when the path comes back" {
  fence = List.filled_by(8, at => turned(Point(0, -400), at, 8))
  board = board_of([center] + fence, [])
  path = [Point(2000, 0), Point(0, 2000), Point(-50, 100)]
  expect drag_along(board, Grip(center, 1, board.pegs), path).pegs[0] == Point(-50, 100)
}

test "a slow hand's many small moves don't each take a step" {
  pegs = [center]
  course = course_through(in_pieces([center, Point(1000, 0)], 500), Grip(center, 1, pegs), pegs)
  expect course.places.size <= 21
}

test "a long path can't wind the bands past their limit, and goes on afterward" {
  set_time_limit(120s)
  (left, right, held) = (Point(-300, 0), Point(300, 0), Point(0, -400))
  var board = board_of([held, left, right], [Point(300, -700), Point(-700, -500), Point(-400, 400)])

  // Each figure of eight makes the band several times as long.
  round_left: List<Point> = [center, Point(-300, 400), Point(-700, 0), Point(-300, -400)]
  eight = round_left + round_left.map(place => Point(-place.x, place.y))
  var course = course_through(eight.repeat(12), Grip(held, 1, board.pegs), board.pegs), stops = 0
  while not course.places.is_empty() {
    board = course.follow(board, 32) catch Overwound(_) {
      stops += 1
      continue
    }

    expect board.bands.sum(band => band.corners.size) <= 6000
  }

  expect stops > 1
}
