import ../rules/band { Band }
import ../rules/collar { collar }
import ../rules/family { Family }
import ../rules/geometry { center, part_way }
import ../rules/models {
  Hole, Spacing, Threads, board_of, closed_round, expect_same_routes, pegs_in, scribble, square,
}
import ../rules/push { passes_near }
import ./course { Course }
import ./layouts { Layout }
import ./plane { Spot }
import ./symmetry { is_symmetric, with_loop }
import ./turn_limit { Overwound }

import random

pub fn course_through(path: [Point], grip: Grip, pegs: [Point]) -> Course {
  var course = Course(grip, pegs)
  for place in path { course.extend(Spot.of(place), pegs) }
  course
}

pub fn drag_along(
  take board: Board,
  grip: Grip,
  path: [Point],
  most_steps: Int = most_steps_at_once,
) -> Board {
  var course = course_through(path, grip, board.pegs)
  while not course.places.is_empty() { board = course.follow(board, most_steps) }
  board
}

fn drag_first(board: Board, target: Point) -> Board {
  drag_along(board, Grip(board.pegs[0], 1, board.pegs), [target])
}

test "a peg goes round one that's dead ahead" {
  board = drag_first(board_of([Point(-1000, 0), center], []), Point(1000, 0))
  expect board.pegs == [Point(1000, 0), center]
}

test "a peg that's dragged onto another comes to rest beside it" {
  board = drag_first(board_of([Point(-1000, 0), center], []), center)
  expect 170.0 <= distance(board.pegs[0], center) <= 220.0
  expect drag_first(board, center) == board
}

test "a peg stops at the rim" {
  expect drag_first(board_of([center], []), Point(3020, 0)).pegs == [Point(2900, 0)]
}

test "no band jams, however crowded the pegs are" (
  holes: List<Hole>,
  places: List<(i8, i8)>,
  spacing: Spacing,
  targets: List<(i8, i8)>,
) {
  var board =
    board_of(pegs_in([Hole { column: 0, row: 0 }] + holes, spacing), scribble(places, spacing))
  for target in scribble(targets, spacing) {
    // Stirring at random can wind a band up to its limit, which isn't a jam.
    board = drag_first(board, target) catch Overwound(_) { break }
  }

  expect board.bands.all(band => not band.is_slack(board.pegs))
}

// The model's pegs take the same steps, but it knows nothing of how a band gives way.
pub fn drag_both(
  take board: Board,
  edit model: Threads,
  grip: Grip,
  targets: [Point],
  most_steps: Int = most_steps_at_once,
) -> Board {
  var course = course_through(targets, grip, board.pegs)
  while not course.places.is_empty() {
    (steps, _) = route(board.pegs, grip, course.places, most_steps)
    board = course.follow(board, most_steps) catch Overwound(_) { break }
    for place in steps {
      for twin in grip.twins {
        model.slide(twin.index, turned(place, twin.steps, grip.repeat))
      }
    }
  }

  board
}

// Here the model's pegs go exactly where the pointer does, even through other pegs or off the
// board.
pub fn lead_model(edit model: Threads, grip: Grip, path: [Point]) {
  for at in 1..path.size {
    for thousandths in 0..=1000 by 2 {
      place = part_way(path[at - 1], path[at], thousandths)
      for twin in grip.twins {
        model.slide(twin.index, turned(place, twin.steps, grip.repeat))
      }
    }
  }
}

// A path from the held peg, which ends where there's room. It may run into pegs and off the board,
// but stays `margin` from every peg's center, so that it's plain which side it took.
pub fn random_path(pegs: [Point], grip: Grip, moves: Int, margin: u8, seed: Int) -> List<Point> {
  others = pegs.filter(peg => not grip.twins.any(twin => pegs[twin.index] == peg))
  var rng = random.new(seed), path: List<Point> = [grip.peg(pegs)]
  while path.size <= moves {
    place = Point(rng.below(6200) - 3100, rng.below(6200) - 3100)
    is_plain = not others.any(peg => passes_near([path[path.size - 1], place], peg, margin))
    if is_plain and (path.size < moves or pegs_after_step(pegs, grip, place) is not none) {
      path.push(place)
    }
  }

  path
}

fn expect_drags_keep_routes(take board: Board, grip: Grip, targets: [Point], most_steps: Int) {
  var model = Threads(board)
  for target in targets {
    board = drag_both(board, edit model, grip, [target], most_steps: most_steps)
    expect_same_routes(board, model)
  }
}

test "a whole drag among crowded pegs leaves a band on the model's route" (
  holes: [Hole; 16],
  places: [(i8, i8); 6],
  spacing: Spacing,
  targets: [(i8, i8); 4],
) {
  board = board_of(pegs_in(holes, spacing), scribble(places, spacing))
  grip = Grip(board.pegs[0], 1, board.pegs)
  expect_drags_keep_routes(board, grip, scribble(targets, spacing), most_steps_at_once)
}

type StepsAFrame = Int where 4 <= it <= 60

test "a drag of twins through a band's copies leaves them on the model's routes" (
  places: [(i8, i8); 4],
  repeat: Repeat,
  which: u8,
  targets: [(i8, i8); 2],
  most_steps: StepsAFrame,
) {
  set_time_limit(120s)
  bare = Layout.rings.board(repeat)
  board =
    with_loop(bare, closed_round(bare.pegs, scribble(places, 500)), Family { repeat }).settled()
  grip = Grip(board.pegs[Int(which) % board.pegs.size], repeat, board.pegs)
  expect_drags_keep_routes(board, grip, scribble(targets, 500), most_steps)
}

test "twins stay symmetric, even when they're dragged at the center" (target: (i8, i8)) {
  var board = with_loop(Layout.rings.board(12), square(1200), Family { repeat: 2 }).settled()
  grip = Grip(Point(0, -700), 12, board.pegs)
  for place in [center] + scribble([target], 500) {
    board = drag_along(board, grip, [place])
    expect is_symmetric(board.pegs, 12)
  }
}

test "bands that are wound too far take no more, but can still be eased" {
  var board = board_of([Point(0, -500), Point(-900, 0), Point(900, 0)], square(2000))
  board.add_band(Band(collar(Point(900, 0)).repeat(500)))
  board.add_peg(Point(0, 500))
  expect drag_along(board, Grip(Point(0, 500), 1, board.pegs), [Point(0, -200)]) fails Overwound {}
  expect drag_first(board, center).pegs[0] == center
}

test "a peg gets across the board, though its twins crowd the center" {
  board = Layout.rings.board(12)
  grip = Grip(Point(0, -2050), 12, board.pegs)
  expect grip.peg(drag_along(board, grip, [Point(300, 2350)]).pegs) == Point(300, 2350)
}
