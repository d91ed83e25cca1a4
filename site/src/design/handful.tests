import ../rules/family { Repeat }
import ../rules/geometry { center }
import ../rules/models { board_of, scribble, square }
import ../rules/winding { count_turns }
import ./bends { pegs_bent_round }
import ./code { decode, encode }
import ./copies { spokes }
import ./grasp { band_near }
import ./layouts { Layout }
import ./pen { with_stroke }
import ./turn_limit { Overwound }

fn led(board: Board, path: [Point]) -> Handful {
  grasp = band_near(board, path[0], 100.0, none) else panic("there's no band there")
  var handful = Handful(board, grasp)
  handful.lead(path.map(place => Spot.of(place)))
  handful
}

fn touched(board: Board) -> List<Int> {
  board.bands.map(band => pegs_bent_round(band.corners, board.pegs))
}

const to_the_side: List<Point> = [Point(80, -1400), Point(600, -1500)]

test "whichever copy is held, the others do the same" {
  path = turned_line(to_the_side, each(0..6), 6)
  handful = led(spokes(), path)
  expect touched(handful.lifted(path[1])) == [3, 3, 3, 3, 3, 3]
  expect handful.copies_staying(path[1]) == 0
}

test "a copy with no twin stays, and then no longer follows" {
  var start = spokes()
  start.pull_peg(Point(-600, 1500))
  board = led(start, to_the_side).lifted(Point(600, -1500))
  expect touched(board) == [3, 3, 3, 2, 3, 3] and board.bands[3] == start.bands[3]

  again = led(board, [Point(0, -2130)])
  expect again.copies_staying(Point(0, -2050)) == 1
  expect touched(again.lifted(Point(0, -2050))) == [2, 2, 2, 2, 2, 2]
  expect again.lifted(Point(0, -2050)).bands[3] == start.bands[3]
}

test "the center peg is its own twin" {
  var start = spokes()
  start.add_peg(center)
  board = led(start, [Point(0, -620), center]).lifted(center)
  expect board.bands.all(band => count_turns(band.corners, center) == 1)
}

test "a hand that stops dead on a peg's center and goes back hasn't gone round it" {
  board = board_of([center, Point(0, -1000)], square(300))
  from = Point(each(-690, -400, 0, 400), -1000 - each(400, 690))
  handful =
    led(board, [Point(0, -80), Point(-900, -900), Point(-900, -2000), from, Point(0, -1000), from])
  expect handful.bands()
    == led(board, [Point(0, -80), Point(-900, -900), Point(-900, -2000), from]).bands()
}

test "a hand that goes off the board passes outside a peg on the rim" {
  board = board_of([center, Point(0, -2900)], square(300))
  var handful = led(board, [Point(0, -80)])
  handful.lead([Spot { x: -4000.0, y: -3200.0 }, Spot { x: 4000.0, y: -3200.0 }])
  expect handful.bands()[0].corners.has(Point(0, -2980))
}

fn laps(count: Int) -> List<Point> {
  [Point(80, -1400)] + square(150).map(it => Point(it.x + 600, it.y - 1500)).repeat(count)
}

test "a lift that would wind the bands too far is refused, and a very long hold is dropped" {
  expect led(spokes(), laps(40)).lifted(Point(0, -2050)).bands.size == 6
  expect led(spokes(), laps(43)).lifted(Point(0, -2050)) fails Overwound {}
  expect led(spokes(), laps(85)) fails TooLong {}
}

test "on symmetric pegs a lift leaves the copies alike, and they can be saved" (
  layout: Layout,
  wanted: Repeat,
  places: [(i8, i8); 4],
  lifts: [(u8, u8, [u8; 3]); 2],
) {
  set_time_limit(120s)
  repeat = layout.suited_repeat(wanted)
  var board = with_stroke(layout.board(repeat), scribble(places, 500), Family { repeat }).settled()

  // Going from peg to peg often runs dead over others, where rounding could part the copies.
  for (which, corner, stops) in lifts {
    if board.bands.is_empty() { return }
    band = board.bands[Int(which) % repeat]
    path = [band.corners[Int(corner) % band.corners.size]]
      + stops.map(stop => board.pegs[Int(stop) % board.pegs.size])
    board = led(board, path).lifted(path[3]).settled()
    expect board.bands.is_empty() or copies_alike(board, 0, 0).size == repeat
  }

  expect decode(encode(board))?.bands.map(it => it.corners) == board.bands.map(it => it.corners)
}
