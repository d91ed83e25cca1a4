import ./geometry { perimeter }
import ./models {
  Hole, Spacing, Threads, board_of, closed_round, expect_same_routes, go_the_same_way,
  is_same_cycle, once_round, pegs_in, scribble, square, tangle,
}
import ./winding { count_turns }

test "a peg needs room, on the board and away from the others" {
  var board = board_of([center], [])
  expect board.add_peg(Point(169, 0)) fails Refusal.no_room
  expect board.add_peg(Point(0, 2901)) fails Refusal.no_room
  board.add_peg(Point(170, 0))
  board.add_peg(Point(0, 2900))
  expect board.pegs.size == 3
}

test "a band that runs through a peg is refused" {
  var board = board_of([Point(0, 530)], [])
  expect board.add_band(Band(square(500))) fails Refusal.no_room
}

test "a band that only grazes a peg is refused, since tightening could pull it in" {
  var board = board_of([Point(0, 224), Point(0, -224)], [])
  corners = [center, Point(147, -518), Point(-245, 0)]
  expect is_clear(corners, board.pegs)
  expect board.add_band(Band(corners)) fails Refusal.no_room
}

test "any band that a board takes can be tightened" (
  holes: [Hole; 6],
  places: [(i8, i8); 4],
  spacing: Spacing,
) {
  var board = board_of(pegs_in(holes, spacing), [])
  loose = scribble(places, spacing)
  board.add_band(Band(loose)) catch :no_room { return }
  board.snap_tight()
  expect go_the_same_way(board.bands[0].corners, loose, board.pegs)
}

test "a new peg pushes a band to the side that it was already on" {
  for (y, turns) in [(1070, 1), (1090, 0)] {
    var board = board_of(square(1000), square(2000))
    board.add_peg(Point(0, y))
    expect count_turns(board.settled().bands[0].corners, Point(0, y)) == turns
  }
}

fn slack_square(peg: Point) -> Board {
  var board = Board()
  board.add_peg(peg)
  board.add_band(Band(square(1000)))
  board
}

test "a new peg can land on a corner of a band that's still slack" {
  for (peg, turns) in [(Point(990, 980), 1), (Point(1010, 1020), 0)] {
    var board = slack_square(center)
    board.add_peg(peg)
    expect board.pegs.map(it => count_turns(board.settled().bands[0].corners, it)) == [1, turns]
  }
}

test "a peg can step onto a corner of a band that's still slack" {
  board = slack_square(Point(1100, 1020)).after_step(0, Point(1050, 1020))
  expect board?.bands.map(band => count_turns(band.corners, Point(1050, 1020))) == [0]
}

test "when its peg is pulled out, a band catches on the next one in" {
  var board = board_of([center, Point(1000, 0), Point(600, 0)], square(2000))
  board.pull_peg(Point(1000, 0))
  expect perimeter(board.settled().bands[0].corners).is_near(1200.0 + once_round, 0.01)
}

test "a band goes with its last peg" {
  var board = board_of([center], square(2000))
  expect board.bands.size == 1
  board.pull_peg(center)
  expect board.settled() == Board()
}

test "a full board takes no more" {
  var board = Board()
  for at in 0..150 {
    board.add_peg(Point(at % 15 * 200 - 1400, at / 15 * 200 - 1000))
  }

  for _ in 0..72 { board.add_band(Band(square(2000))) }
  expect board.add_peg(Point(0, 2500)) fails Refusal.too_many_pegs
  expect board.add_band(Band(square(2000))) fails Refusal.too_many_bands
}

fn stepped(take board: Board, index: Int, to: Point) -> Board {
  (board.after_step(index, to) else panic("a band jammed")).settled()
}

fn slid_south(take board: Board, index: Int, steps: Int) -> Board {
  for _ in 0..steps {
    peg = board.pegs[index]
    board = stepped(board, index, Point(peg.x, peg.y + 50))
  }

  board
}

test "a peg that's pushed into a band from inside stretches it" {
  board = slid_south(board_of([center, Point(-900, 0), Point(900, 0)], square(2000)), 0, 24)
  expect perimeter(board.bands[0].corners).is_near(1800.0 + 2.0 * 1500.0 + once_round, 3.0)
}

test "a band holds a peg until it's straight there, and no longer" {
  var board = board_of([Point(0, -501), Point(-900, 0), Point(900, 0)], square(2000))
  board = slid_south(board, 0, 10)
  expect board.bands[0].corners.has(Point(0, -81))
  board = stepped(board, 0, center)
  expect board.bands[0].corners.all(corner => corner.x.abs() >= 900)
}

test "a peg that's pushed into a band from outside stays outside" {
  board = slid_south(
    board_of(
      [Point(0, -500), Point(-900, 0), Point(900, 0)],
      [Point(-1200, -200), Point(1200, -200), Point(1200, 200), Point(-1200, 200)],
    ),
    0,
    40,
  )
  expect board.pegs.map(peg => count_turns(board.bands[0].corners, peg)) == [0, 1, 1]
  expect board.bands[0].corners.count(corner => corner == Point(0, 1580)) == 2
}

test "a band that's caught with no windings stays caught until one of its pegs is pulled" {
  (west, east) = (Point(-600, 0), Point(600, 0))
  start = board_of([west, east], tangle(west, east))
  var board = copy start
  board.add_peg(Point(0, -70))
  board = slid_south(slid_south(board, 2, 20), 0, 20)
  expect board.pegs[..2].map(peg => count_turns(board.bands[0].corners, peg)) == [0, 0]
  expect perimeter(board.bands[0].corners) > perimeter(start.bands[0].corners)

  board.pull_peg(Point(0, 930))
  expect board.settled().bands.size == 1
  board.pull_peg(east)
  expect board.settled().bands.is_empty()
}

type Passes = Int where 0 <= it <= 6

test "a new peg on or beside a band, slack or taut, leaves it on the same route" (
  holes: [Hole; 12],
  places: [(i8, i8); 6],
  spacing: Spacing,
  tightenings: Passes,
  which: u8,
  offset: (i8, i8),
) {
  var board = board_of(pegs_in(holes, spacing), [])
  board.add_band(Band(closed_round(board.pegs, scribble(places, spacing))))
  for done in 0..tightenings { _ = board.tighten(100 << done) }

  earlier = copy board.bands[0].corners
  corner = earlier.get(Int(which) % max(earlier.size, 1)) else return
  peg = Point(corner.x + offset.0, corner.y + offset.1)
  if not can_stand(board.pegs, board.pegs.size, peg) { return }
  board.add_peg(peg)

  // A band that the new peg lands right on top of may go to either side.
  expect go_the_same_way(
    board.bands[0].corners,
    earlier,
    board.pegs.filter(it => is_clear(earlier, [it])),
  )
  expect_same_routes(board.settled(), Threads(board))
}

type Stride = Int where -42 <= it <= 42

// A peg that slipped through the band on either trip would leave it in another shape.
test "a peg that retraces its steps leaves the band as it was" (
  holes: List<Hole>,
  places: List<(i8, i8)>,
  spacing: Spacing,
  strides: List<(Stride, Stride)>,
) {
  start =
    board_of(pegs_in([Hole { column: 0, row: 0 }] + holes, spacing), scribble(places, spacing))
  var board = start, trail: List<Point> = [center]
  for (x, y) in strides {
    for _ in 0..6 {
      to = Point(board.pegs[0].x + x, board.pegs[0].y + y)
      if not can_stand(board.pegs, 0, to) { break }
      board = stepped(board, 0, to)
      trail.push(to)
    }
  }

  for to in reverse trail { board = stepped(board, 0, to) }
  expect board.pegs == start.pegs and board.bands.size == start.bands.size
  for at, band in board.bands { expect is_same_cycle(band.corners, start.bands[at].corners) }
}
