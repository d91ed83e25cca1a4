import ./geometry { center, perimeter }
import ./models {
  Hole, Spacing, board_of, is_off_line, is_same_cycle, led_out, once_round, passes,
  passes_after_lift, pegs_in, scribble, square, tangle,
}
import ./winding { count_turns }

fn led_to(band: Band, at: Int, path: [Point], peg: Point, pegs: [Point]) -> Band {
  var hold = Hold(band, at, pegs)
  hold.lead(path + [peg])
  lifted(hold, peg)
}

test "a band hooks onto a peg with no twist, whichever way it runs" {
  (line, turns) = each((square(300), 1), (square(300).reversed(), -1))
  board = board_of([center, Point(0, -1000)], line)
  band = led_to(board.bands[0], each(0..12), [], Point(0, -1000), board.pegs)
  expect board.pegs.map(peg => count_turns(band.corners, peg)) == [turns, turns]
  expect perimeter(band.corners).is_near(2000.0 + once_round, 0.01)
}

test "a lift leaves no twist when both strands come round another peg together" {
  (line, turns) = each((square(300), 1), (square(300).reversed(), -1))
  board = board_of([center, Point(0, -1000), Point(-1500, -500)], line)
  path = [Point(500, 0), Point(500, -1500), Point(-500, -1500)]
  band = led_to(board.bands[0], 0, path, Point(-1500, -500), board.pegs)
  expect board.pegs.map(peg => count_turns(band.corners, peg)) == [turns, 0, turns]
}

test "a band that only grazes a peg is lifted to its other side" {
  (y, turns) = each((-1000, 0), (-1160, 1))
  var board = board_of(square(1000), square(2000))
  board.add_peg(Point(0, y))
  at = board.bands[0].corners.find(Point(-1000, -1080)) else panic("that's where its top begins")
  band = led_to(board.bands[0], at, [Point(0, -1080)], Point(0, y), board.pegs)
  expect count_turns(band.corners, Point(0, y)) == turns
}

test "a peg that barely bends a band is still in its way on the other side" {
  var board = board_of(square(1000), square(2000))
  board.add_peg(Point(0, -1020))
  board = board.settled()
  at = board.bands[0].corners.find(Point(0, -1100)) else panic("the new peg bends it")
  band = led_to(board.bands[0], at, [], Point(0, -1020), board.pegs)
  expect band.corners.has(Point(0, -940)) and count_turns(band.corners, Point(0, -1020)) == 0
}

test "a band that's wound round one peg comes off a turn at a time" {
  board = board_of([center], square(300).repeat(3))
  var band = board.bands[0]
  for left in reverse 0..3 {
    band = led_to(band, each(0, 7), [], center, board.pegs)
    expect band.corners.size == 12 * left
  }
}

test "a band that's caught with no windings can be lifted too" {
  (west, east) = (Point(-600, 0), Point(600, 0))
  board = board_of([west, east], tangle(west, east))
  at = board.bands[0].corners.find(Point(680, 0)) else panic("it goes round the east peg")
  band = led_to(board.bands[0], at, [], east, board.pegs)
  expect count_turns(band.corners, west) == 0 and count_turns(band.corners, east).abs() == 1
}

test "a lift takes the route that the model gives, and without its peg nothing has changed" (
  holes: [Hole; 14],
  places: [(i8, i8); 5],
  spacing: Spacing,
  which: (u8, u8),
  wander: [(i8, i8); 3],
) {
  board = board_of(pegs_in(holes, spacing), scribble(places, spacing))
  start = board.bands.first() else return
  (at, peg) = (Int(which.0) % start.corners.size, board.pegs[Int(which.1) % board.pegs.size])
  path = scribble(wander[..each(0..=3)], spacing)
  band = led_to(start, at, path, peg, board.pegs)

  var pulled = copy band, unlifted = copy start
  snap_tight(edit pulled, without(board.pegs, peg))
  snap_tight(edit unlifted, without(board.pegs, peg))
  expect is_same_cycle(pulled.corners, unlifted.corners)

  line = led_out(start.corners, at, path + [peg])
  if not without(board.pegs, peg).all(other => is_off_line(line, other)) { return }
  expect is_same_cycle(passes(band.corners, board.pegs), passes_after_lift(line, board.pegs))
}

test "at any corner, a band loses a turn in the direction that it bends round the peg" (
  holes: [Hole; 14],
  places: [(i8, i8); 6],
  spacing: Spacing,
) {
  board = board_of(pegs_in(holes, spacing), scribble(places, spacing))
  start = board.bands.first() else return
  for at, corner in start.corners {
    peg = board.pegs.first_where(it => collar(it).has(corner)) else panic("it's taut")
    bend = if side(before(start.corners, at), corner, peg) > 0 { 1 } else { -1 }
    band = led_to(start, at, [], peg, board.pegs)
    expect count_turns(band.corners, peg) == count_turns(start.corners, peg) - bend
  }
}
