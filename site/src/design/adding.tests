import ../rules/board { Refusal }
import ../rules/family { Family }
import ../rules/geometry { part_way }
import ../rules/models { board_of, go_the_same_way, is_off_line, square }
import ../rules/winding { after }
import ./marks { at_degrees, marks }
import ./patterns
import ./summary { bundles }
import ./symmetry { is_symmetric, turned_line, with_loop }
import ./twins { pull_twins, twins }

test "pegs go in and come out together" (x: i8, y: i8, repeat: Repeat) {
  var board = with_pegs_near(Board(), Point(Int(x) * 8, Int(y) * 8), repeat)
  expect board.pegs.size == repeat or board.pegs == [center]
  expect is_symmetric(board.pegs, repeat)
  last = board.pegs[board.pegs.size - 1]
  pull_twins(edit board, last, repeat)
  expect board.pegs.is_empty()
}

test "a twin that has no room is left out" {
  board = with_pegs_near(with_pegs_near(Board(), Point(1050, 0), 1), Point(0, -1000), 4)
  expect board.pegs == [Point(1050, 0), Point(0, -1000), Point(0, 1000), Point(-1000, 0)]
  expect twins(Point(0, -1000), 4, board.pegs).map(twin => twin.steps) == [0, 2, 3]
}

// These stand near the rim, out of the way.
fn filled_to(take board: Board, count: Int) -> Board {
  for at in board.pegs.size..count {
    board.add_peg(polar(2600.0 + F64(at % 2) * 200.0, F64(at) / 150.0))
  }

  board
}

test "the last peg that a board has room for can go in the center, where it has no twins" {
  expect with_pegs_near(filled_to(Board(), 149), center, 6).pegs.size == 150
}

test "only the pegs that go in count against the limit" (taps: [(i8, i8); 2], repeat: Repeat) {
  [first, second] = taps.map(((x, y)) => Point(Int(x) * 3, Int(y) * 3)) else panic("there are two")
  board = with_pegs_near(Board(), first, 1)
  added = (with_pegs_near(board, second, repeat) catch :no_room { return }).pegs.size - 1
  expect with_pegs_near(filled_to(board, 150 - added), second, repeat).pegs.size == 150
  expect with_pegs_near(filled_to(board, 151 - added), second, repeat) fails Refusal.too_many_pegs
}

test "a new peg doesn't push a band over the spot where its twin will stand" {
  // The top of this band is at -500, so the peg is just inside it, and its last twin just outside.
  board = board_of([Point(-2000, -420), Point(2000, -420)], square(2100))
  next = with_pegs_near(board, Point(515, -485), 4).settled()
  expect next.pegs[2..].map(peg => count_turns(next.bands[0].corners, peg)) == [1, 0, 0, 0]
}

test "a band that lies across several twins makes room for each, on the side that it's on" (
  ends: [(i8, i8); 2],
  tap: (i8, i8),
  repeat: Repeat,
) {
  [west, east] = ends
  board =
    board_of([Point(Int(west.0) - 2000, west.1), Point(Int(east.0) + 2000, east.1)], square(2400))
  next = with_pegs_near(board, Point(tap.0, tap.1), repeat).settled()
  expect next.pegs.size == 2 + repeat or next.pegs[2..] == [center]

  earlier = board.bands[0].corners
  beside = next.pegs.filter(peg => is_off_line(earlier, peg))
  expect go_the_same_way(next.bands[0].corners, earlier, beside)
}

test "a band stays on its side of a twin that's only a hair from its middle" {
  board = board_of([Point(-2000, 47), Point(2000, 50)], square(2400))
  next = with_pegs_near(board, Point(-123, 101), 7)
  expect next.pegs.has(Point(154, 129))
  expect go_the_same_way(next.bands[0].corners, board.bands[0].corners, next.pegs)
}

fn expect_symmetric(board: Board, repeat: Repeat) {
  expect is_symmetric(board.pegs, repeat)
  for bundle in bundles(board.settled()) {
    for steps, band in bundle.bands {
      first_turned = turned_line(bundle.bands[0].corners, steps, repeat)
      expect go_the_same_way(band.corners, first_turned, board.pegs)
    }
  }
}

test "a tap right on a band, or with only just room, leaves the opening design symmetric" {
  tap = each(Point(288, -430), Point(170, -2050))
  expect_symmetric(with_pegs_near(patterns.opening().settled(), tap, 6), 6)
}

type CloseCall = on_a_band | beside_a_peg | at_the_rim

test "a tap right on a band, or with only just room, leaves any surprise symmetric" (
  seed: u16,
  call: CloseCall,
  which: u8,
  along: u8,
) {
  set_time_limit(120s)
  (loose, repeat) = patterns.surprise(seed)
  board = loose.settled()
  tap = match call {
    :at_the_rim => polar(2900.0, F64(along) / 256.0)
    :beside_a_peg => {
      (peg, gap) = (board.pegs[which % board.pegs.size], polar(170.0, F64(along) / 256.0))
      Point(peg.x + gap.x, peg.y + gap.y)
    }
    :on_a_band => {
      corners = board.bands[which % board.bands.size].corners
      spans = List
        .filled_by(corners.size, at => (corners[at], after(corners, at)))
        .filter(((from, to)) => distance(from, to) > 80.0)
      span = spans[seed % spans.size]
      part_way(span.0, span.1, Int(along) * 1000 / 256)
    }
  }

  if can_stand(board.pegs, board.pegs.size, clear_of_twins(tap, repeat)) {
    next = with_pegs_near(board, tap, repeat)
    expect next.pegs.size == board.pegs.size + repeat
    expect distance(next.pegs[board.pegs.size], clear_of_twins(tap, repeat)) < 45.0
    expect_symmetric(next, repeat)
  }
}

test "a new peg and its twins are on marks, whichever it's put on" {
  repeat = each(1, 2, 3, 4, 5, 6, 8, 12)
  for mark in marks(repeat) {
    pegs = with_pegs_on_marks(Board(), mark, repeat).pegs
    expect pegs[0] == mark and pegs.all(peg => marks(repeat).has(peg))

    // Twelve don't fit round the smallest circle.
    is_crowded = repeat == 12 and marks(repeat)[1..25].has(mark)
    expect pegs.size == if mark == center { 1 } else if is_crowded { 6 } else { repeat }
  }
}

test "where twins would crowd each other, every other one goes in" {
  expected = List.filled_by(6, at => at_degrees(300, 60.0 * F64(at)))
  expect with_pegs_on_marks(Board(), Point(0, -300), 12).pegs == expected
}

test "a mark needs just as much room as any other place" {
  mark = Point(0, -1500)
  expect with_pegs_on_marks(board_of([Point(170, -1500)], []), mark, 6).pegs[1] == mark
  expect with_pegs_on_marks(board_of([Point(169, -1500)], []), mark, 6) fails Refusal.no_room
  expect with_pegs_on_marks(board_of([Point(169, 1500)], []), mark, 2).pegs[1..] == [mark]
}

test "pegs that go on marks right under a surprise's bands leave it symmetric" {
  set_time_limit(120s)
  (loose, repeat) = patterns.surprise(each(0..25))
  board = loose.settled()
  for mark in marks(repeat).filter(it => it.x >= 0 and it.y < 0) {
    is_under = board.bands.any(band => passes_near(band.corners, mark, 10))
    if not is_under or not board.pegs.all(peg => distance(peg, mark) > 176.0) { continue }
    next = with_pegs_on_marks(board, mark, repeat).settled()
    added = next.pegs[board.pegs.size..]
    expect added[0] == mark and added.all(peg => marks(repeat).has(peg))
    for at, band in board.bands {
      expect go_the_same_way(next.bands[at].corners, band.corners, board.pegs)
    }

    if added.size == repeat { expect_symmetric(next, repeat) }
  }
}

test "pegs that go on marks where a figure of eight crosses itself leave the design symmetric" {
  repeat = each(2, 3, 4, 6, 8, 12)
  pegs = with_pegs_on_marks(
    with_pegs_on_marks(Board(), Point(0, -2400), repeat),
    Point(0, -1800),
    repeat,
  )
  eight = [Point(-150, -2600), Point(150, -2600), Point(-150, -1600), Point(150, -1600)]
  board = with_loop(pegs, eight, Family { repeat }).settled()
  next = with_pegs_on_marks(board, Point(0, -2100), repeat)
  expect next.pegs == with_pegs_on_marks(pegs, Point(0, -2100), repeat).pegs
  expect_symmetric(next, repeat)
}

test "a peg whose mark is a hair from a band's middle is still on that side of it" {
  // The top of this band is 80 above its pegs.
  (hair, repeat) = (each(-5, -2, 2, 5), each(1, 2, 6))
  board = board_of([Point(-2000, -1420 + hair), Point(2000, -1420 + hair)], square(2100))
  next = with_pegs_on_marks(board, Point(0, -1500), repeat).settled()
  expect next.pegs[2] == Point(0, -1500)
  expect go_the_same_way(next.bands[0].corners, board.bands[0].corners, next.pegs)
}
