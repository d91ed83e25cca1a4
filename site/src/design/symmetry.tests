import ../rules/clearance { is_clear }
import ../rules/geometry { perimeter }
import ../rules/models { Hole, Spacing, board_of, closed_round, go_the_same_way, pegs_in, scribble }
import ../rules/winding { count_turns }
import ./adding { with_pegs_near }
import ./layouts { Layout }

expect turned(Point(0, -1000), 1, 4) == Point(1000, 0)
expect turned(Point(0, -1000), 2, 6) == Point(866, 500)
expect turned(Point(0, -1000), 2, 5) == Point(588, 809)
expect turned(Point(300, -1000), 7, 8) == Point(-495, -919)

expect is_symmetric(Layout.rings.board(12).pegs, 12)
  and not is_symmetric(Layout.rings.board(12).pegs, 5)

expect repeat_of(Layout.squares.board(4).pegs) == 4 and repeat_of([Point(900, 0)]) == 1

fn expect_copies_alike(board: Board, repeat: Repeat) {
  bands = board.settled().bands
  expect bands.size == 0 or bands.size == repeat
  for steps, band in bands {
    first = bands[0].corners
    expect (perimeter(band.corners) / perimeter(first)).is_near(1.0, 0.01)
    expect go_the_same_way(band.corners, turned_line(first, steps, repeat), board.pegs)
    for peg in board.pegs {
      expect count_turns(band.corners, turned(peg, steps, repeat)) == count_turns(first, peg)
    }
  }
}

// A collar turns onto itself only if the repeat divides 12. With any other, a copy's corners land
// between a collar's, and have to be steered.
fn expect_repeats_alike(bare: Board, drawn: [Point], repeat: Repeat) {
  expect_copies_alike(with_loop(bare, closed_round(bare.pegs, drawn), Family { repeat }), repeat)

  single = board_of(bare.pegs, drawn)
  band = single.bands.first() else return
  repeated = repeated_anew(single, band, repeat)
  expect go_the_same_way(repeated.bands[0].corners, band.corners, bare.pegs)
  expect_copies_alike(repeated, repeat)
}

test "on symmetric pegs, each copy winds as the first does" (places: List<(i8, i8)>) {
  set_time_limit(120s)
  for repeat in 2..=12 {
    expect_repeats_alike(Layout.rings.board(repeat), scribble(places, 500), repeat)
  }
}

test "on symmetric pegs that are crowded, each copy winds as the first does" (
  taps: [(i8, i8); 8],
  places: [(i8, i8); 5],
  repeat: Repeat,
) {
  var bare = Board()
  for tap in scribble(taps, 170) {
    next = with_pegs_near(bare, tap, repeat) catch :no_room { continue }
    if is_symmetric(next.pegs, repeat) { bare = next }
  }

  expect_repeats_alike(bare, scribble(places, 200), repeat)
}

test "on any pegs, a copy takes the turned route among those that it misses" (
  holes: [Hole; 30],
  places: [(i8, i8); 5],
  spacing: Spacing,
  repeat: Repeat,
) {
  board = board_of(pegs_in(holes, spacing), scribble(places, spacing))
  band = board.bands.first() else return
  copies = repeated_anew(board, band, repeat).bands
  for steps in 0..repeat {
    line = turned_line(band.corners, steps, repeat)
    missed = board.pegs.filter(peg => is_clear(line, [peg]))
    expect go_the_same_way(copies[steps].corners, line, missed)
  }
}
