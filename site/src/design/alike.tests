// Copies that lie alike, among pegs that repeat, read the same and answer a tap the same.
import ../rules/board { Board }
import ../rules/family { Family, Repeat }
import ../rules/geometry { Point, center }
import ../rules/models { scribble }
import ./grasp { bend_near }
import ./handful { Handful }
import ./layouts { Layout }
import ./patterns
import ./pen { with_stroke }
import ./summary { bundles }
import ./symmetry { turned }
import ./twins { twins }

// It's none if the tap lifts nothing.
fn after_tap(board: Board, id: Int, peg: Point, offset: Point) -> Board? {
  place = Point(peg.x + offset.x, peg.y + offset.y)
  Handful(board, try bend_near(board, place, peg, id)).lifted(peg)
}

// Each row gives one count and one length, and a tap on any twin of the peg gives the same board.
fn expect_alike(board: Board, peg: Point, offset: Point = center) {
  for bundle in bundles(board) {
    expect not bundle.measures(board.pegs).contains("–")
    repeat = bundle.family.repeat
    first = after_tap(board, bundle.id, peg, offset)
    for twin in twins(peg, repeat, board.pegs) {
      expect after_tap(board, bundle.id, board.pegs[twin.index], turned(offset, twin.steps, repeat))
        == first
    }
  }
}

test "so do those of any surprise" (seed: u32, which: u8) {
  board = patterns.surprise(seed).0.settled()
  expect_alike(board, board.pegs[Int(which) % board.pegs.size])
}

test "and of any loop on a new board" (
  layout: Layout,
  wanted: Repeat,
  places: [(i8, i8); 4],
  which: u8,
  offset: (i8, i8),
) {
  repeat = layout.suited_repeat(wanted)
  board = with_stroke(layout.board(repeat), scribble(places, 500), Family { repeat }).settled()
  if board.pegs.is_empty() { return }

  // Only quarter turns take a tap beside a peg to exactly the same place beside its twin.
  beside = if 4 % repeat == 0 { Point(offset.0 / 2, offset.1 / 2) } else { center }
  expect_alike(board, board.pegs[Int(which) % board.pegs.size], offset: beside)
}

// A band round two pegs, with a third between them that stands this far out of their line.
fn nearly_in_line(out: Int, length: Int, repeat: Repeat) -> Board {
  var board = Board()
  for peg in [Point(out, -2050), Point(0, -2700), Point(0, length - 2700)] {
    board.add_pegs(List.filled_by(repeat, steps => turned(peg, steps, repeat)))
  }

  bottom = length - 2580
  box = [Point(-120, -2850), Point(160, -2850), Point(160, bottom), Point(-120, bottom)]
  with_stroke(board, box, Family { repeat }).settled()
}

test "and those that are on the verge of another peg or another centimeter" {
  set_time_limit(120s)
  for repeat in 2..=12 {
    for step in 0..16 {
      board = nearly_in_line(step, 1392 + step, repeat)
      expect_alike(board, board.pegs[0])
    }
  }
}
