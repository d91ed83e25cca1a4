// Copies that lie alike, among pegs that repeat, read the same and answer a tap the same.
import ../rules/board { Board }
import ../rules/family { Family, Repeat }
import ../rules/geometry { Point, center }
import ../rules/hold { Hold }
import ../rules/models { scribble }
import ./grasp { bend_near }
import ./handful { Handful }
import ./layouts { Layout }
import ./patterns
import ./pen { with_stroke }
import ./summary { bundles }
import ./symmetry { turned }
import ./twins { twins }

// It's none if the tap lifts nothing.
fn after_tap(board: Board, family: Family, peg: Point, offset: Point) -> Board? {
  place = Point(peg.x + offset.x, peg.y + offset.y)
  bend = try bend_near(board, place, peg, family)
  Handful(board, bend.grasp).lifted(bend.peg)
}

// Each row gives one count and one length, and a tap on any twin of the peg gives the same board.
fn expect_alike(board: Board, peg: Point, offset: Point = center) {
  for bundle in bundles(board) {
    expect not bundle.measures(board).contains("–")
    repeat = bundle.family.repeat
    first = after_tap(board, bundle.family, peg, offset)
    for twin in twins(peg, repeat, board.pegs) {
      expect after_tap(
        board,
        bundle.family,
        board.pegs[twin.index],
        turned(offset, twin.steps, repeat),
      ) == first
    }
  }
}

test "the copies in any surprise read the same, and answer a tap the same" (seed: u32, which: u8) {
  board = patterns.surprise(seed).0.settled()
  expect_alike(board, board.pegs[Int(which) % board.pegs.size])
}

test "the copies of any loop on a new board read the same, and answer a tap the same" (
  layout: Layout,
  wanted: Repeat,
  places: [(i8, i8); 4],
  which: u8,
  offset: (i8, i8),
) {
  repeat = layout.suited_repeat(wanted)
  board = with_stroke(layout.board(repeat), scribble(places, 500), Family { repeat }).settled()
  if board.pegs.is_empty() { return }

  // Only quarter turns take a tap beside a peg to exactly the same place beside its twin.
  beside = if 4 % repeat == 0 { Point(offset.0 / 2, offset.1 / 2) } else { center }
  expect_alike(board, board.pegs[Int(which) % board.pegs.size], offset: beside)
}

// A band round two pegs, with a third between them that stands this far out of their line.
fn nearly_in_line(out: Int, length: Int, repeat: Repeat) -> Board {
  var board = Board()
  for peg in [Point(out, -2050), Point(0, -2700), Point(0, length - 2700)] {
    board.add_pegs(List.filled_by(repeat, steps => turned(peg, steps, repeat)))
  }

  bottom = length - 2580
  box = [Point(-120, -2850), Point(160, -2850), Point(160, bottom), Point(-120, bottom)]
  with_stroke(board, box, Family { repeat }).settled()
}

test "copies on the verge of another peg or another centimeter read and answer a tap the same" {
  set_time_limit(120s)
  for repeat in 2..=12 {
    for step in 0..16 {
      board = nearly_in_line(step, 1392 + step, repeat)
      expect_alike(board, board.pegs[0])
      bundle = bundles(board)[0]
      lifts = after_tap(board, bundle.family, board.pegs[0], center) is not none
      expect bundle.measures(board).starts_with(if lifts { "3 pegs" } else { "2 pegs" })
    }
  }
}

test "a peg counts once it bends the band by a degree, and from then on a tap lifts it off" {
  // Between pegs that are 650 and 1350 away, that's 7.7 out of their line.
  (out, count) = each((-30, 3), (-9, 3), (-6, 2), (0, 2), (6, 2), (9, 3), (30, 3))
  board = nearly_in_line(out, 2000, each(1, 5, 12))
  bundle = bundles(board)[0]
  expect bundle.measures(board) == "{count} pegs, 22 cm"
  expect (after_tap(board, bundle.family, board.pegs[0], center) is not none) == (count == 3)
}

test "copies that really differ still give a range, even among pegs that repeat" {
  start = nearly_in_line(0, 2000, 12)
  var board = copy start
  board.add_peg(Point(20, -1400))
  expect bundles(board)[0].measures(board.settled()) == "2–3 pegs, 22 cm"

  board = start
  board.lift(3, Hold(board.bands[3], 0, board.pegs), Point(2700, 0))
  expect bundles(board)[0].measures(board).contains("–22 cm")
}
