// Designs that the page draws by itself. They're loose loops like anyone's, and snap tight in view.
import ../rules/board { Board }
import ../rules/family { Dye, Family, Repeat }
import ../rules/geometry { Point, center, distance, midpoint }
import ./layouts { Layout }
import ./pen { line_through }
import ./plane { point_near }
import ./symmetry { unused_family_id, with_loop }

import random

// A loop round four pegs. The tip and the tail are on the upright line through the center, and the
// fourth peg mirrors the shoulder.
data Kite { tip: Point, shoulder: Point, tail: Point }

// What a first visit begins with.
pub fn opening() -> Board {
  kites: List<(Kite, Dye)> = [
    (Kite { tip: Point(0, -2700), shoulder: Point(2050, 0), tail: Point(0, 700) }, :blue),
    (Kite { tip: Point(0, -2700), shoulder: Point(362, -1352), tail: Point(0, -700) }, :rose),
    (Kite { tip: Point(0, -2050), shoulder: Point(606, -350), tail: Point(0, 700) }, :violet),
  ]

  var board = Layout.rings.board(6)
  for (kite, dye) in kites { board = with_kite(board, kite, 6, dye) }
  board
}

const settings: List<(Layout, Repeat)> = [
  (:rings, 5), (:rings, 6), (:rings, 8), (:rings, 12), (:honeycomb, 6), (:honeycomb, 3),
  (:squares, 4),
]

// The dyes in each are neighbors on the color wheel, so they don't turn gray where they overlap.
const harmonies: List<List<Dye>> = [
  [:violet, :rose, :amber],
  [:blue, :violet, :rose],
  [:blue, :teal, :lime],
  [:violet, :blue, :teal],
  [:rose, :violet, :blue],
]

pub fn surprise(seed: Int) -> (Board, Repeat) {
  var rng = random.new(seed)
  dyes = harmonies[rng.below(harmonies.size)]
  (layout, repeat) = settings[rng.below(settings.size)]

  var board = layout.board(repeat)
  axis = board.pegs.filter(peg => peg.x == 0).sorted_by(peg => peg.y)
  for layer in 0..3 {
    tip = axis[layer]
    tail = axis[layer + 2 + rng.below(3)]
    shoulders = board.pegs.filter(
      peg => peg.x > 0 and tip.y < peg.y < tail.y and distance(peg, center) < F64(600 - tip.y)
    )
    kite = Kite { tip, shoulder: shoulders[rng.below(shoulders.size)], tail }
    board = with_kite(board, kite, repeat, dyes[layer])
  }

  (board, repeat)
}

fn with_kite(take board: Board, kite: Kite, repeat: Repeat, dye: Dye) -> Board {
  mirrored = Point(-kite.shoulder.x, kite.shoulder.y)
  middle = midpoint(kite.tip, kite.tail)
  places =
    [kite.tip, kite.shoulder, kite.tail, mirrored, kite.tip].map(peg => just_beyond(peg, middle))
  line = line_through(places, board.pegs)
  family = Family { id: unused_family_id(board), repeat, dye }
  with_loop(board, line, family) catch _ { panic("a new board has room for three kites") }
}

fn just_beyond(peg: Point, from: Point) -> Point {
  share = 190.0 / distance(from, peg)
  point_near(F64(peg.x) + F64(peg.x - from.x) * share, F64(peg.y) + F64(peg.y - from.y) * share)
}

test "none of a surprise slips off" (seed: u32) {
  (board, repeat) = surprise(seed)
  expect board.settled().bands.size == 3 * repeat
}
