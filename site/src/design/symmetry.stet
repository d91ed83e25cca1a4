// Repeating things by rotation about the center of the board.
import math { tau }
import ../rules/band { Band }
import ../rules/board { Board }
import ../rules/family { Family, Repeat }
import ../rules/geometry { Point, distance }
import ../rules/steer { steer }
import ./plane { point_near }

// Pegs that are meant to match can differ by this much, from rounding.
const tolerance = 6.0

// The point after `steps` clockwise turns, of which `repeat` make a whole one.
pub fn turned(point: Point, steps: Int, repeat: Repeat) -> Point {
  angle = tau * F64(steps) / F64(repeat)
  (x, y) = (F64(point.x), F64(point.y))
  point_near(x * angle.cos() - y * angle.sin(), x * angle.sin() + y * angle.cos())
}

// The index of the peg that stands where this one would after those turns.
pub fn twin_of(peg: Point, steps: Int, repeat: Repeat, pegs: [Point]) -> Int? {
  place = turned(peg, steps, repeat)
  pegs.find_where(other => distance(other, place) <= tolerance)
}

pub fn is_symmetric(pegs: [Point], repeat: Repeat) -> Bool {
  pegs.all(peg => twin_of(peg, 1, repeat, pegs) is not none)
}

// A repeat that suits these pegs. The larger ones make a busy start, so they're left to be chosen.
pub fn repeat_of(pegs: [Point]) -> Repeat {
  for repeat in reverse 2..=6 {
    if is_symmetric(pegs, repeat) { return repeat }
  }

  1
}

// Lays a closed line and its copies on the board, still slack. Each copy is a real band, which
// catches on the pegs that it finds, so the rules hold even if those aren't symmetric.
pub fn with_loop(take board: Board, line: [Point], family: Family) -> Board {
  closed = line + [line.first() else return board]
  for steps in 0..family.repeat {
    corners = steer(closed.map(point => turned(point, steps, family.repeat)), board.pegs)
    board.add_band(Band(corners, family))
  }

  board
}

// Replaces a band's copies with a different number of them.
pub fn repeated_anew(take board: Board, band: Band, repeat: Repeat) -> Board {
  board.take_off(band.family.id)
  with_loop(board, band.corners, Family { ..band.family, repeat })
}

pub fn unused_family_id(board: Board) -> Int {
  (board.bands.map(band => band.family.id).max() else 0) + 1
}
