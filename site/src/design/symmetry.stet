// Repeating things by rotation about the center of the board.
import math { tau }
import ../rules/band { Band, winds_alike }
import ../rules/board { Board, are_apart }
import ../rules/family { Family, Repeat }
import ../rules/geometry { Point, squared_distance }
import ../rules/steer { steer_loop, winds_as_drawn }
import ./plane { point_near }

// Pegs that are meant to match can differ by this much, from rounding.
pub const tolerance = 6

// The point after `steps` clockwise turns, of which `repeat` make a whole one.
pub fn turned(point: Point, steps: Int, repeat: Repeat) -> Point {
  if steps == 0 { return point }

  angle = tau * F64(steps) / F64(repeat)
  (x, y) = (F64(point.x), F64(point.y))
  point_near(x * angle.cos() - y * angle.sin(), x * angle.sin() + y * angle.cos())
}

pub fn turned_line(line: [Point], steps: Int, repeat: Repeat) -> List<Point> {
  claim result.size == line.size
  claim if steps == 0 { result == line }

  line.map(point => turned(point, steps, repeat))
}

fn is_at(peg: Point, place: Point) -> Bool { squared_distance(peg, place) <= tolerance * tolerance }

pub spec fn is_twin(other: Point, peg: Point, steps: Int, repeat: Repeat) -> Bool {
  is_at(other, turned(peg, steps, repeat))
}

// The index of the peg that stands where this one would after those turns.
pub fn twin_of(peg: Point, steps: Int, repeat: Repeat, pegs: [Point]) -> Int? {
  place = turned(peg, steps, repeat)
  pegs.find_where(other => is_at(other, place))
}

// A board's pegs are too far apart for two of them to pass for the same twin.
pub proof fn twin_is_found(board: Board, other: Point, peg: Point, steps: Int, repeat: Repeat) {
  require board.pegs.has(other) and is_twin(other, peg, steps, repeat)
  claim twin_of(peg, steps, repeat, board.pegs) is some(index) and board.pegs[index] == other

  place = turned(peg, steps, repeat)
  prove every rival in board.pegs {
    if is_at(rival, place) { not are_apart(rival, other) }
  } by {
    both_at_one_place(rival, other, place)
  }
}

proof fn both_at_one_place(a: Point, b: Point, place: Point) {
  require is_at(a, place) and is_at(b, place)
  claim not are_apart(a, b)
}

pub fn is_symmetric(pegs: [Point], repeat: Repeat) -> Bool {
  pegs.all(peg => twin_of(peg, 1, repeat, pegs) is not none)
}

// A repeat that suits these pegs. The larger ones make a busy start, so they're left to be chosen.
pub fn repeat_of(pegs: [Point]) -> Repeat {
  for repeat in reverse 2..=6 {
    if is_symmetric(pegs, repeat) { return repeat }
  }

  1
}

// The board has the `earlier` bands, and then one for the line and for each of its turned copies,
// which winds as that does.
pub spec fn has_copies(board: Board, earlier: [Band], line: [Point], family: Family) -> Bool {
  board.bands.size == earlier.size + family.repeat
    and board.bands.starts_with(earlier)
    and every steps in 0..family.repeat {
      band = board.bands[earlier.size + steps]
      band.family == family
        and winds_as_drawn(band.corners, turned_line(line, steps, family.repeat), board.pegs)
    }
}

// Lays a closed line and its copies on the board, still slack. Each copy is a real band, which
// catches on the pegs that it finds, so the rules hold even if those aren't symmetric.
pub fn with_loop(take board: Board, line: [Point], family: Family) -> Board {
  claim if succeeds { result.pegs == (old board).pegs }
  claim if succeeds and line.size > 0 { has_copies(result, (old board).bands, line, family) }

  if line.is_empty() { return board }
  for steps in 0..family.repeat {
    band = Band(steer_loop(turned_line(line, steps, family.repeat), board.pegs), family)
    board.add_band(band) catch :no_room { panic("steering left a line in a collar") }
  }

  board
}

// Replaces a band's copies with a different number of them.
pub fn repeated_anew(take board: Board, band: Band, repeat: Repeat) -> Board {
  spec others = (old board).bands.filter(other => other.family.id != band.family.id)
  claim if succeeds { result.pegs == (old board).pegs }
  claim if succeeds and band.corners.size > 0 {
    has_copies(result, others, band.corners, Family { ..band.family, repeat })
  }

  // The band itself keeps its winding round every peg.
  claim if succeeds and band.corners.size > 0 and (old board).bands.has(band) {
    winds_alike(result.bands[others.size], band, result.pegs)
  }

  board.take_off(band.family.id)
  with_loop(board, band.corners, Family { ..band.family, repeat })
}

pub fn unused_family_id(board: Board) -> Int {
  (board.bands.map(band => band.family.id).max() else 0) + 1
}
