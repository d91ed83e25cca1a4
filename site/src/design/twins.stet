// While the design repeats, whatever is done to a peg is done to its twins.
import math { pi }
import ../rules/board { Board, Refusal, peg_gap }
import ../rules/family { Repeat }
import ../rules/geometry { Point, center, distance }
import ./plane { point_near }
import ./symmetry { turned, twin_of }

// The peg at `index` is `steps` turns on from the one that was touched.
pub data Twin { index: Int, steps: Int }

// The peg itself comes first.
pub fn twins(peg: Point, repeat: Repeat, pegs: [Point]) -> List<Twin> {
  var found = List<Twin>()
  for steps in 0..repeat {
    index = twin_of(peg, steps, repeat, pegs) else continue
    if not found.any(twin => twin.index == index) { found.push(Twin { index, steps }) }
  }

  found
}

// Adds a peg, and each of its twins that there's room for.
pub fn with_pegs_at(take board: Board, place: Point, repeat: Repeat) -> Board {
  peg = clear_of_twins(place, repeat)
  board.add_peg(peg)
  for steps in 1..repeat {
    board.add_peg(turned(peg, steps, repeat)) catch :no_room { continue }
  }

  board
}

// Near the center, twins would crowd each other. So a peg goes on the center, or far enough out.
fn clear_of_twins(place: Point, repeat: Repeat) -> Point {
  if repeat == 1 { return place }
  least = F64(peg_gap + 4) / 2.0 / (pi / F64(repeat)).sin()
  radius = distance(place, center)
  if radius < least / 2.0 { return center }

  scale = max(least / radius, 1.0)
  point_near(F64(place.x) * scale, F64(place.y) * scale)
}

pub fn pull_twins(edit board: Board, peg: Point, repeat: Repeat) {
  places = twins(peg, repeat, board.pegs).map(twin => board.pegs[twin.index])
  for place in places { board.pull_peg(place) }
}
