// While the design repeats, whatever is done to a peg is done to its twins.
import math { pi }
import ../rules/board {
  Board, can_stand, field_radius, frees_no_band, keep_routes, keeps_sides, peg_gap,
}
import ../rules/family { Repeat }
import ../rules/geometry { Point, center, distance }
import ../rules/push { passes_near }
import ./plane { point_near, polar }
import ./symmetry { is_twin, tolerance, turned, twin_is_found, twin_of }

// The ways that a new peg may move from where it was put, shortest first.
pub const shifts: List<Point> =
  [center] + List.filled_by(64, at => polar(F64(at / 16 + 1) * 10.0, F64(at) / 16.0))

// The peg at `index` is `steps` turns on from the one that was touched.
pub data Twin { index: Int, steps: Int }

pub spec fn are_different_pegs(found: [Twin]) -> Bool {
  every later in 0..found.size {
    every earlier in 0..later { found[earlier].index != found[later].index }
  }
}

// The peg itself comes first.
pub fn twins(peg: Point, repeat: Repeat, pegs: [Point]) -> List<Twin> {
  claim are_different_pegs(result)
  claim every twin in result {
    0 <= twin.steps < repeat and twin_of(peg, twin.steps, repeat, pegs) == twin.index
  }

  claim every steps in 0..repeat {
    if twin_of(peg, steps, repeat, pegs) is some(index) {
      any twin in result { twin.index == index }
    }
  }

  var found = List<Twin>()
  for steps in 0..repeat {
    index = twin_of(peg, steps, repeat, pegs) else continue
    if not found.any(twin => twin.index == index) { found.push(Twin { index, steps }) }
  }

  found
}

// Adds a peg, and each of its twins that there's room for.
pub fn with_pegs_at(take board: Board, place: Point, repeat: Repeat) -> Board {
  claim if succeeds {
    result.pegs.starts_with((old board).pegs)
      and 1 <= result.pegs.size - (old board).pegs.size <= repeat
      and keep_routes(result.bands, (old board).bands, (old board).pegs)
      and frees_no_band(result, old board)
  }

  claim if succeeds { keeps_sides(result, old board) }

  peg = alike_for_twins(clear_of_twins(place, repeat), repeat, board)
  var pegs = board.pegs + [peg]
  for steps in 1..repeat {
    twin = turned(peg, steps, repeat)
    if can_stand(pegs, pegs.size, twin) { pegs.push(twin) }
  }

  board.add_pegs(pegs[board.pegs.size..])
  board
}

// Near the center, twins would crowd each other. So a peg goes on the center, or far enough out.
fn clear_of_twins(place: Point, repeat: Repeat) -> Point {
  if repeat == 1 { return place }
  least = F64(peg_gap + 4) / 2.0 / (pi / F64(repeat)).sin()
  radius = distance(place, center)
  if radius < least / 2.0 { return center }

  scale = max(least / radius, 1.0)
  point_near(F64(place.x) * scale, F64(place.y) * scale)
}

// Rounding could settle a close call one way for a peg and the other for its twins. So a peg that
// has room moves a little, if it can, to where there's none.
fn alike_for_twins(place: Point, repeat: Repeat, board: Board) -> Point {
  if repeat == 1 or place == center or not can_stand(board.pegs, board.pegs.size, place) {
    return place
  }

  spots = shifts.map(shift => clear_of_twins(Point(place.x + shift.x, place.y + shift.y), repeat))
  spots.first_where(spot => has_leeway(spot, board)) else place
}

pub fn has_leeway(place: Point, board: Board) -> Bool {
  distance(place, center) < F64(field_radius - tolerance)
    and board.pegs.all(peg => distance(peg, place) > F64(peg_gap + tolerance))
    and not board.bands.any(band => passes_near(band.corners, place, tolerance))
}

pub fn pull_twins(edit board: Board, peg: Point, repeat: Repeat) {
  claim board.bands == (old board).bands

  // The pegs that go are just this one and its twins.
  claim every other in board.pegs { (old board).pegs.has(other) }
  claim every other in (old board).pegs {
    board.pegs.has(other) == not any steps in 0..repeat { is_twin(other, peg, steps, repeat) }
  }

  claim not board.pegs.has(peg)

  places = twins(peg, repeat, board.pegs).map(twin => board.pegs[twin.index])
  prove every other in board.pegs {
    every steps in 0..repeat {
      if is_twin(other, peg, steps, repeat) { places.has(other) }
    }
  } by {
    twin_is_found(board, other, peg, steps, repeat)
  }

  prove every other in places {
    any steps in 0..repeat { is_twin(other, peg, steps, repeat) }
  }

  prove is_twin(peg, peg, 0, repeat)

  for at, place in places {
    invariant every other in (old board).pegs {
      board.pegs.has(other) == not places[..at].has(other)
    }

    board.pull_peg(place)
  }
}
