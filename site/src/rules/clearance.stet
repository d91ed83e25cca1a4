// Pegs are solid discs. This says when a line stays out of them.
import ./geometry { Point, is_near_box, side, squared_distance }
import ./winding { after, crossing, crossings, signed_crossing, signs_cancel, winding }

part proofs/clearance

pub const peg_radius = 60

// Whether no part of the edge is inside the peg.
pub fn clears(from: Point, to: Point, peg: Point) -> Bool {
  if not is_near_box(from, to, to, peg, peg_radius) { return true }
  if is_behind(from, to, peg) {
    return squared_distance(from, peg) >= peg_radius * peg_radius
  }

  if is_behind(to, from, peg) { return squared_distance(to, peg) >= peg_radius * peg_radius }

  side(from, to, peg) * side(from, to, peg) >= peg_radius * peg_radius * squared_distance(from, to)
}

// Whether `from` is the edge's nearest point to the peg.
fn is_behind(from: Point, to: Point, peg: Point) -> Bool {
  (to.x - from.x) * (peg.x - from.x) + (to.y - from.y) * (peg.y - from.y) <= 0
}

pub spec fn stays_out_of(corners: [Point], peg: Point) -> Bool {
  every at in 0..corners.size { clears(corners[at], after(corners, at), peg) }
}

pub fn is_clear(corners: [Point], pegs: [Point]) -> Bool {
  claim result == every peg in pegs { stays_out_of(corners, peg) }

  pegs.all(peg => is_clear_of(corners, peg))
}

fn is_clear_of(corners: [Point], peg: Point) -> Bool {
  claim result == stays_out_of(corners, peg)

  for at in 0..corners.size {
    invariant every done in 0..at { clears(corners[done], after(corners, done), peg) }

    if not clears(corners[at], after(corners, at), peg) { return false }
  }

  true
}

// What `clears` means. Go any fraction of the way along the edge, and you're at least a peg's
// radius from the peg's center. Both sides are multiplied by the fraction's `whole`.
pub proof fn every_point_is_outside(from: Point, to: Point, peg: Point, share: Int, whole: Int) {
  require clears(from, to, peg) and 0 <= share <= whole

  spec x = (from.x - peg.x) * (whole - share) + (to.x - peg.x) * share
  spec y = (from.y - peg.y) * (whole - share) + (to.y - peg.y) * share
  claim x * x + y * y >= peg_radius * peg_radius * whole * whole

  finds_a_fence(from, to, peg)
  blend_is_outside(
    fence_between(from, to, peg),
    offset(from, peg),
    offset(to, peg),
    whole - share,
    share,
  )
}

// Whether a corner has moved by less than a peg's radius, as seen from a peg that may have moved
// too.
pub spec fn is_small_move(corner: Point, peg: Point, new_corner: Point, new_peg: Point) -> Bool {
  x = (new_corner.x - new_peg.x) - (corner.x - peg.x)
  y = (new_corner.y - new_peg.y) - (corner.y - peg.y)
  x * x + y * y < peg_radius * peg_radius
}

// A line that starts outside a peg can't get across the peg's center by small moves of its corners.
pub proof fn small_move_keeps_winding(
  corners: [Point],
  peg: Point,
  moved: [Point],
  new_peg: Point,
) {
  require stays_out_of(corners, peg) and moved.size == corners.size
  require every at in 0..corners.size { is_small_move(corners[at], peg, moved[at], new_peg) }
  claim winding(moved, new_peg) == winding(corners, peg)

  if corners.size > 0 {
    last = corners.size - 1
    line_moves(corners, peg, moved, new_peg, corners.size)
    prove clears(corners[last], after(corners, last), peg)
    edge_moves(corners[last], corners[0], peg, moved[last], moved[0], new_peg)
  }
}
