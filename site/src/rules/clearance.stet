// Pegs are solid discs. This says when a line stays out of them.
import ./geometry { Bounds, Point, side, squared_distance }
import ./winding { after, crossing, crossings, signed_crossing, signs_cancel, winding }

part proofs/clearance

pub const peg_radius = 60

// Whether no part of the edge is inside the peg.
pub fn clears(from: Point, to: Point, peg: Point) -> Bool {
  if not Bounds.of_edge(from, to, peg_radius).has(peg) { return true }
  if is_behind(from, to, peg) {
    return squared_distance(from, peg) >= peg_radius * peg_radius
  }

  if is_behind(to, from, peg) { return squared_distance(to, peg) >= peg_radius * peg_radius }

  side(from, to, peg) * side(from, to, peg) >= peg_radius * peg_radius * squared_distance(from, to)
}

// Whether `from` is the edge's nearest point to the peg.
fn is_behind(from: Point, to: Point, peg: Point) -> Bool {
  (to.x - from.x) * (peg.x - from.x) + (to.y - from.y) * (peg.y - from.y) <= 0
}

// Whether the edge runs into the peg, and on past its middle.
pub fn cuts_across(from: Point, to: Point, peg: Point) -> Bool {
  not is_behind(from, to, peg) and not is_behind(to, from, peg) and not clears(from, to, peg)
}

pub spec fn stays_out_of(corners: [Point], peg: Point) -> Bool {
  every at in 0..corners.size { clears(corners[at], after(corners, at), peg) }
}

// Whether the edge goes to one side of the peg's center, even if it runs into the peg.
pub fn passes_by(from: Point, to: Point, peg: Point) -> Bool {
  side(from, to, peg) != 0 or not Bounds.of_edge(from, to, 0).has(peg)
}

// Such a line has a definite winding round the peg.
pub spec fn stays_off_center(corners: [Point], peg: Point) -> Bool {
  every at in 0..corners.size { passes_by(corners[at], after(corners, at), peg) }
}

pub fn is_clear(corners: [Point], pegs: [Point]) -> Bool {
  claim result == every peg in pegs { stays_out_of(corners, peg) }

  for at in 0..corners.size {
    if not clears_all(corners[at], after(corners, at), pegs) { return false }
  }

  true
}

// A quicker `is_clear`, for a line that has most of its edges in common with one that was clear.
pub fn is_still_clear(corners: [Point], earlier: [Point], pegs: [Point]) -> Bool {
  proved require every peg in pegs { stays_out_of(earlier, peg) }
  claim result == every peg in pegs { stays_out_of(corners, peg) }

  added = corners.size - earlier.size
  for at in 0..corners.size {
    invariant every done in 0..at {
      every peg in pegs { clears(corners[done], after(corners, done), peg) }
    }

    (from, to) = (corners[at], after(corners, at))
    if has_edge(earlier, at, from, to) or has_edge(earlier, at - added, from, to) { continue }
    if not clears_all(from, to, pegs) { return false }
  }

  true
}

fn has_edge(corners: [Point], at: Int, from: Point, to: Point) -> Bool {
  0 <= at < corners.size and corners[at] == from and after(corners, at) == to
}

fn clears_all(from: Point, to: Point, pegs: [Point]) -> Bool {
  claim result == every peg in pegs { clears(from, to, peg) }

  bounds = Bounds.of_edge(from, to, peg_radius)
  for peg in pegs {
    if bounds.has(peg) and not clears(from, to, peg) { return false }
  }

  true
}

// What `clears` means. Go any fraction of the way along the edge, and you're at least a peg's
// radius from the peg's center. Both sides are multiplied by the fraction's `whole`.
pub proof fn every_point_is_outside(from: Point, to: Point, peg: Point, share: Int, whole: Int) {
  require clears(from, to, peg) and 0 <= share <= whole

  spec x = (from.x - peg.x) * (whole - share) + (to.x - peg.x) * share
  spec y = (from.y - peg.y) * (whole - share) + (to.y - peg.y) * share
  claim x * x + y * y >= peg_radius * peg_radius * whole * whole

  finds_a_fence(from, to, peg)
  blend_is_outside(
    fence_between(from, to, peg),
    offset(from, peg),
    offset(to, peg),
    whole - share,
    share,
  )
}

pub fn is_short_step(from: Point, to: Point) -> Bool {
  squared_distance(from, to) < peg_radius * peg_radius
}

// Whether a corner has moved by less than a peg's radius, as seen from a peg that may have moved
// too.
pub spec fn is_small_move(corner: Point, peg: Point, new_corner: Point, new_peg: Point) -> Bool {
  x = (new_corner.x - new_peg.x) - (corner.x - peg.x)
  y = (new_corner.y - new_peg.y) - (corner.y - peg.y)
  x * x + y * y < peg_radius * peg_radius
}

// The point has either stayed where it was, or taken the same step as from `from` to `to`.
pub spec fn stays_or_steps(point: Point, moved: Point, from: Point, to: Point) -> Bool {
  moved == point or (moved.x - point.x == to.x - from.x and moved.y - point.y == to.y - from.y)
}
