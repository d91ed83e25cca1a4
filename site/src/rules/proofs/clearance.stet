// An edge that clears a peg lies beyond a straight fence, which is a radius or more from the peg's
// center. After a small move it's still on that side of the center, and no closed path that stays
// on one side of a point can wind round it.
part of clearance

// A place as it's seen from a peg.
spec data Offset { x: Int, y: Int }

spec fn offset(point: Point, peg: Point) -> Offset {
  Offset { x: point.x - peg.x, y: point.y - peg.y }
}

spec fn dot(a: Offset, b: Offset) -> Int { a.x * b.x + a.y * b.y }
spec fn cross(a: Offset, b: Offset) -> Int { a.x * b.y - a.y * b.x }

// The line of places whose dot product with `normal` is `level`.
spec data Fence { normal: Offset, level: Int }

spec fn is_beyond(fence: Fence, place: Offset) -> Bool {
  0 < fence.level <= dot(fence.normal, place)
    and fence.level * fence.level >= peg_radius * peg_radius * dot(fence.normal, fence.normal)
}

spec fn upright_fence(x: Int, y: Int) -> Fence {
  Fence { normal: Offset { x, y }, level: peg_radius }
}

spec fn fence_between(from: Point, to: Point, peg: Point) -> Fence {
  (a, b) = (offset(from, peg), offset(to, peg))
  if min(a.x, b.x) > peg_radius { return upright_fence(1, 0) }
  if max(a.x, b.x) < -peg_radius { return upright_fence(-1, 0) }
  if min(a.y, b.y) > peg_radius { return upright_fence(0, 1) }
  if max(a.y, b.y) < -peg_radius { return upright_fence(0, -1) }
  if is_behind(from, to, peg) { return Fence { normal: a, level: dot(a, a) } }
  if is_behind(to, from, peg) { return Fence { normal: b, level: dot(b, b) } }
  if cross(a, b) > 0 { fence_along(a, b) } else { fence_along(b, a) }
}

spec fn fence_along(a: Offset, b: Offset) -> Fence {
  Fence { normal: Offset { x: b.y - a.y, y: a.x - b.x }, level: cross(a, b) }
}

proof fn finds_a_fence(from: Point, to: Point, peg: Point) {
  require clears(from, to, peg)
  claim is_beyond(fence_between(from, to, peg), offset(from, peg))
  claim is_beyond(fence_between(from, to, peg), offset(to, peg))

  (a, b) = (offset(from, peg), offset(to, peg))
  if not Bounds.of_edge(from, to, peg_radius).has(peg) { return }
  if is_behind(from, to, peg) {
    fence_at_an_end(a, b)
  } else if is_behind(to, from, peg) {
    fence_at_an_end(b, a)
  } else if cross(a, b) > 0 {
    fence_along_an_edge(a, b)
  } else {
    fence_along_an_edge(b, a)
  }
}

pub proof fn clear_line_stays_off_center(corners: [Point], peg: Point) {
  about stays_off_center(corners, peg)
  claim if stays_out_of(corners, peg) { stays_off_center(corners, peg) }

  if not stays_out_of(corners, peg) { return }
  prove every at in 0..corners.size { passes_by(corners[at], after(corners, at), peg) } by {
    clear_edge_passes_by(corners[at], after(corners, at), peg)
  }
}

proof fn clear_edge_passes_by(from: Point, to: Point, peg: Point) {
  require clears(from, to, peg)
  claim passes_by(from, to, peg)

  if not Bounds.of_edge(from, to, 0).has(peg) { return }

  // The peg is beside the edge and not past an end, so it's a radius or more from the edge's line.
  prove not is_behind(from, to, peg) and not is_behind(to, from, peg)
}

proof fn fence_at_an_end(a: Offset, b: Offset) {
  require peg_radius * peg_radius <= dot(a, a) <= dot(a, b)

  spec fence = Fence { normal: a, level: dot(a, a) }
  claim is_beyond(fence, a) and is_beyond(fence, b)
}

proof fn fence_along_an_edge(a: Offset, b: Offset) {
  spec fence = fence_along(a, b)

  require a != b and fence.level >= 0
  require fence.level * fence.level >= peg_radius * peg_radius * dot(fence.normal, fence.normal)

  claim is_beyond(fence, a) and is_beyond(fence, b)
}

proof fn cauchy_schwarz(a: Offset, b: Offset) {
  claim dot(a, b) * dot(a, b) <= dot(a, a) * dot(b, b)

  prove dot(a, a) * dot(b, b) == dot(a, b) * dot(a, b) + cross(a, b) * cross(a, b)
}

proof fn blend_is_outside(fence: Fence, a: Offset, b: Offset, of_a: Int, of_b: Int) {
  require is_beyond(fence, a) and is_beyond(fence, b) and of_a >= 0 and of_b >= 0

  spec blend = Offset { x: a.x * of_a + b.x * of_b, y: a.y * of_a + b.y * of_b }
  spec whole = of_a + of_b
  claim dot(blend, blend) >= peg_radius * peg_radius * whole * whole

  (normal, level) = (fence.normal, fence.level)
  mul_monotonic(level, dot(normal, a), of_a)
  mul_monotonic(level, dot(normal, b), of_b)
  product_grows(level * whole, level * whole, dot(normal, blend), dot(normal, blend))
  cauchy_schwarz(normal, blend)
  mul_monotonic(peg_radius * peg_radius * dot(normal, normal), level * level, whole * whole)
}

proof fn stays_on_its_side(fence: Fence, place: Offset, moved: Offset) {
  spec shift = Offset { x: place.x - moved.x, y: place.y - moved.y }

  require is_beyond(fence, place) and dot(shift, shift) < peg_radius * peg_radius

  claim dot(fence.normal, moved) > 0

  normal = fence.normal
  cauchy_schwarz(normal, shift)
}

// This is `crossing`, for places that may be seen from different pegs.
spec fn passage(from: Offset, to: Offset) -> Int { signed_crossing(from.y, to.y, cross(from, to)) }

proof fn one_sided_triangle_cancels(normal: Offset, a: Offset, b: Offset, c: Offset) {
  require dot(normal, a) > 0 and dot(normal, b) > 0 and dot(normal, c) > 0
  claim passage(a, b) + passage(b, c) == passage(a, c)

  signs_are_mixed(
    dot(normal, a),
    dot(normal, b),
    dot(normal, c),
    cross(a, b),
    cross(b, c),
    cross(c, a),
  )
  signs_cancel(a.y, b.y, c.y, cross(a, b), cross(b, c), cross(c, a))
}

proof fn signs_are_mixed(a: Int, b: Int, c: Int, ab: Int, bc: Int, ca: Int) {
  require a > 0 and b > 0 and c > 0 and bc * a + ca * b + ab * c == 0
  claim (ab > 0 or bc > 0 or ca > 0) == (ab < 0 or bc < 0 or ca < 0)
}

// How a corner crosses the peg's ray as it moves.
spec fn drift(corner: Point, peg: Point, new_corner: Point, new_peg: Point) -> Int {
  passage(offset(corner, peg), offset(new_corner, new_peg))
}

// An edge only gains or loses a crossing when one of its ends drifts over the ray.
proof fn edge_moves(
  from: Point,
  to: Point,
  peg: Point,
  new_from: Point,
  new_to: Point,
  new_peg: Point,
) {
  require clears(from, to, peg)
  require is_small_move(from, peg, new_from, new_peg) and is_small_move(to, peg, new_to, new_peg)
  claim drift(from, peg, new_from, new_peg) + crossing(new_from, new_to, new_peg)
    == crossing(from, to, peg) + drift(to, peg, new_to, new_peg)

  fence = fence_between(from, to, peg)
  (a, b) = (offset(from, peg), offset(to, peg))
  (new_a, new_b) = (offset(new_from, new_peg), offset(new_to, new_peg))
  finds_a_fence(from, to, peg)
  stays_on_its_side(fence, a, new_a)
  stays_on_its_side(fence, b, new_b)
  one_sided_triangle_cancels(fence.normal, a, b, new_b)
  one_sided_triangle_cancels(fence.normal, a, new_a, new_b)

  // Those two triangles make up the four-sided shape between the old edge and the new one.
  crossing_is_passage(new_from, new_to, new_peg)
  crossing_is_passage(from, to, peg)
}

proof fn crossing_is_passage(from: Point, to: Point, peg: Point) {
  claim crossing(from, to, peg) == passage(offset(from, peg), offset(to, peg))
}

// What one edge loses its neighbor gains, so only the line's two ends count.
proof fn line_moves(corners: [Point], peg: Point, moved: [Point], new_peg: Point, count: Int) {
  require stays_out_of(corners, peg) and 1 <= count <= corners.size and moved.size == corners.size
  require every at in 0..corners.size { is_small_move(corners[at], peg, moved[at], new_peg) }

  spec last = count - 1
  claim drift(corners[0], peg, moved[0], new_peg) + crossings(moved[..count], new_peg)
    == crossings(corners[..count], peg) + drift(corners[last], peg, moved[last], new_peg)

  if count > 1 {
    line_moves(corners, peg, moved, new_peg, last)
    prove clears(corners[last - 1], after(corners, last - 1), peg)
    edge_moves(corners[last - 1], corners[last], peg, moved[last - 1], moved[last], new_peg)
  }
}

// A line that starts outside a peg can't get across the peg's center by small moves of its corners.
pub proof fn small_move_keeps_winding(
  corners: [Point],
  peg: Point,
  moved: [Point],
  new_peg: Point,
) {
  require stays_out_of(corners, peg) and moved.size == corners.size
  require every at in 0..corners.size { is_small_move(corners[at], peg, moved[at], new_peg) }
  claim winding(moved, new_peg) == winding(corners, peg)

  if corners.size > 0 {
    last = corners.size - 1
    line_moves(corners, peg, moved, new_peg, corners.size)
    edge_moves(corners[last], corners[0], peg, moved[last], moved[0], new_peg)
  }
}
