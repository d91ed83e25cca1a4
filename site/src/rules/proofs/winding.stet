part of winding

pub proof fn crossings_join(front: [Point], back: [Point], peg: Point) {
  spec joint = if front.is_empty() or back.is_empty() {
    0
  } else {
    crossing(front[front.size - 1], back[0], peg)
  }

  claim crossings(front + back, peg) == crossings(front, peg) + joint + crossings(back, peg)

  if back.size > 0 { crossings_join(front, back[..back.size - 1], peg) }
}

// Going by way of b crosses the ray as often as going straight, unless the peg is in between.
proof fn triangle_cancels(a: Point, b: Point, c: Point, peg: Point) {
  require not covers(a, b, c, peg)
  claim crossing(a, b, peg) + crossing(b, c, peg) == crossing(a, c, peg)

  // A peg that's outside the triangle is on the left of one edge and on the right of another.
  signs_cancel(
    a.y - peg.y,
    b.y - peg.y,
    c.y - peg.y,
    side(a, b, peg),
    side(b, c, peg),
    side(c, a, peg),
  )
}

// A crossing depends only on the heights of the edge's ends, and on which side the peg is.
pub spec fn signed_crossing(from: Int, to: Int, peg_side: Int) -> Int {
  if from <= 0 < to and peg_side > 0 { 1 } else if to <= 0 < from and peg_side < 0 { -1 } else { 0 }
}

// Here a, b and c are the heights of a triangle's corners, and the others are the peg's side of
// each edge. The first requirement is true of any triangle.
pub proof fn signs_cancel(a: Int, b: Int, c: Int, ab: Int, bc: Int, ca: Int) {
  require bc * a + ca * b + ab * c == 0
  require (ab > 0 or bc > 0 or ca > 0) == (ab < 0 or bc < 0 or ca < 0)
  claim signed_crossing(a, b, ab) + signed_crossing(b, c, bc) + signed_crossing(c, a, ca) == 0
}

proof fn triangle_turns_once(a: Point, b: Point, c: Point, peg: Point) {
  require surrounds(a, b, c, peg)
  claim (crossing(a, b, peg) + crossing(b, c, peg) - crossing(a, c, peg)).abs() == 1
}
