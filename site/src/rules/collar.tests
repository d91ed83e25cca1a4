import math { pi, tau }

const peg = Point(0, 0)
const top = Point(0, -80)

test "a band bends around a peg only while the peg is inside the bend" {
  expect bends_around(Point(-500, -79), top, Point(500, -79), peg)
  expect bends_around(Point(500, -79), top, Point(-500, -79), peg)
  expect not bends_around(Point(-500, -80), top, Point(500, -80), peg)
  expect not bends_around(Point(-500, -81), top, Point(500, -81), peg)
  expect not bends_around(Point(-500, 0), Point(0, -81), Point(500, 0), peg)
}

// How far someone at `eye` turns to look from one point to the other, the short way round.
fn angle_at(eye: Point, from: Point, to: Point) -> F64 {
  first = F64(from.y - eye.y).atan2(F64(from.x - eye.x))
  second = F64(to.y - eye.y).atan2(F64(to.x - eye.x))
  (second - first + pi).floor_mod(tau) - pi
}

test "a band bends around a peg just when the peg is between the two directions that pull it" (
  a: Point,
  c: Point,
) {
  // Rounding is less than this, and any angle between whole-number points is more.
  hair = 1e-10
  for b in collar(peg).filter(corner => corner != a and corner != c) {
    (first, second) = (angle_at(b, a, peg), angle_at(b, peg, c))
    is_between = min(first, second) > hair or max(first, second) < -hair
    expect bends_around(a, b, c, peg) == (is_between and (first + second).abs() < pi - hair)
  }
}

test "a band that's pulled straight snags on the pegs in its way, in order" {
  (a, b, c) = (Point(-1000, 0), Point(0, -1000), Point(1000, 0))
  expect first_snag(a, b, c, [peg]) == top
  expect first_snag(a, b, c, [Point(300, 0), peg]) == top
  expect first_snag(c, b, a, [Point(300, 0), peg]) == Point(300, -80)
  expect first_snag(a, b, c, [Point(0, 80)]) is none
}

test "a peg that touches a band from outside the bend doesn't snag it" {
  (a, b) = (Point(-500, -80), Point(500, -80))
  expect first_snag(a, b, Point(500, -900), [peg]) is none
  expect first_snag(a, b, Point(500, 900), [peg]) == top
}
