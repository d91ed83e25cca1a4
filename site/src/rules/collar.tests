const peg = Point(0, 0)
const top = Point(0, -80)

test "a band bends around a peg only while the peg is inside the bend" {
  expect bends_around(Point(-500, -79), top, Point(500, -79), peg)
  expect bends_around(Point(500, -79), top, Point(-500, -79), peg)
  expect not bends_around(Point(-500, -80), top, Point(500, -80), peg)
  expect not bends_around(Point(-500, -81), top, Point(500, -81), peg)
  expect not bends_around(Point(-500, 0), Point(0, -81), Point(500, 0), peg)
}

test "a band that's pulled straight snags on the pegs in its way, in order" {
  (a, b, c) = (Point(-1000, 0), Point(0, -1000), Point(1000, 0))
  expect first_snag(a, b, c, [peg]) == top
  expect first_snag(a, b, c, [Point(300, 0), peg]) == top
  expect first_snag(c, b, a, [Point(300, 0), peg]) == Point(300, -80)
  expect first_snag(a, b, c, [Point(0, 80)]) is none
}

test "a peg that touches a band from outside the bend doesn't snag it" {
  (a, b) = (Point(-500, -80), Point(500, -80))
  expect first_snag(a, b, Point(500, -900), [peg]) is none
  expect first_snag(a, b, Point(500, 900), [peg]) == top
}
