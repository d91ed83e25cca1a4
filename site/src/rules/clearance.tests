test "an edge may touch a peg, but not cut it" {
  (from, to) = (Point(-500, 0), Point(500, 0))
  expect clears(from, to, Point(0, 60))
  expect not clears(from, to, Point(0, 59))
  expect not clears(from, to, Point(0, 0))
}

test "past an edge's end, it's the distance to that end that counts" {
  (from, to) = (Point(-500, 0), Point(500, 0))
  expect clears(from, to, Point(536, 48)) and clears(from, to, Point(-536, 48))
  expect not clears(from, to, Point(536, 47)) and not clears(from, to, Point(-536, 47))
}

test "the edge that closes a line has to be clear too" {
  corners = [Point(0, 0), Point(1000, 0), Point(1000, 1000)]
  expect is_clear(corners, [Point(700, 300)])
  expect not is_clear(corners, [Point(700, 300), Point(500, 520)])
}
