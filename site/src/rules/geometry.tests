test "a point below a line that runs east is on its right" {
  expect side(Point(0, 0), Point(10, 0), Point(5, 1)) > 0
  expect side(Point(0, 0), Point(10, 0), Point(5, -1)) < 0
  expect side(Point(0, 0), Point(10, 0), Point(50, 0)) == 0
}

test "a triangle covers its inside and its border, whichever way it runs" {
  (a, b, c) = (Point(0, 0), Point(10, 0), Point(0, 10))
  expect covers(a, b, c, Point(2, 2)) and covers(c, b, a, Point(2, 2))
  expect covers(a, b, c, Point(5, 5)) and covers(a, b, c, b)
  expect not covers(a, b, c, Point(6, 5))
}

test "a flat triangle covers only the stretch between its ends" {
  (a, b, c) = (Point(0, 0), Point(10, 10), Point(4, 4))
  expect covers(a, b, c, Point(7, 7))
  expect not covers(a, b, c, Point(11, 11))
  expect not covers(a, b, c, Point(7, 6))
}
