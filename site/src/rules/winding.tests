import math { pi, tau }

const clockwise: List<Point> = [Point(-9, -9), Point(9, -9), Point(9, 9), Point(-9, 9)]

test "turns are counted with their direction" {
  expect count_turns(clockwise, Point(0, 0)) == 1
  expect count_turns(clockwise.reversed(), Point(0, 0)) == -1
  expect count_turns(clockwise + clockwise, Point(0, 0)) == 2
  expect count_turns(clockwise, Point(-20, 9)) == 0
  expect count_turns([], Point(0, 0)) == 0
}

fn bearing(from: Point, to: Point) -> F64 { F64(to.y - from.y).atan2(F64(to.x - from.x)) }

test "the count of turns is how far someone at the peg turns to follow the line" (
  corners: List<Point>,
  peg: Point,
) {
  var angle = 0.0
  for at, corner in corners {
    next = after(corners, at)

    // A line that runs over the point has no winding round it.
    if covers(corner, next, next, peg) { return }
    angle += (bearing(peg, next) - bearing(peg, corner) + pi).floor_mod(tau) - pi
  }

  expect F64(count_turns(corners, peg)).is_near(angle / tau, 0.001)
}
