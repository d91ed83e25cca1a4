import ../rules/geometry { distance }

// A mark as the rules give it, or with other degrees, the place between two marks.
pub fn at_degrees(radius: Int, degrees: F64) -> Point {
  angle = degrees.to_radians()
  (x, y) = (F64(radius) * angle.sin(), -F64(radius) * angle.cos())
  Point(x.round().to_int_clamped(-3000, 3000), y.round().to_int_clamped(-3000, 3000))
}

fn spoke_gap(repeat: Repeat) -> Int {
  if repeat == 5 { 18 } else { 15 }
}

test "the marks are the center, and where the circles cross the spokes" {
  repeat = each(1..=12)
  var expected: List<Point> = [center]
  for radius in 300..=2700 by 300 {
    for spoke in 0..360 / spoke_gap(repeat) {
      expected.push(at_degrees(radius, F64(spoke * spoke_gap(repeat))))
    }
  }

  expect marks(repeat) == expected
}

expect mark_near(Point(1100, -1000), 1) == Point(1061, -1061)
expect mark_near(Point(500, -1400), 5) == Point(464, -1427)
expect mark_near(Point(500, -1400), 6) == Point(388, -1449)
expect mark_near(Point(3020, 0), 6) == Point(2700, 0)

test "a tie goes to the smaller circle, and then to the first clockwise from straight up" {
  expect mark_near(Point(0, -150), 1) == center
  expect mark_near(Point(-1350, 0), 1) == Point(-1200, 0)
  for (place, first, second) in [
    (Point(39, -295), Point(0, -300), Point(78, -290)),
    (Point(-39, -295), Point(0, -300), Point(-78, -290)),
    (Point(295, -39), Point(290, -78), Point(300, 0)),
  ] {
    expect squared_distance(place, first) == squared_distance(place, second)
    expect mark_near(place, 1) == first
  }
}

test "a twin's mark is the very one that's that far round" {
  repeat = each(1, 2, 3, 4, 5, 6, 8, 12)
  for radius in 0..=2700 by 300 {
    for spoke in 0..360 / spoke_gap(repeat) {
      degrees = spoke * spoke_gap(repeat)
      for steps in 0..repeat {
        expected = at_degrees(radius, F64(degrees + steps * 360 / repeat))
        expect twin_mark(at_degrees(radius, F64(degrees)), steps, repeat) == expected
      }
    }
  }
}

expect turned(Point(464, -1427), 1, 5) == Point(1501, 0)
expect twin_mark(Point(464, -1427), 1, 5) == Point(1500, 0)

test "at a repeat that doesn't suit the spokes, twins are still evenly spread" {
  repeat = each(7, 9, 10, 11)
  for steps in 0..repeat {
    expected = at_degrees(1500, 360.0 * F64(steps) / F64(repeat))
    expect distance(twin_mark(Point(0, -1500), steps, repeat), expected) < 1.5
  }
}

test "the keys' steps can reach every mark" {
  repeat = each(1, 5)
  var reached = Set<Point>()
  for x in -2800..=2800 by 100 {
    for y in -2800..=2800 by 100 {
      if distance(Point(x, y), center) < 3000.0 { reached.add(mark_near(Point(x, y), repeat)) }
    }
  }

  expect reached.size == marks(repeat).size
}
