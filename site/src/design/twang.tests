import ../rules/clearance { peg_radius }
import ../rules/models { Hole, Spacing, board_of, pegs_in, scribble }

expect swing_after(0.0) == 0.0 and swing_after(26.0) > 0.8 and swing_after(twang_ms) == 0.0

test "a span bows less when a peg is beside it" {
  (from, to) = (Point(-1000, 0), Point(1000, 0))
  expect control_point(from, to, [], 1.0) == Point(0, 110)
  expect control_point(from, to, [Point(300, 90)], 1.0) == Point(0, 20)
}

fn along_curve(from: Point, control: Point, to: Point, share: F64) -> Point {
  (a, b, c) = ((1.0 - share).powi(2), 2.0 * share * (1.0 - share), share.powi(2))
  point_near(
    a * F64(from.x) + b * F64(control.x) + c * F64(to.x),
    a * F64(from.y) + b * F64(control.y) + c * F64(to.y),
  )
}

test "a quivering band stays out of the pegs" (
  holes: List<Hole>,
  places: [(i8, i8); 6],
  spacing: Spacing,
  is_outward: Bool,
) {
  board = board_of(pegs_in(holes, spacing), scribble(places, spacing))
  band = board.bands.first() else return
  for at, from in band.corners {
    to = after(band.corners, at)
    control = control_point(from, to, board.pegs, if is_outward { 1.0 } else { -1.0 })
    for step in 0..40 {
      point = along_curve(from, control, to, F64(step) / 40.0)
      expect board.pegs.all(peg => distance(peg, point) >= F64(peg_radius))
    }
  }
}
