// Angles and lengths aren't whole numbers, so this is where they're rounded to Points.
import math { tau }
import ../rules/geometry { Point }

pub const rim_radius = 3020.0

// The nearest point that's on the board.
pub fn point_near(x: F64, y: F64) -> Point {
  scale = rim_radius / max(x.hypot(y), rim_radius)
  Point(
    (x * scale).round().to_int_clamped(-3020, 3020),
    (y * scale).round().to_int_clamped(-3020, 3020),
  )
}

// An angle here is a share of a whole turn, clockwise from the top.
pub fn polar(radius: F64, angle: F64) -> Point {
  point_near(radius * (angle * tau).sin(), -radius * (angle * tau).cos())
}

expect polar(1000.0, 0.25) == Point(1000, 0)
expect point_near(-3000.0, 4000.0) == Point(-1812, 2416)
