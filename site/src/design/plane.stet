// Angles and lengths aren't whole numbers, so this is where they're rounded to Points.
import math { tau }
import ../rules/geometry { Point, side, squared_distance }

// No point of a line is further than this from the center.
const rim_radius = 3020

// A picture of the board reaches this far each way from the center, which leaves room past the rim.
pub const half_width = 3100
pub const view_box = "{-half_width} {-half_width} {2 * half_width} {2 * half_width}"

// Past the rim, a path is taken in pieces this long, so that it cuts inside none of the pegs there.
const rim_piece = 160.0

// The nearest point that's on the board.
pub fn point_near(x: F64, y: F64) -> Point {
  spot = Spot { x, y }.within_rim()
  Point(
    spot.x.round().to_int_clamped(-rim_radius, rim_radius),
    spot.y.round().to_int_clamped(-rim_radius, rim_radius),
  )
}

// A place that isn't rounded, and may be off the board, as a pointer can be.
pub data Spot { x: F64, y: F64 }

pub fn Spot.of(point: Point) -> Spot { Spot { x: F64(point.x), y: F64(point.y) } }

pub fn Spot.point(self) -> Point { point_near(@x, @y) }

pub fn Spot.distance(self, other: Spot) -> F64 { (other.x - @x).hypot(other.y - @y) }

pub fn Spot.toward(self, other: Spot, share: F64) -> Spot {
  Spot { x: @x + (other.x - @x) * share, y: @y + (other.y - @y) * share }
}

// The nearest spot that's no further than this from the center.
pub fn Spot.within(self, radius: F64) -> Spot {
  scale = radius / max(@x.hypot(@y), radius)
  Spot { x: @x * scale, y: @y * scale }
}

fn Spot.within_rim(self) -> Spot { @within(F64(rim_radius)) }

// The places on the board that stand for a pointer's straight move. This leaves out `from`.
pub fn places_between(from: Spot, to: Spot) -> List<Point> {
  if from.within_rim() == from and to.within_rim() == to { return [to.point()] }
  pieces = (from.distance(to) / rim_piece).ceil().to_int_clamped(low: 1)
  List.filled_by(pieces, at => from.toward(to, F64(at + 1) / F64(pieces)).point())
}

// The edge's nearest point to a place, and the square of the gap. That's rounded only once, so
// edges that are equally near give the very same number.
pub fn nearest_on_edge(from: Point, to: Point, place: Point) -> (Point, F64) {
  whole = squared_distance(from, to)
  along = (to.x - from.x) * (place.x - from.x) + (to.y - from.y) * (place.y - from.y)
  if along <= 0 { return (from, F64(squared_distance(from, place))) }
  if along >= whole { return (to, F64(squared_distance(to, place))) }

  point = Spot.of(from).toward(Spot.of(to), F64(along) / F64(whole)).point()
  (point, F64(side(from, to, place)).powi(2) / F64(whole))
}

// An angle here is a share of a whole turn, clockwise from the top.
pub fn polar(radius: F64, angle: F64) -> Point {
  point_near(radius * (angle * tau).sin(), -radius * (angle * tau).cos())
}

expect polar(1000.0, 0.25) == Point(1000, 0)
expect point_near(-3000.0, 4000.0) == Point(-1812, 2416)
expect nearest_on_edge(Point(0, 0), Point(80, 60), Point(10, 70)) == (Point(40, 30), 2500.0)
