// Exact geometry on whole numbers, so that no rounding can put a band on the wrong side of a peg.
// The origin is the middle of the board, and y points down.

part proofs/geometry

// This range keeps every product below exact in a JavaScript number.
pub type Coordinate = Int where -3300 <= it <= 3300

pub data Point { x: Coordinate, y: Coordinate }

pub fn Point.new(x: Coordinate, y: Coordinate) -> Point { Point { x, y } }

pub const center = Point(0, 0)

// Positive if `point` is on the right of someone who walks from `from` to `to`, negative if it's on
// their left, and zero if the three are in line.
pub fn side(from: Point, to: Point, point: Point) -> Int {
  (from.x - point.x) * (to.y - point.y) - (from.y - point.y) * (to.x - point.x)
}

pub fn squared_distance(a: Point, b: Point) -> Int {
  (a.x - b.x) * (a.x - b.x) + (a.y - b.y) * (a.y - b.y)
}

pub fn distance(a: Point, b: Point) -> F64 { F64(squared_distance(a, b)).sqrt() }

// The length of the closed line through these corners.
pub fn perimeter(corners: [Point]) -> F64 {
  var total = 0.0
  for at, corner in corners { total += distance(corner, corners[(at + 1) % corners.size]) }
  total
}

// How far a line from a to b to c turns to the right at b, in radians.
pub fn turn_at(a: Point, b: Point, c: Point) -> F64 {
  ahead = (b.x - a.x) * (c.x - b.x) + (b.y - a.y) * (c.y - b.y)
  F64(side(a, b, c)).atan2(F64(ahead))
}

pub fn midpoint(a: Point, b: Point) -> Point { Point((a.x + b.x) / 2, (a.y + b.y) / 2) }

pub fn part_way(from: Point, to: Point, thousandths: Int) -> Point {
  Point(
    from.x + (to.x - from.x) * thousandths / 1000,
    from.y + (to.y - from.y) * thousandths / 1000,
  )
}

// Whether the point is inside the triangle or on its border. The triangle may be flat.
pub fn covers(a: Point, b: Point, c: Point, point: Point) -> Bool {
  first = side(a, b, point)
  second = side(b, c, point)
  third = side(c, a, point)
  if first == 0 and second == 0 and third == 0 { return Bounds(a, b, c, 0).has(point) }

  (first >= 0 and second >= 0 and third >= 0) or (first <= 0 and second <= 0 and third <= 0)
}

// Whether the point is inside the triangle, and not on its border.
pub fn surrounds(a: Point, b: Point, c: Point, point: Point) -> Bool {
  (first, second, third) = (side(a, b, point), side(b, c, point), side(c, a, point))
  (first > 0 and second > 0 and third > 0) or (first < 0 and second < 0 and third < 0)
}

// The point is in the triangle, but not on the line from a to c. So the triangle isn't flat.
pub spec fn is_past_chord(a: Point, b: Point, c: Point, point: Point) -> Bool {
  (first, second, third) = (side(a, b, point), side(b, c, point), side(c, a, point))
  (first >= 0 and second >= 0 and third > 0) or (first <= 0 and second <= 0 and third < 0)
}

// An upright rectangle, which is a quick way to rule out most pegs.
pub data Bounds { left: i16, top: i16, right: i16, bottom: i16 }

pub fn Bounds.new(a: Point, b: Point, c: Point, margin: u8) -> Bounds {
  Bounds {
    left: i16(min(a.x, min(b.x, c.x)) - margin),
    top: i16(min(a.y, min(b.y, c.y)) - margin),
    right: i16(max(a.x, max(b.x, c.x)) + margin),
    bottom: i16(max(a.y, max(b.y, c.y)) + margin),
  }
}

pub fn Bounds.of_edge(from: Point, to: Point, margin: u8) -> Bounds { Bounds(from, to, to, margin) }

pub inline fn Bounds.has(self, point: Point) -> Bool {
  @left <= point.x <= @right and @top <= point.y <= @bottom
}

// Whether the point is within `margin` of the endless line through `from` and `to`.
pub fn is_near_line(from: Point, to: Point, point: Point, margin: u8) -> Bool {
  gap = side(from, to, point)
  gap * gap <= Int(margin) * margin * squared_distance(from, to)
}
