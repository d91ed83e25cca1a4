// The middle of a band runs round a peg on its collar: a twelve-sided ring, which is wider than the
// peg by half the band's thickness. A collar's corners are whole numbers, so a taut band is an
// exact polygon, however many times it wraps a peg.
import ./geometry {
  Bounds, Point, is_near_line, is_past_chord, stays_past_chord, side, squared_distance,
}
import ./winding { after }

pub const collar_radius = 80

// These go clockwise from the east.
const spokes: List<Point> = [
  Point(80, 0), Point(69, 40), Point(40, 69), Point(0, 80), Point(-40, 69), Point(-69, 40),
  Point(-80, 0), Point(-69, -40), Point(-40, -69), Point(0, -80), Point(40, -69), Point(69, -40),
]

pub fn collar(peg: Point) -> List<Point> {
  spokes.map(spoke => Point(peg.x + spoke.x, peg.y + spoke.y))
}

pub fn is_within_reach(point: Point, peg: Point) -> Bool {
  squared_distance(point, peg) <= collar_radius * collar_radius
}

pub fn is_on_collar(point: Point, peg: Point) -> Bool {
  is_within_reach(point, peg) and spokes.has(Point(point.x - peg.x, point.y - peg.y))
}

// Whether a band that runs from a to b to c rests on the peg at b, with the peg inside the bend.
pub fn bends_around(a: Point, b: Point, c: Point, peg: Point) -> Bool {
  if not is_on_collar(b, peg) { return false }
  (turn, first, second) = (side(a, b, c), side(a, b, peg), side(b, c, peg))
  (turn > 0 and first > 0 and second > 0) or (turn < 0 and first < 0 and second < 0)
}

// As a band that runs from a to b to c is pulled straight, this is the collar's corner that it
// comes to rest on next after a. It's none if nothing is in the way.
pub fn first_snag(a: Point, b: Point, c: Point, pegs: [Point]) -> Point? {
  claim if result is some(corner) { is_past_chord(a, b, c, corner) }

  is_right_turn = side(a, b, c) > 0
  bounds = Bounds(a, b, c, collar_radius)
  var snag: Point? = none
  for peg in pegs {
    invariant if snag is some(found) { is_past_chord(a, b, c, found) }

    if not bounds.has(peg) { continue }
    for spoke in spokes {
      corner = Point(peg.x + spoke.x, peg.y + spoke.y)
      if is_on_side(side(snag else c, a, corner), is_right_turn)
          and is_on_side(lean(a, b, corner, peg), is_right_turn)
          and is_on_side(lean(b, c, corner, peg), is_right_turn) {
        proof stays_past_chord(a, b, c, snag else c, corner)
        snag = corner
      }
    }
  }

  snag
}

fn is_on_side(amount: Int, is_right: Bool) -> Bool {
  if is_right { amount > 0 } else { amount < 0 }
}

// Which side of an edge a collar's corner is on. If it touches the edge, that's its peg's side.
fn lean(from: Point, to: Point, corner: Point, peg: Point) -> Int {
  amount = side(from, to, corner)
  if amount == 0 { side(from, to, peg) } else { amount }
}

// If the edge cuts into a collar, this is a corner of it to go by instead, the short way round.
pub fn way_round(from: Point, to: Point, pegs: [Point]) -> Point? {
  bounds = Bounds.of_edge(from, to, collar_radius)
  peg = try pegs.first_where(peg => bounds.has(peg) and cuts_collar(from, to, peg))
  corner_beside(from, to, peg)
}

// The collar's corner that stands furthest out, on the side of the peg that the edge passes.
pub fn corner_beside(from: Point, to: Point, peg: Point) -> Point {
  away = if side(from, to, peg) > 0 { -1 } else { 1 }
  collar(peg).max_by(corner => away * side(from, to, corner)) else panic("a collar has corners")
}

// Tightening relies on a closed line's starting outside the collars, and not just the pegs.
pub fn cuts_any_collar(corners: [Point], pegs: [Point]) -> Bool {
  for at, corner in corners {
    if way_round(corner, after(corners, at), pegs) is not none { return true }
  }

  false
}

// Two convex shapes overlap unless a side of one of them keeps them apart.
fn cuts_collar(from: Point, to: Point, peg: Point) -> Bool {
  if not is_near_line(from, to, peg, collar_radius) { return false }

  ring = collar(peg)
  ring.any(corner => side(from, to, corner) > 0)
    and ring.any(corner => side(from, to, corner) < 0)
    and not is_walled_off(from, to, ring)
}

fn is_walled_off(from: Point, to: Point, ring: [Point]) -> Bool {
  for at, corner in ring {
    next = ring[(at + 1) % ring.size]
    if side(corner, next, from) <= 0 and side(corner, next, to) <= 0 { return true }
  }

  false
}

pub fn nearest_on_collar(point: Point, peg: Point) -> Point {
  collar(peg).min_by(corner => squared_distance(corner, point)) else panic("a collar has corners")
}
