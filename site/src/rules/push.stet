// How a band gives way to a peg.
import ./band { Band, avoids, can_sweep, follows_step, keeps_route, staying_follows }
import ./clearance {
  is_clear, is_short_step, is_still_clear, passes_by, peg_radius, stays_off_center,
}
import ./collar { collar_radius, is_on_collar, is_within_reach, nearest_on_collar, way_round }
import ./geometry { Bounds, Point, is_near_line, part_way, squared_distance }
import ./route { bending_is_dragging, leads_among_fewer }
import ./winding { after, before, winding }

// An edge that's further than this from where a peg has just arrived can't have felt it.
const felt_within = collar_radius + peg_radius

fn is_near(from: Point, to: Point, peg: Point, margin: u8) -> Bool {
  Bounds.of_edge(from, to, margin).has(peg) and is_near_line(from, to, peg, margin)
}

pub fn passes_near(corners: [Point], peg: Point, margin: u8) -> Bool {
  for at, corner in corners {
    if is_near(before(corners, at), corner, peg, margin) { return true }
  }

  false
}

// Whether a peg that's put down here is on one definite side of the line. It isn't if it's dead on
// an edge, or covers a corner, which only a slack band can have there.
pub fn is_to_one_side(corners: [Point], place: Point) -> Bool {
  spec covers_corner = any corner in corners { is_within_reach(corner, place) }
  claim result == (stays_off_center(corners, place) and not covers_corner)

  for at, corner in corners {
    if is_within_reach(corner, place) or not passes_by(corner, after(corners, at), place) {
      return false
    }
  }

  true
}

// Bends the band round new pegs at these places. None of them may push it across one of the `pegs`,
// or across the spot where another will stand. Returns false if it's jammed.
pub fn make_room(edit band: Band, pegs: [Point], places: [Point]) -> Bool {
  claim if result { keeps_route(band, old band, pegs) }
  claim every place in places {
    if is_to_one_side((old band).corners, place) {
      winding(band.corners, place) == winding((old band).corners, place)
    }
  }

  uncrossed = pegs + places.filter(place => is_to_one_side(band.corners, place))
  for at, place in places {
    invariant keeps_route(band, old band, uncrossed)

    if not push_out(edit band, place, pegs + places[..at + 1], uncrossed) { return false }
  }

  proof leads_among_fewer(:bending, (old band).among(uncrossed), band.among(uncrossed), pegs.size)
  true
}

// Bends the band round a peg that has just `arrived`, and round any other obstacles that this
// presses it into. Returns false if that would take it across one of the `pegs`.
fn push_out(edit band: Band, arrived: Point, obstacles: [Point], pegs: [Point]) -> Bool {
  claim keeps_route(band, old band, pegs)

  if not push_corners_out(edit band, arrived, pegs) { return false }
  for at in reverse 0..band.corners.size {
    if not is_near(before(band.corners, at), band.corners[at], arrived, felt_within) { continue }
    if not bend_edge(edit band, at, obstacles, pegs) { return false }
  }

  true
}

// A peg can land on the corners of a slack band. No bend would get an edge that ends under the peg
// out of it, so those corners have to move first.
// allow(slow-guard): The band checks each move, so that choosing it needs no proof.
fn push_corners_out(edit band: Band, arrived: Point, pegs: [Point]) -> Bool {
  claim keeps_route(band, old band, pegs)

  for at in 0..band.corners.size {
    corner = band.corners[at]
    if not is_within_reach(corner, arrived) or is_on_collar(corner, arrived) { continue }

    place = nearest_on_collar(corner, arrived)
    is_free = can_sweep(before(band.corners, at), place, corner, pegs)
      and can_sweep(place, corner, after(band.corners, at), pegs)
    if not is_free { return false }
    band.add_corner(at, place, pegs)
    band.drop_corner(at + 1, pegs)
  }

  true
}

// This is for the edge that ends at `edge`, and each of the pieces that it's bent into.
fn bend_edge(edit band: Band, edge: Int, obstacles: [Point], pegs: [Point]) -> Bool {
  claim keeps_route(band, old band, pegs)

  var at = edge, end = edge
  while at <= end {
    (from, to) = (before(band.corners, at), band.corners[at])
    if way_round(from, to, obstacles) is some(corner) {
      if can_sweep(from, corner, to, pegs) {
        band.add_corner(at, corner, pegs)
      } else {
        band.add_corner(at, place_to_pin(from, to, obstacles, pegs) else return false, pegs)
      }

      end += 1
    } else {
      at += 1
    }
  }

  true
}

// An edge that would swing across a peg is pinned near its middle, so that only part of it swings.
fn place_to_pin(from: Point, to: Point, obstacles: [Point], pegs: [Point]) -> Point? {
  (in_the_way, whole) = (obstacles + pegs, squared_distance(from, to))
  for offset in 0..500 {
    for place in around(part_way(from, to, 500 - offset))
        + around(part_way(from, to, 500 + offset)) {
      shortens = max(squared_distance(from, place), squared_distance(place, to)) < whole
      is_free = not in_the_way.any(peg => is_within_reach(place, peg))
      if shortens and is_free and can_sweep(from, place, to, pegs) { return place }
    }
  }

  none
}

// A point on an edge is rounded to one side of it, and a pin may have to be on the other.
fn around(point: Point) -> List<Point> {
  Point { x, y } = point
  [point, Point(x - 1, y), Point(x + 1, y), Point(x, y - 1), Point(x, y + 1)]
}

// Has a band give way as the peg at `index` takes a step, after which the pegs are `moved`. It
// catches on whatever it's pushed into, and may be left slack. Returns false if it's jammed.
pub fn give_way(edit band: Band, pegs: [Point], moved: [Point], index: Int) -> Bool {
  proved require 0 <= index < pegs.size
    and moved.size == pegs.size
    and moved == pegs.with_item_at(index, moved[index])
  proved require is_short_step(pegs[index], moved[index]) and avoids(band, pegs)
  claim follows_step(band, moved, old band, pegs)
  claim if result { avoids(band, moved) }

  to = moved[index]
  if not passes_near(band.corners, to, felt_within) {
    proof staying_follows(band, pegs, index, to)
    return is_clear(band.corners, [to])
  }

  earlier = copy band.corners
  band.carry(pegs, index, to)
  spec nudged = band
  is_pushed_out = push_out(edit band, to, moved, moved)
  proof bending_is_dragging(nudged.among(moved), band.among(moved))
  is_pushed_out
    and is_still_clear(band.corners, earlier, moved.filter(peg => peg != to))
    and is_clear(band.corners, [to])
}
