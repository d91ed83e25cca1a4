// The pointer's path, as the places that a dragged peg has yet to go through. Where the path runs
// into a peg or off the board, they go round on the side that it took.
import math { pi }
import ../rules/board { Board, all_follow, field_radius, frees_no_band, is_in_field, peg_gap }
import ../rules/geometry { Point, center, distance }
import ./drag { Grip, dragged, moves_only, route, stride }
import ./plane { Spot }
import ./symmetry { turned }

// Room is left for the rounding of a place, and then of its twins.
const leeway = 2.0

pub type Course { pub readonly grip: Grip, pub readonly places: List<Point> = [], pointer: Spot }

pub fn Course.new(grip: Grip, pegs: [Point]) -> Course {
  Course { grip, pointer: Spot.of(grip.peg(pegs)) }
}

// The pointer has gone straight to this spot.
pub fn Course.extend(edit self, to: Spot, pegs: [Point]) {
  from = @pointer
  pieces = (from.distance(to) / (stride - leeway)).ceil().to_int_clamped(low: 1)
  for piece in 1..=pieces { @add_piece(from.toward(to, F64(piece) / F64(pieces)), pegs) }
}

// Near a peg's center, a small move of the pointer is a long way round, so that's taken in halves.
fn Course.add_piece(edit self, to: Spot, pegs: [Point]) {
  place = place_for(to, @grip, pegs)
  if distance(place_for(@pointer, @grip, pegs), place) > stride and @pointer.distance(to) > 1.0 {
    @add_piece(@pointer.toward(to, 0.5), pegs)
    return @add_piece(to, pegs)
  }

  // A slow hand's moves are joined up, since a short step takes as long as a whole one.
  if @places is [.., before, last]
      and max(distance(before, last), distance(before, place)) <= stride {
    _ = @places.pop()
  }

  @places.push(place)
  @pointer = to
}

// Brings a spot in from the rim, and straight out of any peg that it or a twin would run into.
fn place_for(spot: Spot, grip: Grip, pegs: [Point]) -> Point {
  var place = spot.within(F64(field_radius)).point()
  if not grip.twins.all(twin => is_in_field(turned(place, twin.steps, grip.repeat))) {
    place = spot.within(F64(field_radius) - leeway).point()
  }

  // Near the center, the twins are in each other's way.
  for twin in grip.twins[1..] {
    apart = 2.0 * (pi * F64(twin.steps) / F64(grip.repeat)).sin()
    place = kept_from(center, place, (F64(peg_gap) + 2.0 * leeway) / apart)
  }

  for twin in grip.twins {
    own = turned(place, twin.steps, grip.repeat)
    peg = grip.peg_in_the_way(own, pegs) else continue
    place = turned(kept_from(peg, own, F64(peg_gap) + leeway), -twin.steps, grip.repeat)
  }

  place
}

// A place that's dead on the middle has no side, so it's left for the peg to find a way round.
fn kept_from(middle: Point, place: Point, least: F64) -> Point {
  gap = distance(middle, place)
  if 0.0 < gap < least {
    Spot.of(middle).toward(Spot.of(place), least / gap).point()
  } else {
    place
  }
}

// Takes the pegs about `most_steps` further. If the bands won't allow that, it fails, and that
// stretch of the path is left out.
pub fn Course.follow(edit self, board: Board, most_steps: Int) -> Board {
  claim if succeeds { all_follow(result, board) and frees_no_band(result, board) }
  claim if succeeds { moves_only(@grip, result.pegs, board.pegs) }

  // Places are only ever taken from the front, and never more than a frame's worth.
  claim (old @places).ends_with(@places) and old @places.size - @places.size <= max(most_steps, 0)

  (steps, passed) = route(board.pegs, @grip, @places, most_steps)
  next = dragged(board, @grip, steps) catch why {
    @places.remove_range(0, min(most_steps, @places.size))
    fail why
  }

  @places.remove_range(0, passed)
  next
}
