// From the places that a pen has been to a line that can become a band.
import ../rules/band { can_sweep }
import ../rules/board { Board }
import ../rules/clearance { is_clear }
import ../rules/family { Family }
import ../rules/geometry { Point, distance }
import ../rules/steer { misses, passes_alike, steer, steer_loop, winds_as_drawn }
import ./plane { Spot, places_between }
import ./symmetry { with_loop }

// A line shrinks at its corners, so it needs plenty of them to do that smoothly.
const longest_edge = 160.0

// A slow hand's moves are joined up until they're this long.
const pen_spacing = 50.0

// The pointer's path, as places on the board that pass each peg on the same side.
pub type Stroke { pub readonly places: List<Point>, start: Spot, pointer: Spot }

pub fn Stroke.new(start: Spot) -> Stroke {
  Stroke { places: [start.point()], start, pointer: start }
}

// The pointer has gone straight to this spot.
pub fn Stroke.extend(edit self, to: Spot, pegs: [Point]) {
  for place in places_between(@pointer, to) {
    if @places is [.., before, last]
        and distance(before, last) < pen_spacing
        and can_sweep(before, last, place, pegs) {
      _ = @places.pop()
    }

    @places.push(place)
  }

  @pointer = to
}

// What closes it: the way from the pointer straight back to where it began, with both ends.
pub fn Stroke.way_home(self) -> List<Point> {
  [@pointer.point()] + places_between(@pointer, @start)
}

// The places all the way round, each once.
pub fn Stroke.closed(self) -> List<Point> {
  home = @way_home()
  @places + home[1..home.size - 1]
}

// The line through these places, which goes round any peg that's in its way.
pub fn line_through(places: [Point], pegs: [Point]) -> List<Point> {
  claim every peg in pegs {
    if places.size > 0 and misses(places, peg) { passes_alike(result, places, peg) }
  }

  steer(places, pegs, longest_edge: longest_edge)
}

// Closes the line through these places, and lays it on the board with its copies.
pub fn with_stroke(take board: Board, places: [Point], family: Family) -> Board {
  spec earlier = (old board).bands
  claim if succeeds and places.size > 0 {
    result.pegs == (old board).pegs
      and result.bands.size == earlier.size + family.repeat
      and result.bands.starts_with(earlier)
      and winds_as_drawn(result.bands[earlier.size].corners, places, result.pegs)
  }

  line = steer_loop(places, board.pegs, longest_edge: longest_edge)
  if not is_clear(line, board.pegs) { panic("steering left a line in a peg") }
  with_loop(board, line, family)
}

expect line_through([Point(0, 0), Point(300, 0)], []) == [Point(0, 0), Point(150, 0), Point(300, 0)]
