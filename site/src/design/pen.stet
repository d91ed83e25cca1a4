// From the places that a pen has been to a line that can become a band.
import ../rules/board { Board }
import ../rules/clearance { is_clear }
import ../rules/family { Family }
import ../rules/geometry { Point }
import ../rules/steer { misses, passes_alike, steer, steer_loop, winds_as_drawn }
import ./symmetry { with_loop }

// A line shrinks at its corners, so it needs plenty of them to do that smoothly.
const longest_edge = 160.0

// The line through these places, which goes round any peg that's in its way.
pub fn line_through(places: [Point], pegs: [Point]) -> List<Point> {
  claim every peg in pegs {
    if places.size > 0 and misses(places, peg) { passes_alike(result, places, peg) }
  }

  steer(places, pegs, longest_edge: longest_edge)
}

// What closes that line: the way from the last place straight back to the first.
pub fn way_home(places: [Point], pegs: [Point]) -> List<Point> {
  end = places.last() else return []
  line_through([end, places[0]], pegs)
}

// Closes the line through these places, and lays it on the board with its copies.
pub fn with_stroke(take board: Board, places: [Point], family: Family) -> Board {
  spec earlier = (old board).bands
  claim if succeeds and places.size > 0 {
    result.pegs == (old board).pegs
      and result.bands.size == earlier.size + family.repeat
      and result.bands.starts_with(earlier)
      and winds_as_drawn(result.bands[earlier.size].corners, places, result.pegs)
  }

  line = steer_loop(places, board.pegs, longest_edge: longest_edge)
  if not is_clear(line, board.pegs) { panic("steering left a line in a peg") }
  with_loop(board, line, family)
}

expect line_through([Point(0, 0), Point(300, 0)], []) == [Point(0, 0), Point(150, 0), Point(300, 0)]
