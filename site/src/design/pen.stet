// From the places that a pen has been to a line that can become a band.
import ../rules/geometry { Point }
import ../rules/steer { steer }

// A line shrinks at its corners, so it needs plenty of them to do that smoothly.
const longest_edge = 160.0

// The line through these places, which goes round any peg that's in its way.
pub fn line_through(places: [Point], pegs: [Point]) -> List<Point> {
  steer(places, pegs, longest_edge: longest_edge)
}

// What closes a line: the way from its end straight back to its start.
pub fn way_home(line: [Point], pegs: [Point]) -> List<Point> {
  end = line.last() else return []
  line_through([end, line[0]], pegs)
}

expect line_through([Point(0, 0), Point(300, 0)], []) == [Point(0, 0), Point(150, 0), Point(300, 0)]
