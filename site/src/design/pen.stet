// From the places that a pen has been to a line that can become a band.
import ../rules/collar { steer }
import ../rules/geometry { Point, distance }
import ./plane { point_near }

// A line shrinks at its corners, so it needs plenty of them to do that smoothly.
const longest_edge = 160.0

// The line through these places, which goes round any peg that's in its way.
pub fn line_through(places: [Point], pegs: [Point]) -> List<Point> {
  var line: List<Point> = [places.first() else return []]
  for at in 1..places.size { line.append(steps_between(places[at - 1], places[at])) }
  steer(line, pegs)
}

// What closes a line: the way from its end straight back to its start.
pub fn way_home(line: [Point], pegs: [Point]) -> List<Point> {
  end = line.last() else return []
  line_through([end, line[0]], pegs)
}

fn steps_between(from: Point, to: Point) -> List<Point> {
  count = (distance(from, to) / longest_edge).ceil().to_int_clamped(low: 0)
  List.filled_by(count, step => {
    share = F64(step + 1) / F64(count)
    point_near(F64(from.x) + F64(to.x - from.x) * share, F64(from.y) + F64(to.y - from.y) * share)
  })
}

expect line_through([Point(0, 0), Point(300, 0)], []) == [Point(0, 0), Point(150, 0), Point(300, 0)]
