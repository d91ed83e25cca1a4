// A drawn line may run into pegs. Steering bends it round those, and leaves it on the same side of
// every peg's center.
import ./clearance { cuts_across, passes_by, stays_off_center }
import ./collar { corner_beside, is_within_reach, nearest_on_collar, way_round }
import ./geometry { Point, distance }
import ./winding { after, count_turns, crossing, crossings, crossings_join, winding }

const any_length = 10_000.0

// This many would cut an edge across the whole board into pieces far smaller than a peg.
const most_halvings = 11

// No edge of the line, which isn't closed, runs over the peg's center.
pub spec fn misses(line: [Point], peg: Point) -> Bool {
  every at in 1..line.size { passes_by(line[at - 1], line[at], peg) }
}

// Going out by one line and back by the other makes no turn round the peg.
pub spec fn passes_alike(line: [Point], drawn: [Point], peg: Point) -> Bool {
  line.size > 0
    and drawn.size > 0
    and crossing(drawn[0], line[0], peg) + crossings(line, peg)
      == crossings(drawn, peg) + crossing(drawn[drawn.size - 1], line[line.size - 1], peg)
}

// The line starts and ends where the drawn one does, or beside the peg that's there.
pub spec fn ends_alike(line: [Point], drawn: [Point], pegs: [Point]) -> Bool {
  line.size > 0
    and drawn.size > 0
    and line[0] == nearest_outside(drawn[0], pegs)
    and line[line.size - 1] == nearest_outside(drawn[drawn.size - 1], pegs)
}

// A closed line winds as the drawn one does round each peg whose center the drawn one misses.
pub spec fn winds_as_drawn(line: [Point], drawn: [Point], pegs: [Point]) -> Bool {
  every peg in pegs {
    if stays_off_center(drawn, peg) { winding(line, peg) == winding(drawn, peg) }
  }
}

// It also cuts up any edge that's longer than `longest_edge`.
pub fn steer(drawn: [Point], pegs: [Point], longest_edge: F64 = any_length) -> List<Point> {
  claim if drawn.is_empty() { result.is_empty() } else { ends_alike(result, drawn, pegs) }
  claim every peg in pegs {
    if drawn.size > 0 and misses(drawn, peg) { passes_alike(result, drawn, peg) }
  }

  var line: List<Point> = [nearest_outside(drawn.first() else return [], pegs)]
  for at in 1..drawn.size {
    invariant ends_alike(line, drawn[..at], pegs)
    invariant every peg in pegs {
      if misses(drawn, peg) { passes_alike(line, drawn[..at], peg) }
    }

    (from, to) = (drawn[at - 1], drawn[at])
    pieces = (distance(from, to) / longest_edge).ceil().to_int_clamped(low: 1)
    bent = steer_edge(line[line.size - 1], from, to, pieces, pegs)
    prove every peg in pegs {
      crossings(line + bent[1..], peg) == crossings(line, peg) + crossings(bent, peg)
    } by {
      crossings_join(line, bent[1..], peg)
      crossings_join(bent[..1], bent[1..], peg)
    }

    line.extend(bent[1..])
  }

  line
}

// The same for a closed line.
pub fn steer_loop(drawn: [Point], pegs: [Point], longest_edge: F64 = any_length) -> List<Point> {
  claim result.is_empty() == drawn.is_empty()
  claim winds_as_drawn(result, drawn, pegs)

  closed = drawn + [drawn.first() else return []]
  prove every at in 1..closed.size { closed[at] == after(drawn, at - 1) }
  steer(closed, pegs, longest_edge: longest_edge)
}

// A long edge that's bent round one peg can swing across another. If so, it's tried in shorter
// pieces, which swing less.
fn steer_edge(start: Point, from: Point, to: Point, pieces: Int, pegs: [Point]) -> List<Point> {
  claim result.first() == start and result.last() == nearest_outside(to, pegs)
  claim every peg in pegs {
    if passes_by(from, to, peg) { passes_alike(result, [from, to], peg) }
  }

  for halvings in 0..most_halvings {
    line = bent_round(start, steps_between(from, to, pieces << halvings, pegs), pegs)
    if line == [from, to] or crosses_no_peg(from, to, line, pegs) { return line }
  }

  panic("a line couldn't be steered round the pegs")
}

fn crosses_no_peg(from: Point, to: Point, line: [Point], pegs: [Point]) -> Bool {
  require line.size > 0
  claim if result {
    every peg in pegs {
      if passes_by(from, to, peg) { passes_alike(line, [from, to], peg) }
    }
  }

  swept = [from] + line + [to]
  prove every peg in pegs {
    crossings(swept, peg)
      == crossing(from, line[0], peg)
        + crossings(line, peg)
        + crossing(line[line.size - 1], to, peg)
  } by {
    crossings_join([from], line, peg)
  }

  pegs.all(peg => count_turns(swept, peg) == 0 or not passes_by(from, to, peg))
}

// This leaves out `from`. Where the edge cuts across a peg, its one step is beside that.
fn steps_between(from: Point, to: Point, count: Int, pegs: [Point]) -> List<Point> {
  claim result.last() == to

  (x, y) = (to.x - from.x, to.y - from.y)
  var steps =
    pegs.filter(peg => cuts_across(from, to, peg)).map(peg => corner_beside(from, to, peg))
  for step in 1..count {
    place = Point(from.x + x * step / count, from.y + y * step / count)
    if not pegs.any(peg => is_within_reach(place, peg)) { steps.push(place) }
  }

  steps.sort_by(place => place.x * x + place.y * y)
  steps.push(to)
  steps
}

fn bent_round(start: Point, steps: [Point], pegs: [Point]) -> List<Point> {
  require steps.size > 0
  claim result.first() == start and result.last() == nearest_outside(steps[steps.size - 1], pegs)

  var line: List<Point> = [start], at = 1
  for step in steps { line.push(nearest_outside(step, pegs)) }
  while at < line.size {
    if way_round(line[at - 1], line[at], pegs) is some(corner) {
      line.insert(at, corner)
    } else {
      at += 1
    }
  }

  line
}

fn nearest_outside(point: Point, pegs: [Point]) -> Point {
  peg = pegs.first_where(peg => is_within_reach(point, peg)) else return point
  nearest_on_collar(point, peg)
}
