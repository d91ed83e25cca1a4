// How many times a closed line winds round a point.
import ./geometry { Point, covers, side, surrounds }

part proofs/winding

// Counts the clockwise turns that the closed line through `corners` makes round `peg`, less the
// counterclockwise ones. Each turn has to cross the ray that runs east from the peg.
pub spec fn winding(corners: [Point], peg: Point) -> Int {
  if corners.is_empty() { return 0 }
  crossings(corners, peg) + crossing(corners[corners.size - 1], corners[0], peg)
}

// The same count for a line that isn't closed.
pub spec fn crossings(line: [Point], peg: Point) -> Int {
  if line.size < 2 { return 0 }
  crossings(line[..line.size - 1], peg) + crossing(line[line.size - 2], line[line.size - 1], peg)
}

// 1 if the edge crosses the peg's ray going down, -1 if it does so going up, and otherwise 0.
pub fn crossing(from: Point, to: Point, peg: Point) -> Int {
  if from.y <= peg.y < to.y and side(from, to, peg) > 0 { return 1 }
  if to.y <= peg.y < from.y and side(from, to, peg) < 0 { return -1 }
  0
}

pub fn count_turns(corners: [Point], peg: Point) -> Int {
  claim result == winding(corners, peg)

  last = corners.last() else return 0
  var turns = 0
  for at in 1..corners.size { turns += crossing(corners[at - 1], corners[at], peg) }

  turns + crossing(last, corners[0], peg)
}

// The corners on either side of the one at `at`, in a closed line.
pub fn before(corners: [Point], at: Int) -> Point {
  require 0 <= at < corners.size

  corners[if at == 0 { corners.size - 1 } else { at - 1 }]
}

pub fn after(corners: [Point], at: Int) -> Point {
  require 0 <= at < corners.size

  corners[if at == corners.size - 1 { 0 } else { at + 1 }]
}

// A corner makes no difference to the winding round a peg that's outside the corner's triangle.
pub proof fn corner_keeps_winding(corners: [Point], at: Int, peg: Point) {
  require 0 <= at < corners.size
  require not covers(before(corners, at), corners[at], after(corners, at), peg)
  claim winding(corners[..at] + corners[at + 1..], peg) == winding(corners, peg)

  triangle_cancels(before(corners, at), corners[at], after(corners, at), peg)
  crossings_join(corners[..at], corners[at + 1..], peg)
  crossings_join(corners[..at + 1], corners[at + 1..], peg)
  prove corners[..at + 1] + corners[at + 1..] == corners
}

// Round a peg that's inside its triangle, it makes a difference of one turn.
pub proof fn corner_adds_a_turn(corners: [Point], at: Int, peg: Point) {
  require 0 <= at < corners.size
  require surrounds(before(corners, at), corners[at], after(corners, at), peg)
  claim (winding(corners, peg) - winding(corners[..at] + corners[at + 1..], peg)).abs() == 1

  triangle_turns_once(before(corners, at), corners[at], after(corners, at), peg)
  crossings_join(corners[..at], corners[at + 1..], peg)
  crossings_join(corners[..at + 1], corners[at + 1..], peg)
}
