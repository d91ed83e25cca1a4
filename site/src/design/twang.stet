// A band quivers when it snaps, catches or slips. That's only drawn, but even so it stays off the
// pegs.
import ../rules/collar { collar_radius, is_on_collar }
import ../rules/geometry { Bounds, Point, distance, midpoint, side }
import ../rules/winding { after }
import ./paths { closed_path }
import ./plane { point_near }

import math { tau }

pub const twang_ms = 480.0

const period_ms = 105.0
const widest_bow = 55

// How far the band has swung, from -1 to 1.
pub fn swing_after(milliseconds: F64) -> F64 {
  max(1.0 - milliseconds / twang_ms, 0.0).powi(2) * (tau * milliseconds / period_ms).sin()
}

// A span runs from one peg to another. The other edges are sides of a collar.
fn is_span(from: Point, to: Point) -> Bool { distance(from, to) > F64(collar_radius) }

// This changes when a taut band catches on a peg or slips off one.
pub fn span_count(corners: [Point]) -> Int {
  var count = 0
  for at, corner in corners {
    if is_span(corner, after(corners, at)) { count += 1 }
  }

  count
}

pub fn swung_path(corners: [Point], pegs: [Point], swing: F64) -> Text {
  if swing == 0.0 or corners.is_empty() { return closed_path(corners) }

  var path = "M{corners[0].x} {corners[0].y}"
  for at, from in corners {
    to = after(corners, at)
    control = control_point(from, to, pegs, swing)
    path.add("Q{control.x} {control.y},{to.x} {to.y}")
  }

  path + "Z"
}

// A quadratic curve goes halfway to its control point.
fn control_point(from: Point, to: Point, pegs: [Point], swing: F64) -> Point {
  middle = midpoint(from, to)
  if not is_span(from, to) { return middle }

  share = 2.0 * swing * room_to_bow(from, to, pegs) / distance(from, to)
  point_near(F64(middle.x) + F64(from.y - to.y) * share, F64(middle.y) + F64(to.x - from.x) * share)
}

fn room_to_bow(from: Point, to: Point, pegs: [Point]) -> F64 {
  length = distance(from, to)
  bounds = Bounds.of_edge(from, to, collar_radius + widest_bow)
  var room = min(length / 35.0, F64(widest_bow))
  for peg in pegs {
    if not bounds.has(peg) or is_on_collar(from, peg) or is_on_collar(to, peg) { continue }
    room = min(room, F64(side(from, to, peg).abs()) / length - F64(collar_radius))
  }

  max(room, 0.0)
}
