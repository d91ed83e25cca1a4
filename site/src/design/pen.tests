import ../rules/family { Repeat }
import ../rules/models { Hole, Spacing, board_of, go_the_same_way, is_off_line, pegs_in, scribble }
import ../rules/push { passes_near }
import ./plane { polar }

test "a stroke that cuts across a peg goes round the side that it was drawn on" {
  stroke = [Point(-75, -18), Point(75, -18), Point(0, 900)]
  expect with_stroke(board_of([Point(0, 0)], []), stroke, Family {}).settled().bands.size == 1
}

test "a band takes the route that was shown, and the stroke's among the pegs' centers" (
  holes: [Hole; 30],
  places: [(i8, i8); 6],
  spacing: Spacing,
  repeat: Repeat,
) {
  (pegs, stroke) = (pegs_in(holes, spacing), scribble(places, spacing))
  var board = with_stroke(board_of(pegs, []), stroke, Family { repeat })
  board.snap_tight()
  corners = board.bands[0].corners
  way_home = line_through([stroke[stroke.size - 1], stroke[0]], pegs)
  expect go_the_same_way(corners, line_through(stroke, pegs) + way_home, pegs)
  expect go_the_same_way(corners, stroke, pegs.filter(peg => is_off_line(stroke, peg)))
}

test "a band that's scribbled all over the most crowded pegs takes the stroke's route" (
  places: [(i8, i8); 5],
) {
  pegs = [Point(0, 0), Point(170, 0), Point(85, 148), Point(-170, 0), Point(0, -170)]
  stroke = places.map(((x, y)) => Point(x, y))
  corners = with_stroke(board_of(pegs, []), stroke, Family {}).bands[0].corners
  expect go_the_same_way(corners, stroke, pegs.filter(peg => is_off_line(stroke, peg)))
}

fn stroke_along(path: [Point], pegs: [Point]) -> Stroke {
  var stroke = Stroke(Spot.of(path[0]))
  for place in path[1..] { stroke.extend(Spot.of(place), pegs) }
  stroke
}

test "a stroke passes pegs at the rim as the pointer did, and so does the line that's shown" (
  places: [(i8, i8); 6],
) {
  pegs = List.filled_by(100, at => polar(2899.0, F64(at) / 100.0))
  path = places.map(((x, y)) => Point(Int(x) * 25, Int(y) * 25))
  stroke = stroke_along(path, pegs)
  missed = pegs.filter(peg => not passes_near(path, peg, 1))
  expect go_the_same_way(stroke.closed(), path, missed)
  expect go_the_same_way(stroke.places + stroke.way_home(), path, missed)
}

test "a stroke keeps any move that matters, however small" (places: [(i8, i8); 8]) {
  (pegs, path) = ([Point(1, 2)], places.map(((x, y)) => Point(x / 3, y / 3)))
  if is_off_line(path, pegs[0]) {
    expect go_the_same_way(stroke_along(path, pegs).closed(), path, pegs)
  }
}

test "a stroke joins up small moves that don't matter" {
  path = List.filled_by(121, x => Point(x, 0))
  expect stroke_along(path, []).places.map(place => place.x) == [0, 50, 100, 120]
}
