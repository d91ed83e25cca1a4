import ../rules/family { Repeat }
import ../rules/models { Hole, Spacing, board_of, go_the_same_way, is_off_line, pegs_in, scribble }

test "a stroke that cuts across a peg goes round the side that it was drawn on" {
  stroke = [Point(-75, -18), Point(75, -18), Point(0, 900)]
  expect with_stroke(board_of([Point(0, 0)], []), stroke, Family {}).settled().bands.size == 1
}

test "a band takes the route that was shown, and the stroke's among the pegs' centers" (
  holes: [Hole; 30],
  places: [(i8, i8); 6],
  spacing: Spacing,
  repeat: Repeat,
) {
  (pegs, stroke) = (pegs_in(holes, spacing), scribble(places, spacing))
  var board = with_stroke(board_of(pegs, []), stroke, Family { repeat })
  board.snap_tight()
  corners = board.bands[0].corners
  expect go_the_same_way(corners, line_through(stroke, pegs) + way_home(stroke, pegs), pegs)
  expect go_the_same_way(corners, stroke, pegs.filter(peg => is_off_line(stroke, peg)))
}

test "so does one that's scribbled all over the most crowded pegs" (places: [(i8, i8); 5]) {
  pegs = [Point(0, 0), Point(170, 0), Point(85, 148), Point(-170, 0), Point(0, -170)]
  stroke = places.map(((x, y)) => Point(x, y))
  corners = with_stroke(board_of(pegs, []), stroke, Family {}).bands[0].corners
  expect go_the_same_way(corners, stroke, pegs.filter(peg => is_off_line(stroke, peg)))
}
