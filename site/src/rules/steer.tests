import ./clearance { clears }
import ./models { Hole, Spacing, closed_round, go_the_same_way, is_off_line, pegs_in, scribble }

const peg = Point(0, 0)
const top = Point(0, -80)

test "a line that runs into a peg goes round the nearer side" {
  expect steer([Point(-900, -5), Point(900, -5)], [peg]) == [Point(-900, -5), top, Point(900, -5)]
  expect steer([Point(-900, 5), Point(900, 5)], [peg])[1] == Point(0, 80)
}

test "a steered line is clear of even the most crowded pegs" (places: List<(i8, i8)>) {
  pegs = [peg, Point(170, 0), Point(85, 148), Point(-170, 0), Point(0, -170)]
  line = steer(places.map(((x, y)) => Point(Int(x) * 2, Int(y) * 2)), pegs)
  for at in 1..line.size {
    expect pegs.all(other => clears(line[at - 1], line[at], other))
  }
}

test "a long edge that's bent round one peg doesn't swing across another" {
  pegs = [Point(0, 5), Point(200, -65)]
  line = closed_round(pegs, [Point(-2500, 0), Point(2500, 0), Point(0, 1500)])
  expect pegs.map(it => count_turns(line, it)) == [1, 0]
}

test "a steered loop keeps its route among the pegs whose centers it missed" (
  holes: [Hole; 30],
  places: [(i8, i8); 6],
  spacing: Spacing,
) {
  (pegs, drawn) = (pegs_in(holes, spacing), scribble(places, spacing))
  missed = pegs.filter(it => is_off_line(drawn, it))
  expect go_the_same_way(closed_round(pegs, drawn), drawn, missed)
}
