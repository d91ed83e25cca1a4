import ./clearance { is_clear }
import ./geometry { perimeter }
import ./models {
  Hole, Spacing, closed_round, go_the_same_way, is_same_cycle, lasso, once_round, pegs_in, scribble,
  square, tangle,
}
import ./winding { count_turns }

const west = Point(-600, 0)
const east = Point(600, 0)

fn tightened(line: [Point], pegs: [Point]) -> List<Point> {
  var band = Band(closed_round(pegs, line))
  snap_tight(edit band, pegs)
  band.corners
}

test "a loop round several pegs becomes their outline" {
  pegs = [Point(0, 0), Point(900, 0), Point(0, 1200), Point(300, 300), Point(0, 600)]
  expect perimeter(tightened(square(2000), pegs))
    .is_near(900.0 + 1200.0 + 1500.0 + once_round, 0.01)
}

test "a loop round nothing shrinks away" { expect tightened(square(300), [west, east]).is_empty() }

test "a loop that goes three times round a peg still does" {
  corners = tightened(lasso(west) + lasso(west) + lasso(west), [west, east])
  expect count_turns(corners, west) == 3
  expect perimeter(corners).is_near(3.0 * once_round, 0.01)
}

test "a figure of eight keeps both of its directions" {
  corners = tightened(lasso(west) + lasso(east).reversed(), [west, east])
  expect (count_turns(corners, west), count_turns(corners, east)) == (1, -1)
}

test "a loop can be caught though it winds round nothing, and falls off if either peg goes" {
  line = tangle(west, east)
  corners = tightened(line, [west, east])
  expect (count_turns(corners, west), count_turns(corners, east)) == (0, 0)
  expect perimeter(corners) > 4.0 * 1200.0
  expect tightened(corners, [west]).is_empty() and tightened(corners, [east]).is_empty()
}

test "a band shrinks at every step, stays clear and keeps its way round the pegs" (
  holes: List<Hole>,
  places: List<(i8, i8)>,
  spacing: Spacing,
) {
  pegs = pegs_in(holes, spacing)
  loose = closed_round(pegs, scribble(places, spacing))
  var band = Band(loose), reach = 50, length = perimeter(loose)
  while tighten(edit band, pegs, reach) {
    expect is_clear(band.corners, pegs)
    expect perimeter(band.corners) <= length + 0.001
    length = perimeter(band.corners)
    reach = min(reach * 2, full_reach)
  }

  expect go_the_same_way(band.corners, loose, pegs)

  // There's only one shortest band, so it can't matter how it was reached.
  expect is_same_cycle(band.corners, tightened(loose, pegs))
  expect is_same_cycle(band.corners, tightened(loose.reversed(), pegs).reversed())
}
