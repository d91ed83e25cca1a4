import ../rules/geometry { perimeter }
import ../rules/models { closed_round, scribble }
import ../rules/winding { count_turns }
import ./layouts { Layout }

expect turned(Point(0, -1000), 1, 4) == Point(1000, 0)
expect turned(Point(0, -1000), 2, 6) == Point(866, 500)

expect is_symmetric(Layout.rings.board(12).pegs, 12)
  and not is_symmetric(Layout.rings.board(12).pegs, 5)

expect repeat_of(Layout.squares.board(4).pegs) == 4 and repeat_of([Point(900, 0)]) == 1

test "on symmetric pegs, each copy winds as the first does" (places: List<(i8, i8)>) {
  pegs = Layout.rings.board(12).pegs
  line = closed_round(pegs, scribble(places, 500))
  bands = with_loop(Layout.rings.board(12), line, Family { repeat: 3 }).settled().bands
  expect bands.size is 0 | 3
  for steps, band in bands {
    expect (perimeter(band.corners) / perimeter(bands[0].corners)).is_near(1.0, 0.01)
    for peg in pegs {
      expect count_turns(band.corners, turned(peg, steps, 3)) == count_turns(bands[0].corners, peg)
    }
  }
}
