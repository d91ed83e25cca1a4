import ./collar { cuts_any_collar }
import ./geometry { center }
import ./models {
  Hole, Spacing, board_of, is_off_line, led_out, pegs_in, pinned_passes, scribble, square,
}

fn from_hand(hold: Hold) -> List<Point> {
  hold.band.corners[hold.at..] + hold.band.corners[..hold.at]
}

test "a band bends round a peg that it's led past, and comes off it when it's led back" {
  board = board_of([center, Point(0, -1000)], square(300))
  var hold = Hold(board.bands[0], 0, board.pegs)
  hold.lead([Point(0, 500), Point(600, 0), Point(600, -1500), Point(-600, -1500)])
  expect hold.hand() == Point(-600, -1500)
    and hold.band.corners.count(it => it == Point(69, -1040)) == 2
  hold.lead([Point(600, -1500)])
  expect hold.band.corners.count(corner => corner.y < -100) == 1
}

// The hand has been led along the path, a few places at a time.
fn expect_follows(pegs: [Point], line: [Point], which: Int, path: [Point], at_once: Int) {
  band = board_of(pegs, line).bands.first() else return
  at = which % band.corners.size
  var hold = Hold(band, at, pegs), done = 0
  while done < path.size {
    end = min(done + at_once, path.size)
    hold.lead(path[max(done - 1, 0)..end])
    done = end

    expected = led_out(band.corners, at, path[..done] + [hold.hand()])
    missed = pegs.filter(peg => is_off_line(expected, peg))
    expect pinned_passes(from_hand(hold), missed) == pinned_passes(expected, missed)
    expect not cuts_any_collar(hold.band.corners, pegs)
  }
}

type Pace = Int where 1 <= it <= 6

test "a band in hand passes each peg on the side that the hand did, at any pace" (
  holes: [Hole; 20],
  places: [(i8, i8); 5],
  spacing: Spacing,
  which: u8,
  path: [(i8, i8); 6],
  pace: Pace,
) {
  expect_follows(
    pegs_in(holes, spacing),
    scribble(places, spacing),
    which,
    scribble(path, spacing),
    pace,
  )
}

test "a band that's led all over crowded pegs, or trembles on one, passes each on the hand's side" (
  which: u8,
  path: [(i8, i8); 8],
  pace: Pace,
) {
  pegs = [center, Point(170, 0), Point(85, 148), Point(-170, 0), Point(0, -170)]
  scale = each(1, 32)
  expect_follows(pegs, square(100), which, path.map(((x, y)) => Point(x / scale, y / scale)), pace)
}
