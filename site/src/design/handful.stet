// A band that's been taken hold of, and the copies that do as it does. The board isn't touched
// unless they're lifted.
import ../rules/band { Band, avoids, keeps_route }
import ../rules/board { Board }
import ../rules/family { Family }
import ../rules/geometry { Point, distance }
import ../rules/hold { Hold }
import ../rules/lift { is_lifted }
import ../rules/steer { steer }
import ./copies { copies_alike }
import ./grasp { Grasp }
import ./plane { Spot, places_between }
import ./symmetry { turned_line, twin_of }
import ./turn_limit { corner_count, corner_limit, refuse_if_overwound }

// That's 5 m, about as far as a line can be drawn.
const longest_lead = 100_000.0

pub type TooLong {}

data Follower { hold: Hold, steps: Int }

// The followers are listed by their bands' indexes, and the held band is one of them. `place` is
// where the pointer counts as being.
pub type Handful {
  board: Board,
  pub readonly family: Family,
  followers: Map<Int, Follower>,
  pointer: Spot,
  place: Point,
  led: F64 = 0.0,
}
  claim every at, follower in @followers {
    0 <= at < @board.bands.size
      and @board.bands[at].family.id == @family.id
      and follower.hold.start == @board.bands[at]
      and follower.hold.pegs == @board.pegs
  }

pub fn Handful.new(board: Board, grasp: Grasp) -> Handful {
  claim result.board == board and result.family == board.bands[grasp.band].family
  claim result.followers.has(grasp.band)

  var followers = Map<Int, Follower>()
  for alike in copies_alike(board, grasp.band, grasp.corner) {
    hold = Hold(board.bands[alike.band], alike.corner, board.pegs)
    followers[alike.band] = Follower { hold, steps: alike.steps }
  }

  (band, place) = (board.bands[grasp.band], grasp.point)
  var handful = Handful { board, family: band.family, followers, pointer: Spot.of(place), place }
  handful.follow(steer([band.corners[grasp.corner], place], board.pegs))
  handful
}

// The pointer has gone straight to each of these spots in turn.
pub fn Handful.lead(edit self, spots: [Spot]) {
  claim @board == old @board and @family == old @family

  var places: List<Point> = [@place]
  for spot in spots {
    for place in places_between(@pointer, spot) {
      @place = off_center(place, @place, @board.pegs)
      places.push(@place)
    }

    @pointer = spot
  }

  line = steer(places, @board.pegs)
  for at in 1..line.size { @led += distance(line[at - 1], line[at]) }
  if @led > longest_lead { fail TooLong {} }
  @follow(line)
}

// The line has been steered already, so rounding can't take a copy round the other side of a twin.
fn Handful.follow(edit self, line: [Point]) {
  claim @board == old @board
    and @family == old @family
    and @followers.keys() == (old @followers).keys()

  repeat = @family.repeat
  for _, edit follower in @followers {
    follower.hold.lead(turned_line(line, follower.steps, repeat))
  }
}

// A peg's center is on no side of it, so a hand that stops there is kept on the side it came from.
fn off_center(place: Point, from: Point, pegs: [Point]) -> Point {
  if not pegs.has(place) { return place }
  Point(place.x + (from.x - place.x).clamp(-1, 1), place.y + (from.y - place.y).clamp(-1, 1))
}

// The bands as they are in hand, by their indexes on the board.
pub fn Handful.bands(self) -> Map<Int, Band> {
  claim every at, band in result {
    avoids(band, @board.pegs) and keeps_route(band, @board.bands[at], @board.pegs)
  }

  Map.of(@followers.keys(), at => (at, @followers[at].hold.band))
}

// The index of the peg that this band goes to when the held one goes to `peg`, if it follows.
fn Handful.peg_for(self, band: Int, peg: Point) -> Int? {
  twin_of(peg, (try @followers.get(band)).steps, @family.repeat, @board.pegs)
}

// The indexes of the pegs that a lift there would be over, one for each band.
pub fn Handful.pegs_for(self, peg: Point) -> List<Int> {
  @followers.keys().filter_map(band => @peg_for(band, peg))
}

pub fn Handful.copies_staying(self, peg: Point) -> Int {
  @board.bands.count(band => band.family.id == @family.id) - @pegs_for(peg).size
}

// The board when the held band has been lifted over this peg, and each follower over its twin.
pub fn Handful.lifted(self, peg: Point) -> Board {
  claim if succeeds {
    result.pegs == @board.pegs and result.bands.size == @board.bands.size
  }

  claim if succeeds {
    every at, band in result.bands {
      match @peg_for(at, peg) {
        some(twin) => is_lifted(band, @board.bands[at], @board.pegs[twin], @board.pegs)
        none => band == @board.bands[at]
      }
    }
  }

  // No other row is touched.
  claim if succeeds {
    every at, band in @board.bands { band.family.id == @family.id or result.bands[at] == band }
  }

  claim if succeeds { corner_count(result) <= corner_limit(@board) }

  var board = @board
  for at in 0..board.bands.size {
    twin = @peg_for(at, peg) else continue
    board.lift(at, @followers[at].hold, @board.pegs[twin])
  }

  refuse_if_overwound(board, corner_limit(@board))
  board
}
