// Generated boards, and slow, plain models to compare the rules with.
import ./band { Band }
import ./board { Board }
import ./collar { collar }
import ./geometry { Point, center, covers, perimeter }
import ./steer { steer }
import ./winding { after }

pub const once_round: F64 = perimeter(collar(center))

// It runs clockwise.
pub fn square(radius: Int) -> List<Point> {
  [Point(-radius, -radius), Point(radius, -radius), Point(radius, radius), Point(-radius, radius)]
}

pub fn board_of(pegs: [Point], line: [Point]) -> Board {
  var board = Board()
  for peg in pegs { board.add_peg(peg) }
  board.add_band(Band(closed_round(pegs, line)))
  board.settled()
}

// Goes clockwise round a peg that's level with the center, from a place above that.
pub fn lasso(peg: Point) -> List<Point> {
  [Point(0, -900)] + (square(300) + [Point(-300, -300)]).map(it => Point(it.x + peg.x, it.y))
}

// Goes round each of two pegs, and then back round each, so it's caught though it winds round
// neither.
pub fn tangle(first: Point, second: Point) -> List<Point> {
  lasso(first) + lasso(second) + lasso(first).reversed() + lasso(second).reversed()
}

// Pegs on a small grid are often in line with each other, which is where geometry goes wrong.
pub type Cell = Int where -3 <= it <= 3
pub data Hole { column: Cell, row: Cell }

pub type Spacing = Int where 170 <= it <= 500

pub fn pegs_in(holes: [Hole], spacing: Spacing) -> List<Point> {
  var pegs = List<Point>()
  for hole in holes {
    peg = Point(hole.column * spacing, hole.row * spacing)
    if not pegs.has(peg) { pegs.push(peg) }
  }

  pegs
}

// A line that wanders over that grid, and a little way past it.
pub fn scribble(places: [(i8, i8)], spacing: Spacing) -> List<Point> {
  places.map(((x, y)) => Point(x * spacing / 32, y * spacing / 32))
}

pub fn closed_round(pegs: [Point], line: [Point]) -> List<Point> {
  start = line.first() else return []
  steer(line + [start], pegs)
}

pub fn is_off_line(corners: [Point], peg: Point) -> Bool {
  for at, corner in corners {
    if covers(corner, corner, after(corners, at), peg) { return false }
  }

  true
}

pub data Pass { peg: Int, is_forward: Bool }

// Hang a thread from each peg, and list the threads that the line crosses, leaving out any crossing
// that's undone at once. One loop can be bent into another, without crossing a peg, exactly when
// their lists are the same. That says more than the windings do.
pub fn passes(corners: [Point], pegs: [Point]) -> List<Pass> {
  var crossed = List<Pass>()
  for at, from in corners {
    crossed.append(passes_of_edge(from, corners[(at + 1) % corners.size], pegs))
  }

  reduced(crossed)
}

// The same for a line that's pinned at its start, where nothing can be undone.
pub fn pinned_passes(corners: [Point], pegs: [Point]) -> List<Pass> {
  var crossed = List<Pass>()
  for at, from in corners {
    crossed.append(passes_of_edge(from, after(corners, at), pegs))
  }

  without_returns(crossed)
}

// Starts at the end of the hand's path, goes back along it to the corner at `at`, once round the
// band, and out along the path again.
pub fn led_out(corners: [Point], at: Int, path: [Point]) -> List<Point> {
  path.reversed() + corners[at..] + corners[..at + 1] + path
}

// The passes of a band that's been led out to a peg's center, once it's lifted over that peg.
// Cutting along every thread leaves a board with no holes. The band crosses that from one cut to
// another, with the peg, or the way to it, on one side. A lift puts that on the other side.
pub fn passes_after_lift(led: [Point], pegs: [Point]) -> List<Pass> {
  peg = pegs.find(led[0]) else panic("the hand is on a peg")
  (whole, band) = (pinned_passes(led, pegs), passes(led, pegs))
  way_out = whole[..(whole.size - band.size) / 2]

  (from, to) = (cut_of(undone(band[band.size - 1]), pegs), cut_of(band[0], pegs))
  hand = if way_out.last() is some(pass) { cut_of(undone(pass), pegs) } else { 3 * across(led[0]) }
  is_on_right = (from < to) == (min(from, to) < hand < max(from, to))
  reduced(whole + [Pass { peg, is_forward: is_on_right }])
}

// Where a pass goes into its thread, counting from left to right along the sides of the cuts.
fn cut_of(pass: Pass, pegs: [Point]) -> Int {
  3 * across(pegs[pass.peg]) + if pass.is_forward { -1 } else { 1 }
}

fn without_returns(crossed: [Pass]) -> List<Pass> {
  var word = List<Pass>()
  for pass in crossed {
    if word.last() == undone(pass) { _ = word.pop() } else { word.push(pass) }
  }

  word
}

fn reduced(crossed: [Pass]) -> List<Pass> {
  var word = without_returns(crossed)
  while word.size > 1 and word.last() == undone(word[0]) {
    _ = word.pop()
    _ = word.remove(0)
  }

  word
}

fn undone(pass: Pass) -> Pass { Pass { ..pass, is_forward: not pass.is_forward } }

// The threads hang very slightly aslant, so that none runs through a corner or another peg.
fn across(point: Point) -> Int { point.x * 10_000 + point.y }

fn is_above(peg: Point, left: Point, right: Point) -> Bool {
  (right.x - left.x) * (peg.y - left.y) < (right.y - left.y) * (peg.x - left.x)
}

fn passes_of_edge(from: Point, to: Point, pegs: [Point]) -> List<Pass> {
  is_forward = across(from) < across(to)
  (left, right) = if is_forward { (from, to) } else { (to, from) }
  var found = List<Pass>()
  for index, peg in pegs {
    if across(left) < across(peg) < across(right) and is_above(peg, left, right) {
      found.push(Pass { peg: index, is_forward })
    }
  }

  found.sort_by(pass => across(pegs[pass.peg]))
  if is_forward { found } else { found.reversed() }
}

pub fn go_the_same_way(a: [Point], b: [Point], pegs: [Point]) -> Bool {
  is_same_cycle(passes(a, pegs), passes(b, pegs))
}

pub fn is_same_cycle<T: Equal + Copy>(a: [T], b: [T]) -> Bool {
  if a.size != b.size { return false }
  for start in 0..a.size {
    if a[start..] == b[..a.size - start] and a[..start] == b[a.size - start..] { return true }
  }

  a.is_empty()
}

// A model of a whole board, in which a band is only its list of passes. One whose list is empty has
// fallen off.
pub data Threads { pegs: List<Point>, routes: List<List<Pass>> }

pub fn Threads.new(board: Board) -> Threads {
  routes = board.bands.map(band => passes(band.corners, board.pegs))
  Threads { pegs: board.pegs, routes: routes.filter(route => not route.is_empty()) }
}

pub fn Threads.pull(edit self, peg: Point) {
  index = @pegs.find(peg) else panic("there's no such peg")
  _ = @pegs.remove(index)
  for edit route in @routes {
    route.retain(pass => pass.peg != index)
    for edit pass in route {
      if pass.peg > index { pass.peg -= 1 }
    }

    route = reduced(route)
  }

  @routes.retain(route => not route.is_empty())
}

// The peg goes in a straight line. Only passing above or below another changes the lists.
pub fn Threads.slide(edit self, index: Int, to: Point) {
  from = @pegs[index]
  is_forward = across(from) < across(to)
  (left, right) = if is_forward { (from, to) } else { (to, from) }
  passed = @pegs
    .filter(peg => across(left) < across(peg) < across(right))
    .sorted_by(peg => (across(peg) - across(from)).abs())
  for peg in passed {
    other = @pegs.find(peg) else panic("it's one of the pegs")
    if is_above(peg, left, right) {
      @pass_under(index, Pass { peg: other, is_forward })
    } else {
      @pass_under(other, Pass { peg: index, is_forward: not is_forward })
    }
  }

  @pegs[index] = to
}

// When the `lower` peg goes through another's thread, a band that's round it is pulled through too,
// and so has to go there and back.
fn Threads.pass_under(edit self, lower: Int, through: Pass) {
  for edit route in @routes {
    var pulled = List<Pass>()
    for pass in route {
      if pass.peg == lower {
        pulled.extend([through, pass, undone(through)])
      } else {
        pulled.push(pass)
      }
    }

    route = reduced(pulled)
  }
}

// A board that has come to rest has just the bands that the model has, each on the same route.
pub fn expect_same_routes(board: Board, model: Threads) {
  expect board.pegs == model.pegs
  expect board.bands.size == model.routes.size
  for at, band in board.bands {
    expect is_same_cycle(passes(band.corners, board.pegs), model.routes[at])
  }
}
