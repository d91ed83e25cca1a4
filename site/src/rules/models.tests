// Generated boards, and slow, plain models to compare the rules with.
import ./band { Band }
import ./board { Board }
import ./collar { collar }
import ./geometry { Point, center, perimeter }
import ./steer { steer }

pub const once_round: F64 = perimeter(collar(center))

// It runs clockwise.
pub fn square(radius: Int) -> List<Point> {
  [Point(-radius, -radius), Point(radius, -radius), Point(radius, radius), Point(-radius, radius)]
}

pub fn board_of(pegs: [Point], line: [Point]) -> Board {
  var board = Board()
  for peg in pegs { board.add_peg(peg) }
  board.add_band(Band(closed_round(pegs, line)))
  board.settled()
}

// Pegs on a small grid are often in line with each other, which is where geometry goes wrong.
pub type Cell = Int where -3 <= it <= 3
pub data Hole { column: Cell, row: Cell }

pub type Spacing = Int where 170 <= it <= 500

pub fn pegs_in(holes: [Hole], spacing: Spacing) -> List<Point> {
  var pegs = List<Point>()
  for hole in holes {
    peg = Point(hole.column * spacing, hole.row * spacing)
    if not pegs.has(peg) { pegs.push(peg) }
  }

  pegs
}

// A line that wanders over that grid, and a little way past it.
pub fn scribble(places: [(i8, i8)], spacing: Spacing) -> List<Point> {
  places.map(((x, y)) => Point(x * spacing / 32, y * spacing / 32))
}

pub fn closed_round(pegs: [Point], line: [Point]) -> List<Point> {
  start = line.first() else return []
  steer(line + [start], pegs)
}

pub data Pass { peg: Int, is_forward: Bool }

// Hang a thread from each peg, and list the threads that the line crosses, leaving out any crossing
// that's undone at once. One loop can be bent into another, without crossing a peg, exactly when
// their lists are the same. That says more than the windings do.
fn passes(corners: [Point], pegs: [Point]) -> List<Pass> {
  var word = List<Pass>()
  for at, from in corners {
    for pass in passes_of_edge(from, corners[(at + 1) % corners.size], pegs) {
      if word.last() == undone(pass) { _ = word.pop() } else { word.push(pass) }
    }
  }

  while word.size > 1 and word.last() == undone(word[0]) {
    _ = word.pop()
    _ = word.remove(0)
  }

  word
}

fn undone(pass: Pass) -> Pass { Pass { ..pass, is_forward: not pass.is_forward } }

// The threads hang very slightly aslant, so that none runs through a corner or another peg.
fn across(point: Point) -> Int { point.x * 10_000 + point.y }

fn passes_of_edge(from: Point, to: Point, pegs: [Point]) -> List<Pass> {
  is_forward = across(from) < across(to)
  (left, right) = if is_forward { (from, to) } else { (to, from) }
  var found = List<Pass>()
  for index, peg in pegs {
    is_above = (right.x - left.x) * (peg.y - left.y) < (right.y - left.y) * (peg.x - left.x)
    if across(left) < across(peg) < across(right) and is_above {
      found.push(Pass { peg: index, is_forward })
    }
  }

  found.sort_by(pass => across(pegs[pass.peg]))
  if is_forward { found } else { found.reversed() }
}

pub fn go_the_same_way(a: [Point], b: [Point], pegs: [Point]) -> Bool {
  is_same_cycle(passes(a, pegs), passes(b, pegs))
}

pub fn is_same_cycle<T: Equal + Copy>(a: [T], b: [T]) -> Bool {
  if a.size != b.size { return false }
  for start in 0..a.size {
    if a[start..] == b[..a.size - start] and a[..start] == b[a.size - start..] { return true }
  }

  a.is_empty()
}
