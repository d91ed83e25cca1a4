// Which of a band's copies still lie as it does, turned.
import ../rules/board { Board }
import ../rules/family { Family }
import ../rules/geometry { Point }
import ../rules/winding { after }
import ./plane { nearest_on_edge }
import ./symmetry { is_symmetric, tolerance, turned_line }

// Twins can be a little out, and so can their collars, which don't turn with them.
const widest_gap = F64(2 * tolerance)

// The band at this index is `steps` turns on, where its edge from `corner` has the matching place.
pub data Likeness { band: Int, steps: Int, corner: Int }

// The band itself comes first.
pub fn copies_alike(board: Board, band: Int, corner: Int) -> List<Likeness> {
  claim result.first() == Likeness { band, steps: 0, corner }
  claim every it in result {
    0 <= it.band < board.bands.size
      and board.bands[it.band].family.id == board.bands[band].family.id
  }

  (family, corners) = (board.bands[band].family, board.bands[band].corners)
  line = corners[corner..] + corners[..corner]
  others = List
    .filled_by(board.bands.size - 1, at => (band + 1 + at) % board.bands.size)
    .filter(index => board.bands[index].family.id == family.id)

  // Copies are in order of their turns, with a gap for each that has fallen off. No two get the
  // same turn, even if they lie together.
  fallen = max(family.repeat - 1 - others.size, 0)
  var found: List<Likeness> = [Likeness { band, steps: 0, corner }]
  for at, index in others {
    for steps in max(at, found[found.size - 1].steps) + 1..min(at + fallen + 2, family.repeat) {
      turned = turned_line(line, steps, family.repeat)
      start = matching_edge(turned, board.bands[index].corners) else continue
      found.push(Likeness { band: index, steps, corner: start })
      break
    }
  }

  found
}

// Sorts a family's bands into those that lie alike among pegs that repeat. The first in each group
// stands for all of it, so that rounding can't settle a close call differently for the rest.
pub fn alike_groups(board: Board, family: Family) -> List<List<Likeness>> {
  can_share = family.repeat > 1 and is_symmetric(board.pegs, family.repeat)
  var groups = List<List<Likeness>>(), grouped = Set<Int>()
  for index, band in board.bands {
    if band.family.id != family.id or grouped.has(index) { continue }
    group: List<Likeness> = if can_share {
      copies_alike(board, index, 0).filter(alike => not grouped.has(alike.band))
    } else {
      [Likeness { band: index, steps: 0, corner: 0 }]
    }

    for alike in group { grouped.add(alike.band) }
    groups.push(group)
  }

  groups
}

// The edge of the other closed line from which the two run together, all the way round.
fn matching_edge(line: [Point], other: [Point]) -> Int? {
  for start in 0..other.size {
    if is_on_edge(line[0], other, start) and run_together(line, other, start) { return start }
  }

  none
}

// Their corners needn't pair off, since rounding decides whether a band touches a peg in its line.
// So each goes on to its next corner once that's on the edge that the other has got to.
fn run_together(line: [Point], other: [Point], start: Int) -> Bool {
  var at = 0, other_at = start
  while at < line.size or other_at < start + other.size {
    if at < line.size and is_on_edge(after(line, at), other, other_at) {
      at += 1
    } else if other_at < start + other.size
        and is_on_edge(after(other, other_at % other.size), line, at) {
      other_at += 1
    } else {
      return false
    }
  }

  true
}

fn is_on_edge(point: Point, corners: [Point], edge: Int) -> Bool {
  at = edge % corners.size
  nearest_on_edge(corners[at], after(corners, at), point).1 <= widest_gap * widest_gap
}
