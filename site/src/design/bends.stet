// The one rule for which pegs a band bends round, both in its row and for a tap.
import math { tau }
import ../rules/collar { is_on_collar }
import ../rules/geometry { Point, turn_at }
import ../rules/winding { after, before }

// A band that turns by less than a degree runs straight past. Whether it even has a corner there
// is down to rounding.
const least_bend = tau / 360.0

// The indexes of the corners where the band bends round this peg.
pub fn bends_round(corners: [Point], peg: Point) -> List<Int> {
  var found = List<Int>()
  for at, corner in corners {
    if is_on_collar(corner, peg) and turn_round(corners, at, peg).abs() >= least_bend {
      found.push(at)
    }
  }

  found
}

// A slight bend can be shared between two corners. One with more is never slight.
fn turn_round(corners: [Point], at: Int, peg: Point) -> F64 {
  [at - 1, at, at + 1]
    .map(near => near.floor_mod(corners.size))
    .filter(near => is_on_collar(corners[near], peg))
    .sum(near => turn_at(before(corners, near), corners[near], after(corners, near)))
}

pub fn pegs_bent_round(corners: [Point], pegs: [Point]) -> Int {
  pegs.count(peg => not bends_round(corners, peg).is_empty())
}
