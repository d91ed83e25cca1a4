// Which band a touch means, and where on it.
import ../rules/board { Board }
import ../rules/family { Family, Repeat }
import ../rules/geometry { Point, squared_distance }
import ../rules/winding { after }
import ./bends { bends_round }
import ./copies { alike_groups }
import ./plane { nearest_on_edge }
import ./symmetry { turned, twin_of }
import ./twins { twins }

// `band` is an index on the board, and the point is on the edge that begins at its `corner`.
pub data Grasp { band: Int, corner: Int, point: Point }

// Of the bands within reach, it's the `picked` family's, or else the nearest, or else the latest.
pub fn band_near(board: Board, place: Point, reach: F64, picked: Int?) -> Grasp? {
  var found = List<(Grasp, F64)>()
  for index, band in board.bands {
    for at, corner in band.corners {
      (point, squared_gap) = nearest_on_edge(corner, after(band.corners, at), place)
      if squared_gap <= reach * reach {
        found.push((Grasp { band: index, corner: at, point }, squared_gap))
      }
    }
  }

  best = try found.max_by(((grasp, squared_gap)) => {
    id = board.bands[grasp.band].family.id
    (id == picked, -squared_gap, id, grasp.band)
  })

  best.0
}

// A bend of the `tapped` band, which is the copy that a tap on it picks.
//
// Copies that lie alike have to answer alike, so only the first of them is measured, and a lift is
// made from that one. `grasp` and `peg` are where the same bend is on that measured copy, and the
// tapped one is `steps` turns on from it.
pub data Bend { tapped: Int, grasp: Grasp, peg: Point, steps: Int }

// The bend that ranks highest wins, and each field only breaks a tie in those above it.
data Rank {
  nearness: Int,  // It's the bend that's nearest to the tap.
  group: Int,     // Or else it's the latest copy's, going by the first copy that lies as it does,
  steps: Int,     // and then by how far round it is from that one.
  corner: Int,    // Or else it's the last along that copy.
}

Rank is Ordered

// The bend of the family's taut bands that a tap at this place on the peg means. That's judged as
// if the tap were on the peg's highest twin, so all twins answer alike.
pub fn bend_near(board: Board, place: Point, peg: Point, family: Family) -> Bend? {
  repeat = family.repeat
  to_highest = try steps_to_highest_twin(peg, repeat, board.pegs)
  tap_on_highest = turned(offset(place, peg), to_highest, repeat)
  bends_on(board, peg, family).max_by(bend => {
    steps = (bend.steps + to_highest) % repeat
    bend_on_highest = turned(offset(bend.grasp.point, bend.peg), steps, repeat)
    Rank {
      nearness: -squared_distance(bend_on_highest, tap_on_highest),
      group: bend.grasp.band,
      steps,
      corner: bend.grasp.corner,
    }
  })
}

// Of two that are level, it's the one on the left.
fn steps_to_highest_twin(peg: Point, repeat: Repeat, pegs: [Point]) -> Int? {
  twins(peg, repeat, pegs).min_by(twin => (pegs[twin.index].y, pegs[twin.index].x))?.steps
}

// Every bend of the family's bands round this peg.
fn bends_on(board: Board, peg: Point, family: Family) -> List<Bend> {
  var found = List<Bend>()
  for group in alike_groups(board, family) {
    measured = group[0].band
    corners = board.bands[measured].corners
    for alike in group {
      // The measured copy meets this twin just as the other one meets the peg.
      twin = board.pegs[twin_of(peg, -alike.steps, family.repeat, board.pegs) else continue]
      for corner in bends_round(corners, twin) {
        grasp = Grasp { band: measured, corner, point: corners[corner] }
        found.push(Bend { tapped: alike.band, grasp, peg: twin, steps: alike.steps })
      }
    }
  }

  found
}

fn offset(point: Point, peg: Point) -> Point { Point(point.x - peg.x, point.y - peg.y) }
