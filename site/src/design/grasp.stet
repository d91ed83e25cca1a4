// Which band a touch means, and where on it.
import ../rules/board { Board }
import ../rules/family { Family }
import ../rules/geometry { Point, squared_distance }
import ../rules/winding { after }
import ./bends { bends_round }
import ./copies { alike_groups }
import ./plane { nearest_on_edge }
import ./symmetry { turned, twin_of }
import ./twins { twins }

// `band` is an index on the board, and the point is on the edge that begins at its `corner`.
pub data Grasp { band: Int, corner: Int, point: Point }

// Of the bands within reach, it's the `picked` family's, or else the nearest, or else the latest.
pub fn band_near(board: Board, place: Point, reach: F64, picked: Int?) -> Grasp? {
  var found = List<(Grasp, F64)>()
  for index, band in board.bands {
    for at, corner in band.corners {
      (point, squared_gap) = nearest_on_edge(corner, after(band.corners, at), place)
      if squared_gap <= reach * reach {
        found.push((Grasp { band: index, corner: at, point }, squared_gap))
      }
    }
  }

  best = try found.max_by(((grasp, squared_gap)) => {
    id = board.bands[grasp.band].family.id
    (id == picked, -squared_gap, id, grasp.band)
  })

  best.0
}

// A tap on the `tapped` band lifts it, with its copies, as if the one that stands for them were
// held at `grasp` and lifted over `peg`.
pub data Bend { tapped: Int, grasp: Grasp, peg: Point }

// Of the corners where the family's taut bands bend round the peg, it's the nearest to the place,
// or else the last. That's judged as if the tap were on the highest twin, so all twins answer
// alike.
pub fn bend_near(board: Board, place: Point, peg: Point, family: Family) -> Bend? {
  (pegs, repeat) = (board.pegs, family.repeat)
  top = try twins(peg, repeat, pegs).min_by(twin => (pegs[twin.index].y, pegs[twin.index].x))
  tap = turned(offset(place, peg), top.steps, repeat)

  var found = List<(Bend, (Int, Int, Int, Int))>()
  for group in alike_groups(board, family) {
    (band, corners) = (group[0].band, board.bands[group[0].band].corners)
    for alike in group {
      twin = pegs[twin_of(peg, -alike.steps, repeat, pegs) else continue]
      steps = (alike.steps + top.steps) % repeat
      for at in bends_round(corners, twin) {
        gap = squared_distance(turned(offset(corners[at], twin), steps, repeat), tap)
        grasp = Grasp { band, corner: at, point: corners[at] }
        found.push((Bend { tapped: alike.band, grasp, peg: twin }, (-gap, band, steps, at)))
      }
    }
  }

  (try found.max_by(((_, rank)) => rank)).0
}

fn offset(point: Point, peg: Point) -> Point { Point(point.x - peg.x, point.y - peg.y) }
