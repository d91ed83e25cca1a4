// Which band a touch means, and where on it.
import ../rules/board { Board }
import ../rules/collar { is_on_collar }
import ../rules/geometry { Point, squared_distance }
import ../rules/winding { after }
import ./plane { nearest_on_edge }

// `band` is an index on the board, and the point is on the edge that begins at its `corner`.
pub data Grasp { band: Int, corner: Int, point: Point }

// Of the bands within reach, it's the `picked` family's, or else the nearest, or else the latest.
pub fn band_near(board: Board, place: Point, reach: F64, picked: Int?) -> Grasp? {
  var found = List<(Grasp, F64)>()
  for index, band in board.bands {
    for at, corner in band.corners {
      (point, squared_gap) = nearest_on_edge(corner, after(band.corners, at), place)
      if squared_gap <= reach * reach {
        found.push((Grasp { band: index, corner: at, point }, squared_gap))
      }
    }
  }

  best = try found.max_by(((grasp, squared_gap)) => {
    id = board.bands[grasp.band].family.id
    (id == picked, -squared_gap, id, grasp.band)
  })

  best.0
}

// Of the corners where the `picked` family's taut bands bend round the peg, it's the nearest to the
// place, or else the last.
pub fn bend_near(board: Board, place: Point, peg: Point, picked: Int?) -> Grasp? {
  var found = List<Grasp>()
  for index, band in board.bands {
    if band.family.id != picked { continue }
    for at, point in band.corners {
      if is_on_collar(point, peg) { found.push(Grasp { band: index, corner: at, point }) }
    }
  }

  found.max_by(grasp => (-squared_distance(grasp.point, place), grasp.band, grasp.corner))
}
