import ../rules/family { Family }
import ../rules/geometry { center }
import ../rules/models { board_of, square }
import ./copies { spokes }
import ./symmetry { repeated_anew, with_loop }

// Bands 1 and 3 lie together on a square, with their tops at -1080. Band 2's top is at -920.
fn three_bands() -> Board {
  var board = board_of(square(1000) + square(840), [])
  for (id, radius) in [(1, 1500), (2, 920), (3, 1500)] {
    board = with_loop(board, square(radius), Family { id })
  }

  board.settled()
}

fn id_near(board: Board, y: Int, picked: Int?) -> Int? {
  board.bands[(try band_near(board, Point(30, y), 100.0, picked)).band].family.id
}

test "a touch takes the picked band, or else the nearest, or else the latest" {
  board = three_bands()
  expect (id_near(board, -990, none), id_near(board, -1010, none)) == (2, 3)
  expect (id_near(board, -990, 1), id_near(board, -1010, 2)) == (1, 2)
  expect id_near(board, -1000, none) == 3 and id_near(board, -1021, 2) == 3
  expect id_near(board, -1180, none) == 3 and id_near(board, -1181, 3) is none
  expect band_near(board, Point(30, -1100), 100.0, none)?.point == Point(30, -1080)
}

test "the latest band is the one with the highest number, even if another was repeated anew since" {
  board = three_bands()
  expect id_near(repeated_anew(board, board.bands[0], 2).settled(), -1080, none) == 3
}

test "a tap on a peg means the picked band's nearest bend round it" {
  var board = board_of([center, Point(0, -900), Point(0, 900)], [])
  spoke = [Point(-200, -1100), Point(200, -1100), Point(200, 200), Point(-200, 200)]
  family = Family { id: 1, repeat: 2 }
  board = with_loop(board, spoke, family).settled()
  expect bend_near(board, Point(0, 30), center, family)?.tapped == 0
  expect bend_near(board, Point(0, -30), center, family)?.tapped == 1
  expect bend_near(board, Point(90, 0), center, family)?.tapped == 1
  expect bend_near(board, center, center, Family { ..family, id: 2 }) is none
}

test "of two turns that are equally near a tap, it's the last along the band" {
  board = board_of([center], square(300).repeat(2))
  band = board.bands[0]
  bend = bend_near(board, Point(0, -70), center, band.family) else panic("it bends there")
  expect band.corners.count(corner => corner == Point(0, -80)) == 2
  expect bend.grasp.corner == band.corners.find_last_where(corner => corner == Point(0, -80))
}

test "a bend on another copy is held on the first, at that one's own twin of the peg" {
  board = spokes()
  bend = bend_near(board, Point(0, 2100), Point(0, 2050), board.bands[0].family)
  expect (bend?.tapped, bend?.steps) == (3, 3)
  expect (bend?.grasp.band, bend?.peg) == (0, Point(0, -2050))
}
