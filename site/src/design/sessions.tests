// Whole sessions at random, in which each kind of change meets what the others have left.
import ../rules/board { Board }
import ../rules/family { Family, Repeat }
import ../rules/geometry { Point }
import ./code { decode, encode }
import ./drag { Grip, dragged }
import ./layouts { Layout }
import ./pen { with_stroke }
import ./plane { point_near }
import ./symmetry { repeated_anew, unused_family_id }
import ./twins { pull_twins, with_pegs_at }

data Spot { x: i8, y: i8 }

// Some of these are past the rim, as a pointer can be.
fn Spot.place(self) -> Point { point_near(F64(@x) * 25.0, F64(@y) * 25.0) }

type Move = draw([Spot; 4]) | add(Spot) | pull(u8) | drag(u8, Spot) | repeat_first

fn after_move(take board: Board, move: Move, repeat: Repeat) -> Board {
  match move {
    :draw(spots) => {
      family = Family { id: unused_family_id(board), repeat }
      with_stroke(board, spots.map(spot => spot.place()), family) catch :too_many_bands { board }
    }
    :add(spot) => with_pegs_at(board, spot.place(), repeat) catch :no_room | :too_many_pegs {
      board
    }
    :pull(which) => {
      peg = board.pegs.get(which % 64) else return board
      pull_twins(edit board, peg, repeat)
      board
    }
    :drag(which, spot) => {
      peg = board.pegs.get(which % 64) else return board
      dragged(board, Grip(peg, repeat, board.pegs), spot.place()) catch :overwound { board }
    }
    :repeat_first => {
      band = board.bands.first() else return board
      repeated_anew(board, band, repeat) catch :too_many_bands { board }
    }
  }
}

test "no band jams or is refused, and whatever is made can be saved" (
  layout: Layout,
  moves: [(Move, Repeat); 8],
) {
  set_time_limit(120s)
  var board = layout.board(6)
  for (move, repeat) in moves { board = after_move(board, move, repeat).settled() }
  saved = decode(encode(board)) else panic("it couldn't be read back")
  expect saved.pegs == board.pegs
  expect saved.bands.size == board.bands.size
  expect board.bands.all(band => saved.bands.any(other => other.corners == band.corners))
}
