// The ways that pegs can be set out on a new board.
import ../rules/board { Board }
import ../rules/geometry { Point, center }
import ./plane { polar }

pub fn rings() -> Board {
  with_pegs(
    [center] + ring(700, 12, 0.0) + ring(1400, 12, 0.5) + ring(2050, 12, 0.0) + ring(2700, 24, 0.0)
  )
}

// `shift` turns the ring by that share of the gap between its pegs.
fn ring(radius: Int, count: Int, shift: F64) -> List<Point> {
  List.filled_by(count, at => polar(F64(radius), (F64(at) + shift) / F64(count)))
}

fn with_pegs(pegs: [Point]) -> Board {
  var board = Board()
  for peg in pegs {
    board.add_peg(peg) catch _ { panic("a layout leaves room for its pegs") }
  }

  board
}
