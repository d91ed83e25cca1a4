// Puts a peg and its twins exactly on their marks, or else leaves the board alone.
import ../rules/board { Board, can_stand }
import ../rules/family { Repeat }
import ../rules/geometry { Point }
import ./marks { twin_mark }

// Adds a peg on the mark, and each of its twins that there's room for on theirs.
pub fn with_pegs_on(take board: Board, mark: Point, repeat: Repeat) -> Board {
  var pegs = board.pegs + [mark]
  for steps in 1..repeat {
    twin = twin_mark(mark, steps, repeat)
    if can_stand(pegs, pegs.size, twin) { pegs.push(twin) }
  }

  board.add_pegs(pegs[board.pegs.size..])
  board
}
