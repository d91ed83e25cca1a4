// The limit on how far a drag, a step onto a mark or a lift may wind the bands. It's kept by
// counting corners, of which a turn round a peg has twelve.
import ../rules/board { Board }

// Stirring pegs round each other can double a band's length every turn, as it does a rope of taffy.
const most_corners = 6000

pub type Overwound {}

pub fn corner_count(board: Board) -> Int { board.bands.sum(band => band.corners.size) }

// A board that's already past the limit may be changed, so long as it's wound no further.
pub fn corner_limit(board: Board) -> Int { max(corner_count(board), most_corners) }

// `limit` is the one for the board as it was before the change.
pub fn refuse_if_overwound(board: Board, limit: Int) {
  if corner_count(board) > limit { fail Overwound {} }
}
