// These carry what route.stet proves of one line over to all of a board's bands.
part of board

pub proof fn following_keeps_bands_caught(board: Board, earlier: Board) {
  about frees_no_band(board, earlier)
  claim if all_follow(board, earlier) { frees_no_band(board, earlier) }
}

// The board may have gained pegs.
pub proof fn routes_keep_bands_caught(board: Board, earlier: Board) {
  about frees_no_band(board, earlier)

  spec pegs = earlier.pegs
  spec are_kept = board.pegs.starts_with(pegs) and keep_routes(board.bands, earlier.bands, pegs)
  claim if are_kept { frees_no_band(board, earlier) }

  if not are_kept { return }
  prove every at, band in board.bands {
    if is_caught(earlier.bands[at].among(pegs)) {
      is_caught(band.among(board.pegs)) and not band.corners.is_empty()
    }
  } by {
    // Being caught is about dragging, and bending is one kind of that.
    bending_is_dragging(earlier.bands[at].among(pegs), band.among(pegs))

    // It's still caught by the pegs that were there, and more pegs can't help it off those.
    caught_line_stays_caught(earlier.bands[at].among(pegs), band.among(pegs))
    caught_by_more(band.among(pegs), band.among(board.pegs))
  }
}

pub proof fn kept_routes_follow(board: Board, earlier: Board) {
  require board.pegs == earlier.pegs and keep_routes(board.bands, earlier.bands, board.pegs)
  claim all_follow(board, earlier)
}
