// How a band gives way to a peg.
import ./band { Band, can_sweep, winds_alike }
import ./collar { way_round }
import ./geometry { Point }
import ./winding { before }

// Bends the band round every obstacle that presses into it. Returns false if that would take it
// across one of the pegs.
pub fn push_out(edit band: Band, obstacles: [Point], pegs: [Point]) -> Bool {
  claim winds_alike(band, old band, pegs)

  var at = 0
  while at < band.corners.size {
    invariant winds_alike(band, old band, pegs)

    (from, to) = (before(band.corners, at), band.corners[at])
    if way_round(from, to, obstacles) is some(corner) {
      if not can_sweep(from, corner, to, pegs) { return false }
      band.add_corner(at, corner, pegs)
    } else {
      at += 1
    }
  }

  true
}
