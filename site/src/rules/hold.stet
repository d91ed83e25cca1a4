// A band in hand. One corner goes where the hand leads it, and the rest is taut.
import ./band { Band, avoids, keeps_route }
import ./clearance { is_still_clear }
import ./geometry { Point }
import ./steer { steer }
import ./tighten { snap_tight_in_hand }

// `start` is the band as it lay, and `at` is the index of the corner in hand.
pub type Hold {
  pub readonly start: Band,
  pub readonly band: Band,
  pub readonly at: Int,
  pub readonly pegs: List<Point>,
}
  claim 0 <= @at < @band.corners.size
  // A band in hand never passes through a peg.
  claim avoids(@band, @pegs) and keeps_route(@band, @start, @pegs)

pub fn Hold.new(band: Band, at: Int, pegs: [Point]) -> Hold {
  proved require avoids(band, pegs)
  require 0 <= at < band.corners.size
  claim result.start == band and result.band == band and result.at == at and result.pegs == pegs

  Hold { start: band, band, at, pegs }
}

pub fn Hold.hand(self) -> Point { @band.corners[@at] }

// The hand goes straight to each of these places in turn, and is steered round any peg in its way.
pub fn Hold.lead(edit self, places: [Point]) {
  claim @start == old @start and @pegs == old @pegs
  claim every at in 0..@band.corners.size { at == @at or @band.is_held(at, @pegs) }

  var band = @band, at = @at
  for place in steer([@hand()] + places, @pegs) {
    draw_out(edit band, at, place, @pegs)
    at += 1
  }

  snap_tight_in_hand(edit band, edit at, @pegs)
  if not is_still_clear(band.corners, @band.corners, @pegs) { panic("a band was led into a peg") }
  self = Hold { ..self, band, at }
}

// The band goes out from the corner at `at` to this place, and straight back.
// allow(slow-guard): The band checks each move, so that choosing it needs no proof.
fn draw_out(edit band: Band, at: Int, place: Point, pegs: [Point]) {
  require 0 <= at < band.corners.size
  claim keeps_route(band, old band, pegs)
  claim band.corners.size == (old band).corners.size + 2 and band.corners[at + 1] == place

  band.add_corner(at, band.corners[at], pegs)
  band.add_corner(at + 1, place, pegs)
}
