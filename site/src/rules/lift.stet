// A lift is the one way that a band gets to the other side of a peg.
import math { pi }
import ./band { Band, avoids, is_taut, keeps_route }
import ./clearance { is_clear }
import ./collar { bends_around, collar }
import ./geometry { Point, side, surrounds, turn_at }
import ./hold { Hold }
import ./route { bends_among_fewer, cuts_corner }
import ./tighten { snap_tight }
import ./winding { after, before, corner_adds_a_turn, winding }

part proofs/lift

pub fn without(pegs: [Point], peg: Point) -> List<Point> { pegs.filter(other => other != peg) }

// The band has crossed this peg once, and no other.
pub spec fn is_lifted(band: Band, earlier: Band, peg: Point, pegs: [Point]) -> Bool {
  keeps_route(band, earlier, without(pegs, peg))
    and (winding(band.corners, peg) - winding(earlier.corners, peg)).abs() == 1
    and any led: Band {
      any hopped: Band {
        keeps_route(led, earlier, pegs)
          and is_hop(led, hopped, peg, pegs)
          and keeps_route(band, hopped, pegs)
      }
    }
}

// The band gains a single corner, whose triangle has this peg in it and no other.
spec fn is_hop(from: Band, to: Band, peg: Point, pegs: [Point]) -> Bool {
  keeps_route(to, from, without(pegs, peg))
    and (winding(to.corners, peg) - winding(from.corners, peg)).abs() == 1
    and any at in 0..to.corners.size {
      cuts_corner(to.corners, at, from.corners, without(pegs, peg))
    }
}

// The hand goes straight to the peg, and the band is lifted over that, and snaps tight.
// allow(slow-guard): The band checks each move, so that choosing it needs no proof.
pub fn lifted(take hold: Hold, peg: Point) -> Band {
  require hold.pegs.has(peg)

  spec pegs = (old hold).pegs
  claim is_lifted(result, (old hold).start, peg, pegs)
  claim avoids(result, pegs) and is_taut(result, pegs)

  hold.lead([peg])
  var ring = collar(peg)
  if has_on_right(hold, peg) { ring.reverse() }
  first = ring.find(hold.hand()) else panic("a hand that's led to a peg stops on its collar")
  ring = ring[first..] + ring[..first]

  // The band hops the peg with a triangle of the ring's corners, and then bends out to the rest.
  var band = copy hold.band
  band.add_corner(hold.at, ring[0], hold.pegs)
  band.add_corner(hold.at + 1, ring[4], hold.pegs)
  spec led = band
  hop(edit band, hold.at + 2, ring[8], peg, hold.pegs)
  spec hopped = band
  for step in 1..12 {
    invariant keeps_route(band, hopped, hold.pegs)

    if step % 4 != 0 { band.add_corner(hold.at + step, ring[step], hold.pegs) }
  }

  snap_tight(edit band, hold.pegs)
  proof one_hop_is_a_lift(hold.start, led, hopped, band, peg, hold.pegs)
  if not is_clear(band.corners, hold.pegs) { panic("a lift left a band in a peg") }
  band
}

// Which side of the band the peg is on, as seen along the hand's path. A loop that goes round the
// peg the other way takes the band across it, where one that goes the same way would twist it.
fn has_on_right(hold: Hold, peg: Point) -> Bool {
  (from, hand, to) =
    (before(hold.band.corners, hold.at), hold.hand(), after(hold.band.corners, hold.at))

  // The two strands may leave the hand along one line, and then the corner can't show which way it
  // turns. But leading a band about never changes how far it turns in all.
  turn = turning(hold.start.corners, except: none) - turning(hold.band.corners, except: hold.at)
  is_straight = side(from, hand, to) == 0 and turn.abs() < pi / 2.0

  // A hand that has pulled the band out to the right makes it turn left there.
  if is_straight or bends_around(from, hand, to, peg) {
    side(from, hand, peg) > 0
  } else {
    turn < 0.0
  }
}

// How far a closed line turns to the right, in radians, at all its corners.
fn turning(corners: [Point], except: Int?) -> F64 {
  var total = 0.0
  for at, b in corners {
    if at != except { total += turn_at(before(corners, at), b, after(corners, at)) }
  }

  total
}

// This is the one move that takes a band across a peg.
fn hop(edit band: Band, at: Int, corner: Point, peg: Point, pegs: [Point]) {
  require 0 <= at < band.corners.size
  require surrounds(before(band.corners, at), corner, band.corners[at], peg)
  claim is_hop(old band, band, peg, pegs)

  band.add_corner(at, corner, without(pegs, peg))
  proof corner_adds_a_turn(band.corners, at, peg)
}
