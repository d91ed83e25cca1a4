// A lift is the one way that a band gets to the other side of a peg.
import math { pi }
import ./band { Band, avoids, is_taut, keeps_route }
import ./clearance { is_clear }
import ./collar { bends_around, collar }
import ./geometry { Point, side }
import ./hold { Hold }
import ./route { cuts_corner }
import ./tighten { snap_tight }
import ./winding { after, before, winding }

pub fn without(pegs: [Point], peg: Point) -> List<Point> { pegs.filter(other => other != peg) }

// The band has crossed this peg once, and no other.
pub spec fn is_lifted(band: Band, earlier: Band, peg: Point, pegs: [Point]) -> Bool {
  keeps_route(band, earlier, without(pegs, peg))
    and (winding(band.corners, peg) - winding(earlier.corners, peg)).abs() == 1
    and any led: Band {
      any hopped: Band {
        keeps_route(led, earlier, pegs)
          and is_hop(led, hopped, peg, pegs)
          and keeps_route(band, hopped, pegs)
      }
    }
}

// The band gains a single corner, whose triangle has no peg in it but this one.
spec fn is_hop(from: Band, to: Band, peg: Point, pegs: [Point]) -> Bool {
  any at in 0..to.corners.size {
    cuts_corner(to.corners, at, from.corners, without(pegs, peg))
  }
}

// The hand goes straight to the peg, and the band is lifted over that, and snaps tight.
pub fn lifted(take hold: Hold, peg: Point) -> Band {
  spec pegs = (old hold).pegs
  claim is_lifted(result, (old hold).start, peg, pegs)
  claim avoids(result, pegs) and is_taut(result, pegs)

  hold.lead([peg])
  var ring = collar(peg)
  if has_on_right(hold, peg) { ring.reverse() }
  first = ring.find(hold.hand()) else panic("a hand that's led to a peg stops on its collar")

  var band = hold.band
  loop_round(edit band, hold.at, ring[first..] + ring[..first], peg, hold.pegs)
  snap_tight(edit band, hold.pegs)
  if not is_clear(band.corners, hold.pegs) { panic("a lift left a band in a peg") }
  band
}

// Which side of the band the peg is on, as seen along the hand's path. A loop that goes round the
// peg the other way takes the band across it, where one that goes the same way would twist it.
fn has_on_right(hold: Hold, peg: Point) -> Bool {
  (from, hand, to) =
    (before(hold.band.corners, hold.at), hold.hand(), after(hold.band.corners, hold.at))

  // The two strands may leave the hand along one line, and then the corner can't show which way it
  // turns. But leading a band about never changes how far it turns in all.
  turn = turning(hold.start.corners, except: none) - turning(hold.band.corners, except: hold.at)
  is_straight = side(from, hand, to) == 0 and turn.abs() < pi / 2.0

  // A hand that has pulled the band out to the right makes it turn left there.
  if is_straight or bends_around(from, hand, to, peg) {
    side(from, hand, peg) > 0
  } else {
    turn < 0.0
  }
}

// How far a closed line turns to the right, in radians, at all its corners.
fn turning(corners: [Point], except: Int?) -> F64 {
  var total = 0.0
  for at, b in corners {
    if at == except { continue }
    (a, c) = (before(corners, at), after(corners, at))
    ahead = (b.x - a.x) * (c.x - b.x) + (b.y - a.y) * (c.y - b.y)
    total += F64(side(a, b, c)).atan2(F64(ahead))
  }

  total
}

// Has the band go once round the peg's `ring`, which begins with the corner at `at`. It hops the
// peg with a triangle of the ring's corners, and then bends out to the rest.
// allow(slow-guard): The band checks each move, so that choosing it needs no proof.
fn loop_round(edit band: Band, at: Int, ring: [Point], peg: Point, pegs: [Point]) {
  claim is_lifted(band, old band, peg, pegs)

  band.add_corner(at, ring[0], pegs)
  band.add_corner(at + 1, ring[4], pegs)
  band.add_corner(at + 2, ring[8], without(pegs, peg))
  for step in 1..12 {
    if step % 4 != 0 { band.add_corner(at + step, ring[step], pegs) }
  }
}
