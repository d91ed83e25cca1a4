// Tightening pulls the slack out of a band a corner at a time. When every corner that's left is
// held by a peg, no shorter band goes round the pegs in the same way.
import ./band { Band, can_sweep, is_taut, keeps_route, only_slips }
import ./collar { first_snag, way_round }
import ./geometry {
  Point, covers, covers_what_is_inside, is_past_chord, midpoint, part_way, squared_distance,
}
import ./route { one_move, slips_at }
import ./winding { after, before }

// A slack corner is pulled straight if its neighbors are within about this distance of it, and
// is otherwise only eased inward. A reach that grows lets someone watch the band shrink.
pub type Reach = Int where 0 <= it <= full_reach

pub const full_reach = 10_000

// A band that no peg holds shrinks until it has no corners left.
pub fn snap_tight(edit band: Band, pegs: [Point]) {
  claim keeps_route(band, old band, pegs) and only_slips(band, old band, pegs)
  claim is_taut(band, pegs)

  loop {
    if not tighten(edit band, pegs, full_reach) { return }
  }
}

// Goes once round the band. Returns false if it found no slack.
pub fn tighten(edit band: Band, pegs: [Point], reach: Reach) -> Bool {
  claim keeps_route(band, old band, pegs) and only_slips(band, old band, pegs)
  claim result == not is_taut(old band, pegs)
  claim result or band == old band

  var was_slack = false
  for at in reverse 0..band.corners.size {
    if tighten_corner(edit band, at, pegs, reach) { was_slack = true }
  }

  was_slack
}

// The corner at `hand` stays where it is, though its index may change.
pub fn snap_tight_in_hand(edit band: Band, edit hand: Int, pegs: [Point]) {
  require 0 <= hand < band.corners.size
  claim keeps_route(band, old band, pegs) and only_slips(band, old band, pegs)
  claim 0 <= hand < band.corners.size and band.corners[hand] == (old band).corners[old hand]
  claim every at in 0..band.corners.size { at == hand or band.is_held(at, pegs) }

  loop {
    var was_slack = false
    for at in reverse 0..band.corners.size {
      size = band.corners.size
      if at == hand or not tighten_corner(edit band, at, pegs, full_reach) { continue }
      if at < hand { hand += band.corners.size - size }
      was_slack = true
    }

    if not was_slack { return }
  }
}

fn tighten_corner(edit band: Band, at: Int, pegs: [Point], reach: Reach) -> Bool {
  require 0 <= at < band.corners.size
  claim keeps_route(band, old band, pegs)

  // The band doesn't let go of a peg that it bends around.
  claim result == not (old band).is_held(at, pegs)
  claim result or band == old band
  claim only_slips(band, old band, pegs)

  // The rest of the band stays where it is.
  claim band.corners.starts_with((old band).corners[..at])
  claim band.corners.ends_with((old band).corners[at + 1..])

  if band.is_held(at, pegs) { return false }
  if eased_place(band.corners, at, pegs, reach) is some(place) {
    band.add_corner(at, place, pegs)

    // allow(slow-guard): The band checks each move, so that choosing it needs no proof.
    band.drop_corner(at + 1, pegs)
  } else {
    pull_straight(edit band, at, pegs)
  }

  prove slips_at(at, (old band).among(pegs), band.among(pegs))
  proof one_move(:slipping, (old band).among(pegs), band.among(pegs))
  true
}

// Up to halfway from a corner to straight, as the reach grows. It's none if the corner is within
// reach, or a peg is in the way.
fn eased_place(corners: [Point], at: Int, pegs: [Point], reach: Reach) -> Point? {
  (a, b, c) = (before(corners, at), corners[at], after(corners, at))
  if squared_distance(a, b) + squared_distance(b, c) <= 2 * reach * reach { return none }

  place = part_way(b, midpoint(a, c), min(reach, 500))
  is_free = covers(a, b, c, place)
    and way_round(a, place, pegs) is none
    and way_round(place, c, pegs) is none
    and can_sweep(a, place, b, pegs)
    and can_sweep(place, b, c, pegs)
  if is_free { place } else { none }
}

// Replaces a slack corner with whatever the band catches on as it straightens.
// allow(slow-guard): The band checks each move, so that choosing it needs no proof.
fn pull_straight(edit band: Band, at: Int, pegs: [Point]) {
  claim keeps_route(band, old band, pegs)

  (corner, next) = (band.corners[at], after(band.corners, at))
  spec was = band.corners
  var slack_at = at
  while first_snag(before(band.corners, slack_at), corner, next, pegs) is some(snag) {
    invariant at <= slack_at and band.corners.size == was.size + slack_at - at
    invariant band.corners[..at] == was[..at] and band.corners[slack_at..] == was[at..]
    invariant every added in at..slack_at {
      is_past_chord(before(was, at), corner, next, band.corners[added])
    }

    proof covers_what_is_inside(before(was, at), corner, next, before(band.corners, slack_at), snag)
    band.add_corner(slack_at, snag, pegs)
    slack_at += 1
  }

  band.drop_corner(slack_at, pegs)
}
