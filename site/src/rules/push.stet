// How a band gives way to a peg.
import ./band { Band, avoids, can_sweep, follows, winds_alike }
import ./clearance { is_clear, is_short_step }
import ./collar { way_round }
import ./geometry { Point }
import ./tighten { snap_tight }
import ./winding { before }

// Bends the band round every obstacle that presses into it. Returns false if that would take it
// across one of the pegs.
pub fn push_out(edit band: Band, obstacles: [Point], pegs: [Point]) -> Bool {
  claim winds_alike(band, old band, pegs)

  var at = 0
  while at < band.corners.size {
    invariant winds_alike(band, old band, pegs)

    (from, to) = (before(band.corners, at), band.corners[at])
    if way_round(from, to, obstacles) is some(corner) {
      if not can_sweep(from, corner, to, pegs) { return false }
      band.add_corner(at, corner, pegs)
    } else {
      at += 1
    }
  }

  true
}

// Has a taut band give way as the peg at `index` takes a step, after which the pegs are `moved`. It
// catches on whatever it's pushed into, and slips off whatever it no longer bends around. Returns
// false if it's jammed.
pub fn give_way(edit band: Band, pegs: [Point], moved: [Point], index: Int) -> Bool {
  proved require 0 <= index < pegs.size
    and moved.size == pegs.size
    and moved == pegs.with_item_at(index, moved[index])
  proved require is_short_step(pegs[index], moved[index]) and avoids(band, pegs)
  claim follows(band, moved, old band, pegs)
  claim if result { avoids(band, moved) }

  band.carry(pegs, index, moved[index])
  if not push_out(edit band, moved, moved) { return false }
  snap_tight(edit band, moved)
  is_clear(band.corners, moved)
}
