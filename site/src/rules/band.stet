// A band is a closed line. Other files can change it only by the moves here, and none of those can
// take it across a peg that it's given. Only a lift leaves one out.
import ./clearance { is_short_step, stays_out_of }
import ./collar { bends_around, is_on_collar }
import ./family { Family }
import ./geometry { Point, covers }
import ./route { Scene, bends_into, has_same_windings, is_nudge, leads_to, one_move, step_is_nudge }
import ./winding { after, before, corner_keeps_winding, winding }

pub type Band { pub readonly corners: List<Point>, pub family: Family }

pub fn Band.new(take corners: List<Point>, family: Family = Family {}) -> Band {
  Band { corners, family }
}

pub spec fn winds_alike(a: Band, b: Band, pegs: [Point]) -> Bool {
  every peg in pegs { winding(a.corners, peg) == winding(b.corners, peg) }
}

pub spec fn Band.among(self, pegs: [Point]) -> Scene { Scene { corners: @corners, pegs } }

// It's the earlier band, bent without crossing any of these pegs.
pub spec fn keeps_route(band: Band, earlier: Band, pegs: [Point]) -> Bool {
  band.family == earlier.family
    and winds_alike(band, earlier, pegs)
    and bends_into(earlier.corners, band.corners, pegs)
}

// The same, where the pegs have moved too. This doesn't say which way they went.
pub spec fn follows(band: Band, pegs: [Point], earlier: Band, earlier_pegs: [Point]) -> Bool {
  band.family == earlier.family
    and has_same_windings(band.among(pegs), earlier.among(earlier_pegs))
    and leads_to(:dragging, earlier.among(earlier_pegs), band.among(pegs))
}

// Here they went straight to their places, by one nudge.
pub spec fn follows_step(band: Band, pegs: [Point], earlier: Band, earlier_pegs: [Point]) -> Bool {
  follows(band, pegs, earlier, earlier_pegs) and any nudged: Band {
    is_nudge(earlier.among(earlier_pegs), nudged.among(pegs)) and keeps_route(band, nudged, pegs)
  }
}

// The band has come from the earlier one a corner at a time, and each was one where it no longer
// bent around a peg.
pub spec fn only_slips(band: Band, earlier: Band, pegs: [Point]) -> Bool {
  leads_to(:slipping, earlier.among(pegs), band.among(pegs))
}

pub spec fn avoids(band: Band, pegs: [Point]) -> Bool {
  every peg in pegs { stays_out_of(band.corners, peg) }
}

// Whether the band bends around some peg at this corner.
pub fn Band.is_held(self, at: Int, pegs: [Point]) -> Bool {
  require 0 <= at < @corners.size

  (a, b, c) = (before(@corners, at), @corners[at], after(@corners, at))
  pegs.any(peg => bends_around(a, b, c, peg))
}

// A taut band is straight except where a peg bends it.
pub spec fn is_taut(band: Band, pegs: [Point]) -> Bool {
  every at in 0..band.corners.size { band.is_held(at, pegs) }
}

pub fn Band.is_slack(self, pegs: [Point]) -> Bool {
  claim result == not is_taut(self, pegs)

  for at in 0..@corners.size {
    if not @is_held(at, pegs) { return true }
  }

  false
}

// Whether a band can sweep over this triangle without crossing the center of a peg.
pub fn can_sweep(a: Point, b: Point, c: Point, pegs: [Point]) -> Bool {
  pegs.all(peg => not covers(a, b, c, peg))
}

// Bends the edge that ends at `at`, so that it goes by way of a new corner.
pub fn Band.add_corner(edit self, at: Int, corner: Point, pegs: [Point]) {
  require 0 <= at < @corners.size
  require can_sweep(before(@corners, at), corner, @corners[at], pegs)
  claim @corners == (old @corners)[..at] + [corner] + (old @corners)[at..]
  claim keeps_route(self, old self, pegs)

  @corners.insert(at, corner)
  proof one_move(:bending, (old self).among(pegs), @among(pegs))
  prove every peg in pegs { winding(@corners, peg) == winding(old @corners, peg) } by {
    corner_keeps_winding(@corners, at, peg)
  }
}

// This is the only way that a band loses a corner, and so the only way that it lets go of a peg.
pub fn Band.drop_corner(edit self, at: Int, pegs: [Point]) {
  require 0 <= at < @corners.size
  require not @is_held(at, pegs)
  require can_sweep(before(@corners, at), @corners[at], after(@corners, at), pegs)
  claim @corners == (old @corners)[..at] + (old @corners)[at + 1..]
  claim keeps_route(self, old self, pegs)

  _ = @corners.remove(at)
  proof one_move(:bending, (old self).among(pegs), @among(pegs))
  prove every peg in pegs { winding(@corners, peg) == winding(old @corners, peg) } by {
    corner_keeps_winding(old @corners, at, peg)
  }
}

// The peg at `index` takes a step, and the corners that rest on it go along.
pub fn Band.carry(edit self, pegs: [Point], index: Int, to: Point) {
  proved require 0 <= index < pegs.size and is_short_step(pegs[index], to) and avoids(self, pegs)

  spec moved = pegs.with_item_at(index, to)
  claim is_nudge((old self).among(pegs), @among(moved)) and follows(self, moved, old self, pegs)

  from = pegs[index]
  for at in 0..@corners.size {
    corner = @corners[at]
    if is_on_collar(corner, from) {
      @corners[at] = Point(corner.x + to.x - from.x, corner.y + to.y - from.y)
    }
  }

  proof step_is_nudge((old self).among(pegs), @among(moved), from, to)
}

// The same goes for a band that stays where it is.
pub proof fn staying_follows(band: Band, pegs: [Point], index: Int, to: Point) {
  require 0 <= index < pegs.size and is_short_step(pegs[index], to) and avoids(band, pegs)

  spec moved = pegs.with_item_at(index, to)
  claim is_nudge(band.among(pegs), band.among(moved)) and follows(band, moved, band, pegs)

  step_is_nudge(band.among(pegs), band.among(moved), pegs[index], to)
}
