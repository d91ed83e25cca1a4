// The pegs and the bands on them. Everything that the page shows or saves is a Board.
import ./band { Band, avoids, follows, follows_step, is_taut, keeps_route, only_slips }
import ./clearance { is_clear, is_short_step }
import ./collar { cuts_any_collar }
import ./family { Dye }
import ./geometry { Point, center, squared_distance }
import ./hold { Hold }
import ./lift { is_lifted, lifted }
import ./push { give_way, is_to_one_side, make_room }
import ./route { bending_is_dragging, caught_by_more, caught_line_stays_caught, is_caught }
import ./tighten { Reach, full_reach, tighten }
import ./winding { winding }

part proofs/board

// How far from the center a peg may stand.
pub const field_radius = 2900

// This leaves a band room to pass between two collars.
pub const peg_gap = 170

// These keep dragging smooth.
pub const max_pegs = 150
pub const max_bands = 72

pub type Refusal = no_room | too_many_pegs | too_many_bands

pub type Board { pub readonly pegs: List<Point>, pub readonly bands: List<Band> }
  // A band never passes through a peg.
  claim every band in @bands { avoids(band, @pegs) }
  // Nor does a peg pass through another.
  claim every i in 0..@pegs.size {
    every j in 0..@pegs.size { i == j or are_apart(@pegs[i], @pegs[j]) }
  }

// Each band goes round these pegs as it did, and so winds round each as often.
pub spec fn keep_routes(bands: [Band], earlier: [Band], pegs: [Point]) -> Bool {
  bands.size == earlier.size
    and every at in 0..bands.size { keeps_route(bands[at], earlier[at], pegs) }
}

// Each band has let go of a peg only when it no longer bent around it.
spec fn only_slip(bands: [Band], earlier: [Band], pegs: [Point]) -> Bool {
  bands.size == earlier.size and every at in 0..bands.size {
    only_slips(bands[at], earlier[at], pegs)
      and if is_taut(earlier[at], pegs) { bands[at] == earlier[at] }
  }
}

// No band that was caught has been set free, even one that winds round nothing.
pub spec fn frees_no_band(board: Board, earlier: Board) -> Bool {
  board.bands.size == earlier.bands.size and every at, band in board.bands {
    if is_caught(earlier.bands[at].among(earlier.pegs)) {
      is_caught(band.among(board.pegs)) and not band.corners.is_empty()
    }
  }
}

// Each band winds round each of the board's pegs as it did round the spot where that now stands.
pub spec fn keeps_sides(board: Board, earlier: Board) -> Bool {
  board.bands.size == earlier.bands.size and every at, band in earlier.bands {
    every peg in board.pegs {
      if is_to_one_side(band.corners, peg) {
        winding(board.bands[at].corners, peg) == winding(band.corners, peg)
      }
    }
  }
}

pub fn Board.new() -> Board { Board { pegs: [], bands: [] } }

pub fn is_in_field(place: Point) -> Bool {
  squared_distance(place, center) <= field_radius * field_radius
}

pub fn are_apart(a: Point, b: Point) -> Bool { squared_distance(a, b) >= peg_gap * peg_gap }

// Whether there's room at `place` for the peg that has, or will have, this index.
pub fn can_stand(pegs: [Point], index: Int, place: Point) -> Bool {
  claim if result {
    every at in 0..pegs.size {
      at == index or (are_apart(pegs[at], place) and are_apart(place, pegs[at]))
    }
  }

  for at, peg in pegs {
    if at != index and not are_apart(peg, place) { return false }
  }

  is_in_field(place)
}

pub fn Board.add_peg(edit self, place: Point) { @add_pegs([place]) }

// Any band that's lying there is nudged aside.
pub fn Board.add_pegs(edit self, places: [Point]) {
  claim if fails { self == old self } else { @pegs == old @pegs + places }
  claim keep_routes(@bands, old @bands, old @pegs)
  claim frees_no_band(self, old self) and keeps_sides(self, old self)

  var pegs = copy @pegs
  for place in places {
    if not can_stand(pegs, pegs.size, place) { fail Refusal.no_room }
    if pegs.size >= max_pegs { fail Refusal.too_many_pegs }
    pegs.push(place)
  }

  var bands = List<Band>()
  for band in @bands {
    var nudged = band
    if not make_room(edit nudged, @pegs, places) or not is_clear(nudged.corners, pegs) {
      fail Refusal.no_room
    }

    bands.push(nudged)
  }

  self = Board { pegs, bands }
}

// The bands that it held are left slack.
pub fn Board.pull_peg(edit self, peg: Point) {
  claim @pegs == (old @pegs).filter(other => other != peg) and @bands == old @bands

  @pegs.retain(other => other != peg)
}

// Moves a peg by less than its radius, so that it can't jump a band. It's none if there's no room,
// or a band jams.
pub fn Board.after_step(take self, index: Int, to: Point) -> Board? {
  require 0 <= index < @pegs.size and is_short_step(@pegs[index], to)
  claim if result is some(board) {
    board.pegs == (old @pegs).with_item_at(index, to)
      and all_follow_step(board.bands, board.pegs, old @bands, old @pegs)
  }

  claim if result is some(board) { frees_no_band(board, old self) }

  if not can_stand(@pegs, index, to) { return none }
  Board { pegs, bands: earlier } = take self
  var moved = copy pegs, bands = earlier
  moved[index] = to
  for at in 0..bands.size {
    invariant every done in 0..at {
      avoids(bands[done], moved) and follows_step(bands[done], moved, (old @bands)[done], pegs)
    }

    if not give_way(edit bands[at], pegs, moved, index) { return none }
  }

  Board { pegs: moved, bands }
}

pub spec fn all_follow(board: Board, earlier: Board) -> Bool {
  board.bands.size == earlier.bands.size
    and every at, band in board.bands { follows(band, board.pegs, earlier.bands[at], earlier.pegs) }
}

spec fn all_follow_step(
  bands: [Band],
  pegs: [Point],
  earlier: [Band],
  earlier_pegs: [Point],
) -> Bool {
  bands.size == earlier.size
    and every at in 0..bands.size { follows_step(bands[at], pegs, earlier[at], earlier_pegs) }
}

pub fn Board.add_band(edit self, take band: Band) {
  claim if fails {
    self == old self
  } else {
    @bands == old @bands + [old band] and @pegs == old @pegs
  }

  spec has_room = avoids(old band, old @pegs) and not cuts_any_collar((old band).corners, old @pegs)
  claim succeeds == (has_room and old @bands.size < max_bands)

  if @bands.size >= max_bands { fail Refusal.too_many_bands }
  if not is_clear(band.corners, @pegs) or cuts_any_collar(band.corners, @pegs) {
    fail Refusal.no_room
  }

  @bands.push(band)
}

pub fn Board.take_off(edit self, family_id: Int) {
  claim @pegs == old @pegs and @bands == (old @bands).filter(band => band.family.id != family_id)

  @bands.retain(band => band.family.id != family_id)
}

// Lifts the band at `index`, which is the one in hand, over a peg.
pub fn Board.lift(edit self, index: Int, take hold: Hold, peg: Point) {
  require 0 <= index < @bands.size and hold.start == @bands[index] and hold.pegs == @pegs
  claim @pegs == old @pegs and @bands == (old @bands).with_item_at(index, @bands[index])
  claim is_lifted(@bands[index], (old @bands)[index], peg, @pegs) and is_taut(@bands[index], @pegs)

  @bands[index] = lifted(hold, peg)
}

pub fn Board.dye(edit self, family_id: Int, dye: Dye) {
  claim @pegs == old @pegs and @bands.size == old @bands.size
  claim every at, band in @bands { band.corners == (old @bands)[at].corners }

  for edit band in @bands {
    if band.family.id == family_id { band.family.dye = dye }
  }
}

// Takes some slack out of every band. Returns false if there was none.
pub fn Board.tighten(edit self, reach: Reach) -> Bool {
  claim @pegs == old @pegs and keep_routes(@bands, old @bands, @pegs)
  claim only_slip(@bands, old @bands, @pegs) and frees_no_band(self, old self)
  claim result or every band in @bands { is_taut(band, @pegs) }

  // A band that winds round a peg never falls off.
  claim every at in 0..@bands.size {
    every peg in @pegs {
      winding((old @bands)[at].corners, peg) == 0 or not @bands[at].corners.is_empty()
    }
  }

  var was_slack = false
  for at in 0..@bands.size {
    if tighten(edit @bands[at], @pegs, reach) {
      if not is_clear(@bands[at].corners, @pegs) { panic("tightening pulled a band into a peg") }
      was_slack = true
    }
  }

  was_slack
}

pub fn Board.snap_tight(edit self) {
  claim @pegs == old @pegs and keep_routes(@bands, old @bands, @pegs)
  claim only_slip(@bands, old @bands, @pegs) and frees_no_band(self, old self)
  claim every band in @bands { is_taut(band, @pegs) }

  loop {
    if not @tighten(full_reach) { return }
  }
}

// Forgets the bands that have shrunk to nothing.
pub fn Board.sweep_up(edit self) {
  claim @pegs == old @pegs and @bands == (old @bands).filter(band => not band.corners.is_empty())

  @bands.retain(band => not band.corners.is_empty())
}

// The board as it will be when its bands have come to rest.
pub fn Board.settled(self) -> Board {
  claim result.pegs == @pegs and every band in result.bands { is_taut(band, @pegs) }

  // Its bands are the same ones on the same routes, less any that have shrunk to nothing.
  claim any taut: Board {
    keep_routes(taut.bands, @bands, @pegs)
      and only_slip(taut.bands, @bands, @pegs)
      and result.bands == taut.bands.filter(band => not band.corners.is_empty())
  }

  // So a band that's caught is never lost.
  claim every band in @bands {
    if is_caught(band.among(@pegs)) {
      any taut in result.bands { keeps_route(taut, band, @pegs) }
    }
  }

  var board = self
  board.snap_tight()
  board.sweep_up()
  board
}
