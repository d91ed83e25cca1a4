// What it means for a line to keep its route among the pegs. That says more than its windings do,
// since a loop can be caught though it winds round nothing. None of this is ever run.
import ./clearance {
  is_short_step, is_small_move, small_move_keeps_winding, stays_or_steps, stays_out_of,
}
import ./collar { bends_around }
import ./geometry { Point, covers }
import ./winding { after, before, corner_keeps_winding, winding }

part proofs/route

// A closed line and the pegs, at one moment.
pub data Scene { corners: List<Point>, pegs: List<Point> }

pub type Motion = bending | dragging | slipping

// The line never touches the center of a peg while it bends or is dragged. Slipping is only
// about where a line may move, and says nothing of its route.
pub spec fn is_move(motion: Motion, from: Scene, to: Scene) -> Bool {
  opaque

  match motion {
    :bending => is_bend(from, to)
    :dragging => is_bend(from, to) or is_nudge(from, to)
    :slipping => any at in 0..from.corners.size { slips_at(at, from, to) }
  }
}

// The pegs stand still, and the line gains or loses a corner.
pub spec fn is_bend(from: Scene, to: Scene) -> Bool {
  from.pegs == to.pegs
    and ((any at in 0..from.corners.size { cuts_corner(from.corners, at, to.corners, to.pegs) })
      or (any at in 0..to.corners.size { cuts_corner(to.corners, at, from.corners, to.pegs) }))
}

// `cut` is the line without its corner at `at`, whose triangle has no peg in it.
pub spec fn cuts_corner(corners: [Point], at: Int, cut: [Point], pegs: [Point]) -> Bool {
  0 <= at < corners.size and cut == corners[..at] + corners[at + 1..] and every peg in pegs {
    not covers(before(corners, at), corners[at], after(corners, at), peg)
  }
}

// The line starts outside every peg, and as seen from each, no corner moves as far as its radius.
pub spec fn is_nudge(from: Scene, to: Scene) -> Bool {
  from.pegs.size == to.pegs.size
    and from.corners.size == to.corners.size
    and every index, peg in from.pegs {
      stays_out_of(from.corners, peg) and every at, corner in from.corners {
        is_small_move(corner, peg, to.corners[at], to.pegs[index])
      }
    }
}

// The line bends around no peg at this corner, and moves only there, and only inward: any corners
// that take its place are in its triangle.
pub spec fn slips_at(at: Int, from: Scene, to: Scene) -> Bool {
  require 0 <= at < from.corners.size

  (a, b, c) = (before(from.corners, at), from.corners[at], after(from.corners, at))
  end = at + 1 + to.corners.size - from.corners.size
  if to.pegs != from.pegs or end < at { return false }
  if any peg in from.pegs { bends_around(a, b, c, peg) } { return false }

  to.corners[..at] == from.corners[..at]
    and to.corners[end..] == from.corners[at + 1..]
    and every added in at..end { covers(a, b, c, to.corners[added]) }
}

spec data Film { scenes: [Scene] }

spec fn shows(film: Film, motion: Motion, from: Scene, to: Scene) -> Bool {
  scenes = film.scenes
  if scenes.is_empty() or scenes[0] != from or scenes[scenes.size - 1] != to { return false }
  every at in 1..scenes.size { is_move(motion, scenes[at - 1], scenes[at]) }
}

// Some series of moves leads from one scene to the other.
pub spec fn leads_to(motion: Motion, from: Scene, to: Scene) -> Bool {
  opaque

  any film: Film { shows(film, motion, from, to) }
}

// One line can be bent into the other without crossing any of these pegs.
pub spec fn bends_into(from: [Point], to: [Point], pegs: [Point]) -> Bool {
  leads_to(:bending, Scene { corners: from, pegs }, Scene { corners: to, pegs })
}

// No bending of the line, or dragging of the pegs, could ever get it off them.
pub spec fn is_caught(scene: Scene) -> Bool {
  opaque

  every later: Scene {
    if leads_to(:dragging, scene, later) { later.corners.size > 0 }
  }
}

pub spec fn has_same_windings(a: Scene, b: Scene) -> Bool {
  a.pegs.size == b.pegs.size and every at in 0..a.pegs.size {
    winding(a.corners, a.pegs[at]) == winding(b.corners, b.pegs[at])
  }
}

// If these moves let a line slip over a peg, this would be false.
pub proof fn moves_keep_windings(from: Scene, to: Scene) {
  require leads_to(:dragging, from, to)
  claim has_same_windings(from, to)

  prove every film: Film {
    if shows(film, :dragging, from, to) { has_same_windings(from, to) }
  } by {
    film_keeps_windings(film, from, to, film.scenes.size - 1)
  }
}

pub proof fn wound_line_is_caught(scene: Scene, index: Int) {
  require 0 <= index < scene.pegs.size and winding(scene.corners, scene.pegs[index]) != 0
  claim is_caught(scene)

  prove every later: Scene {
    if leads_to(:dragging, scene, later) { later.corners.size > 0 }
  } by {
    moves_keep_windings(scene, later)
  }
}

pub proof fn caught_line_stays_caught(from: Scene, to: Scene) {
  require is_caught(from) and leads_to(:dragging, from, to)
  claim is_caught(to) and to.corners.size > 0
}
