// What lights up on the board, to show what a gesture has hold of, or would have.
import ../design/grasp { Grasp }
import ../design/twins { twins }
import ../rules/geometry { Point }
import ./desk
import ./hand
import ./peg_drag
import ./reshape
import ./studio
import ./touch { Touch, peg_under }

// Where a drag would begin.
live aim: Touch? = if hand.pressed is none { hand.hovering } else { hand.pressed }

// Where a drag would take hold of a band.
pub live grasp: Grasp? = match @aim {
  some(touch) if hand.mode == :reshape => reshape.band_under(touch)
  else => none
}

// These are the pegs' indexes.
pub live pegs = match hand.mode {
  :draw => with_twins(peg_to_drag())
  :reshape => if reshape.is_busy {
    reshape.pegs_to_lift_over
  } else {
    with_twins(peg_to_lift_off())
  }
}

pub live mark: Point? = if peg_drag.grip is some(grip) { studio.mark_for(grip) } else { none }

fn peg_to_drag() -> Point? {
  if peg_drag.grip is some(grip) { grip.peg(desk.board.pegs) } else { peg_under(try @aim) }
}

fn peg_to_lift_off() -> Point? {
  touch = try hand.hovering
  if reshape.bend_under(touch) is none { none } else { peg_under(touch) }
}

fn with_twins(peg: Point?) -> List<Int> {
  twins(peg else return [], desk.repeat, desk.board.pegs).map(twin => twin.index)
}
