// Draw, from press to release. A tap adds or pulls a peg. A press that moves drags the peg that
// it's on, or else draws a line.
import ../design/pen { Stroke, line_through }
import ../rules/geometry { Point }
import ./desk
import ./peg_drag
import ./studio
import ./touch { Stage, Touch, peg_under }

import widgets/toasts

const longest_line = 1500

var drawing: Stroke? = none

pub live is_busy = @drawing is not none or peg_drag.grip is not none

// The line that's being drawn, and the way that it would close if it were let go now.
pub live line = match @drawing {
  some(stroke) => line_through(stroke.places, desk.board.pegs)
  none => List<Point>()
}

pub live way_home = match @drawing {
  some(stroke) => line_through(stroke.way_home(), desk.board.pegs)
  none => List<Point>()
}

pub fn hear(stage: Stage) {
  match stage {
    :press => {}
    :tap(touch) => match peg_under(touch) {
      some(peg) => studio.pull_peg(peg)
      none => studio.add_peg(touch.place())
    }
    :set_off(start) => match peg_under(start) {
      some(peg) => peg_drag.begin(peg)
      none => @drawing = Stroke(start.spot)
    }
    :move(touches) => if @drawing is none { peg_drag.extend(touches) } else { extend_line(touches) }
    :let_go => if @drawing is none { peg_drag.let_go() } else { close_line() }
    :cancel => if @drawing is none { peg_drag.cancel() } else { @drawing = none }
  }
}

fn extend_line(touches: [Touch]) {
  if edit @drawing is some(stroke) {
    for touch in touches { stroke.extend(touch.spot, desk.board.pegs) }
  }

  if @line.size >= longest_line {
    toasts.show("That's as long as a band can be.")
    close_line()
  }
}

fn close_line() {
  if @drawing.take() is some(stroke) { studio.add_loop(stroke.closed()) }
}
