// Turns presses, moves and releases on the board into changes to it.
import ../design/pen
import ../rules/geometry { Point, distance }
import ./studio

// A stroke gets a new point each time that the pen has gone this far.
const pen_spacing = 50.0

type Gesture = idle | drawing(stroke: List<Point>)

var gesture = Gesture.idle

// The line that's being drawn, and the way that it would close if it were let go now.
pub live line = match @gesture {
  :drawing(stroke) => pen.line_through(stroke, studio.board.pegs)
  else => List<Point>()
}

pub live way_home = pen.way_home(@line, studio.board.pegs)

pub fn press(place: Point) { @gesture = :drawing([place]) }

pub fn move_to(place: Point) {
  if edit @gesture is :drawing(stroke) and distance(stroke[stroke.size - 1], place) >= pen_spacing {
    stroke.push(place)
  }
}

pub fn release() {
  if @gesture is :drawing(_) { studio.add_loop(@line + @way_home) }
  @gesture = :idle
}

pub fn cancel() { @gesture = :idle }
