// The peg that's being dragged, and the pace at which it follows the pointer's path.
import ../design/course { Course }
import ../design/drag { Grip, steps_a_frame }
import ../rules/board { Board }
import ../rules/geometry { Point }
import ./desk
import ./studio
import ./touch { Touch }

// A peg that's let go covers about the board's width at once, unless that would hold the page up.
const hurried_steps = 130
const longest_hurry = 200ms

// One that's been let go lasts until its peg has finished the path.
data Drag { course: Course, start: Board, is_let_go: Bool = false }

var current: Drag? = none

pub live grip: Grip? = @current?.course.grip
pub live is_finishing = @current is some(drag) and drag.is_let_go

pub fn begin(peg: Point) {
  course = studio.grab(peg)
  @current = Drag { course, start: desk.board }
}

pub fn extend(touches: [Touch]) {
  if edit @current is some(drag) {
    for touch in touches { drag.course.extend(touch.spot, desk.board.pegs) }
  }
}

pub fn let_go() {
  if edit @current is some(drag) { drag.is_let_go = true }
  hurry()
}

pub fn cancel() {
  if @current is some(drag) { desk.preview(drag.start) }
  @current = none
}

// Takes a peg that's been let go as far as it can go at once.
pub fn hurry() {
  steps = steps_a_frame(desk.board, @grip else return)
  start = Clock.monotonic()
  for _ in 0..hurried_steps.ceil_div(steps) {
    if @is_finishing and Clock.monotonic() - start < longest_hurry { advance() }
  }
}

// Takes a peg that's been let go all the way, however long that holds the page up.
pub fn finish() {
  while @is_finishing { advance() }
}

// On a busy board, a peg trails behind the pointer, so that the page stays smooth.
task follow_pointer {
  run while @current is not none and not @is_finishing

  loop {
    _ = await Window.next_frame()
    advance()
  }
}

// This doesn't wait for frames, which may be far apart, or never come in a hidden tab.
task finish_path {
  run while @is_finishing

  loop {
    await sleep(1ms)
    advance()
  }
}

fn advance() {
  if edit @current is some(drag) { studio.drag(edit drag.course) }
  if @current is some(drag) and drag.is_let_go and drag.course.places.is_empty() {
    studio.put_down(drag.course.grip, drag.start)
    desk.finish_change(drag.start)
    @current = none
  }
}
