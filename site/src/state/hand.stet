// Turns presses, moves and releases on the board into changes to it.
import ../design/grasp { Bend, Grasp, band_near, bend_near }
import ../design/handful { Handful }
import ../design/pen { Stroke, line_through }
import ../design/plane { Spot }
import ../design/twins { twins }
import ../rules/band { Band }
import ../rules/geometry { Point }
import ./clicks
import ./desk
import ./peg_drag
import ./studio
import ./touch { Device, Touch, peg_under }

import widgets/toasts

const longest_line = 1500

pub table Mode | label: Str | advice: Str {
  draw         | "Draw"     | "Draw a loose loop among the pegs, and let go. Drag a peg to move it. Tap to add one, or to pull one out."
  reshape      | "Reshape"  | "Drag a band onto a peg, and let go to hook it on. To lift it off, tap the band and then one of its pegs."
}

// The bands have yet to be led along the `trail`, which ends at the latest touch.
data Holding { handful: Handful, trail: List<Spot>, touch: Touch }

// A press is a tap until it has moved, unless it's the second half of a double click.
data Press { start: Touch, trail: List<Spot>, is_second_half: Bool }

// The last two are Reshape's.
type Gesture = idle | pressing(Press) | drawing(Stroke) | holding(Holding) | empty_handed

pub var mode = Mode.draw

// Only the device that began a gesture can move it or end it.
var gesture = Gesture.idle
var holder = Device.keys

var hover: Touch? = none

pub live is_busy = @gesture is not :idle or peg_drag.grip is not none

pub live is_finishing = peg_drag.is_finishing

// The line that's being drawn, and the way that it would close if it were let go now.
pub live line = match @gesture {
  :drawing(stroke) => line_through(stroke.places, desk.board.pegs)
  else => List<Point>()
}

pub live way_home = match @gesture {
  :drawing(stroke) => line_through(stroke.way_home(), desk.board.pegs)
  else => List<Point>()
}

// These are drawn in place of the board's bands that have the same indexes.
pub live bands_in_hand = match @gesture {
  :holding(holding) => holding.handful.bands()
  else => Map<Int, Band>()
}

// Where a drag would take hold of a band.
pub live grasp: Grasp? = match @gesture {
  :idle if @mode == :reshape and @hover is some(touch) => band_under(touch)
  :pressing(it) if @mode == :reshape => band_under(it.start)
  else => none
}

// The indexes of the pegs that are in hand, or would be after a press, or that bands are held on.
pub live lit_pegs = match (@gesture, peg_in_hand()) {
  (_, none) => List<Int>()
  (:holding(holding), some(peg)) => holding.handful.pegs_for(peg)
  (_, some(peg)) => twins(peg, desk.repeat, desk.board.pegs).map(twin => twin.index)
}

pub live lit_mark: Point? = if peg_drag.grip is some(grip) { studio.mark_for(grip) } else { none }

fn peg_in_hand() -> Point? {
  if peg_drag.grip is some(grip) { return grip.peg(desk.board.pegs) }
  match @gesture {
    :idle if @mode == :draw => peg_under(try @hover)
    :idle if @hover is some(touch) and bend_under(touch) is not none => peg_under(touch)
    :pressing(it) if @mode == :draw => peg_under(it.start)
    :holding(holding) => peg_to_lift_over(holding.touch)
    else => none
  }
}

// A pointer that has left the board isn't on a peg at its rim.
fn peg_to_lift_over(touch: Touch) -> Point? {
  peg = try peg_under(touch)
  if touch.spot.distance(Spot.of(peg)) <= touch.reach() { peg } else { none }
}

fn band_under(touch: Touch) -> Grasp? {
  band_near(desk.board, touch.place(), touch.reach(), studio.picked?.id)
}

// The picked band's bend that a tap here would lift.
fn bend_under(touch: Touch) -> Bend? {
  bend_near(desk.board, touch.place(), try peg_under(touch), try studio.picked?.family)
}

pub fn choose_mode(chosen: Mode) { @mode = chosen }

// A pointer takes over from the keys, but the first finger down has the board until it lifts.
pub fn press(touch: Touch) {
  peg_drag.hurry()
  if @is_finishing or (@is_busy and @holder != :keys and @holder != touch.device) { return }
  cancel()
  @holder = touch.device
  @gesture = :pressing(Press {
    start: touch,
    trail: [touch.spot],
    is_second_half: clicks.is_second_half(touch),
  })

  // Only a taut band can be held, so any that are still shrinking finish at once.
  if @mode == :reshape { desk.preview(desk.board_at_rest()) }
}

pub fn move_through(touches: [Touch]) {
  for touch in touches { move_to(touch) }
  if @gesture is :drawing(stroke) and @line.size >= longest_line {
    toasts.show("That's as long as a band can be.")
    studio.add_loop(stroke.closed())
    @gesture = :idle
  }

  if edit @gesture is :holding(holding) {
    holding.handful.lead(replace(edit holding.trail, [])) catch _ {
      toasts.show("That's as far as a band can be led, so it has snapped back.")
      return cancel()
    }
  }
}

fn move_to(touch: Touch) {
  if @is_busy and @holder != touch.device { return }
  @hover = touch
  if @is_finishing { return }
  if @gesture is :pressing(it) and it.start.spot.distance(touch.spot) > touch.tolerance {
    @gesture = begin_moving(it.start, it.trail)
  }

  if edit @gesture is :pressing(it) { it.trail.push(touch.spot) }
  if edit @gesture is :drawing(stroke) { stroke.extend(touch.spot, desk.board.pegs) }
  peg_drag.extend(touch.spot)
  if edit @gesture is :holding(holding) {
    holding.trail.push(touch.spot)
    holding.touch = touch
  }
}

// Even the moves that are too small to end a tap can take a finger round a peg.
fn begin_moving(start: Touch, trail: [Spot]) -> Gesture {
  if @mode == :reshape {
    found = band_under(start) else return :empty_handed
    return :holding(Holding { handful: studio.take_hold(found), trail, touch: start })
  }

  if peg_under(start) is some(peg) {
    peg_drag.begin(peg)
    for spot in trail { peg_drag.extend(spot) }
    return :idle
  }

  var stroke = Stroke(start.spot)
  for spot in trail { stroke.extend(spot, desk.board.pegs) }
  :drawing(stroke)
}

// This can hold the page up, so it's only for when the board is about to be replaced.
pub fn finish_or_cancel() {
  peg_drag.finish()
  cancel()
}

pub fn release(touch: Touch) {
  if @holder != touch.device or @is_finishing { return }
  match copy @gesture {
    :idle => peg_drag.let_go()
    :pressing(it) => if not it.is_second_half {
      clicks.note_tap(it.start.spot, touch.time)
      tap(it.start)
    }
    :drawing(stroke) => studio.add_loop(stroke.closed())
    :holding(holding) => if peg_to_lift_over(holding.touch) is some(peg) {
      studio.lift(holding.handful, peg)
    }
    :empty_handed => {}
  }

  @gesture = :idle
}

fn tap(touch: Touch) {
  if @mode == :reshape { return tap_band(touch) }
  if peg_under(touch) is some(peg) { studio.pull_peg(peg) } else { studio.add_peg(touch.place()) }
}

fn tap_band(touch: Touch) {
  match bend_under(touch) {
    some(bend) => studio.lift_off(bend)
    none => if band_under(touch) is some(found) {
      studio.pick_copy(found.band)
    } else {
      studio.unpick()
    }
  }
}

pub fn interrupt(device: Device) {
  if @holder == device and not @is_finishing { cancel() }
}

pub fn cancel() {
  peg_drag.cancel()
  @gesture = :idle
}

pub fn leave() { @hover = none }
