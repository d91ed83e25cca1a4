// Decides which device has the gesture, and whether a press is a tap, and tells the mode that's on.
// What a gesture then does is in draw.stet and reshape.stet.
import ./clicks
import ./draw
import ./peg_drag
import ./reshape
import ./touch { Device, Stage, Touch }

pub type Mode = draw | reshape

// A press is a tap until it has moved, unless it's the second half of a double click. Even the
// moves that are too small to end a tap can take a finger round a peg, so they're kept in its
// `trail`.
data Press { start: Touch, trail: List<Touch>, is_second_half: Bool }

pub var mode = Mode.draw

// Only the device that began a gesture can move it or end it.
var holder = Device.keys

// It's none again once it has moved.
var pressing: Press? = none

var latest: Touch? = none

pub live is_busy = @pressing is not none or draw.is_busy or reshape.is_busy

// Where a press is that hasn't moved yet, and where a pointer is that isn't doing anything.
pub live pressed: Touch? = @pressing?.start
pub live hovering: Touch? = if @is_busy { none } else { @latest }

// A gesture ends in the mode that it began in.
pub fn choose_mode(chosen: Mode) {
  if not @is_busy { @mode = chosen }
}

fn tell(stage: Stage) {
  match @mode {
    :draw => draw.hear(stage)
    :reshape => reshape.hear(stage)
  }
}

// A pointer takes over from the keys, but the first finger down has the board until it lifts.
pub fn press(touch: Touch) {
  peg_drag.hurry()
  if peg_drag.is_finishing or (@is_busy and @holder != :keys and @holder != touch.device) { return }
  cancel()
  @holder = touch.device
  @pressing = Press { start: touch, trail: [touch], is_second_half: clicks.is_second_half(touch) }
  tell(:press)
}

pub fn move_through(touches: [Touch]) {
  heard = touches.filter(touch => not @is_busy or touch.device == @holder)
  if heard.last() is some(touch) { @latest = touch }
  if peg_drag.is_finishing { return }

  start = @pressed else return tell(:move(heard))
  if edit @pressing is some(it) { it.trail.extend(heard) }
  if heard.any(touch => has_left(start, touch)) and @pressing.take() is some(moved) {
    tell(:set_off(start))
    tell(:move(moved.trail))
  }
}

fn has_left(start: Touch, touch: Touch) -> Bool {
  start.spot.distance(touch.spot) > touch.tolerance
}

pub fn release(touch: Touch) {
  if @holder != touch.device or peg_drag.is_finishing { return }
  ended = @pressing.take() else return tell(:let_go)
  if ended.is_second_half { return }
  clicks.note_tap(ended.start.spot, touch.time)
  tell(:tap(ended.start))
}

pub fn interrupt(device: Device) {
  if @holder == device and not peg_drag.is_finishing { cancel() }
}

pub fn cancel() {
  @pressing = none
  tell(:cancel)
}

// This can hold the page up, so it's only for when the board is about to be replaced.
pub fn finish_or_cancel() {
  peg_drag.finish()
  cancel()
}

pub fn leave() { @latest = none }
