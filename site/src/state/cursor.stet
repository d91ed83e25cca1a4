// The keyboard's pointer, which can do what a mouse can, in coarser steps.
import ../design/plane { Spot, point_near }
import ../rules/geometry { center }
import ./hand
import ./peg_drag
import ./touch { Touch }

pub var place = center
pub var is_shown = false

fn touch_at(time: F64) -> Touch {
  Touch { device: :keys, spot: Spot.of(@place), tolerance: 20.0, time }
}

pub fn hear(event: KeyEvent) {
  if event.ctrl or event.meta or event.alt { return }
  step = if event.shift { 500.0 } else { 100.0 }
  match event.key {
    "ArrowLeft" => move_by(-step, 0.0, event.time_stamp)
    "ArrowRight" => move_by(step, 0.0, event.time_stamp)
    "ArrowUp" => move_by(0.0, -step, event.time_stamp)
    "ArrowDown" => move_by(0.0, step, event.time_stamp)
    " " | "Enter" => if not event.repeat { press_or_release(touch_at(event.time_stamp)) }
    else => return
  }

  @is_shown = true
  event.prevent_default()
}

fn move_by(x: F64, y: F64, time: F64) {
  @place = point_near(F64(@place.x) + x, F64(@place.y) + y)
  hand.move_through([touch_at(time)])
}

fn press_or_release(touch: Touch) {
  if hand.is_busy and not peg_drag.is_finishing { hand.release(touch) } else { hand.press(touch) }
}

// Anything that the keys had begun is dropped.
pub fn put_away() {
  if not @is_shown { return }
  @is_shown = false
  hand.interrupt(:keys)
  hand.leave()
}
