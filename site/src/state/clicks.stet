// Makes a double click do what one click does, in the two cases where its second half would do
// harm. On the board, it would undo the tap. And when the first half closes something, the second
// lands on whatever was behind that. Stet drops it only for a control, and only if the page isn't
// busy.
import ../design/plane { Spot }
import ../rules/board { peg_gap }
import ./touch { Touch }

import browser

// From one click's release to the next one's press. A tap half a second later is a separate one.
const double_click_ms = 400.0

// How many pixels apart the two halves can be, when the first closes something.
const mouse_slip = 10.0
const finger_slip = 32.0

// What may turn out to be a first half: where it was pressed, and when it was let go.
data Click { spot: Spot, released: F64? = none }

// How far off a later press is. It's none if that comes too late to be the second half.
fn Click.gap_to(self, spot: Spot, time: F64) -> F64? {
  released = try @released
  if time - released < double_click_ms { @spot.distance(spot) } else { none }
}

// `target` can be a button, or the backdrop of a dialog or a menu.
data PageClick { click: Click, target: Element, is_doubled: Bool = false }

// Neither of these was itself a second half. A tap is in the board's units, and a click in pixels.
var last_tap: Click? = none
var last_click: PageClick? = none

// Whether this press on the board is a second half, and so mustn't be a tap. A pointer's press has
// to have been noted.
pub fn is_second_half(press: Touch) -> Bool {
  doubles_last_tap(press) or (press.device != :keys and is_stray())
}

// A finger's second half can be further off than the next peg could be.
fn doubles_last_tap(press: Touch) -> Bool {
  @last_tap is some(tap)
    and tap.gap_to(press.spot, press.time) is some(gap)
    and gap < max(F64(peg_gap), 2.0 * press.tolerance)
}

// Whether the latest press was meant for something that has just closed.
fn is_stray() -> Bool {
  @last_click is some(last) and last.is_doubled and not last.target.is_connected
}

pub fn note_tap(spot: Spot, released: F64) { @last_tap = Click { spot, released } }

// It does no harm to note a press twice.
pub fn note_press(press: PointerEvent) {
  spot = Spot { x: press.client_x, y: press.client_y }
  slip = if press.touch or press.pen { finger_slip } else { mouse_slip }
  if edit @last_click is some(last)
      and last.click.gap_to(spot, press.time_stamp) is some(gap)
      and gap <= slip {
    last.is_doubled = true
    return
  }

  // What's drawn inside a button or the board comes and goes, and that closes nothing.
  hit = browser.event_of(press.handle)?.target?.as<Element>() else return
  @last_click = PageClick { click: Click { spot }, target: hit.closest("button, #board") else hit }
}

pub fn note_release(release: PointerEvent) {
  if edit @last_click is some(last) and last.click.released is none {
    last.click.released = release.time_stamp
  }
}

// A busy page can hear both of a finger's presses before either click. So whether something has
// closed is asked when the click comes.
task drop_stray_clicks {
  window.on_click(event => drop_if_stray(event), capture: true)
  await sleep(forever)
}

// A click by the keys has no `detail`.
fn drop_if_stray(event: browser.PointerEvent) {
  if is_stray() and event.detail > 0 {
    event.stop_immediate_propagation()
    event.prevent_default()
  }
}
