// When the first half of a double click closes something, the second half lands on whatever was
// behind that. Stet drops it only for a control, and only if the page isn't busy.
import browser

// From one click's release to the next one's press. A tap half a second later is a separate one.
pub const double_click_ms = 400.0

// How many pixels apart the two halves can be.
const mouse_slip = 10.0
const finger_slip = 32.0

// `pressed` can be a button, or the backdrop of a dialog or a menu.
data Click { x: F64, y: F64, pressed: Element, released: F64? = none, is_double: Bool = false }

// The latest click that wasn't itself a second half.
var first: Click? = none

fn Click.is_doubled_by(self, press: PointerEvent) -> Bool {
  slip = if press.touch or press.pen { finger_slip } else { mouse_slip }
  @released is some(time)
    and press.time_stamp - time < double_click_ms
    and (press.client_x - @x).hypot(press.client_y - @y) <= slip
}

fn Click.has_closed(self) -> Bool { not @pressed.is_connected }

pub fn note_press(press: PointerEvent) {
  if edit @first is some(click) and click.is_doubled_by(press) {
    click.is_double = true
    return
  }

  // What's drawn inside a button or the board comes and goes, and that closes nothing.
  target = browser.event_of(press.handle)?.target?.as<Element>() else return
  pressed = target.closest("button, #board") else target
  @first = Click { x: press.client_x, y: press.client_y, pressed }
}

pub fn note_release(release: PointerEvent) {
  if edit @first is some(click) and click.released is none { click.released = release.time_stamp }
}

// Whether this press was meant for something that has just closed.
pub fn is_stray(press: PointerEvent) -> Bool {
  @first is some(click) and click.is_doubled_by(press) and click.has_closed()
}

// A busy page can hear both of a finger's presses before either click. So whether something has
// closed is asked when the click comes.
task drop_stray_clicks {
  window.on_click(event => drop_if_stray(event), capture: true)
  await sleep(forever)
}

// A click by the keys has no `detail`.
fn drop_if_stray(event: browser.PointerEvent) {
  if @first is some(click) and click.is_double and click.has_closed() and event.detail > 0 {
    event.stop_immediate_propagation()
    event.prevent_default()
  }
}
