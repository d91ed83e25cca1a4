// Who has the gesture, among a mouse, fingers and the keys, and what an interruption does.
import test_tabs { BrowserTab, css }
import ../gestures {
  Input, bare_rings, extent, has_peg, let_go, open_page, press_all, round_top_two, trace_out,
}

with test_tabs

test "a drag that's interrupted is taken back" {
  tab = open_page(clicks: bare_rings)
  tab.finger_down(css("#board"), 0.0, -2050.0)
  tab.finger_move(css("#board"), 400.0, -2200.0)
  expect not has_peg(tab, 0, -2050)
  tab.cancel_touch()
  expect has_peg(tab, 0, -2050)
}

test "a stroke that's interrupted leaves nothing, and a second finger doesn't join in" {
  tab = open_page(clicks: bare_rings)
  tab.finger_down(css("#board"), -250.0, -2950.0)
  tab.finger_move(css("#board"), 350.0, -2950.0)
  tab.finger_down(css("#board"), 1500.0, 1500.0, finger: 2)
  tab.finger_move(css("#board"), 1500.0, 1800.0, finger: 2)
  tab.finger_up(finger: 2)
  tab.finger_move(css("#board"), 0.0, -1500.0)
  expect extent(tab, ".pen:not(.way-home)").3 < -1400
  tab.cancel_touch()
  expect tab.count(css(".pen")) == 0 and tab.count(css(".band")) == 0
}

test "a mouse that's nudged doesn't take a peg from the keys" {
  tab = open_page(clicks: bare_rings)
  press_all(tab, "space right")
  tab.point_at(css("#board"), -300.0, 0.0)
  press_all(tab, "space")
  expect has_peg(tab, 100, 0)
}

test "an arrow key doesn't take a line from the mouse" {
  tab = open_page(clicks: bare_rings)
  trace_out(tab, round_top_two)
  press_all(tab, "down")
  let_go(tab)
  expect extent(tab) == (-80, -2780, 80, -1970)
}

// Each of these picks up the middle peg, and takes it east.
fn begin_drag(tab: BrowserTab, input: Input) {
  match input {
    :mouse => trace_out(tab, [(0, 0), (200, 0)])
    :keys => press_all(tab, "space right right")
    :finger => {
      tab.finger_down(css("#board"), 0.0, 0.0)
      tab.finger_move(css("#board"), 200.0, 0.0)
    }
  }
}

fn move_south(tab: BrowserTab, input: Input) {
  match input {
    :mouse => tab.point_at(css("#board"), 0.0, 300.0)
    :keys => press_all(tab, "down")
    :finger => tab.finger_move(css("#board"), 0.0, 300.0)
  }
}

fn end_drag(tab: BrowserTab, input: Input) {
  match input {
    :mouse => tab.pointer_up()
    :keys => press_all(tab, "space")
    :finger => tab.finger_up()
  }
}

test "only whatever began a gesture can move it or end it" {
  (first, other) = (each(Input.mouse, :finger, :keys), each(Input.mouse, :finger, :keys))
  if first == other { return }

  // A pointer that's still down after Escape holds nothing.
  tab = open_page(clicks: bare_rings)
  if other != :keys {
    begin_drag(tab, other)
    tab.press("escape")
  }

  begin_drag(tab, first)
  move_south(tab, other)
  end_drag(tab, other)
  expect tab.count(css(".panel[inert]")) == 1
  end_drag(tab, first)
  expect has_peg(tab, 200, 0) and tab.count(css(".panel[inert]")) == 0
}
