import test_tabs { BrowserTab, css, wait }
import ../gestures {
  Input, bare_rings, extent, has_peg, let_go, open_page, press_all, round_top_two, trace_out,
}

with test_tabs

test "the keys can draw a loop, and drag its peg" {
  tab = open_page(clicks: bare_rings)
  press_all(tab, "left left up up space shift+right shift+down shift+left space")
  wait(3s)
  expect extent(tab) == (-80, -80, 80, 80)
  press_all(tab, "right right up up up space right right space")
  expect extent(tab) == (120, -80, 280, 80)
}

test "leaving the board drops what the keys had begun" {
  tab = open_page(clicks: bare_rings)
  press_all(tab, "space right right")
  wait(1s)
  expect has_peg(tab, 200, 0)
  tab.click(css("h1"))
  expect has_peg(tab, 0, 0) and tab.count(css(".cursor")) == 0
}

test "a mouse that's nudged doesn't take a peg from the keys" {
  tab = open_page(clicks: bare_rings)
  press_all(tab, "space right")
  tab.point_at(css("#board"), -300.0, 0.0)
  press_all(tab, "space")
  expect has_peg(tab, 100, 0)
}

test "nor does an arrow key take a line from the mouse" {
  tab = open_page(clicks: bare_rings)
  trace_out(tab, round_top_two)
  press_all(tab, "down")
  let_go(tab)
  expect extent(tab) == (-80, -2780, 80, -1970)
}

// Each of these picks up the middle peg, and takes it east.
fn begin_drag(tab: BrowserTab, input: Input) {
  match input {
    :mouse => trace_out(tab, [(0, 0), (200, 0)])
    :keys => press_all(tab, "space right right")
    :finger => {
      tab.finger_down(css("#board"), 0.0, 0.0)
      tab.finger_move(css("#board"), 200.0, 0.0)
    }
  }
}

fn move_south(tab: BrowserTab, input: Input) {
  match input {
    :mouse => tab.point_at(css("#board"), 0.0, 300.0)
    :keys => press_all(tab, "down")
    :finger => tab.finger_move(css("#board"), 0.0, 300.0)
  }
}

fn release(tab: BrowserTab, input: Input) {
  match input {
    :mouse => tab.pointer_up()
    :keys => press_all(tab, "space")
    :finger => tab.finger_up()
  }
}

test "only whatever began a gesture can move it or end it" {
  (holder, other) = (each(Input.mouse, :finger, :keys), each(Input.mouse, :finger, :keys))
  if holder == other { return }

  // A pointer that's still down after Escape holds nothing.
  tab = open_page(clicks: bare_rings)
  if other != :keys {
    begin_drag(tab, other)
    tab.press("escape")
  }

  begin_drag(tab, holder)
  move_south(tab, other)
  release(tab, other)
  expect tab.count(css(".panel[inert]")) == 1
  release(tab, holder)
  expect has_peg(tab, 200, 0) and tab.count(css(".panel[inert]")) == 0
}
