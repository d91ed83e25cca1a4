import test_tabs { css, wait }
import ./gestures { bare_rings, box, extent, open_page, round_top_two, stroke, trace_out }

with test_tabs

test "a loose loop shrinks until it's taut on the pegs inside it" {
  tab = open_page(clicks: bare_rings)
  trace_out(tab, round_top_two)
  expect tab.count(css(".pen")) == 2 and tab.count(css(".band")) == 0
  tab.pointer_up()
  expect tab.count(css(".pen")) == 0 and tab.count(css(".band.slack")) == 1
  wait(3s)
  expect tab.count(css(".band.slack")) == 0
  expect extent(tab) == (-80, -2780, 80, -1970)
}

test "a loop round no peg shrinks away" {
  tab = open_page(clicks: bare_rings)
  stroke(tab, box(300, -2300, 700, -1900))
  expect tab.count(css(".band")) == 0
}

test "a stroke that's interrupted leaves nothing, and a second finger doesn't join in" {
  tab = open_page(clicks: bare_rings)
  tab.finger_down(css("#board"), -250.0, -2950.0)
  tab.finger_move(css("#board"), 350.0, -2950.0)
  tab.finger_down(css("#board"), 1500.0, 1500.0, finger: 2)
  tab.finger_move(css("#board"), 1500.0, 1800.0, finger: 2)
  tab.finger_up(finger: 2)
  tab.finger_move(css("#board"), 0.0, -1500.0)
  expect extent(tab, ".pen:not(.way-home)").3 < -1400
  tab.cancel_touch()
  expect tab.count(css(".pen")) == 0 and tab.count(css(".band")) == 0
}

test "a loop is repeated by rotation" {
  tab = open_page(clicks: bare_rings)
  tab.click("Repeat 4 times")
  stroke(tab, round_top_two)
  expect tab.count(css(".band")) == 4
  expect extent(tab, ".band:nth-child(2 of .band) .rubber") == (1970, -80, 2780, 80)
}

test "the page says when the pegs don't suit the repeat" {
  tab = open_page(clicks: bare_rings)
  tab.click("Repeat 5 times")
  expect tab.is_visible("These pegs don't repeat 5 times, so copies may differ.")
  tab.click("Repeat 3 times")
  expect not tab.has_text(css(".panel"), "These pegs")
}

test "a band is filled with the chosen dye, and keeps it when another is chosen" {
  tab = open_page(clicks: bare_rings)
  tab.click("Teal")
  stroke(tab, round_top_two)
  tab.click("No fill")
  stroke(tab, box(-300, -300, 300, 300))
  expect tab.count(css(".band")) == 2
  expect tab.attribute(css(".fill"), "fill") == "#14d6b8"
  expect tab.attribute(css(".fill"), "fill-opacity") == "0.34"
  expect extent(tab, ".fill") == (-80, -2780, 80, -1970)
}

test "the whole board fits a phone, either way up" {
  (width, height) = each((360, 740), (740, 360))
  tab = open_page(size: (width, height))
  board = tab.bounding_box(css("#board"))
  expect board.width > 280.0 and board.y + board.height <= F64(height)
  expect not tab.overflows_horizontally(css("html"))
}

test "random use never breaks the page" {
  set_time_limit(120s)
  open_page().run_random_steps(40)
}
