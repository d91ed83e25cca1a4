import test_tabs { css }
import ../gestures {
  bare_rings, box, count_pegs, extent, has_peg, open_page, round_top_two, stroke, trace_out,
}

with test_tabs

test "a tap adds a peg and its twins, and another pulls them out" {
  tab = open_page(clicks: bare_rings)
  tab.click("Repeat 2 times")
  stroke(tab, [(500, -2200)])
  expect has_peg(tab, 500, -2200) and has_peg(tab, -500, 2200) and count_pegs(tab) == 63
  stroke(tab, [(-520, 2210)])
  expect count_pegs(tab) == 61
}

test "a peg that's put down on a band as it shrinks catches it" {
  tab = open_page(clicks: bare_rings)
  trace_out(tab, round_top_two)
  tab.pointer_up()
  expect tab.count(css(".band.slack")) == 1
  stroke(tab, [(190, -2375)])
  expect has_peg(tab, 190, -2375) and extent(tab) == (-80, -2780, 270, -1970)
}

test "a double click counts once" {
  tab = open_page(clicks: bare_rings)
  tab.point_at(css("#board"), 0.0, -2050.0)
  tab.double_click(css("#board"))
  expect count_pegs(tab) == 60
}

test "a tap where a peg won't fit says so" {
  tab = open_page(clicks: bare_rings)
  stroke(tab, [(150, -2050)])
  expect tab.is_visible("There's no room for a peg there.") and count_pegs(tab) == 61
}

test "pulling out a peg lets its band snap to the others" {
  tab = open_page(clicks: bare_rings)
  stroke(tab, round_top_two)
  stroke(tab, [(0, -2700)])
  expect extent(tab) == (-80, -2130, 80, -1970)
  stroke(tab, [(0, -2050)])
  expect tab.count(css(".band")) == 0
}

test "a line that goes on and on is closed for you" {
  set_time_limit(120s)
  tab = open_page(clicks: bare_rings)
  trace_out(tab, box(-1700, -1700, 1700, 1700).repeat(18))
  expect tab.is_visible("That's as long as a band can be.")
  tab.pointer_up()
  expect tab.count(css(".band")) == 1 and count_pegs(tab) == 61
}

test "dragging a peg stretches its band, which warms" {
  tab = open_page(clicks: bare_rings)
  stroke(tab, round_top_two)
  expect tab.attribute(css(".band"), "stroke") == "hsl(206 100% 66%)"
  stroke(tab, [(0, -2050), (0, -1000)])
  expect has_peg(tab, 0, -1000) and extent(tab) == (-80, -2780, 80, -920)
  expect tab.attribute(css(".band"), "stroke") == "hsl(286 100% 66%)"
}

test "a peg that's flung across a band takes the band with it" {
  tab = open_page(clicks: bare_rings)
  stroke(tab, round_top_two)
  stroke(tab, [(-1025, -1775), (-400, -2300), (900, -2300)])
  expect extent(tab).2 == 980
}

test "a loop that's caught with no windings stays on through a drag, and goes with either peg" {
  between: List<(Int, Int)> = [(0, -2375)]
  upper = between + [(-250, -2450), (-250, -2950), (250, -2950), (250, -2450)] + between
  lower = between + [(250, -2300), (250, -1800), (-250, -1800), (-250, -2300)] + between
  tab = open_page(clicks: bare_rings)
  stroke(tab, upper + lower + upper.reversed() + lower.reversed())
  stroke(tab, [(0, -2050), (0, -1700)])
  tab.click(css(".pick"))
  expect tab.count(css(".winding")) == 0
  expect extent(tab, ".bands .rubber") == (-80, -2780, 80, -1620)
  stroke(tab, [each((0, -2700), (0, -1700))])
  expect tab.count(css(".band")) == 0
}

test "a peg's twins move with it" {
  tab = open_page(clicks: bare_rings)
  tab.click("Repeat 4 times")
  trace_out(tab, [(0, -2050), (400, -2200)])
  expect tab.count(css(".lit")) == 4
  expect has_peg(tab, 2200, 400) and has_peg(tab, -400, 2200) and has_peg(tab, -2200, -400)
}

test "a drag that's interrupted is taken back" {
  tab = open_page(clicks: bare_rings)
  tab.finger_down(css("#board"), 0.0, -2050.0)
  tab.finger_move(css("#board"), 400.0, -2200.0)
  expect not has_peg(tab, 0, -2050)
  tab.cancel_touch()
  expect has_peg(tab, 0, -2050)
}

test "a peg that's still trailing when it's let go ends up under the pointer" {
  tab = open_page()
  tab.click("Repeat 12 times")
  tab.set_frame_rate(1)
  stroke(tab, [(0, -2050), (2350, -300)])
  expect has_peg(tab, 2350, -300)
}

test "a drag that would wind the bands too far goes partway, and says why it stopped" {
  set_time_limit(120s)
  tab = open_page()
  tab.click("Repeat 12 times")
  tab.set_frame_rate(1)
  stroke(tab, [(0, -2050), (300, 2350)])
  expect tab.is_visible("The bands won't stretch any further that way.")
  expect not has_peg(tab, 0, -2050) and not has_peg(tab, 300, 2350)
  tab.click("Undo")
  expect has_peg(tab, 0, -2050)
}
