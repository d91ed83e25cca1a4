import test_tabs { css, wait }
import ../gestures { box, extent, has_peg, open_rings, round_top_two, stroke, trace_out }

with test_tabs

test "a tap adds a peg and its twins, and another pulls them out" {
  tab = open_rings()
  tab.click("Repeat 2 times")
  stroke(tab, [(500, -2200)])
  expect has_peg(tab, 500, -2200) and has_peg(tab, -500, 2200) and tab.count(css(".peg")) == 63
  stroke(tab, [(-520, 2210)])
  expect tab.count(css(".peg")) == 61
}

test "a double click counts once" {
  tab = open_rings()
  tab.point_at(css("#board"), 0.0, -2050.0)
  tab.double_click(css("#board"))
  expect tab.count(css(".peg")) == 60
}

test "a tap where a peg won't fit says so" {
  tab = open_rings()
  stroke(tab, [(150, -2050)])
  expect tab.is_visible("There's no room for a peg there.") and tab.count(css(".peg")) == 61
}

test "pulling out a peg lets its band snap to the others" {
  tab = open_rings()
  stroke(tab, round_top_two)
  stroke(tab, [(0, -2700)])
  expect extent(tab) == (-80, -2130, 80, -1970)
  stroke(tab, [(0, -2050)])
  expect tab.count(css(".band")) == 0
}

test "a line that goes on and on is closed for you" {
  tab = open_rings()
  trace_out(tab, box(-1700, -1700, 1700, 1700).repeat(18))
  expect tab.is_visible("That's as long as a band can be.")
  tab.pointer_up()
  expect tab.count(css(".band")) == 1 and tab.count(css(".peg")) == 61
}
