// Tapping, in Draw: what a tap does to the pegs, and which presses count as taps.
import test_tabs { BrowserTab, css, wait }
import ./design/plane { polar }
import ./gestures {
  bare_rings, board_on, count_pegs, extent, has_peg, no_pegs, open_page, repeat_on, round_top_two,
  stroke, trace_out,
}
import ./rules/geometry { Point }
import ./rules/models { board_of }

import math { tau }
import random

with test_tabs

test "a tap adds a peg and its twins, and another pulls them out" {
  tab = open_page(clicks: bare_rings)
  tab.click("Repeat 2 times")
  stroke(tab, [(500, -2200)])
  expect has_peg(tab, 500, -2200) and has_peg(tab, -500, 2200) and count_pegs(tab) == 63
  stroke(tab, [(-520, 2210)])
  expect count_pegs(tab) == 61
}

test "a peg that's put down on a band as it shrinks catches it" {
  tab = open_page(clicks: bare_rings)
  trace_out(tab, round_top_two)
  tab.pointer_up()
  expect tab.count(css(".band.slack")) == 1
  stroke(tab, [(190, -2375)])
  expect has_peg(tab, 190, -2375) and extent(tab) == (-80, -2780, 270, -1970)
}

test "a tap where a peg won't fit says so" {
  tab = open_page(clicks: bare_rings)
  stroke(tab, [(150, -2050)])
  expect tab.is_visible("There's no room for a peg there.") and count_pegs(tab) == 61
}

test "pulling out a peg lets its band snap to the others" {
  tab = open_page(clicks: bare_rings)
  stroke(tab, round_top_two)
  stroke(tab, [(0, -2700)])
  expect extent(tab) == (-80, -2130, 80, -1970)
  stroke(tab, [(0, -2050)])
  expect tab.count(css(".band")) == 0
}

test "a tap near the center puts one peg on it, or else moves out until the twins have room" {
  tab = open_page(frame_rate: 4, clicks: no_pegs)
  expect repeat_on(tab) == 6
  stroke(tab, [(0, -60)])
  expect count_pegs(tab) == 1 and has_peg(tab, 0, 0)

  tab.click("Undo")
  stroke(tab, [(0, -120)])
  expect count_pegs(tab) == 6 and board_on(tab).pegs[0] == Point(0, -174)

  for label in ["Undo", "Guides"] { tab.click(label) }
  stroke(tab, [(0, -120)])
  expect count_pegs(tab) == 1 and has_peg(tab, 0, 0)
}

fn swipe(tab: BrowserTab, from: (Int, Int), to: (Int, Int)) {
  tab.finger_down(css("#board"), F64(from.0), F64(from.1))
  tab.finger_move(css("#board"), F64(to.0), F64(to.1))
  tab.finger_up()
  wait(1s)
}

test "a peg that's dragged straight out over the rim stops there" {
  tab = open_page(size: (390, 800), frame_rate: 4)
  for _ in 0..2 {
    swipe(tab, (0, -2900), (0, -4500))
    expect count_pegs(tab) == 61 and has_peg(tab, 0, -2900)
  }
}

test "a swipe straight off the board adds no peg" {
  tab = open_page(size: (390, 800), frame_rate: 4, clicks: no_pegs + ["Guides"])
  swipe(tab, (0, 2950), (0, 4500))
  expect count_pegs(tab) == 0
}

// Loading a page is slow, so this has a few presses in place of many generated ones.
test "a press is a tap just if it stays within 5 pixels, wherever it starts and goes" {
  set_time_limit(120s)
  pegs = List.filled_by(4, at => polar(2899.0, F64(at) / 4.0))
  tab = open_page(board: board_of(pegs, []), size: (900, 1000), frame_rate: 4)
  tab.click("Don't repeat")
  pixel = 6200.0 / tab.bounding_box(css("#board")).width
  var rng = random.new(0)
  for round in 0..32 {
    // Every other one is on a peg, and most of them head straight out.
    (angle, radius) = (tau * F64(round) / 8.0, 2740.0 + 155.0 * rng.float())
    heading = angle + if rng.below(3) == 0 { tau * rng.float() } else { 0.0 }
    pixels = [4.0, 6.0, 12.0, 90.0][rng.below(4)]
    from = if pixels < 5.0 { radius } else { radius + 160.0 }
    (x, y) = (from * angle.cos(), from * angle.sin())
    tab.point_at(css("#board"), x, y)
    tab.pointer_down()
    tab.point_at(
      css("#board"),
      x + pixels * pixel * heading.cos(),
      y + pixels * pixel * heading.sin(),
    )
    if rng.below(2) == 0 { tab.point_at(css("#board"), x, y) }
    tab.pointer_up()
    wait(1s)
    expect (count_pegs(tab) != 4) == (pixels < 5.0)
    if pegs.any(peg => not has_peg(tab, peg.x, peg.y)) or count_pegs(tab) != 4 { tab.click("Undo") }
  }
}
