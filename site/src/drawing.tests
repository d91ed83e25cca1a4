// Drawing a loop, in Draw. A line goes round each peg the way that the pointer did.
import test_tabs { css, wait }
import ./design/adding { with_pegs_near }
import ./design/layouts { Layout }
import ./gestures {
  bare_rings, board_on, box, count_pegs, extent, measures, no_pegs, open_page, round_top_two,
  stroke, trace_out,
}
import ./rules/geometry { Point, distance }
import ./rules/models { go_the_same_way }
import ./rules/push { passes_near }

import random

with test_tabs

test "a loose loop shrinks until it's taut on the pegs inside it" {
  tab = open_page(clicks: bare_rings)
  trace_out(tab, round_top_two)
  expect tab.count(css(".pen")) == 2 and tab.count(css(".band")) == 0
  tab.pointer_up()
  expect tab.count(css(".pen")) == 0 and tab.count(css(".band.slack")) == 1
  wait(3s)
  expect tab.count(css(".band.slack")) == 0
  expect extent(tab) == (-80, -2780, 80, -1970)
}

test "a loop round no peg shrinks away" {
  tab = open_page(clicks: bare_rings)
  stroke(tab, box(300, -2300, 700, -1900))
  expect tab.count(css(".band")) == 0
}

test "a loop is repeated by rotation" {
  tab = open_page(clicks: bare_rings)
  tab.click("Repeat 4 times")
  stroke(tab, round_top_two)
  expect tab.count(css(".band")) == 4
  expect extent(tab, ".band:nth-child(2 of .band) .rubber") == (1970, -80, 2780, 80)
}

test "a band is filled with the chosen dye, and keeps it when another is chosen" {
  tab = open_page(clicks: bare_rings)
  tab.click("Teal")
  stroke(tab, round_top_two)
  tab.click("No fill")
  stroke(tab, box(-300, -300, 300, 300))
  expect tab.count(css(".band")) == 2
  expect tab.attribute(css(".fill"), "fill") == "#14d6b8"
  expect tab.attribute(css(".fill"), "fill-opacity") == "0.34"
  expect extent(tab, ".fill") == (-80, -2780, 80, -1970)
}

test "a line that goes on and on is closed for you" {
  set_time_limit(120s)
  tab = open_page(clicks: bare_rings)
  trace_out(tab, box(-1700, -1700, 1700, 1700).repeat(18))
  expect tab.is_visible("That's as long as a band can be.")
  tab.pointer_up()
  expect tab.count(css(".band")) == 1 and count_pegs(tab) == 61
}

test "a quick line past the rim goes round the pegs that the pointer did" {
  tab = open_page(clicks: bare_rings)
  stroke(tab, [(-1900, -2350), (-1900, -3100), (1900, -3100), (1900, -2350)])
  expect measures(tab) == ["3 pegs, 17 cm"]
  tab.click("Clear")
  stroke(tab, [(0, -3000), (3000, -3000), (3000, 3000), (-3000, 3000), (-3000, -3000)])
  expect measures(tab) == ["24 pegs, 87 cm"]
}

test "a quick line on a phone goes round a peg at the rim, even if it's let go off the board" {
  tab = open_page(size: (390, 800), clicks: no_pegs + ["Don't repeat"])
  stroke(tab, [(0, -2880)])
  stroke(
    tab,
    each(
      [(-1200, -2400), (-1200, -3050), (1200, -3050), (1200, -2400)],
      [(-1200, -2750), (-1200, -2000), (2500, -2000), (2500, -3300)],
    ),
  )
  expect measures(tab) == ["1 peg, 2 cm"]
}

// Without the step from -30 to 10, each of these would pass a peg's center on its left.
test "a small move counts, at the start of a line or later" {
  tab = open_page(clicks: bare_rings)
  lead_in = each(List<(Int, Int)>(), [(-300, -1850)])
  stroke(tab, lead_in + [(-30, -1850), (10, -1850), (10, -2400), (-300, -2400), (-300, -1900)])
  expect measures(tab) == ["1 peg, 2 cm"]
}

// It starts on a bare spot, and leaps anywhere, on the board or off it, with small moves between.
fn random_line(pegs: [Point], seed: Int) -> List<(Int, Int)> {
  var rng = random.new(seed), line = List<(Int, Int)>()
  while line.size < 16 {
    (x, y) = (rng.below(6800) - 3400, rng.below(6800) - 3400)
    if line.is_empty() and not is_bare(x, y, pegs) { continue }
    line.extend([(x, y), (x + rng.below(61) - 30, y + rng.below(61) - 30)])
  }

  line
}

fn is_bare(x: Int, y: Int, pegs: [Point]) -> Bool {
  x * x + y * y < 3050 * 3050 and pegs.all(peg => distance(peg, Point(x, y)) > 150.0)
}

// A Point can't be far off the board, so the model works at half the size.
fn halved(points: [Point]) -> List<Point> { points.map(it => Point(it.x / 2, it.y / 2)) }

// Loading a page is slow, so this has a few lines in place of many generated ones.
test "any line passes each peg on the side that the pointer did, on the board or off it" {
  set_time_limit(120s)
  bare = with_pegs_near(Layout.rings.board(12), Point(376, -2856), 12)
  tab = open_page(board: bare, frame_rate: 2)
  tab.click("Don't repeat")
  for seed in 0..12 {
    line = random_line(bare.pegs, seed)
    stroke(tab, line)
    board = board_on(tab)
    pointed = line.map(((x, y)) => Point(x / 2, y / 2))
    missed = halved(bare.pegs).filter(peg => not passes_near(pointed, peg, 2))
    expect missed.size > 60 and go_the_same_way(halved(board.bands[0].corners), pointed, missed)
    tab.click("Clear")
  }
}
