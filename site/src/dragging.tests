// Dragging a peg, in Draw, on quiet boards and then on ones so busy that it trails behind.
import test_tabs { BrowserTab, css, wait }
import ./design/adding { with_pegs_near }
import ./design/drag { Grip, lead_model, random_path }
import ./design/layouts { Layout }
import ./design/symmetry { with_loop }
import ./gestures {
  bare_rings, board_on, box, count_pegs, design_in, extent, has_peg, link_from, link_to, measures,
  open_page, round_top_two, stroke, trace_out,
}
import ./rules/board { Board }
import ./rules/family { Family }
import ./rules/geometry { Point, center }
import ./rules/models { Threads, expect_same_routes, square }

with test_tabs

test "dragging a peg stretches its band, which warms" {
  tab = open_page(clicks: bare_rings)
  stroke(tab, round_top_two)
  expect tab.attribute(css(".band"), "stroke") == "hsl(206 100% 66%)"
  stroke(tab, [(0, -2050), (0, -1000)])
  expect has_peg(tab, 0, -1000) and extent(tab) == (-80, -2780, 80, -920)
  expect tab.attribute(css(".band"), "stroke") == "hsl(286 100% 66%)"
}

test "a peg that's flung across a band takes the band with it" {
  tab = open_page(clicks: bare_rings)
  stroke(tab, round_top_two)
  stroke(tab, [(-1025, -1775), (-400, -2300), (900, -2300)])
  expect extent(tab).2 == 980
}

test "a loop that's caught with no windings stays on through a drag, and goes with either peg" {
  between: List<(Int, Int)> = [(0, -2375)]
  upper = between + [(-250, -2450), (-250, -2950), (250, -2950), (250, -2450)] + between
  lower = between + [(250, -2300), (250, -1800), (-250, -1800), (-250, -2300)] + between
  tab = open_page(clicks: bare_rings)
  stroke(tab, upper + lower + upper.reversed() + lower.reversed())
  stroke(tab, [(0, -2050), (0, -1700)])
  tab.click(css(".pick"))
  expect tab.count(css(".winding")) == 0
  expect extent(tab, ".bands .rubber") == (-80, -2780, 80, -1620)
  stroke(tab, [each((0, -2700), (0, -1700))])
  expect tab.count(css(".band")) == 0
}

test "a peg's twins move with it" {
  tab = open_page(clicks: bare_rings)
  tab.click("Repeat 4 times")
  trace_out(tab, [(0, -2050), (400, -2200)])
  expect tab.count(css(".lit")) == 4
  expect has_peg(tab, 2200, 400) and has_peg(tab, -400, 2200) and has_peg(tab, -2200, -400)
}

test "a small move counts at the start of a drag" {
  tab = open_page(clicks: bare_rings)
  stroke(tab, round_top_two)
  stroke(tab, [(10, -2050), (3, -350)])
  on_the_right = link_from(tab)
  tab.click("Undo")
  stroke(tab, [(-30, -2050), (10, -2050), (3, -350)])
  expect link_from(tab) == on_the_right
}

test "a peg that's still trailing when it's let go ends up under the pointer" {
  tab = open_page()
  tab.click("Repeat 12 times")
  tab.set_frame_rate(1)
  stroke(tab, [(0, -2050), (2350, -300)])
  expect has_peg(tab, 2350, -300)
}

test "a drag that would wind the bands too far goes partway, and says why it stopped" {
  set_time_limit(120s)
  tab = open_page()
  tab.click("Repeat 12 times")
  tab.set_frame_rate(1)
  stroke(tab, [(0, -2050), (300, 2350)])
  expect tab.is_visible("The bands won't stretch any further that way.")
  expect not has_peg(tab, 0, -2050) and not has_peg(tab, 300, 2350)
  tab.click("Undo")
  expect has_peg(tab, 0, -2050)
}

// The new bands are on the center peg alone.
fn made_busy(take board: Board, bands: Int) -> Board {
  for id in 0..bands / 12 {
    board = with_loop(board, square(200), Family { id, repeat: 12 })
  }

  board
}

// The last of its bands is round the two inner pegs of a spoke.
fn twelve_busy_spokes(bands: Int, frame_rate: Int) -> BrowserTab {
  var board = Board()
  for place in [center, Point(0, -700), Point(0, -1100), Point(0, -2400)] {
    board = with_pegs_near(board, place, 12)
  }

  board = made_busy(board, bands - 12)
  tab = open_page(board: board, frame_rate: 4)
  tab.click("Repeat 12 times")
  stroke(tab, box(-150, -1300, 150, -500))
  expect tab.count(css(".band")) == bands
  tab.set_frame_rate(frame_rate)
  tab
}

const round_the_outer_peg: List<(Int, Int)> = [
  (0, -1100), (-300, -2700), (300, -2700), (300, -1900),
]

test "a peg that's led round another hooks its band on it, however busy the board" {
  set_time_limit(120s)
  tab = twelve_busy_spokes(bands: each(12, 72), frame_rate: each(60, 1))
  trace_out(tab, round_the_outer_peg)
  tab.pointer_up()
  expect measures(tab).last() == "3 pegs, 28 cm" and has_peg(tab, 300, -1900)
}

test "Escape takes back all of a drag that still trails, and so does one Undo after it's let go" {
  set_time_limit(120s)
  tab = twelve_busy_spokes(bands: 72, frame_rate: 1)
  (link, rows) = (link_from(tab), measures(tab))
  trace_out(tab, round_the_outer_peg)
  wait(2s)
  expect not has_peg(tab, 0, -1100) and not has_peg(tab, 300, -1900)

  if each(true, false) {
    tab.press("escape")
    wait(3s)
    tab.pointer_up()
  } else {
    tab.pointer_up()
    tab.click("Undo")
  }

  wait(3s)
  expect has_peg(tab, 0, -1100) and measures(tab) == rows
  expect link_from(tab) == link
}

// On a full board, this is further than a peg goes at the moment when it's let go.
fn let_go_far_behind(tab: BrowserTab, laps: Int = 3) {
  trace_out(tab, round_the_outer_peg + [(1900, 0), (300, -1900)].repeat(laps))
  tab.pointer_up()
  expect tab.count(css(".panel[inert]")) == 1
}

type Next = nothing | hide | move | redo | help | open_link

test "a peg that's let go far behind finishes its path, whatever is done next" {
  set_time_limit(120s)
  tab = twelve_busy_spokes(bands: 72, frame_rate: 1)
  link = link_from(tab)
  let_go_far_behind(tab)
  match each(Next.nothing, :hide, :move, :redo, :help, :open_link) {
    :nothing => {}
    :hide => {
      tab.hide()
      wait(1s)
      expect tab.count(css(".panel[inert]")) == 0
      tab.show()
    }
    :move => tab.point_at(css("#board"), 1000.0, 0.0)
    :redo => tab.press("ctrl+shift+z")
    :help => {
      tab.press("?")
      tab.click("Close")
    }
    :open_link => {
      tab.visit(link_to(design_in(:rose)))
      tab.click("Undo")
    }
  }

  wait(1s)
  expect measures(tab).last() == "3 pegs, 28 cm" and has_peg(tab, 300, -1900)
  tab.click("Undo")
  expect link_from(tab) == link
}

test "with Guides on, a peg that's let go far behind ends on the mark by its path's end, as one change" {
  set_time_limit(120s)
  tab = twelve_busy_spokes(bands: 72, frame_rate: 1)
  tab.click("Guides")
  link = link_from(tab)
  let_go_far_behind(tab)
  wait(1s)
  expect measures(tab).last() == "3 pegs, 30 cm" and has_peg(tab, 466, -1739)
  tab.click("Undo")
  expect link_from(tab) == link
}

test "after a peg is let go far behind, a tap counts only if it has nearly finished its path" {
  set_time_limit(120s)
  (laps, pegs) = each((3, 49), (6, 37))
  tab = twelve_busy_spokes(bands: 72, frame_rate: 1)
  let_go_far_behind(tab, laps: laps)
  stroke(tab, [(700, -2700)])
  expect count_pegs(tab) == pegs and has_peg(tab, 300, -1900)
}

test "until a peg has finished its path, Escape or Undo takes back just that drag" {
  set_time_limit(120s)
  tab = twelve_busy_spokes(bands: 72, frame_rate: 1)
  link = link_from(tab)
  let_go_far_behind(tab)
  tab.press(each("escape", "ctrl+z"))
  wait(3s)
  expect has_peg(tab, 0, -1100) and link_from(tab) == link
}

// Loading a page is slow, so this has a few paths in place of many generated ones.
test "the bands end up as if the peg had gone just where the pointer did" {
  set_time_limit(120s)
  (repeat, idle_bands) = (each(1, 4), each(0, 60))
  busy = made_busy(Layout.squares.board(4), idle_bands)
  board = with_loop(busy, square(900), Family { id: 9, repeat: 4 }).settled()
  grip = Grip(Point(630, 630), repeat, board.pegs)
  for seed in 0..3 {
    tab = open_page(board: board, frame_rate: 2)
    tab.click(if repeat == 1 { "Don't repeat" } else { "Repeat 4 times" })
    path = random_path(board.pegs, grip, 4, 20, seed + idle_bands)
    stroke(tab, path.map(place => (place.x, place.y)))

    var model = Threads(board)
    lead_model(edit model, grip, path)
    expect_same_routes(board_on(tab), model)
    tab.close()
  }
}
