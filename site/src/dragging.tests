import test_tabs { BrowserTab, css, wait }
import ./design/drag { Grip, lead_model, random_path }
import ./design/layouts { Layout }
import ./design/symmetry { with_loop }
import ./design/twins { with_pegs_at }
import ./gestures {
  board_on, box, count_pegs, design_in, has_peg, link_from, link_to, measures, open_page, stroke,
  trace_out,
}
import ./rules/board { Board }
import ./rules/family { Family }
import ./rules/geometry { Point, center }
import ./rules/models { Threads, expect_same_routes, square }

with test_tabs

// The new bands are on the center peg alone.
fn made_busy(take board: Board, bands: Int) -> Board {
  for id in 0..bands / 12 {
    board = with_loop(board, square(200), Family { id, repeat: 12 })
  }

  board
}

// The last of its bands is round the two inner pegs of a spoke.
fn twelve_busy_spokes(bands: Int, frame_rate: Int) -> BrowserTab {
  var board = Board()
  for place in [center, Point(0, -700), Point(0, -1100), Point(0, -2400)] {
    board = with_pegs_at(board, place, 12)
  }

  board = made_busy(board, bands - 12)
  tab = open_page(board: board, frame_rate: 4)
  tab.click("Repeat 12 times")
  stroke(tab, box(-150, -1300, 150, -500))
  expect tab.count(css(".band")) == bands
  tab.set_frame_rate(frame_rate)
  tab
}

const round_the_outer_peg: List<(Int, Int)> = [
  (0, -1100), (-300, -2700), (300, -2700), (300, -1900),
]

test "a peg that's led round another hooks its band on it, however busy the board" {
  set_time_limit(120s)
  tab = twelve_busy_spokes(bands: each(12, 72), frame_rate: each(60, 1))
  trace_out(tab, round_the_outer_peg)
  tab.pointer_up()
  expect measures(tab).last() == "3 pegs, 28 cm" and has_peg(tab, 300, -1900)
}

test "Escape takes back all of a drag that still trails, and so does one Undo after it's let go" {
  set_time_limit(120s)
  tab = twelve_busy_spokes(bands: 72, frame_rate: 1)
  (link, rows) = (link_from(tab), measures(tab))
  trace_out(tab, round_the_outer_peg)
  wait(2s)
  expect not has_peg(tab, 0, -1100) and not has_peg(tab, 300, -1900)

  if each(true, false) {
    tab.press("escape")
    wait(3s)
    tab.pointer_up()
  } else {
    tab.pointer_up()
    tab.click("Undo")
  }

  wait(3s)
  expect has_peg(tab, 0, -1100) and measures(tab) == rows
  expect link_from(tab) == link
}

// On a full board, this is further than a peg goes at the moment when it's let go.
fn let_go_far_behind(tab: BrowserTab, laps: Int = 3) {
  trace_out(tab, round_the_outer_peg + [(1900, 0), (300, -1900)].repeat(laps))
  tab.pointer_up()
  expect tab.count(css(".panel[inert]")) == 1
}

type Next = nothing | hide | move | redo | help | open_link

test "a peg that's let go far behind finishes its path, whatever is done next" {
  set_time_limit(120s)
  tab = twelve_busy_spokes(bands: 72, frame_rate: 1)
  link = link_from(tab)
  let_go_far_behind(tab)
  match each(Next.nothing, :hide, :move, :redo, :help, :open_link) {
    :nothing => {}
    :hide => {
      tab.hide()
      wait(1s)
      expect tab.count(css(".panel[inert]")) == 0
      tab.show()
    }
    :move => tab.point_at(css("#board"), 1000.0, 0.0)
    :redo => tab.press("ctrl+shift+z")
    :help => {
      tab.press("?")
      tab.click("Close")
    }
    :open_link => {
      tab.visit(link_to(design_in(:rose)))
      tab.click("Undo")
    }
  }

  wait(1s)
  expect measures(tab).last() == "3 pegs, 28 cm" and has_peg(tab, 300, -1900)
  tab.click("Undo")
  expect link_from(tab) == link
}

test "with Guides on, it then goes on the mark nearest to the end of its path, all as one change" {
  set_time_limit(120s)
  tab = twelve_busy_spokes(bands: 72, frame_rate: 1)
  tab.click("Guides")
  link = link_from(tab)
  let_go_far_behind(tab)
  wait(1s)
  expect measures(tab).last() == "3 pegs, 30 cm" and has_peg(tab, 466, -1739)
  tab.click("Undo")
  expect link_from(tab) == link
}

test "a tap then counts only if the peg has nearly finished" {
  set_time_limit(120s)
  (laps, pegs) = each((3, 49), (6, 37))
  tab = twelve_busy_spokes(bands: 72, frame_rate: 1)
  let_go_far_behind(tab, laps: laps)
  stroke(tab, [(700, -2700)])
  expect count_pegs(tab) == pegs and has_peg(tab, 300, -1900)
}

test "until it has finished, Escape or Undo takes back just that drag" {
  set_time_limit(120s)
  tab = twelve_busy_spokes(bands: 72, frame_rate: 1)
  link = link_from(tab)
  let_go_far_behind(tab)
  tab.press(each("escape", "ctrl+z"))
  wait(3s)
  expect has_peg(tab, 0, -1100) and link_from(tab) == link
}

// Loading a page is slow, so this has a few paths in place of many generated ones.
test "the bands end up as if the peg had gone just where the pointer did" {
  set_time_limit(120s)
  (repeat, idle_bands) = (each(1, 4), each(0, 60))
  busy = made_busy(Layout.squares.board(4), idle_bands)
  board = with_loop(busy, square(900), Family { id: 9, repeat: 4 }).settled()
  grip = Grip(Point(630, 630), repeat, board.pegs)
  for seed in 0..3 {
    tab = open_page(board: board, frame_rate: 2)
    tab.click(if repeat == 1 { "Don't repeat" } else { "Repeat 4 times" })
    path = random_path(board.pegs, grip, 4, 20, seed + idle_bands)
    stroke(tab, path.map(place => (place.x, place.y)))

    var model = Threads(board)
    lead_model(edit model, grip, path)
    expect_same_routes(board_on(tab), model)
    tab.close()
  }
}
