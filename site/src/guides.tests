// The cases of Guides, as someone would go through them on the page.
import test_tabs { BrowserTab, css, wait }
import ./design/marks { marks }
import ./design/patterns
import ./gestures {
  box, count_pegs, has_peg, let_go, link_from, measures, no_pegs, open_page, press_all, stroke,
  trace_out,
}
import ./rules/geometry { Point }
import ./rules/models { board_of }

with test_tabs

const off_mark = "That peg couldn't go on its mark, so the guides weren't used."

const guides_on: List<Text> = ["Don't repeat", "Guides"]

fn has_just(tab: BrowserTab, pegs: [(Int, Int)]) -> Bool {
  count_pegs(tab) == pegs.size and pegs.all(((x, y)) => has_peg(tab, x, y))
}

fn has_mark(tab: BrowserTab, x: Int, y: Int) -> Bool {
  tab.count(css(".marks circle[cx='{x}'][cy='{y}']")) == 1
}

test "turning Guides on shows the marks in Draw, changes nothing, and lasts for the visit" {
  set_time_limit(120s)
  tab = open_page(frame_rate: 4)
  wait(3s)
  link = link_from(tab)
  tab.click("Save a picture")
  expect not tab.is_checked("Guides") and tab.count(css(".marks")) == 0

  tab.click("Guides")
  expect tab.count(css(".marks circle")) == 217 and tab.count(css(".marks + .bands")) == 1
  tab.click("Save a picture")
  [before, after] = tab.downloads().map(file => file.text()) else panic("there are two")
  expect after == before and link_from(tab) == link and tab.is_disabled("Undo")

  tab.click("Reshape")
  expect tab.count(css(".marks")) == 0
  tab.click("Draw")
  expect tab.count(css(".marks")) == 1
  tab.reload()
  expect not tab.is_checked("Guides") and tab.count(css(".marks")) == 0
}

test "the spokes are further apart at Repeat 5" {
  tab = open_page()
  tab.click("Guides")
  expect has_mark(tab, 388, -1449) and not has_mark(tab, 464, -1427)
  tab.click("Repeat 5 times")
  expect has_mark(tab, 464, -1427) and tab.count(css(".marks circle")) == 181
}

test "the keys work the Guides switch, and the shortcuts still work from there" {
  tab = open_page()
  tab.click("Clear")
  tab.press_in("Guides", "space")
  expect tab.is_checked("Guides") and tab.count(css(".marks")) == 1
  tab.press("ctrl+z")
  expect tab.count(css(".band")) == 18 and tab.is_checked("Guides")
  tab.press("?")
  expect tab.is_visible(css("dialog"))
}

test "a second finger can't work the Guides switch during a gesture" {
  tab = open_page()
  trace_out(tab, [(0, -2050), (0, -1800)])
  expect tab.count(css("[inert] [role=switch]")) == 1
}

test "the Guides switch is in view with the board, which it doesn't move" {
  (width, height) = each((320, 640), (740, 360), (1280, 800))
  tab = open_page(size: (width, height))
  board = tab.bounding_box(css("#board"))
  tab.click("Guides")
  label = tab.bounding_box(css(".switches label"))
  expect tab.bounding_box(css("#board")) == board and not tab.overflows_horizontally(css("html"))
  expect label.y >= 0.0 and label.y + label.height <= F64(height) and label.height >= 32.0
}

test "a tap adds a peg on the nearest mark" {
  tab = open_page(frame_rate: 4, clicks: no_pegs + guides_on)
  for tap in [(70, -1450), (1100, -1000), (2850, 100), (100, -60)] { stroke(tab, [tap]) }
  expect has_just(tab, [(0, -1500), (1061, -1061), (2700, 0), (0, 0)])
  expect tab.count(css(".toast")) == 0
}

test "at Repeat 5 a tap finds another mark, and its twins go on theirs" {
  tab = open_page(frame_rate: 4, clicks: no_pegs + ["Repeat 5 times", "Guides"])
  stroke(tab, [(500, -1400)])
  expect has_just(tab, [(464, -1427), (1500, 0), (464, 1427), (-1214, 882), (-1214, -882)])
  tab.click("Undo")
  tab.click("Don't repeat")
  stroke(tab, [(500, -1400)])
  expect has_just(tab, [(388, -1449)])
}

test "a peg that was pulled from the outer ring can be tapped back into line" {
  set_time_limit(120s)
  tab = open_page(frame_rate: 4, clicks: no_pegs + ["Repeat 6 times", "Guides"])
  for label in ["New board", "Rings", "Don't repeat"] { tab.click(label) }
  expect count_pegs(tab) == 61
  stroke(tab, [(0, -2700)])
  expect count_pegs(tab) == 60
  tab.click("Repeat 6 times")
  stroke(tab, [(60, -2640)])
  expect count_pegs(tab) == 61 and has_peg(tab, 0, -2700)
}

test "the keys tap pegs onto marks, and draw round them as ever" {
  tab = open_page(frame_rate: 4, clicks: no_pegs + guides_on)
  press_all(tab, "right shift+up shift+up shift+up down space space")
  expect has_just(tab, [(0, -1500)])

  // (40, -650) is between the keys' steps.
  stroke(tab, [(40, -650)])
  stroke(tab, box(-200, -1700, 200, -400))
  expect has_just(tab, [(0, -1500), (0, -600)]) and measures(tab) == ["2 pegs, 11 cm"]
}

test "a tap whose mark has no room does what it would with Guides off, and the page says so" {
  board = board_of([Point(0, -1400)], [])
  tab = open_page(board: board, frame_rate: 4, clicks: guides_on)
  stroke(tab, [(0, -1555)])
  expect tab.is_visible(off_mark) and tab.is_visible("There's no room for a peg there.")
  expect has_just(tab, [(0, -1400)])
  wait(6s)
  stroke(tab, [(150, -1590)])
  expect has_just(tab, [(0, -1400), (150, -1590)]) and tab.texts(css(".toast")) == ["{off_mark} ×"]
}

test "a full board takes no peg on a mark" {
  tab = open_page(board: board_of(marks(1)[67..], []), frame_rate: 4, clicks: guides_on)
  stroke(tab, [(20, -20)])
  expect tab.is_visible("A board holds up to 150 pegs. Pull some out first.")
  expect count_pegs(tab) == 150 and not tab.is_visible(off_mark)
}

fn six_round(radius: Int, across: Int) -> List<(Int, Int)> {
  [-1, 1].flat_map(sign => {
    [(0, sign * radius), (across, sign * radius / 2), (-across, sign * radius / 2)]
  })
}

test "a dragged peg lights its mark and ends on it, as one change that Escape can drop" {
  set_time_limit(120s)
  tab = open_page(frame_rate: 4, clicks: no_pegs + ["Repeat 6 times", "Guides"])
  stroke(tab, [(90, -2350)])
  expect has_just(tab, six_round(2400, 2078))

  trace_out(tab, [(0, -2400), (60, -1260)])
  wait(1s)
  expect has_peg(tab, 60, -1260) and tab.count(css(".lit-mark[cx='0'][cy='-1200']")) == 1
  tab.pointer_up()
  expect has_just(tab, six_round(1200, 1039)) and tab.count(css(".lit-mark, .toast")) == 0

  tab.click("Undo")
  expect has_just(tab, six_round(2400, 2078))
  trace_out(tab, [(0, -2400), (60, -1260)])
  wait(1s)
  tab.press("escape")
  let_go(tab)
  expect has_just(tab, six_round(2400, 2078)) and not tab.is_disabled("Redo")
  expect tab.count(css(".lit-mark, .toast")) == 0
}

test "a finger and the keys put pegs on marks too" {
  tab = open_page(frame_rate: 4, clicks: no_pegs + guides_on)
  if each(true, false) {
    press_all(tab, "right space space")
    press_all(tab, "left space shift+up right space")
  } else {
    tab.finger_down(css("#board"), 100.0, 0.0)
    tab.finger_up()
    tab.finger_down(css("#board"), 0.0, 0.0)
    tab.finger_move(css("#board"), 100.0, -500.0)
    tab.finger_up()
  }

  expect has_just(tab, [(155, -580)])
}

test "a peg whose mark has no room stays where it's let go, and the page says so" {
  tab = open_page(frame_rate: 4, clicks: no_pegs + guides_on)
  tab.click("Guides")
  for tap in [(0, -1400), (1500, 0)] { stroke(tab, [tap]) }
  tab.click("Guides")
  expect has_just(tab, [(0, -1400), (1500, 0)])
  stroke(tab, [(1500, 0), (150, -1590)])
  expect has_just(tab, [(0, -1400), (150, -1590)]) and tab.is_visible(off_mark)
}

test "a peg whose twin's mark has no room stays where it's let go, and the page says so" {
  board = board_of([Point(1500, 0), Point(-1500, 0), Point(0, 1400)], [])
  tab = open_page(board: board, frame_rate: 4, clicks: guides_on)
  tab.click("Repeat 2 times")
  stroke(tab, [(1500, 0), (150, -1590)])
  expect has_just(tab, [(150, -1590), (-150, 1590), (0, 1400)])
  expect tab.is_visible("That peg or a twin couldn't go on its mark, so the guides weren't used.")
}

test "with Guides off again, no mark lights up or takes a peg" {
  tab = open_page(frame_rate: 4, clicks: no_pegs + guides_on)
  tab.click("Guides")
  stroke(tab, [(70, -1450)])
  trace_out(tab, [(70, -1450), (60, -1260)])
  expect tab.count(css(".lit-mark")) == 0
  let_go(tab)
  expect has_just(tab, [(60, -1260)]) and tab.count(css(".toast")) == 0
}

test "a peg that goes back on its mark is a change only if it has taken a band round another" {
  set_time_limit(120s)
  board = board_of([Point(0, -1500), Point(0, -900), Point(600, -1500)], [])
  tab = open_page(board: board, frame_rate: 4, clicks: guides_on)
  stroke(tab, box(-200, -1700, 200, -700))
  link = link_from(tab)
  stroke(tab, [(0, -1500), (600, -1800), (900, -1500), (600, -1200), (40, -1470)])
  expect has_peg(tab, 0, -1500) and link_from(tab) != link
  tab.click("Undo")
  for aside in [(90, -1420), (-120, -1560)] {
    stroke(tab, [(0, -1500), aside])
    expect link_from(tab) == link and not tab.is_disabled("Redo")
  }
}

test "a nudge of the opening design's tips leaves it untouched" {
  set_time_limit(120s)
  tab = open_page(frame_rate: 4)
  tab.click("Guides")
  link = link_from(tab)
  stroke(tab, [(0, -2700), each((90, -2620), (-200, -2800))])
  expect link_from(tab) == link and tab.is_disabled("Undo")
}

test "a nudge that only leaves a band starting from another corner isn't a change" {
  set_time_limit(120s)
  tab = open_page(board: patterns.surprise(19).0.settled(), frame_rate: 4)
  tab.click("Guides")
  link = link_from(tab)
  stroke(tab, [(2338, -1350), (2278, -1450)])
  expect link_from(tab) == link
}
