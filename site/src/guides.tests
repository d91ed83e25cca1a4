// The cases of Guides, as someone would go through them on the page.
import test_tabs { BrowserTab, css, open_tab, wait }
import ./design/code
import ./design/marks { marks }
import ./gestures { box, has_peg, measures, stroke, trace_out }
import ./rules/geometry { Point }
import ./rules/models { board_of }
import ./state/cursor { press_all }
import ./state/keeping { link_from }

with test_tabs

const off_mark = "That peg couldn't go on its mark, so the guides weren't used."

// The board No pegs, with Guides on.
fn open_guides(repeat: Str = "Don't repeat") -> BrowserTab {
  tab = open_tab("/")
  tab.set_frame_rate(4)
  for label in ["New board", "No pegs", repeat, "Guides"] { tab.click(label) }
  tab
}

fn has_just(tab: BrowserTab, pegs: [(Int, Int)]) -> Bool {
  tab.count(css(".peg")) == pegs.size and pegs.all(((x, y)) => has_peg(tab, x, y))
}

fn has_mark(tab: BrowserTab, x: Int, y: Int) -> Bool {
  tab.count(css(".marks circle[cx='{x}'][cy='{y}']")) == 1
}

test "turning Guides on shows the marks in Draw, changes nothing, and lasts for the visit" {
  set_time_limit(120s)
  tab = open_tab("/")
  tab.set_frame_rate(4)
  wait(3s)
  link = link_from(tab)
  tab.click("Save a picture")
  expect not tab.is_checked("Guides") and tab.count(css(".marks")) == 0

  tab.click("Guides")
  expect tab.count(css(".marks circle")) == 217 and tab.count(css(".marks + .bands")) == 1
  tab.click("Save a picture")
  [before, after] = tab.downloads().map(file => file.text()) else panic("there are two")
  expect after == before and link_from(tab) == link and tab.is_disabled("Undo")

  tab.click("Reshape")
  expect tab.count(css(".marks")) == 0
  tab.click("Draw")
  expect tab.count(css(".marks")) == 1
  tab.reload()
  expect not tab.is_checked("Guides") and tab.count(css(".marks")) == 0
}

test "the spokes are further apart at Repeat 5" {
  tab = open_tab("/")
  tab.click("Guides")
  expect has_mark(tab, 388, -1449) and not has_mark(tab, 464, -1427)
  tab.click("Repeat 5 times")
  expect has_mark(tab, 464, -1427) and tab.count(css(".marks circle")) == 181
}

test "the keys work the switch, and the shortcuts still work from there" {
  tab = open_tab("/")
  tab.click("Clear")
  tab.press_in("Guides", "space")
  expect tab.is_checked("Guides") and tab.count(css(".marks")) == 1
  tab.press("ctrl+z")
  expect tab.count(css(".band")) == 18 and tab.is_checked("Guides")
  tab.press("?")
  expect tab.is_visible(css("dialog"))
}

test "a second finger can't work the switch during a gesture" {
  tab = open_tab("/")
  trace_out(tab, [(0, -2050), (0, -1800)])
  expect tab.count(css("[inert] [role=switch]")) == 1
}

test "the switch is in view with the board, which it doesn't move" {
  (width, height) = each((320, 640), (740, 360), (1280, 800))
  tab = open_tab("/")
  tab.resize(width, height)
  board = tab.bounding_box(css("#board"))
  tab.click("Guides")
  label = tab.bounding_box(css(".switches label"))
  expect tab.bounding_box(css("#board")) == board and not tab.overflows_horizontally(css("html"))
  expect label.y >= 0.0 and label.y + label.height <= F64(height) and label.height >= 32.0
}

test "a tap adds a peg on the nearest mark" {
  tab = open_guides()
  for tap in [(70, -1450), (1100, -1000), (2850, 100), (100, -60)] { stroke(tab, [tap]) }
  expect has_just(tab, [(0, -1500), (1061, -1061), (2700, 0), (0, 0)])
  expect tab.count(css(".toast")) == 0
}

test "at Repeat 5 a tap finds another mark, and its twins go on theirs" {
  tab = open_guides(repeat: "Repeat 5 times")
  stroke(tab, [(500, -1400)])
  expect has_just(tab, [(464, -1427), (1500, 0), (464, 1427), (-1214, 882), (-1214, -882)])
  tab.click("Undo")
  tab.click("Don't repeat")
  stroke(tab, [(500, -1400)])
  expect has_just(tab, [(388, -1449)])
}

test "a peg that was pulled from the outer ring can be tapped back into line" {
  set_time_limit(120s)
  tab = open_guides(repeat: "Repeat 6 times")
  for label in ["New board", "Rings", "Don't repeat"] { tab.click(label) }
  expect tab.count(css(".peg")) == 61
  stroke(tab, [(0, -2700)])
  expect tab.count(css(".peg")) == 60
  tab.click("Repeat 6 times")
  stroke(tab, [(60, -2640)])
  expect tab.count(css(".peg")) == 61 and has_peg(tab, 0, -2700)
}

test "the keys tap pegs onto marks, and draw round them as ever" {
  tab = open_guides()
  press_all(tab, "right shift+up shift+up shift+up down space space")
  expect has_just(tab, [(0, -1500)])

  // (40, -650) is between the keys' steps.
  stroke(tab, [(40, -650)])
  stroke(tab, box(-200, -1700, 200, -400))
  expect has_just(tab, [(0, -1500), (0, -600)]) and measures(tab) == ["2 pegs, 11 cm"]
}

fn open_guides_on(pegs: [Point]) -> BrowserTab {
  tab = open_tab("/#{code.to_link(board_of(pegs, []))}")
  tab.set_frame_rate(4)
  for label in ["Don't repeat", "Guides"] { tab.click(label) }
  tab
}

test "a tap whose mark has no room does what it would with Guides off, and the page says so" {
  tab = open_guides_on([Point(0, -1400)])
  stroke(tab, [(0, -1555)])
  expect tab.is_visible(off_mark) and tab.is_visible("There's no room for a peg there.")
  expect has_just(tab, [(0, -1400)])
  wait(6s)
  stroke(tab, [(150, -1590)])
  expect has_just(tab, [(0, -1400), (150, -1590)]) and tab.texts(css(".toast")) == ["{off_mark} ×"]
}

test "a full board takes no peg on a mark" {
  tab = open_guides_on(marks(1)[67..])
  stroke(tab, [(20, -20)])
  expect tab.is_visible("A board holds up to 150 pegs. Pull some out first.")
  expect tab.count(css(".peg")) == 150 and not tab.is_visible(off_mark)
}
