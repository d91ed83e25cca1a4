// The cases of Guides, as someone would go through them on the page.
import test_tabs { BrowserTab, css, open_tab, wait }
import ./gestures { trace_out }
import ./state/keeping { link_from }

with test_tabs

fn has_mark(tab: BrowserTab, x: Int, y: Int) -> Bool {
  tab.count(css(".marks circle[cx='{x}'][cy='{y}']")) == 1
}

test "turning Guides on shows the marks in Draw, changes nothing, and lasts for the visit" {
  set_time_limit(120s)
  tab = open_tab("/")
  tab.set_frame_rate(4)
  wait(3s)
  link = link_from(tab)
  tab.click("Save a picture")
  expect not tab.is_checked("Guides") and tab.count(css(".marks")) == 0

  tab.click("Guides")
  expect tab.count(css(".marks circle")) == 217 and tab.count(css(".marks + .bands")) == 1
  tab.click("Save a picture")
  [before, after] = tab.downloads().map(file => file.text()) else panic("there are two")
  expect after == before and link_from(tab) == link and tab.is_disabled("Undo")

  tab.click("Reshape")
  expect tab.count(css(".marks")) == 0
  tab.click("Draw")
  expect tab.count(css(".marks")) == 1
  tab.reload()
  expect not tab.is_checked("Guides") and tab.count(css(".marks")) == 0
}

test "the spokes are further apart at Repeat 5" {
  tab = open_tab("/")
  tab.click("Guides")
  expect has_mark(tab, 388, -1449) and not has_mark(tab, 464, -1427)
  tab.click("Repeat 5 times")
  expect has_mark(tab, 464, -1427) and tab.count(css(".marks circle")) == 181
}

test "the keys work the switch, and the shortcuts still work from there" {
  tab = open_tab("/")
  tab.click("Clear")
  tab.press_in("Guides", "space")
  expect tab.is_checked("Guides") and tab.count(css(".marks")) == 1
  tab.press("ctrl+z")
  expect tab.count(css(".band")) == 18 and tab.is_checked("Guides")
  tab.press("?")
  expect tab.is_visible(css("dialog"))
}

test "a second finger can't work the switch during a gesture" {
  tab = open_tab("/")
  trace_out(tab, [(0, -2050), (0, -1800)])
  expect tab.count(css("[inert] [role=switch]")) == 1
}

test "the switch is in view with the board, which it doesn't move" {
  (width, height) = each((320, 640), (740, 360), (1280, 800))
  tab = open_tab("/")
  tab.resize(width, height)
  board = tab.bounding_box(css("#board"))
  tab.click("Guides")
  label = tab.bounding_box(css(".switches label"))
  expect tab.bounding_box(css("#board")) == board and not tab.overflows_horizontally(css("html"))
  expect label.y >= 0.0 and label.y + label.height <= F64(height) and label.height >= 32.0
}
