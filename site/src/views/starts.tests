import test_tabs { css, wait }
import ../gestures { count_pegs, measures, open_page, repeat_on, stroke }

with test_tabs

test "a first visit opens on a design, which Clear takes off the pegs" {
  tab = open_page()
  wait(3s)
  expect tab.count(css(".band")) == 18
  tab.click("Clear")
  expect tab.count(css(".band")) == 0 and count_pegs(tab) == 61 and tab.is_disabled("Clear")
}

test "a new board brings a repeat that suits it, and can be undone" {
  tab = open_page()
  tab.click("New board")
  tab.click("Squares")
  expect tab.attribute("Repeat 4 times", "aria-pressed") == "true"
  expect tab.count(css(".peg[cx='630']")) == 9 and tab.count(css(".band")) == 0
  tab.click("Undo")
  expect tab.count(css(".band")) == 18
}

test "a surprise replaces the design, and none of it is picked" {
  tab = open_page()
  wait(3s)
  first = measures(tab)
  tab.click(css(".pick", showing: "Band 1"))
  tab.click("Surprise me")
  wait(3s)
  expect tab.count(css(".pick[aria-pressed=false]")) == 3 and measures(tab) != first
}

test "Undo and Redo across a new board bring back each design's Repeat, and others leave it" {
  tab = open_page(frame_rate: 4, clicks: ["New board", "Squares", "Undo"])
  expect repeat_on(tab) == 6
  tab.click("Redo")
  expect repeat_on(tab) == 4
  tab.click("Undo")
  stroke(tab, [(0, -2700)])
  expect count_pegs(tab) == 55
  for label in ["Repeat 3 times", "Undo"] { tab.click(label) }
  expect count_pegs(tab) == 61 and repeat_on(tab) == 3
}

test "a new board keeps Repeat if its pegs can suit that, and a reload goes by the pegs" {
  tab = open_page(frame_rate: 4, clicks: ["Repeat 5 times", "New board", "Rings"])
  expect count_pegs(tab) == 51 and repeat_on(tab) == 5
  for label in ["New board", "Honeycomb"] { tab.click(label) }
  expect count_pegs(tab) == 61 and repeat_on(tab) == 6
  for label in ["Repeat 8 times", "New board", "Rings"] { tab.click(label) }
  expect count_pegs(tab) == 41 and repeat_on(tab) == 8
  tab.reload()
  expect count_pegs(tab) == 41 and repeat_on(tab) == 4
}
