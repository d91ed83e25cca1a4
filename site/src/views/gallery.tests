import test_tabs { BrowserTab, css, role }
import ../design/patterns
import ../gestures { count_pegs, open_page }

import json

with test_tabs

fn store_earlier(tab: BrowserTab, designs: [Text]) {
  tab.store(:local, "earlier", json.encode(designs))
}

fn surprises(count: Int) -> List<Text> {
  List.filled_by(count, seed => code.encode(patterns.surprise(seed).0))
}

const one_peg = "AQAAAAEAZP-c"

test "an empty list says what it's for" {
  tab = open_page()
  tab.click("Earlier designs")
  expect tab.has_text(role(:dialog), "None yet. A design that you've worked on is kept here")
}

test "each picture has its design's pegs and bands" {
  tab = open_page()
  store_earlier(tab, [one_peg, code.encode(patterns.opening())])
  tab.click("Earlier designs")
  expect tab.attribute(css("li:first-child .dots"), "d") == "M100 -100h0"
  expect tab.count(css("li:last-child .miniature path[fill='#ff3d7f']")) == 6
  expect tab.is_visible("Design 1: 1 peg, 0 bands")
    and tab.is_visible("Design 2: 61 pegs, 18 bands")
}

test "the keys can open the list, remove a design, pick one and close it" {
  tab = open_page()
  store_earlier(tab, surprises(1) + [one_peg])
  tab.press_in("Earlier designs", "enter")
  tab.press("escape")
  expect not tab.is_visible(role(:dialog)) and tab.is_focused("Earlier designs")

  for key in ["enter", "tab", "tab", "enter"] { tab.press(key) }
  expect tab.count(css(".choice")) == 1
  for key in ["tab", "enter"] { tab.press(key) }
  expect count_pegs(tab) == 1 and tab.is_focused("Earlier designs")
}

test "a double click removes just one design" {
  tab = open_page()
  store_earlier(tab, surprises(2) + [one_peg])
  tab.click("Earlier designs")
  tab.point_at(css("dialog li:first-child .remove"), 10.0, 10.0)
  tab.double_click(css("dialog li:first-child .remove"))
  expect tab.count(css(".choice")) == 2
}

test "a full list fits a phone, and a finger can reach the last of it" {
  (width, height) = each((360, 740), (740, 360))
  tab = open_page(size: (width, height))
  store_earlier(tab, surprises(19) + [one_peg])
  tab.tap("Earlier designs")
  box = tab.bounding_box(role(:dialog))
  expect box.x >= 0.0 and box.x + box.width <= F64(width) and box.y + box.height <= F64(height)
  expect not tab.overflows_horizontally(role(:dialog))
  tab.tap("Design 20: 1 peg, 0 bands")
  expect count_pegs(tab) == 1
}

test "a design that can't be read says so, and doesn't hide the others" {
  tab = open_page()
  store_earlier(tab, ["AgAAAAEAZP-c", one_peg])
  tab.click("Earlier designs")
  expect tab.is_visible("This one couldn't be read.") and tab.count(css(".choice")) == 1
}

test "a list that can't be read isn't thrown away in silence" {
  tab = open_page()
  tab.store(:local, "earlier", "damaged")
  tab.click("Earlier designs")
  expect tab.has_text(role(:dialog), "This list couldn't be read.")
  for label in ["Close", "Clear", "Surprise me"] { tab.click(label) }
  expect tab.stored(:local, "earlier.unread") == "damaged"
}
