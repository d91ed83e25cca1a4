// The page as a whole.
import test_tabs { css, wait }
import ./gestures { bare_rings, count_pegs, measures, open_page, round_top_two, stroke }

with test_tabs

test "README.md's first design reads as it says" {
  tab = open_page()
  expect tab.texts(css(".name")) == ["Band 1 × 6", "Band 2 × 6", "Band 3 × 6"]
  for label in ["Clear", "Don't repeat"] { tab.click(label) }
  stroke(tab, round_top_two)
  expect tab.texts(css(".name")) == ["Band 1"] and measures(tab) == ["2 pegs, 9 cm"]

  tab.click(css(".pick"))
  tab.click("Repeat 6 times")
  wait(3s)
  expect tab.texts(css(".name")) == ["Band 1 × 6"] and measures(tab) == ["2 pegs, 9 cm"]

  stroke(tab, [(0, -2700)])
  expect count_pegs(tab) == 61 - 6 and measures(tab) == ["1 peg, 2 cm"]
}

test "the page says when the pegs don't suit the repeat" {
  tab = open_page(clicks: bare_rings)
  tab.click("Repeat 5 times")
  expect tab.is_visible("These pegs don't repeat 5 times, so copies may differ.")
  tab.click("Repeat 3 times")
  expect not tab.has_text(css(".panel"), "These pegs")
}

test "the whole board fits a phone, either way up" {
  (width, height) = each((360, 740), (740, 360))
  tab = open_page(size: (width, height))
  board = tab.bounding_box(css("#board"))
  expect board.width > 280.0 and board.y + board.height <= F64(height)
  expect not tab.overflows_horizontally(css("html"))
}

test "random use never breaks the page" {
  set_time_limit(120s)
  open_page().run_random_steps(40)
}
