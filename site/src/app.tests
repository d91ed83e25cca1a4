// The page as a whole.
import test_tabs { css }
import ./gestures { bare_rings, open_page }

with test_tabs

test "the page says when the pegs don't suit the repeat" {
  tab = open_page(clicks: bare_rings)
  tab.click("Repeat 5 times")
  expect tab.is_visible("These pegs don't repeat 5 times, so copies may differ.")
  tab.click("Repeat 3 times")
  expect not tab.has_text(css(".panel"), "These pegs")
}

test "the whole board fits a phone, either way up" {
  (width, height) = each((360, 740), (740, 360))
  tab = open_page(size: (width, height))
  board = tab.bounding_box(css("#board"))
  expect board.width > 280.0 and board.y + board.height <= F64(height)
  expect not tab.overflows_horizontally(css("html"))
}

test "random use never breaks the page" {
  set_time_limit(120s)
  open_page().run_random_steps(40)
}
