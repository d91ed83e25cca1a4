// What the keys can do on the board.
import test_tabs { css, wait }
import ../gestures { bare_rings, count_pegs, extent, has_peg, open_page, press_all }

with test_tabs

test "the keys can draw a loop, and drag its peg" {
  tab = open_page(clicks: bare_rings)
  press_all(tab, "left left up up space shift+right shift+down shift+left space")
  wait(3s)
  expect extent(tab) == (-80, -80, 80, 80)
  press_all(tab, "right right up up up space right right space")
  expect extent(tab) == (120, -80, 280, 80)
}

test "leaving the board drops what the keys had begun" {
  tab = open_page(clicks: bare_rings)
  press_all(tab, "space right right")
  wait(1s)
  expect has_peg(tab, 200, 0)
  tab.click(css("h1"))
  expect has_peg(tab, 0, 0) and tab.count(css(".cursor")) == 0
}

test "a held Space presses once, an arrow with Ctrl does nothing, and Enter lets go" {
  tab = open_page(clicks: bare_rings)
  tab.focus(css("#board"))
  tab.key_down("space")
  for _ in 0..3 { tab.key_repeat("space") }
  tab.key_up("space")
  press_all(tab, "right right ctrl+down enter")
  expect count_pegs(tab) == 61 and has_peg(tab, 200, 0) and not has_peg(tab, 0, 0)
}
