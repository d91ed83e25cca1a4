// Only a tap that was meant for the board changes it, and it does so once.
import test_tabs { BrowserTab, css, open_tab, wait }
import ./gestures { has_peg }

with test_tabs

fn open_sized(width: Int) -> BrowserTab {
  tab = open_tab("/")
  tab.resize(width, 800)
  tab.set_frame_rate(4)
  tab
}

fn count_pegs(tab: BrowserTab) -> Int { tab.count(css(".peg")) }

fn swipe(tab: BrowserTab, from: (Int, Int), to: (Int, Int)) {
  tab.finger_down(css("#board"), F64(from.0), F64(from.1))
  tab.finger_move(css("#board"), F64(to.0), F64(to.1))
  tab.finger_up()
  wait(1s)
}

test "a peg that's dragged straight out over the rim stops there" {
  tab = open_sized(390)
  for _ in 0..2 {
    swipe(tab, (0, -2900), (0, -4500))
    expect count_pegs(tab) == 61 and has_peg(tab, 0, -2900)
  }
}

test "a swipe straight off the board adds no peg" {
  tab = open_sized(390)
  for label in ["New board", "No pegs", "Guides"] { tab.click(label) }
  swipe(tab, (0, 2950), (0, 4500))
  expect count_pegs(tab) == 0
}
