import test_tabs { BrowserTab, css, open_tab, wait }
import ./gestures { stroke }
import ./state/keeping { link_from, link_to }

with test_tabs

// The newest is number 1.
fn pick(tab: BrowserTab, number: Int) {
  tab.click("Earlier designs")
  tab.click(css("dialog li:nth-child({number}) .choice"))
}

fn count_listed(tab: BrowserTab) -> Int {
  tab.click("Earlier designs")
  count = tab.count(css("dialog .choice svg"))
  tab.click("Close")
  count
}

fn start_bare(tab: BrowserTab) {
  tab.click("New board")
  tab.click("No pegs")
}

test "a stray tap on a friend's design doesn't lose one's own" {
  tab = open_tab("/")
  tab.click("Take off band 1")
  own = link_from(tab)
  tab.visit(link_to(:rose))
  stroke(tab, [(0, -2000)])
  changed = link_from(tab)
  tab.reload()
  expect link_from(tab) == changed and count_listed(tab) == 1

  pick(tab, 1)
  expect tab.count(css(".peg")) == 61 and tab.count(css(".band")) == 12 and link_from(tab) == own
  expect count_listed(tab) == 2
  pick(tab, 1)
  expect link_from(tab) == changed
}

test "nor does a new board, and a design is listed once" {
  tab = open_tab("/")
  tab.click("Take off band 1")
  start_bare(tab)
  tab.click("Undo")
  start_bare(tab)
  expect count_listed(tab) == 1

  pick(tab, 1)
  expect tab.count(css(".band")) == 12
  tab.click("Undo")
  expect tab.count(css(".peg")) == 0 and count_listed(tab) == 1
}
