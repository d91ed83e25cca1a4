// A double click does what one click does. test/double_clicks.mjs checks that on a busy page.
import test_tabs { BrowserTab, css, wait }
import ../gestures { bare_rings, count_pegs, has_peg, open_page }

with test_tabs

test "a double click counts once" {
  tab = open_page(clicks: bare_rings)
  tab.point_at(css("#board"), 0.0, -2050.0)
  tab.double_click(css("#board"))
  expect count_pegs(tab) == 60
}

// The clicks land on whatever is then under the pointer.
fn click_times(tab: BrowserTab, times: Int) {
  for _ in 0..times {
    tab.pointer_down()
    tab.pointer_up()
    wait(120ms)
  }
}

test "a double click on an earlier design brings it back as it was" {
  set_time_limit(120s)
  tab = open_page(frame_rate: 4)
  for label in ["Take off band 1", "Surprise me"].repeat(3) { tab.click(label) }
  tab.click("Earlier designs")
  tab.hover(css("dialog li:nth-child(3) .choice"))
  click_times(tab, 2)
  expect count_pegs(tab) == 61 and tab.count(css(".band")) == 12
  tab.reload()
  expect count_pegs(tab) == 61 and tab.count(css(".band")) == 12
}

test "a double click on Close doesn't tap the board, but a tap half a second later does" {
  tab = open_page(frame_rate: 4)
  opener = each("Help", "Earlier designs")
  tab.click(opener)
  tab.hover("Close")
  click_times(tab, 2)
  expect count_pegs(tab) == 61 and tab.is_disabled("Undo")

  tab.click(opener)
  tab.click("Close")
  wait(500ms)
  tab.point_at(css("#board"), 0.0, -2700.0)
  click_times(tab, 1)
  expect count_pegs(tab) == 55
}

test "a tap counts half a second after another in the same place, or at once somewhere else" {
  tab = open_page(frame_rate: 4)
  tab.click("Don't repeat")
  tab.point_at(css("#board"), 0.0, -2700.0)
  click_times(tab, 1)
  tab.point_at(css("#board"), 200.0, -2700.0)
  click_times(tab, 1)
  expect not has_peg(tab, 0, -2700) and has_peg(tab, 200, -2700)
  wait(380ms)
  click_times(tab, 1)
  expect count_pegs(tab) == 60
}

test "two quick clicks on Undo undo twice, and on Sound they turn it on and off" {
  tab = open_page(frame_rate: 4)
  for label in ["Take off band 3", "Take off band 1"] { tab.click(label) }
  for label in ["Undo", "Sound"] {
    tab.hover(label)
    click_times(tab, 2)
  }

  expect tab.count(css(".band")) == 18 and tab.attribute("Sound", "aria-pressed") == "false"
}

test "right after a click has closed something, a drag from there still works, and so do the keys" {
  tab = open_page(frame_rate: 4)
  tab.click("Help")
  tab.hover("Close")
  click_times(tab, 1)
  tab.pointer_down()
  tab.point_at(css("#board"), 0.0, 0.0)
  expect tab.count(css(".panel[inert]")) == 1
  tab.pointer_up()
  wait(1s)
  tab.press_in("Clear", "enter")
  expect tab.count(css(".band")) == 0
}
