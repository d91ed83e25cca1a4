// Only a tap that was meant for the board changes it, and it does so once.
import test_tabs { BrowserTab, css, wait }
import ./design/plane { polar }
import ./gestures { count_pegs, has_peg, no_pegs, open_page }
import ./rules/models { board_of }

import math { tau }
import random

with test_tabs

fn swipe(tab: BrowserTab, from: (Int, Int), to: (Int, Int)) {
  tab.finger_down(css("#board"), F64(from.0), F64(from.1))
  tab.finger_move(css("#board"), F64(to.0), F64(to.1))
  tab.finger_up()
  wait(1s)
}

test "a peg that's dragged straight out over the rim stops there" {
  tab = open_page(size: (390, 800), frame_rate: 4)
  for _ in 0..2 {
    swipe(tab, (0, -2900), (0, -4500))
    expect count_pegs(tab) == 61 and has_peg(tab, 0, -2900)
  }
}

test "a swipe straight off the board adds no peg" {
  tab = open_page(size: (390, 800), frame_rate: 4, clicks: no_pegs + ["Guides"])
  swipe(tab, (0, 2950), (0, 4500))
  expect count_pegs(tab) == 0
}

// Loading a page is slow, so this has a few presses in place of many generated ones.
test "a press is a tap just if it stays within 5 pixels, wherever it starts and goes" {
  set_time_limit(120s)
  pegs = List.filled_by(4, at => polar(2899.0, F64(at) / 4.0))
  tab = open_page(board: board_of(pegs, []), size: (900, 1000), frame_rate: 4)
  tab.click("Don't repeat")
  pixel = 6200.0 / tab.bounding_box(css("#board")).width
  var rng = random.new(0)
  for round in 0..32 {
    // Every other one is on a peg, and most of them head straight out.
    (angle, radius) = (tau * F64(round) / 8.0, 2740.0 + 155.0 * rng.float())
    heading = angle + if rng.below(3) == 0 { tau * rng.float() } else { 0.0 }
    pixels = [4.0, 6.0, 12.0, 90.0][rng.below(4)]
    from = if pixels < 5.0 { radius } else { radius + 160.0 }
    (x, y) = (from * angle.cos(), from * angle.sin())
    tab.point_at(css("#board"), x, y)
    tab.pointer_down()
    tab.point_at(
      css("#board"),
      x + pixels * pixel * heading.cos(),
      y + pixels * pixel * heading.sin(),
    )
    if rng.below(2) == 0 { tab.point_at(css("#board"), x, y) }
    tab.pointer_up()
    wait(1s)
    expect (count_pegs(tab) != 4) == (pixels < 5.0)
    if pegs.any(peg => not has_peg(tab, peg.x, peg.y)) or count_pegs(tab) != 4 { tab.click("Undo") }
  }
}

// The clicks land on whatever is then under the pointer.
fn click_times(tab: BrowserTab, times: Int) {
  for _ in 0..times {
    tab.pointer_down()
    tab.pointer_up()
    wait(120ms)
  }
}

test "a double click on an earlier design brings it back as it was" {
  set_time_limit(120s)
  tab = open_page(frame_rate: 4)
  for label in ["Take off band 1", "Surprise me"].repeat(3) { tab.click(label) }
  tab.click("Earlier designs")
  tab.hover(css("dialog li:nth-child(3) .choice"))
  click_times(tab, 2)
  expect count_pegs(tab) == 61 and tab.count(css(".band")) == 12
  tab.reload()
  expect count_pegs(tab) == 61 and tab.count(css(".band")) == 12
}

test "a double click on Close doesn't tap the board, but a tap half a second later does" {
  tab = open_page(frame_rate: 4)
  opener = each("Help", "Earlier designs")
  tab.click(opener)
  tab.hover("Close")
  click_times(tab, 2)
  expect count_pegs(tab) == 61 and tab.is_disabled("Undo")

  tab.click(opener)
  tab.click("Close")
  wait(500ms)
  tab.point_at(css("#board"), 0.0, -2700.0)
  click_times(tab, 1)
  expect count_pegs(tab) == 55
}

test "a tap counts half a second after another in the same place, or at once somewhere else" {
  tab = open_page(frame_rate: 4)
  tab.click("Don't repeat")
  tab.point_at(css("#board"), 0.0, -2700.0)
  click_times(tab, 1)
  tab.point_at(css("#board"), 200.0, -2700.0)
  click_times(tab, 1)
  expect not has_peg(tab, 0, -2700) and has_peg(tab, 200, -2700)
  wait(380ms)
  click_times(tab, 1)
  expect count_pegs(tab) == 60
}

test "two quick clicks on Undo undo twice, and on Sound they turn it on and off" {
  tab = open_page(frame_rate: 4)
  for label in ["Take off band 3", "Take off band 1"] { tab.click(label) }
  for label in ["Undo", "Sound"] {
    tab.hover(label)
    click_times(tab, 2)
  }

  expect tab.count(css(".band")) == 18 and tab.attribute("Sound", "aria-pressed") == "false"
}

test "right after a click has closed something, a drag from there still works, and so do the keys" {
  tab = open_page(frame_rate: 4)
  tab.click("Help")
  tab.hover("Close")
  click_times(tab, 1)
  tab.pointer_down()
  tab.point_at(css("#board"), 0.0, 0.0)
  expect tab.count(css(".panel[inert]")) == 1
  tab.pointer_up()
  wait(1s)
  tab.press_in("Clear", "enter")
  expect tab.count(css(".band")) == 0
}
