// A line goes round each peg the way that the pointer did.
import test_tabs { open_tab }
import ./gestures { measures, open_rings, round_top_two, stroke }
import ./state/keeping { link_from }

with test_tabs

test "a quick line past the rim goes round the pegs that the pointer did" {
  tab = open_rings()
  tab.resize(1280, 800)
  stroke(tab, [(-1900, -2350), (-1900, -3100), (1900, -3100), (1900, -2350)])
  expect measures(tab) == ["3 pegs, 17 cm"]
  tab.click("Clear")
  stroke(tab, [(0, -3000), (3000, -3000), (3000, 3000), (-3000, 3000), (-3000, -3000)])
  expect measures(tab) == ["24 pegs, 87 cm"]
}

test "so does one on a phone, round a peg at the rim, even if it's let go off the board" {
  tab = open_tab("/")
  tab.resize(390, 800)
  for label in ["New board", "No pegs", "Don't repeat"] { tab.click(label) }
  stroke(tab, [(0, -2880)])
  stroke(
    tab,
    each(
      [(-1200, -2400), (-1200, -3050), (1200, -3050), (1200, -2400)],
      [(-1200, -2750), (-1200, -2000), (2500, -2000), (2500, -3300)],
    ),
  )
  expect measures(tab) == ["1 peg, 2 cm"]
}

// Without the step from -30 to 10, each of these would pass a peg's center on its left.
test "a small move counts, at the start of a line or later" {
  tab = open_rings()
  tab.resize(1280, 800)
  lead_in = each(List<(Int, Int)>(), [(-300, -1850)])
  stroke(tab, lead_in + [(-30, -1850), (10, -1850), (10, -2400), (-300, -2400), (-300, -1900)])
  expect measures(tab) == ["1 peg, 2 cm"]
}

test "so does one at the start of a drag" {
  tab = open_rings()
  tab.resize(1280, 800)
  stroke(tab, round_top_two)
  stroke(tab, [(10, -2050), (3, -350)])
  on_the_right = link_from(tab)
  tab.click("Undo")
  stroke(tab, [(-30, -2050), (10, -2050), (3, -350)])
  expect link_from(tab) == on_the_right
}
