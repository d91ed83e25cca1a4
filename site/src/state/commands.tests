import test_tabs { css, role }
import ../gestures { bare_rings, box, extent, has_peg, open_page, round_top_two, stroke, trace_out }

with test_tabs

test "a whole drag is one step to undo and redo" {
  tab = open_page(clicks: bare_rings)
  stroke(tab, round_top_two)
  stroke(tab, [(0, -2050), (0, -1500), (0, -1000)])
  tab.click("Undo")
  expect extent(tab).3 == -1970
  tab.press("ctrl+z")
  expect tab.count(css(".band")) == 0
  tab.click("Redo")
  tab.press("ctrl+shift+z")
  expect extent(tab).3 == -920 and tab.is_disabled("Redo")
}

test "a loop that slips away says why, and isn't a step" {
  tab = open_page(clicks: bare_rings)
  stroke(tab, round_top_two)
  stroke(tab, box(300, -2300, 700, -1900))
  expect tab.is_visible("That loop wasn't caught on any peg.")
  tab.click("Undo")
  expect tab.count(css(".band")) == 0
}

test "Escape or Undo in the middle of a drag takes back just that drag" {
  tab = open_page(clicks: bare_rings)
  stroke(tab, round_top_two)
  trace_out(tab, [(0, -2050), (0, -1500)])
  tab.press(each("escape", "ctrl+z"))
  tab.point_at(css("#board"), 0.0, -1200.0)
  tab.pointer_up()
  expect has_peg(tab, 0, -2050) and extent(tab).3 == -1970
}

test "a band that's undone while it shrinks comes back taut" {
  tab = open_page(clicks: bare_rings)
  trace_out(tab, round_top_two)
  tab.pointer_up()
  tab.press("ctrl+z")
  tab.press("ctrl+shift+z")
  expect extent(tab) == (-80, -2780, 80, -1970)
}

test "the help opens and closes" {
  tab = open_page(clicks: bare_rings)
  tab.press("?")
  expect tab.is_visible(role(:dialog)) and tab.has_text(role(:dialog), "Reshape lets you")
  expect tab.has_text(role(:dialog), "Guides shows marks")
  tab.click("Close")
  expect not tab.is_visible(role(:dialog))
}

test "on a phone, the help opens at its top" {
  tab = open_page(size: (360, 640), clicks: bare_rings)
  tab.click("Help")
  expect tab.bounding_box(css("dialog h2")).y > 0.0
}
