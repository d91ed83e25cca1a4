import test_tabs { BrowserTab, becomes_true, css, wait }
import ../gestures { bare_rings, open_page, round_top_two, trace_out }

with test_tabs

fn is_quivering(tab: BrowserTab) -> Bool { tab.count(css(".rubber[d*=Q]")) > 0 }

test "a band quivers when it snaps, with the sound on, and then lies still" {
  tab = open_page(clicks: bare_rings)
  tab.click("Sound")
  expect tab.attribute("Sound", "aria-pressed") == "true"
  trace_out(tab, round_top_two)
  tab.pointer_up()
  expect becomes_true(2s, () => is_quivering(tab))
  wait(1s)
  expect not is_quivering(tab)
}

test "for someone who wants less motion, a band is taut at once, and still" {
  tab = open_page(clicks: bare_rings)
  tab.set_reduced_motion(true)
  trace_out(tab, round_top_two)
  tab.pointer_up()
  wait(100ms)
  expect tab.count(css(".band:not(.slack)")) == 1 and not is_quivering(tab)
}
