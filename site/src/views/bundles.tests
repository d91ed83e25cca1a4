import test_tabs { css }
import ../gestures {
  bare_rings, box, let_go, measures, open_page, repeat_on, round_top_two, stroke, trace_out,
}

with test_tabs

// Clockwise twice round the peg at the top, and then counterclockwise round the one below it.
const lopsided_eight: List<(Int, Int)> = [(0, -2400)]
  + box(-250, -2950, 250, -2450).repeat(2)
  + [(-250, -2300)]
  + box(-250, -2300, 250, -1800).reversed()[..3]

test "the list gives each band's pegs and length" {
  tab = open_page(clicks: bare_rings)
  expect tab.has_text(css(".hint"), "None yet.")
  stroke(tab, box(-300, -300, 300, 300))
  tab.click("Repeat 3 times")
  stroke(tab, round_top_two)

  // Once round a peg is 2.5 cm, and these two are 3.25 cm apart.
  expect tab.texts(css(".name")) == ["Band 1", "Band 2 × 3"]
  expect measures(tab) == ["1 peg, 2 cm", "2 pegs, 9 cm"]
  tab.click("Don't repeat")
  stroke(tab, [(0, -2700)])
  tab.click("Take off band 1")
  expect measures(tab) == ["1–2 pegs, 2–9 cm"] and tab.count(css(".band")) == 3
}

test "a band has the windings that were shown as it was drawn" {
  tab = open_page(clicks: bare_rings)
  trace_out(tab, lopsided_eight)
  expect tab.texts(css(".winding")) == ["−1", "+2"]
  let_go(tab)
  expect tab.count(css(".winding")) == 0
  tab.click(css(".pick"))
  expect tab.texts(css(".winding")) == ["−1", "+2"]
  expect tab.attribute(css(".winding.backward"), "transform") == "translate(0 -2050)"
}

test "Repeat and Fill change the band that's picked, and no other" {
  tab = open_page(clicks: bare_rings)
  stroke(tab, round_top_two)
  stroke(tab, box(-300, -300, 300, 300))
  tab.click(css(".pick", showing: "Band 1"))
  tab.click("Rose")
  tab.click("Repeat 12 times")
  expect tab.texts(css(".name")) == ["Band 1 × 12", "Band 2"]
  expect tab.count(css(".fill[fill='#ff3d7f']")) == 12
  tab.click(css(".pick", showing: "Band 1"))
  tab.click("Repeat 2 times")
  expect tab.count(css(".band")) == 13
}

test "picking a band shows its choices, and drawing another lets it go" {
  tab = open_page()
  tab.click("Don't repeat")
  tab.click(css(".pick", showing: "Band 2"))
  expect tab.attribute("Rose", "aria-pressed") == "true"
  expect tab.attribute("Repeat 6 times", "aria-pressed") == "true"
  stroke(tab, round_top_two)
  tab.click("Lime")
  expect tab.count(css(".fill[fill='#ff3d7f']")) == 12
}

test "a row takes off its own band after the rows have been renumbered" {
  tab = open_page()
  tab.click("Take off band 1")
  tab.click("Take off band 2")
  expect tab.count(css(".fill")) == 6 and tab.count(css(".fill[fill='#ff3d7f']")) == 6
}

test "a loop whose copies won't all fit adds none of them, and the page says why" {
  set_time_limit(120s)
  tab = open_page()
  tab.set_reduced_motion(true)
  tab.click("Repeat 12 times")
  for _ in 0..5 { stroke(tab, round_top_two) }
  expect tab.count(css(".band")) == 18 + 4 * 12
  expect tab.is_visible("A board holds up to 72 bands. Take some off first.")
}

test "a Repeat whose copies won't fit leaves the picked band and Repeat alone, and isn't a step" {
  set_time_limit(120s)
  tab = open_page(frame_rate: 4, clicks: ["Repeat 12 times"])
  for _ in 0..4 { stroke(tab, round_top_two) }
  expect tab.count(css(".band")) == 66

  tab.click(css(".pick", showing: "Band 1"))
  tab.click("Repeat 12 times")
  expect tab.texts(css(".name"))[0] == "Band 1 × 12"
  tab.click(css(".pick", showing: "Band 2"))
  tab.click("Repeat 8 times")
  expect tab.is_visible("A board holds up to 72 bands. Take some off first.")
  expect tab.texts(css(".name"))[1] == "Band 2 × 6" and repeat_on(tab) == 6
  expect tab.count(css(".pick[aria-pressed=true]")) == 1

  tab.click("Undo")
  expect tab.texts(css(".name"))[0] == "Band 1 × 6"
    and tab.count(css(".pick[aria-pressed=true]")) == 0
}
