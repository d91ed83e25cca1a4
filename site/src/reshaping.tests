// The cases of Reshape, as someone would go through them on the page.
import test_tabs { BrowserTab, css, open_tab }
import ./design/copies { spokes }
import ./design/poster { poster }
import ./design/symmetry { turned }
import ./gestures {
  Input, board_on, box, count_pegs, extent, let_go, link_from, measures, no_pegs, open_page,
  press_all, stroke, trace_out,
}
import ./rules/geometry { Point }
import ./rules/models { board_of, square }

with test_tabs

const the_box: List<(Int, Int)> = box(-1200, -1200, 1200, 1200)
const top = (0, -1080)

// Draws the line on the square's seven pegs, and chooses Reshape.
fn reshaping_a_square(line: [(Int, Int)] = the_box) -> BrowserTab {
  pegs = square(1000) + [Point(0, -300), Point(250, -1600), Point(0, -2400)]
  tab = open_page(board: board_of(pegs, []), frame_rate: 4)
  tab.click("Don't repeat")
  stroke(tab, line)
  tab.click("Reshape")
  tab
}

// It's empty if the picked band doesn't wind round that peg.
fn turns_round(tab: BrowserTab, x: Int, y: Int) -> Text {
  tab.texts(css(".winding[transform='translate({x} {y})']")).join("")
}

test "a band hooks onto a peg outside it, by the way that it was led" {
  set_time_limit(120s)
  tab = reshaping_a_square()
  expect measures(tab) == ["4 pegs, 42 cm"]
  for (way, reads) in [
    (List<(Int, Int)>(), "6 pegs, 51 cm"),
    ([(700, -1400), (700, -2000)], "6 pegs, 53 cm"),
  ] {
    tab.click("Reshape")
    stroke(tab, [top] + way + [(0, -2400)])
    expect measures(tab) == [reads]
    expect turns_round(tab, 0, -2400) == "+1" and turns_round(tab, 250, -1600) == ""

    tab.click("Draw")
    for (peg, left) in [((250, -1600), "5 pegs, 50 cm"), ((0, -2400), "4 pegs, 42 cm")] {
      stroke(tab, [peg])
      expect measures(tab) == [left]
      tab.click("Undo")
    }

    tab.click("Undo")
    expect measures(tab) == ["4 pegs, 42 cm"]
  }
}

test "a band hooks onto a peg inside it, by mouse, finger or keys, and is saved and shared" {
  set_time_limit(120s)
  tab = reshaping_a_square()
  match each(Input.mouse, :finger, :keys) {
    :mouse => stroke(tab, [top, (0, -300)])
    :keys => press_all(tab, "shift+up shift+up up space shift+down down down down space")
    :finger => {
      tab.finger_down(css("#board"), 0.0, -1080.0)
      tab.finger_move(css("#board"), 0.0, -300.0)
      tab.finger_up()
    }
  }

  expect measures(tab) == ["5 pegs, 46 cm"]
  expect turns_round(tab, 0, -300) == "" and turns_round(tab, 1000, 1000) == "+1"
  expect measures(open_tab(link_from(tab), browser: "friend")) == ["5 pegs, 46 cm"]
  tab.reload()
  expect measures(tab) == ["5 pegs, 46 cm"] and tab.attribute("Draw", "aria-pressed") == "true"
}

test "a band comes off a peg that it's led to, from inside or outside" {
  tab = reshaping_a_square()
  stroke(tab, [top, each((600, -950), (600, -1300)), (1000, -1000)])
  expect measures(tab) == ["4 pegs, 37 cm"] and count_pegs(tab) == 7
}

test "a tap picks a band, and a tap on its peg then lifts it off" {
  tab = reshaping_a_square()
  stroke(tab, [top])
  expect tab.attribute(css(".pick"), "aria-pressed") == "true" and count_pegs(tab) == 7
  tab.point_at(css("#board"), 1000.0, -1000.0)
  expect tab.count(css(".lit")) == 1
  stroke(tab, [(1000, -1000)])
  expect measures(tab) == ["4 pegs, 37 cm"] and count_pegs(tab) == 7
  expect turns_round(tab, 1000, -1000) == "" and turns_round(tab, 0, -300) == "+1"
}

test "a tap that isn't on a bend of the picked band only picks or unpicks, even on a peg" {
  tab = reshaping_a_square()
  for (place, is_picked) in [
    ((1000, -1000), true),
    ((0, -300), false),
    (top, true),
    ((2000, 0), false),
  ] {
    stroke(tab, [place])
    expect tab.attribute(css(".pick"), "aria-pressed") == "{is_picked}"
  }

  expect measures(tab) == ["4 pegs, 42 cm"] and count_pegs(tab) == 7
}

test "of two turns round a peg, a tap lifts one, and so does a double click" {
  tab = reshaping_a_square(line: the_box.repeat(2))
  expect measures(tab) == ["4 pegs, 85 cm"]
  tab.click(css(".pick"))
  tab.point_at(css("#board"), 1000.0, -1000.0)
  if each(true, false) { stroke(tab, [(1000, -1000)]) } else { tab.double_click(css("#board")) }
  expect measures(tab) == ["5 pegs, 79 cm"] and turns_round(tab, 1000, -1000) == "+1"
  for (x, y) in [(-1000, -1000), (-1000, 1000), (1000, 1000), (0, -300)] {
    expect turns_round(tab, x, y) == "+2"
  }
}

test "a band on one peg goes onto two with no crossing, and falls off with its last" {
  tab = reshaping_a_square(line: box(-200, -2600, 200, -2200))
  stroke(tab, [(0, -2320), (250, -1600)])
  expect measures(tab) == ["2 pegs, 11 cm"] and tab.texts(css(".winding")) == ["+1", "+1"]
  stroke(tab, [(0, -2400)])
  expect measures(tab) == ["1 peg, 2 cm"]
  stroke(tab, [(250, -1600)])
  expect tab.count(css(".band")) == 0 and measures(tab).is_empty()
  tab.click("Undo")
  expect measures(tab) == ["1 peg, 2 cm"] and extent(tab) == (170, -1680, 330, -1520)
}

test "a band in hand is taut and glows by its length, and the peg that it's on lights up" {
  tab = reshaping_a_square()
  tab.point_at(css("#board"), 300.0, -1150.0)
  expect extent(tab, ".in-reach") == (-1080, -1080, 1080, 1080)
  expect (tab.attribute(css(".grasp"), "cx"), tab.attribute(css(".grasp"), "cy"))
    == ("300", "-1080")
  expect tab.attribute(css(".band"), "stroke") == "hsl(381 100% 66%)"

  trace_out(tab, [top, (-300, -2800)])
  expect tab.attribute(css(".pick"), "aria-pressed") == "true"
    and tab.count(css(".slack, .lit")) == 0
  expect extent(tab).1 == -2800 and extent(tab, ".fill").1 == -2800
  expect tab.attribute(css(".band"), "stroke") == "hsl(395 100% 66%)"
  tab.point_at(css("#board"), 0.0, -2400.0)
  expect tab.attribute(css(".lit"), "cy") == "-2400"
}

const the_spoke: List<(Int, Int)> = box(-200, -2300, 200, -500)
const to_the_side: List<(Int, Int)> = [(80, -1400), (600, -1500)]

// Draws six bands, each round the pegs at 700 and 2050 from the center.
fn six_spokes() -> BrowserTab {
  tab = open_page(board: board_of(spokes().pegs, []), frame_rate: 4)
  tab.set_reduced_motion(true)
  tab.click("Repeat 6 times")
  stroke(tab, the_spoke)
  expect measures(tab) == ["2 pegs, 16 cm"]
  tab
}

test "the copies move with the held one, and hook as one change" {
  tab = six_spokes()
  tab.click("Reshape")
  (way, x, y) = each((to_the_side, 600, -1500), ([(-80, 1400), (-600, 1500)], -600, 1500))
  trace_out(tab, way)
  expect tab.count(css(".lit")) == 6
  expect extent(tab, ".reshaped .band:nth-child(1) .rubber").2 > 500
  expect extent(tab, ".reshaped .band:nth-child(4) .rubber").0 < -500
  let_go(tab)
  expect measures(tab) == ["3 pegs, 18 cm"] and turns_round(tab, x, y) == "+1"
  expect not tab.has_text(css("body"), "stayed")
  tab.click("Undo")
  expect measures(tab) == ["2 pegs, 16 cm"]
}

fn numbers_just_one_turn_at(tab: BrowserTab, heights: [Int]) -> Bool {
  tab.count(css(".winding")) == heights.size and heights.all(y => turns_round(tab, 0, y) == "+1")
}

test "the numbers are for the touched copy in Reshape, and otherwise for the first" {
  tab = open_page(frame_rate: 4, clicks: no_pegs)
  for tap in [(0, -700), (0, -2050)] { stroke(tab, [tap]) }
  stroke(tab, the_spoke)
  tab.click("Reshape")
  stroke(tab, [(80, 1400)])
  expect numbers_just_one_turn_at(tab, [700, 2050])

  tab.click("Draw")
  expect numbers_just_one_turn_at(tab, [-700, -2050])

  tab.click("Reshape")
  expect numbers_just_one_turn_at(tab, [700, 2050])
  for _ in 0..2 { tab.click(css(".pick")) }
  expect numbers_just_one_turn_at(tab, [-700, -2050])
}

test "a copy with no twin to go to stays, and the page says how many did" {
  tab = six_spokes()
  tab.click("Don't repeat")
  stroke(tab, [(-600, 1500)])
  tab.click("Reshape")
  stroke(tab, to_the_side)
  expect measures(tab) == ["2–3 pegs, 16–18 cm"] and tab.is_visible("1 copy stayed as it was.")

  stroke(tab, [(0, 2050)])
  expect measures(tab) == ["1–3 pegs, 2–18 cm"] and tab.is_visible("5 copies stayed as they were.")
}

test "of 72 bands, it's the latest or the picked one that changes, and it keeps its place" {
  set_time_limit(120s)
  tab = six_spokes()
  for number in 2..=12 {
    tab.click(if number == 3 { "Rose" } else { "Blue" })
    stroke(tab, the_spoke)
  }

  families = board_on(tab).bands.map(band => band.family)
  var rows = List<Text>.filled(12, "2 pegs, 16 cm")
  tab.click("Reshape")
  stroke(tab, to_the_side)
  rows[11] = "3 pegs, 18 cm"
  expect measures(tab) == rows

  tab.click(css(".pick", showing: "Band 3"))
  stroke(tab, to_the_side)
  rows[2] = "3 pegs, 18 cm"
  expect measures(tab) == rows
  expect families.size == 72 and board_on(tab).bands.map(band => band.family) == families
}

test "a lift is exported, and counts as working on a design" {
  tab = open_page(frame_rate: 4)
  tab.click("Reshape")
  stroke(tab, [(0, -2780), (699, -2608)])
  (link, rows) = (link_from(tab), measures(tab))
  expect rows[2] == "6 pegs, 33 cm" and rows[..2] != ["6 pegs, 58 cm", "4 pegs, 24 cm"]
  tab.click("Save a picture")
  expect tab.downloads().map(file => file.text()) == [poster(board_on(tab))]

  tab.click("Surprise me")
  tab.click("Earlier designs")
  tab.click(css("dialog .choice"))
  expect link_from(tab) == link
}

test "a lift past the limit on turns, or a very long hold, changes nothing, and the page says so" {
  set_time_limit(120s)
  lap: List<(Int, Int)> = [(450, -1650), (850, -1500), (450, -1350)]
  across: List<(Int, Int)> = [(2800, 200), (-2800, 200)]
  (path, says) = each(
    (lap.repeat(43), "That lift would give the bands too many turns, so nothing has changed."),
    (across.repeat(10), "That's as far as a band can be led, so it has snapped back."),
  )
  tab = six_spokes()
  link = link_from(tab)
  tab.click("Reshape")
  trace_out(tab, [(80, -1400)] + path + [(0, -2050)])
  tab.pointer_up()
  expect tab.is_visible(says) and link_from(tab) == link
}

test "a second finger neither leads a band nor lets it go, and an interrupted hold is dropped" {
  tab = reshaping_a_square()
  tab.finger_down(css("#board"), 0.0, -1080.0)
  tab.finger_move(css("#board"), 0.0, -300.0)
  tab.finger_down(css("#board"), 1000.0, 1000.0, finger: 2)
  tab.finger_move(css("#board"), 0.0, -2400.0, finger: 2)
  tab.finger_up(finger: 2)
  expect tab.attribute(css(".lit"), "cy") == "-300" and tab.count(css(".segmented[inert]")) == 1
  tab.cancel_touch()
  expect measures(tab) == ["4 pegs, 42 cm"] and tab.count(css(".lit, [inert]")) == 0
}

test "a finger that's let go off the board isn't on a peg at its rim" {
  tab = open_page(board: board_of([Point(0, 0), Point(0, -2900)], square(300)), size: (360, 740))
  tab.click("Reshape")
  (y, reads) = each((-3300.0, "1 peg, 2 cm"), (-3000.0, "2 pegs, 31 cm"))
  tab.finger_down(css("#board"), 0.0, -80.0)
  tab.finger_move(css("#board"), 0.0, y)
  tab.finger_up()
  expect measures(tab) == [reads]
}

test "letting go on no peg, Escape and a drag from a bare spot all change nothing" {
  set_time_limit(120s)
  tab = open_page(frame_rate: 4)
  link = link_from(tab)
  tab.click("Reshape")
  trace_out(tab, [(0, -2780), (350, -2900), (900, -2850), (1700, -2500), (1300, -2000)])
  expect tab.count(css(".pick[aria-pressed=true]")) == 1 and tab.count(css(".lit")) == 0
  let_go(tab)

  trace_out(tab, [(0, -2780), (699, -2608)])
  expect tab.count(css(".lit")) == 6
  tab.press("escape")
  let_go(tab)
  stroke(tab, [(1350, -2338), (1500, -2550), (699, -2608)])

  expect link_from(tab) == link and tab.is_disabled("Undo") and count_pegs(tab) == 61
  tab.click("Surprise me")
  tab.click("Earlier designs")
  expect tab.is_visible(css("dialog")) and tab.count(css("dialog .choice")) == 0
}

test "the mode's switch is in view with the board, and the line under the title follows it" {
  (width, height) = each((360, 740), (740, 360), (1280, 800))
  tab = open_page(size: (width, height))
  expect tab.has_text(css("hgroup"), "Draw a loose loop")
  before = tab.bounding_box(css("#board"))
  tab.click("Reshape")
  expect tab.has_text(css("hgroup"), "Drag a band") and not tab.has_text(css("hgroup"), "Draw")
  expect tab.bounding_box(css("#board")) == before
  for shown in [before, tab.bounding_box("Reshape")] {
    expect shown.y >= 0.0 and shown.y + shown.height <= F64(height)
  }
}

test "copies that run straight past a peg all leave it out of the count, and don't lift off it" {
  set_time_limit(120s)
  tab = open_page(frame_rate: 4, clicks: ["New board", "Rings", "Repeat 12 times"])
  stroke(tab, box(-300, -2900, 300, -400))
  expect measures(tab) == ["2 pegs, 22 cm"]

  link = link_from(tab)
  tab.click("Reshape")
  tab.click(css(".pick"))
  for steps in 0..12 {
    middle = turned(Point(0, -2050), steps, 12)
    stroke(tab, [(middle.x, middle.y)])
    expect link_from(tab) == link and tab.attribute(css(".pick"), "aria-pressed") == "true"
  }
}
