import test_tabs { BrowserTab, css, open_tab, wait }
import ../rules/family { Dye }
import ../gestures {
  bare_rings, count_pegs, design_in, extent, link_from, link_to, open_page, repeat_on,
  round_top_two, stroke, trace_out,
}

import random

with test_tabs

fn fill_with(tab: BrowserTab, dye: Dye) {
  tab.click(css(".pick"))
  tab.click(dye.label)
  tab.press("escape")
}

test "a design outlasts a reload, and so does an undo" {
  tab = open_page(clicks: bare_rings)
  stroke(tab, round_top_two)
  stroke(tab, [(0, -2050), (0, -1000)])
  tab.click("Clear")
  tab.click("Undo")
  tab.reload()
  expect extent(tab) == (-80, -2780, 80, -920) and tab.is_disabled("Undo")
  expect tab.attribute("Don't repeat", "aria-pressed") == "true"
}

test "a design has one link, while it shrinks, at rest and after a reload" {
  set_time_limit(120s)
  tab = open_page(frame_rate: each(7, 20))
  for _ in 0..3 {
    tab.click("Surprise me")
    link = link_from(tab)
    wait(5s)
    expect link_from(tab) == link
    tab.reload()
    expect link_from(tab) == link
  }
}

test "a saved design that can't be read isn't thrown away in silence" {
  tab = open_page()
  from_a_later_version = `"AgAAAAEAZP-c"`
  tab.store(:local, "design", from_a_later_version)
  tab.reload()
  expect tab.has_text(css(".toasts"), "Your saved design couldn't be read.")
  tab.click("Clear")
  expect tab.stored(:local, "design.unread") == from_a_later_version
}

test "a link shows a design, which replaces a friend's own only once they change it" {
  tab = open_page(clicks: bare_rings)
  stroke(tab, round_top_two)
  link = link_from(tab)
  friend = open_tab("/", browser: "friend")
  friend.click("Take off band 1")

  friend.visit(link)
  expect extent(friend) == (-80, -2780, 80, -1970)
  friend.reload()
  expect friend.count(css(".band")) == 12

  friend.visit(link)
  stroke(friend, [(0, -2700)])
  friend.reload()
  expect extent(friend) == (-80, -2130, 80, -1970)
}

test "a link that opens in a new tab can be undone, back to the saved design" {
  tab = open_page()
  link = link_from(tab)
  tab.click("Take off band 1")
  other = open_tab(link)
  expect other.count(css(".band")) == 18
  other.click("Undo")
  expect other.count(css(".band")) == 12
}

test "undoing a link that opened in a new tab gives the saved design its own Repeat" {
  open_page().click("Take off band 1")
  tab = open_page(board: design_in(:rose))
  expect repeat_on(tab) == 1
  tab.click("Undo")
  expect repeat_on(tab) == 6
}

test "going back from one link to another doesn't replace the saved design" {
  tab = open_page()
  tab.click("Take off band 1")
  tab.visit(link_to(design_in(:rose)))
  tab.visit(link_to(design_in(:lime)))
  tab.click("Undo")
  expect link_from(tab) == link_to(design_in(:rose))
  tab.reload()
  expect tab.count(css(".band")) == 12
}

type Step = make | open | undo | redo

data Seen { design: Dye, is_own: Bool }

// Loading a page is slow, so this has a few long sessions in place of many generated ones.
test "what's saved is the latest design of one's own that hasn't been undone" {
  set_time_limit(120s)
  tab = open_page(board: design_in(:clear))
  fill_with(tab, :teal)
  tab.reload()

  var seen: List<Seen> = [Seen { design: :teal, is_own: true }], at = 0
  var rng = random.new(each(0..4))
  for _ in 0..100 {
    design = Dye.all[rng.below(Dye.all.size)]
    match Step.all[rng.below(Step.all.size)] {
      :make => {
        fill_with(tab, design)
        if design == seen[at].design { continue }
        at += 1
        seen = seen[..at] + [Seen { design, is_own: true }]
      }
      :open => {
        tab.visit(link_to(design_in(design)))
        at += 1
        seen = seen[..at] + [Seen { design, is_own: false }]
      }
      :undo => {
        tab.press("ctrl+z")
        at = max(at - 1, 0)
      }
      :redo => {
        tab.press("ctrl+shift+z")
        at = min(at + 1, seen.size - 1)
      }
    }

    own = seen[..at + 1].last_where(it => it.is_own) else panic("the first is one's own")
    expect link_from(tab) == link_to(design_in(seen[at].design))
    expect tab.stored(:local, "design") == "\"{code.encode(design_in(own.design))}\""
  }
}

test "a link that's cut short says so" {
  tab = open_tab("/#AQAAAAEAZP")
  expect tab.has_text(css(".toasts"), "couldn't be read") and tab.count(css(".band")) == 18
}

test "a link that's cut just where a band begins says that it can't be read" {
  tab = open_page(board: design_in(:rose))
  link = link_from(tab)

  // The band takes up the last 74 letters.
  other = open_tab(link[..link.size - 74])
  expect other.has_text(css(".toasts"), "couldn't be read")
}

test "another tab's change ends a drag here, and can't be undone from here" {
  tab = open_page(clicks: bare_rings)
  other = open_page()
  trace_out(tab, [(0, -2050), (0, -1500)])
  other.click("New board")
  other.click("No pegs")
  tab.point_at(css("#board"), 0.0, -1000.0)
  tab.pointer_up()
  expect count_pegs(tab) == 0 and tab.is_disabled("Undo")
}

test "the picture that's saved has what the board shows" {
  tab = open_page(clicks: bare_rings)
  stroke(tab, round_top_two)
  tab.click("Save a picture")
  picture = tab.downloads()[0].text()
  outline = tab.attribute(css(".fill"), "d") else panic("the band is filled")
  expect picture.contains("d=\"{outline}\" fill=\"#14d6b8\"")
    and picture.contains("hsl(206, 100%, 66%)")
  expect picture.contains(`<circle cx="0" cy="-2050" r="60"/>`)
}

test "the saved picture writes a hue past 360 within a turn, and gives a clear band no fill" {
  tab = open_page(frame_rate: 4, clicks: bare_rings + ["No fill"])
  stroke(tab, [(0, -3000), (3000, -3000), (3000, 3000), (-3000, 3000), (-3000, -3000)])
  expect tab.attribute(css(".band"), "stroke") == "hsl(412 100% 66%)"
  tab.click("Save a picture")
  picture = tab.downloads()[0].text()
  expect picture.contains(`<g fill="none" stroke-linejoin="round"><g stroke="hsl(52, 100%, 66%)">`)
  expect not picture.contains("fill-opacity")
}
