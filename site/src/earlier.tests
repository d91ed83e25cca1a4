import test_tabs { BrowserTab, css, wait }
import ./design/layouts { Layout }
import ./rules/family { Dye }
import ./gestures { count_pegs, design_in, link_from, link_to, open_page, repeat_on, stroke }

import json
import random

with test_tabs

const was_kept = "Your design was kept in Earlier designs."

// The newest is number 1.
fn bring_back(tab: BrowserTab, number: Int) {
  tab.click("Earlier designs")
  tab.click(css("dialog li:nth-child({number}) .choice"))
}

fn remove(tab: BrowserTab, number: Int) {
  tab.click("Earlier designs")
  tab.click("Remove design {number}")
  tab.click("Close")
}

fn count_listed(tab: BrowserTab) -> Int {
  tab.click("Earlier designs")
  count = tab.count(css("dialog .choice svg"))
  tab.click("Close")
  count
}

fn start_bare(tab: BrowserTab) {
  tab.click("New board")
  tab.click("No pegs")
}

test "a stray tap on a friend's design doesn't lose one's own" {
  tab = open_page()
  tab.click("Take off band 1")
  own = link_from(tab)
  tab.visit(link_to(design_in(:rose)))
  stroke(tab, [(0, -2000)])
  changed = link_from(tab)
  tab.reload()
  expect link_from(tab) == changed and count_listed(tab) == 1

  bring_back(tab, 1)
  expect count_pegs(tab) == 61 and tab.count(css(".band")) == 12 and link_from(tab) == own
  expect count_listed(tab) == 2
  bring_back(tab, 1)
  expect link_from(tab) == changed
}

test "a new board doesn't lose a worked-on design, which is listed once" {
  tab = open_page()
  tab.click("Take off band 1")
  start_bare(tab)
  tab.click("Undo")
  start_bare(tab)
  expect count_listed(tab) == 1

  bring_back(tab, 1)
  expect tab.count(css(".band")) == 12
  tab.click("Undo")
  expect count_pegs(tab) == 0 and count_listed(tab) == 1
}

test "an untouched design isn't kept, and a reload doesn't alter which it is" {
  set_time_limit(480s)
  tab = open_page(frame_rate: 4)
  for _ in 0..3 { tab.click("Surprise me") }
  tab.reload()
  tab.click("Surprise me")
  expect count_listed(tab) == 0 and not tab.is_visible(was_kept)

  tab.click("Take off band 1")
  own = link_from(tab)
  tab.reload()
  tab.click("Surprise me")
  expect tab.is_visible(was_kept)
  for _ in 1..25 { tab.click("Surprise me") }
  expect count_listed(tab) == 1
  bring_back(tab, 1)
  expect link_from(tab) == own
}

test "a design that was saved before there was a list is kept" {
  tab = open_page()
  tab.store(:local, "design", `"AQAAAAEAZP-c"`)
  tab.reload()
  tab.click("Surprise me")
  bring_back(tab, 1)
  expect link_from(tab) == "/#12.AQAAAAEAZP-c"
}

// Returns their links, newest first.
fn make_designs(tab: BrowserTab, count: Int) -> List<Text> {
  tab.set_frame_rate(4)
  var links = List<Text>()
  for _ in 0..count {
    tab.click("Take off band 1")
    links.insert(0, link_from(tab))
    tab.click("Surprise me")
  }

  expect Set.of(links).size == count
  links
}

test "the list holds the newest 20, and all tabs share it" {
  set_time_limit(480s)
  tab = open_page()
  other = open_page()
  links = make_designs(tab, 21)
  expect count_listed(tab) == 20 and stored_links(tab) == links[..20]

  remove(tab, 1)
  expect count_listed(other) == 19
  tab.reload()
  expect count_listed(tab) == 19 and stored_links(tab) == links[1..20]
}

test "the oldest of a full list stays when it's brought back" {
  set_time_limit(480s)
  tab = open_page()
  links = make_designs(tab, 20)
  tab.click("Clear")
  cleared = link_from(tab)
  bring_back(tab, 20)
  expect link_from(tab) == links[19] and stored_links(tab) == [cleared] + links[..18] + [links[19]]
}

test "tabs that haven't heard from each other lose none of the list" {
  tab = open_page()
  tab.click("Take off band 1")
  own = link_from(tab)
  tab.store(:local, "earlier", `["AQAAAAEAZP-c"]`, is_heard: false)
  tab.click("Surprise me")
  expect stored_links(tab) == [own, "/#12.AQAAAAEAZP-c"]
}

test "if a design can't be stored, the page says so, and Undo brings it back" {
  tab = open_page()
  tab.click("Take off band 1")
  tab.set_storage_full(true)
  tab.click("Surprise me")
  expect tab.has_text(css(".toasts"), "couldn't be kept") and not tab.is_visible(was_kept)
  expect count_listed(tab) == 0
  tab.click("Undo")
  expect tab.count(css(".band")) == 12

  tab.set_storage_full(false)
  tab.click("Surprise me")
  expect count_listed(tab) == 1
}

// The model knows a design only by its link.
data Own { link: Text, is_worked_on: Bool }

// `own` isn't on the board while `shared` is. A design keeps its number as it's changed.
data Seen { own: Own, shared: Text? = none, number: Int = 0 }

fn Seen.link(self) -> Text { @shared else @own.link }

// `repeats` has each design's Repeat from when it was last on the board, by its number.
data Model {
  seen: List<Seen>,
  at: Int = 0,
  listed: List<Text> = [],
  repeats: Map<Int, Int> = Map(),
}

fn Model.now(self) -> Seen { @seen[@at] }

fn Model.go_on(edit self, next: Seen) {
  @at += 1
  @seen = @seen[..@at] + [next]
}

fn Model.new_number(self) -> Int { @repeats.size }

fn Model.replace_own(edit self, next: Own, number: Int) {
  own = @now().own
  if own.is_worked_on {
    @listed = [own.link] + @listed.filter(link => link != own.link)
  }

  @go_on(Seen { own: next, number })
}

fn Model.start_afresh(edit self, link: Text) {
  fresh = Own { link, is_worked_on: false }
  if @now().own != fresh or @now().shared is not none { @replace_own(fresh, @new_number()) }
}

fn Model.change(edit self, link: Text) {
  if link == @now().link() { return }
  changed = Own { link, is_worked_on: true }
  number = @now().number
  if @now().shared is none {
    @go_on(Seen { own: changed, number })
  } else {
    @replace_own(changed, number)
  }
}

type Step =
  | tap
  | clear
  | surprise
  | new_board
  | open
  | bring_back
  | remove
  | undo
  | redo
  | reload
  | repeat

fn take_step(tab: BrowserTab, edit model: Model, step: Step, choice: Int) {
  model.repeats[model.now().number] = repeat_on(tab)
  match step {
    :tap => {
      wait(400ms)
      for _ in 0..2 { tab.press_in(css("#board"), "space") }
      model.change(link_from(tab))
    }
    :clear => if tab.is_enabled("Clear") {
      tab.click("Clear")
      model.change(link_from(tab))
    }
    :surprise => {
      tab.click("Surprise me")
      model.start_afresh(link_from(tab))
    }
    :new_board => {
      tab.click("New board")
      tab.click(Layout.all[choice % Layout.all.size].label)
      model.start_afresh(link_from(tab))
    }
    :open => {
      link = link_to(design_in(Dye.all[choice % 2]))
      tab.visit(link)
      model.go_on(Seen { ..model.now(), shared: link, number: model.new_number() })
    }
    :bring_back => if not model.listed.is_empty() {
      at = choice % model.listed.size
      bring_back(tab, at + 1)
      model.replace_own(Own { link: model.listed[at], is_worked_on: true }, model.new_number())
    }
    :remove => if not model.listed.is_empty() {
      at = choice % model.listed.size
      remove(tab, at + 1)
      _ = model.listed.remove(at)
    }
    :undo => {
      tab.press("ctrl+z")
      model.at = max(model.at - 1, 0)
    }
    :redo => {
      tab.press("ctrl+shift+z")
      model.at = min(model.at + 1, model.seen.size - 1)
    }
    :reload => {
      tab.reload()
      model = Model { seen: [Seen { own: model.now().own }], listed: model.listed }
    }
    :repeat => tab.click("Repeat {[2, 3, 5, 8][choice % 4]} times")
  }
}

fn stored_links(tab: BrowserTab) -> List<Text> {
  designs = json.decode<List<Text>>(tab.stored(:local, "earlier") else "[]")
  designs.map(design => "/#{design.size}.{design}")
}

// Loading a page is slow, so this has a few long sessions in place of many generated ones.
test "just the worked-on designs that were replaced are kept, whatever is done in between" {
  set_time_limit(480s)
  tab = open_page(frame_rate: 4)
  var model = Model { seen: [Seen { own: Own { link: link_from(tab), is_worked_on: false } }] }
  var rng = random.new(each(0..6))
  for _ in 0..60 {
    take_step(tab, edit model, Step.all[rng.below(Step.all.size)], rng.below(100))
    expect link_from(tab) == model.now().link()
    expect stored_links(tab) == model.listed
  }

  expect count_listed(tab) == model.listed.size
}

// Undo and Redo come far more often here, so that they go back and forth over several designs.
test "each design comes back with the Repeat that it last had, whatever is done in between" {
  set_time_limit(480s)
  steps = [Step.undo, :undo, :redo, :repeat].repeat(3)
    + [:tap, :clear, :surprise, :new_board, :open, :bring_back]
  tab = open_page(frame_rate: 4)
  var model = Model { seen: [Seen { own: Own { link: link_from(tab), is_worked_on: false } }] }
  var rng = random.new(each(0..3))
  for _ in 0..80 {
    step = steps[rng.below(steps.size)]
    take_step(tab, edit model, step, rng.below(100))
    expect link_from(tab) == model.now().link()
    if step is :undo | :redo { expect repeat_on(tab) == model.repeats[model.now().number] }
  }
}
