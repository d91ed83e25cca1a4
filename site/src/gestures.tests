// What the page tests do on the board, and how they read it back.
import test_tabs { BrowserTab, css, open_tab, wait }

// Presses at the first place and moves through the rest, without letting go.
pub fn trace_out(tab: BrowserTab, places: [(Int, Int)]) {
  for at, (x, y) in places {
    tab.point_at(css("#board"), F64(x), F64(y))
    if at == 0 { tab.pointer_down() }
  }
}

pub fn stroke(tab: BrowserTab, places: [(Int, Int)]) {
  trace_out(tab, places)
  tab.pointer_up()
  wait(3s)
}

// It runs clockwise.
pub fn box(left: Int, top: Int, right: Int, bottom: Int) -> List<(Int, Int)> {
  [(left, top), (right, top), (right, bottom), (left, bottom)]
}

// The left, top, right and bottom of the one path that matches.
pub fn extent(tab: BrowserTab, selector: Str = ".rubber") -> (Int, Int, Int, Int) {
  path = tab.attribute(css(selector), "d") else panic("it isn't a path")
  var xs = List<Int>(), ys = List<Int>()
  for piece in path[1..].replace("Z", "").replace("Q", "L").split('L') {
    // While a band quivers, each corner comes after a control point and a comma.
    pair = piece.cut(',').1 else piece
    (x, some(y)) = pair.cut(' ') else panic("a point has two numbers")
    xs.push(x.to_int() else panic("x isn't a number"))
    ys.push(y.to_int() else panic("y isn't a number"))
  }

  xs.sort()
  ys.sort()
  (xs[0], ys[0], xs[xs.size - 1], ys[ys.size - 1])
}

pub fn has_peg(tab: BrowserTab, x: Int, y: Int) -> Bool {
  tab.count(css(".peg[cx='{x}'][cy='{y}']")) == 1
}

// Straight up from its center, this board has pegs at 700, 2050 and 2700.
pub fn open_rings() -> BrowserTab {
  tab = open_tab("/")
  tab.click("Clear")
  tab.click("Don't repeat")
  tab
}

// The text of each row's pegs and length.
pub fn measures(tab: BrowserTab) -> List<Text> { tab.texts(css(".measures")) }

pub const round_top_two: List<(Int, Int)> = box(-250, -2950, 250, -1800)

pub fn repeat_on(tab: BrowserTab) -> Int {
  tab.texts(css(".repeat[aria-pressed=true]")).join("").to_int() else panic("one is chosen")
}
