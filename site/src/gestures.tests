// All that the page tests share: how they open the page, what they do on the board, and how they
// read it back. Places are in the board's units, with y downward.
import test_tabs { BrowserTab, css, open_tab, wait }
import ./design/code
import ./rules/board { Board }
import ./rules/family { Dye }
import ./rules/geometry { center }
import ./rules/models { board_of, square }

// A link's design comes after this.
const link_start = "/#"

// Opens the page by a link to the `board`, or else on the opening design, and then presses the
// buttons that have these labels. Unless they're given, the window is 1280 by 800, and there are 60
// frames a second. With fewer, a wait is much quicker.
pub fn open_page(
  board: Board? = none,
  size: (Int, Int)? = none,
  frame_rate: Int? = none,
  clicks: [Text] = [],
) -> BrowserTab {
  tab = open_tab(board.map(it => link_to(it)) else "/")
  if size is some((width, height)) { tab.resize(width, height) }
  if frame_rate is some(rate) { tab.set_frame_rate(rate) }
  for label in clicks { tab.click(label) }
  tab
}

// These clicks leave the opening design's pegs. Straight up from the center, they're at 700, 2050
// and 2700.
pub const bare_rings: List<Text> = ["Clear", "Don't repeat"]

pub const no_pegs: List<Text> = ["New board", "No pegs"]

// These designs have one band, and are told apart by its dye.
pub fn design_in(dye: Dye) -> Board {
  var board = board_of([center], square(300))
  board.dye(board.bands[0].family.id, dye)
  board
}

pub fn link_to(board: Board) -> Text { "{link_start}{code.to_link(board)}" }

// What a test can work the board with.
pub type Input = mouse | finger | keys

// Presses the mouse at the first place and moves through the rest, without letting go.
pub fn trace_out(tab: BrowserTab, places: [(Int, Int)]) {
  for at, (x, y) in places {
    tab.point_at(css("#board"), F64(x), F64(y))
    if at == 0 { tab.pointer_down() }
  }
}

// This also waits for the bands to come to rest.
pub fn let_go(tab: BrowserTab) {
  tab.pointer_up()
  wait(3s)
}

// A stroke of one place is a tap.
pub fn stroke(tab: BrowserTab, places: [(Int, Int)]) {
  trace_out(tab, places)
  let_go(tab)
}

// The keys' names have spaces between them.
pub fn press_all(tab: BrowserTab, keys: Str) {
  for key in keys.split(' ') { tab.press_in(css("#board"), key) }
}

// It runs clockwise.
pub fn box(left: Int, top: Int, right: Int, bottom: Int) -> List<(Int, Int)> {
  [(left, top), (right, top), (right, bottom), (left, bottom)]
}

pub const round_top_two: List<(Int, Int)> = box(-250, -2950, 250, -1800)

// The left, top, right and bottom of the one path that matches.
pub fn extent(tab: BrowserTab, selector: Str = ".rubber") -> (Int, Int, Int, Int) {
  path = tab.attribute(css(selector), "d") else panic("it isn't a path")
  var xs = List<Int>(), ys = List<Int>()
  for piece in path[1..].replace("Z", "").replace("Q", "L").split('L') {
    // While a band quivers, each corner comes after a control point and a comma.
    pair = piece.cut(',').1 else piece
    (x, some(y)) = pair.cut(' ') else panic("a point has two numbers")
    xs.push(x.to_int() else panic("x isn't a number"))
    ys.push(y.to_int() else panic("y isn't a number"))
  }

  xs.sort()
  ys.sort()
  (xs[0], ys[0], xs[xs.size - 1], ys[ys.size - 1])
}

pub fn has_peg(tab: BrowserTab, x: Int, y: Int) -> Bool {
  tab.count(css(".peg[cx='{x}'][cy='{y}']")) == 1
}

pub fn count_pegs(tab: BrowserTab) -> Int { tab.count(css(".peg")) }

// The text of each row's pegs and length.
pub fn measures(tab: BrowserTab) -> List<Text> { tab.texts(css(".measures")) }

pub fn repeat_on(tab: BrowserTab) -> Int {
  tab.texts(css(".repeat[aria-pressed=true]")).join("").to_int() else panic("one is chosen")
}

fn copied_design(tab: BrowserTab) -> Text {
  tab.click("Copy a link")
  link = tab.copied() else panic("nothing was copied")
  link.cut('#').1 else panic("the link has no design")
}

// The link that the page copies, as an address that a tab can visit.
pub fn link_from(tab: BrowserTab) -> Text { "{link_start}{copied_design(tab)}" }

// The board at rest, as its link gives it.
pub fn board_on(tab: BrowserTab) -> Board {
  code.from_link(copied_design(tab)) else panic("the link can't be read")
}
