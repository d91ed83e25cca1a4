// Keeps the design in the browser, and passes it to other people.
import ../design/code
import ../design/poster { poster }
import ./desk
import ./hand
import ./studio

import browser
import json
import router
import storage
import widgets/toasts

live saved = storage.slot("design", "", from_text: readable, on.outside_change: restore())

// The slot keeps a copy of whatever this refuses, before it saves over that.
fn readable(stored: Str) -> Text? {
  design = try json.try_decode<Text>(stored)
  if code.from_saved(design) is none { none } else { design }
}

// This also follows another tab. The history goes, or Undo would erase that tab's work.
fn restore() {
  if @saved.is_unreadable {
    toasts.show("Your saved design couldn't be read. This browser will keep a copy.", kind: :error)
  }

  design = code.from_saved(@saved.value) else return
  hand.cancel()
  desk.begin_with(design)
  studio.suit_board()
}

task save {
  restart on desk.edits

  if desk.edits == 0 { restore() } else { @saved.set(code.to_saved(desk.own_design())) }
}

// Just looking at someone's link doesn't replace the design that's saved here.
task open_link {
  restart on router.url

  fragment = router.fragment()
  if fragment.is_empty() { return }
  if code.from_link(fragment) is some(board) {
    hand.finish_or_cancel()
    studio.visit(board)
    toasts.show("This is a shared design. Change anything to make it yours.")
  } else {
    toasts.show("That link's design couldn't be read. It may have been cut short.", kind: :error)
  }

  // Otherwise a reload would open the link again, over whatever has been done since.
  router.replace("./")
}

pub action copy_link() {
  skip if running

  link = "{window.location.origin}{window.location.pathname}#{code.to_link(desk.board_at_rest())}"
  if await Clipboard.write(link) {
    toasts.show("Copied a link to this design.", kind: :success)
  } else {
    toasts.show("This browser wouldn't copy the link.", kind: :error)
  }
}

pub fn download() {
  Files.download(Files.from_bytes("loops.svg", "image/svg+xml", poster(desk.board)))
}
