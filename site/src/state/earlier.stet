// Keeps the worked-on designs that have been replaced, in one list that all tabs share.
import ../design/code
import ../design/shelf
import ../rules/board { Board }

import json { Json }
import storage
import widgets/toasts

type Designs = distinct List<Text>
Designs is Json

live saved = storage.slot("earlier", Designs([]), shows_notice: false)

pub live designs = @saved.value.value
pub live is_unreadable = @saved.is_unreadable

pub fn keep(board: Board, brought_back: Text?) {
  design = code.encode(board)
  change(list => shelf.with_newest(list, design, brought_back))
  if @designs.has(design) {
    toasts.show("Your design was kept in Earlier designs.")
  } else {
    toasts.show(
      "Your design couldn't be kept in Earlier designs, since this browser won't store it. Undo brings it back.",
      kind: :error,
      duration: 15s,
    )
  }
}

pub fn remove(design: Text) {
  change(list => shelf.without(list, design))
  if @designs.has(design) {
    toasts.show("This browser wouldn't remove it.", kind: :error)
  }
}

// A slot goes on showing a value that it couldn't store, so such a change is taken back.
fn change(changed: pure fn([Text]) -> List<Text>) {
  before = @saved.change(list => replace(edit list, Designs(changed(list.value))))
  if @saved.has_failed { @saved.set(before) }
}
