// What the buttons and the keys can ask for.
import widgets/shortcuts
import ./desk
import ./hand
import ./peg_drag
import ./studio

pub type Command = undo | redo | cancel | help

pub const all: List<shortcuts.Command<Command>> = [
  shortcuts.Command { id: :undo, label: "Undo", keys: "mod+z" },
  shortcuts.Command { id: :redo, label: "Redo", keys: "mod+shift+z" },
  shortcuts.Command { id: :cancel, label: "Drop what you're doing", keys: "escape" },
  shortcuts.Command { id: :help, label: "Help", keys: "?" },
]

pub var shows_help = false

pub fn close_help() { @shows_help = false }

pub fn run(command: Command) {
  // A gesture can't go on once the board has changed under it, and it's the first thing to undo.
  was_busy = hand.is_busy
  if command is :undo | :cancel or not peg_drag.is_finishing { hand.cancel() }
  studio.unpick()
  match command {
    :undo => if not was_busy { desk.take_step(:back) }
    :redo => if not hand.is_busy { desk.take_step(:forward) }
    :cancel => {}
    :help => @shows_help = true
  }
}
