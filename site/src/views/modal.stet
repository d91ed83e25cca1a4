import widgets/dialog
import ../state/clicks

// A dialog's events don't reach the page's handlers, so it has to note its own clicks.
pub view Modal(on.close, children: view(), ...dialog) {
  <dialog.Dialog
    on.close={on.close()}
    on.pointerdown={clicks.note_press(event)}
    on.pointerup={clicks.note_release(event)}
    ...
  >
    children()
  </dialog.Dialog>
}
