import widgets/dialog
import widgets/shortcuts
import widgets/toasts
import widgets/tooltips
import ./design/code
import ./design/symmetry
import ./rules/band { Band }
import ./rules/board { Board }
import ./rules/lift
import ./state/clicks
import ./state/commands
import ./state/hand
import ./state/studio
import ./views/brush { Dyes, Repeats }
import ./views/bundles { Bundles }
import ./views/gallery { Gallery }
import ./views/help { Help }
import ./views/modal
import ./views/modes { Modes, advice }
import ./views/picture { Picture }
import ./views/starts { Starts }
import ./views/toolbar { Toolbar }

// No handler can get round the rules by taking a band off and making another in its place.
claim never uses Band.new except [symmetry.with_loop, code.decode]
claim never uses Board.take_off except [studio.take_off, studio.clear, symmetry.repeated_anew]

// Nor can one hop a peg over a band, by pulling it out and putting it back within a drag.
claim never uses Board.pull_peg except [studio.pull_peg]

// A band gets across a peg only by a lift, which is a change of its own too.
claim never uses lift.lifted except [studio.lift]

// A busy page runs a handler long after its event, so a gesture is timed by its events' own stamps.
claim never uses Clock.now

// Every dialog notes its clicks, so that a double click can't go through it as it closes.
claim never uses dialog.Dialog except [modal.Modal]

view Page() {
  var listener = shortcuts.Listener()
  var shows_gallery = false

  <main
    class="dark studio"
    on.keydown={if @listener.press(event, commands.all) is some(command) { commands.run(command) }}
    on.pointerdown={clicks.note_press(event)}
    on.pointerup={clicks.note_release(event)}
  >
    <div class="title">
      <hgroup>
        <h1>"Loops that " <em>"snap tight"</em></h1>
        <p>{advice(hand.mode)}</p>
      </hgroup>
      <Modes/>
    </div>
    <div class="stage"><Picture/></div>
    // A second finger mustn't change the board under the first.
    <div class="panel" inert={hand.is_busy}>
      <Starts on.browse={@shows_gallery = true}/>
      <Repeats/>
      <Dyes/>
      <Bundles/>
      <Toolbar/>
    </div>
    if commands.shows_help { <Help/> }
    if @shows_gallery { <Gallery on.close={@shows_gallery = false}/> }
    <tooltips.Tooltips/>
    <toasts.ToastList/>
  </main>
}
