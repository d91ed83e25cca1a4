import widgets/shortcuts
import widgets/toasts
import widgets/tooltips
import ./state/commands
import ./state/hand
import ./views/brush { Dyes, Repeats }
import ./views/bundles { Bundles }
import ./views/help { Help }
import ./views/picture { Picture }
import ./views/starts { Starts }
import ./views/toolbar { Toolbar }

view Page() {
  var listener = shortcuts.Listener()

  <main
    class="dark studio"
    on.keydown={if @listener.press(event, commands.all) is some(command) { commands.run(command) }}
  >
    <hgroup class="title">
      <h1>"Loops that " <em>"snap tight"</em></h1>
      <p>
        "Draw a loose loop among the pegs, and let go. Drag a peg to move it. Tap to add one, or to pull one out."
      </p>
    </hgroup>
    <div class="stage"><Picture/></div>
    // A second finger mustn't change the board under the first.
    <div class="panel" inert={hand.is_busy}>
      <Starts/>
      <Repeats/>
      <Dyes/>
      <Bundles/>
      <Toolbar/>
    </div>
    if commands.shows_help { <Help/> }
    <tooltips.Tooltips/>
    <toasts.ToastList/>
  </main>
}
