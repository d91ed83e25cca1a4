import widgets/shortcuts
import ../state/commands
import ./modal { Modal }

pub view Help() {
  <Modal aria-label="How it works" on.close={commands.close_help()}>
    // Otherwise Close would have the focus, and a phone would start at the bottom.
    <h2 tabindex="-1" autofocus>"How it works"</h2>
    <div class="stack">
      <p>
        <b>"Draw"</b>
        " from any bare spot. When you let go, the line closes and shrinks to the shortest band that goes round the pegs the way you did."
      </p>
      <p>
        <b>"Drag a peg"</b> " to stretch and catch the bands. " <b>"Tap"</b>
        " a peg to pull it out, or a bare spot to add one. While the design repeats, a peg's twins do the same."
      </p>
      <p>
        <b>"Guides"</b>
        " shows marks at regular places. A peg that you add or let go then lands exactly on the nearest one, and so do its twins. If there's no room or no way there, it goes where it would with Guides off, and the page says so."
      </p>
      <p>
        <b>"Reshape"</b>
        " lets you take hold of a band. Drag it onto a peg and let go, to hook it on or lift it off. Anywhere else, it snaps back. Or tap a band to pick it, and then tap a peg that it bends round. Its copies do the same, if they still match it."
      </p>
      <p>
        <b>"With a keyboard,"</b>
        " tab to the board. The arrows move, faster with Shift, and Space presses or lets go."
      </p>
      <p>
        <b>"A puzzle:"</b>
        " can you hang a band on two pegs so that it falls off when either one is pulled out?"
      </p>
    </div>
    <shortcuts.Sheet commands={commands.all}/>
    <footer><button class="primary" on.click={commands.close_help()}>"Close"</button></footer>
  </Modal>
}
