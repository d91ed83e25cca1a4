// The earlier designs, as small pictures to pick from.
import ../design/code
import ../design/shelf { capacity }
import ../state/earlier
import ../state/studio
import ./miniature { Miniature }
import ./modal { Modal }

import icons { Icon }

pub view Gallery(on.close) {
  <Modal class="gallery" aria-labelledby="gallery-title" on.close={on.close()}>
    <header>
      <h2 id="gallery-title">"Earlier designs"</h2>
      <button on.click={on.close()}>"Close"</button>
    </header>
    <p class="muted">
      if earlier.is_unreadable {
        "This list couldn't be read. This browser will keep a copy."
      } else if earlier.designs.is_empty() {
        "None yet. A design that you've worked on is kept here when you start afresh, or change one that was shared with you."
      } else {
        "Pick one to put it back on the board. The newest is first, and the last {capacity} are kept."
      }
    </p>
    <ul tabindex="-1">
      for at, design in earlier.designs key design {
        <Tile design={design} number={at + 1} on.bring_back={on.close()}/>
      }
    </ul>
  </Modal>
}

view Tile(design: Text, number: Int, on.bring_back) {
  live board = code.decode(design)

  <li>
    if @board is some(board) {
      <button
        class="plain choice"
        aria-label="Design {number}: {board.pegs.size.with_noun("peg", "pegs")}, {board.bands.size.with_noun("band", "bands")}"
        on.click={
          studio.bring_back(board)
          on.bring_back()
        }
      >
        <Miniature class="miniature" bands={board.bands} pegs={board.pegs}/>
      </button>
    } else {
      <small class="muted">"This one couldn't be read."</small>
    }
    <button
      class="ghost icon small remove"
      aria-label="Remove design {number}"
      data-tip="Remove"
      on.click={earlier.remove(design)}
    >
      <Icon name={icons.x}/>
    </button>
  </li>
}
