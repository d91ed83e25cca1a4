// While the design repeats, whatever is done to a peg is done to its twins.
import ../rules/board { Board }
import ../rules/family { Repeat }
import ../rules/geometry { Point }
import ./symmetry { is_twin, twin_is_found, twin_of }

// The peg at `index` is `steps` turns on from the one that was touched.
pub data Twin { index: Int, steps: Int }

pub spec fn are_different_pegs(found: [Twin]) -> Bool {
  every later in 0..found.size {
    every earlier in 0..later { found[earlier].index != found[later].index }
  }
}

// The peg itself comes first.
pub fn twins(peg: Point, repeat: Repeat, pegs: [Point]) -> List<Twin> {
  claim are_different_pegs(result)
  claim every twin in result {
    0 <= twin.steps < repeat and twin_of(peg, twin.steps, repeat, pegs) == twin.index
  }

  claim every steps in 0..repeat {
    if twin_of(peg, steps, repeat, pegs) is some(index) {
      any twin in result { twin.index == index }
    }
  }

  var found = List<Twin>()
  for steps in 0..repeat {
    index = twin_of(peg, steps, repeat, pegs) else continue
    if not found.any(twin => twin.index == index) { found.push(Twin { index, steps }) }
  }

  found
}

pub fn pull_twins(edit board: Board, peg: Point, repeat: Repeat) {
  claim board.bands == (old board).bands

  // The pegs that go are just this one and its twins.
  claim every other in board.pegs { (old board).pegs.has(other) }
  claim every other in (old board).pegs {
    board.pegs.has(other) == not any steps in 0..repeat { is_twin(other, peg, steps, repeat) }
  }

  claim not board.pegs.has(peg)

  places = twins(peg, repeat, board.pegs).map(twin => board.pegs[twin.index])
  prove every other in board.pegs {
    every steps in 0..repeat {
      if is_twin(other, peg, steps, repeat) { places.has(other) }
    }
  } by {
    twin_is_found(board, other, peg, steps, repeat)
  }

  prove every other in places {
    any steps in 0..repeat { is_twin(other, peg, steps, repeat) }
  }

  prove is_twin(peg, peg, 0, repeat)

  for at, place in places {
    invariant every other in (old board).pegs {
      board.pegs.has(other) == not places[..at].has(other)
    }

    board.pull_peg(place)
  }
}
