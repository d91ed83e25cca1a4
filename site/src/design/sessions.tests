// Whole sessions at random, in which each kind of change meets what the others have left.
import ../rules/board { Board }
import ../rules/family { Family, Repeat }
import ../rules/geometry { Point }
import ../rules/models { Threads, expect_same_routes, go_the_same_way }
import ./adding { with_pegs_near, with_pegs_on_marks }
import ./code { decode, encode }
import ./drag { Grip, drag_both }
import ./grasp { Grasp }
import ./guides { dragged_to_mark }
import ./handful { Handful }
import ./layouts { Layout }
import ./marks { mark_near }
import ./pen { with_stroke }
import ./plane { point_near }
import ./symmetry { repeated_anew, unused_family_id }
import ./twins { pull_twins }

data Spot { x: i8, y: i8 }

// Some of these are past the rim, as a pointer can be.
fn Spot.place(self) -> Point { point_near(F64(@x) * 25.0, F64(@y) * 25.0) }

type Move =
  | draw([Spot; 4])
  | add(Spot)
  | add_on_mark(Spot)
  | pull(u8)
  | drag(u8, Spot)
  | drag_to_mark(u8, Spot)
  | repeat_first
  | lift(u8, Spot, u8)

// The model takes the same move. It reads the routes of new bands, and round new pegs, from the
// board before that tightens. It reads those of lifted bands too, whose own model is in lift.tests.
fn after_move(board: Board, edit model: Threads, move: Move, repeat: Repeat) -> Board {
  var next = board
  match move {
    :draw(spots) => {
      family = Family { id: unused_family_id(board), repeat }
      next = with_stroke(board, spots.map(spot => spot.place()), family) catch :too_many_bands {
        board
      }

      model = Threads(next)
    }
    :add(spot) | :add_on_mark(spot) => {
      next = (if move is :add(_) {
        with_pegs_near(board, spot.place(), repeat)
      } else {
        with_pegs_on_marks(board, mark_near(spot.place(), repeat), repeat)
      }) catch :no_room | :too_many_pegs {
        board
      }

      for at, band in board.bands {
        expect go_the_same_way(next.bands[at].corners, band.corners, board.pegs)
      }

      model = Threads(next)
    }
    :pull(which) => {
      peg = board.pegs.get(which % 64) else return board
      pull_twins(edit next, peg, repeat)
      for pulled in board.pegs.filter(other => not next.pegs.has(other)) { model.pull(pulled) }
    }
    :drag(which, spot) => {
      grip = Grip(board.pegs.get(which % 64) else return board, repeat, board.pegs)
      next = drag_both(board, edit model, grip, [spot.place()])
    }
    :drag_to_mark(which, spot) => {
      grip = Grip(board.pegs.get(which % 64) else return board, repeat, board.pegs)
      let_go = drag_both(board, edit model, grip, [spot.place()])
      mark = mark_near(grip.peg(let_go.pegs), repeat)
      next = dragged_to_mark(let_go, grip, mark) else return let_go
      _ = drag_both(let_go, edit model, grip, [mark])
      for twin in grip.twins { model.slide(twin.index, next.pegs[twin.index]) }
    }
    :lift(which, spot, which_peg) => {
      if board.bands.is_empty() { return board }
      (band, peg) = (Int(which) % board.bands.size, board.pegs[Int(which_peg) % board.pegs.size])
      var handful = Handful(board, Grasp { band, corner: 0, point: board.bands[band].corners[0] })
      handful.lead([spot.place(), peg].map(place => plane.Spot.of(place)))
      next = handful.lifted(peg) catch _ { return board }
      changed =
        List.filled_by(board.bands.size, at => at).filter(at => next.bands[at] != board.bands[at])
      copies = board.bands.count(it => it.family.id == handful.family.id)
      expect changed.has(band) and changed.size + handful.copies_staying(peg) == copies
      model = Threads(next)
    }
    :repeat_first => {
      band = board.bands.first() else return board
      next = repeated_anew(board, band, repeat) catch :too_many_bands { board }
      model = Threads(next)
    }
  }

  next
}

test "no band jams, is refused or leaves its route, and whatever is made can be saved" (
  layout: Layout,
  moves: [(Move, Repeat); 8],
) {
  set_time_limit(120s)
  var board = layout.board(6)
  var model = Threads(board)
  for (move, repeat) in moves {
    board = after_move(board, edit model, move, repeat).settled()
    expect_same_routes(board, model)
  }

  saved = decode(encode(board)) else panic("it couldn't be read back")
  expect saved.pegs == board.pegs
  expect saved.bands.size == board.bands.size
  expect board.bands.all(band => saved.bands.any(other => other.corners == band.corners))
}
