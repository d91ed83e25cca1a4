// To show that one scene leads to another, each of these makes a film of it from other films.
part of route

proof fn shown_by(film: Film, motion: Motion, from: Scene, to: Scene) {
  require shows(film, motion, from, to)
  claim leads_to(motion, from, to)
}

pub proof fn no_move(motion: Motion, from: Scene, to: Scene) {
  about leads_to(motion, from, to)
  claim if from == to { leads_to(motion, from, to) }

  shown_by(Film { scenes: [from] }, motion, from, from)
}

pub proof fn one_move(motion: Motion, from: Scene, to: Scene) {
  require is_move(motion, from, to)
  claim leads_to(motion, from, to)

  shown_by(Film { scenes: [from, to] }, motion, from, to)
}

pub proof fn leads_on(motion: Motion, from: Scene, via: Scene, to: Scene) {
  about leads_to(motion, from, via), leads_to(motion, via, to)
  claim if leads_to(motion, from, via) and leads_to(motion, via, to) { leads_to(motion, from, to) }

  prove every first: Film {
    every second: Film {
      if shows(first, motion, from, via) and shows(second, motion, via, to) {
        leads_to(motion, from, to)
      }
    }
  } by {
    shown_by(Film { scenes: first.scenes + second.scenes[1..] }, motion, from, to)
  }
}

proof fn move_keeps_windings(from: Scene, to: Scene) {
  require is_move(:dragging, from, to)
  claim has_same_windings(from, to)

  if is_nudge(from, to) {
    prove every at in 0..from.pegs.size {
      winding(from.corners, from.pegs[at]) == winding(to.corners, to.pegs[at])
    } by {
      small_move_keeps_winding(from.corners, from.pegs[at], to.corners, to.pegs[at])
    }
  } else {
    cut_keeps_windings(from, to)
    cut_keeps_windings(to, from)
  }
}

proof fn cut_keeps_windings(from: Scene, to: Scene) {
  require from.pegs == to.pegs
  claim every at in 0..from.corners.size {
    if cuts_corner(from.corners, at, to.corners, to.pegs) { has_same_windings(from, to) }
  } by {
    prove every peg in to.pegs { winding(to.corners, peg) == winding(from.corners, peg) } by {
      corner_keeps_winding(from.corners, at, peg)
    }
  }
}

proof fn film_keeps_windings(film: Film, from: Scene, to: Scene, at: Int) {
  require shows(film, :dragging, from, to) and 0 <= at < film.scenes.size
  claim has_same_windings(from, film.scenes[at])

  if at > 0 {
    film_keeps_windings(film, from, to, at - 1)
    move_keeps_windings(film.scenes[at - 1], film.scenes[at])
  }
}
