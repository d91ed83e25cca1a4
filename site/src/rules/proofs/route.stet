// To show that one scene leads to another, each of these makes a film of it from other films.
part of route

proof fn shown_by(film: Film, motion: Motion, from: Scene, to: Scene) {
  require shows(film, motion, from, to)
  claim leads_to(motion, from, to)
}

pub proof fn no_move(motion: Motion, from: Scene, to: Scene) {
  about leads_to(motion, from, to)
  claim if from == to { leads_to(motion, from, to) }

  shown_by(Film { scenes: [from] }, motion, from, from)
}

pub proof fn one_move(motion: Motion, from: Scene, to: Scene) {
  require is_move(motion, from, to)
  claim leads_to(motion, from, to)

  shown_by(Film { scenes: [from, to] }, motion, from, to)
}

pub proof fn leads_on(motion: Motion, from: Scene, via: Scene, to: Scene) {
  about leads_to(motion, from, via), leads_to(motion, via, to)
  claim if leads_to(motion, from, via) and leads_to(motion, via, to) { leads_to(motion, from, to) }

  prove every first: Film {
    every second: Film {
      if shows(first, motion, from, via) and shows(second, motion, via, to) {
        leads_to(motion, from, to)
      }
    }
  } by {
    shown_by(Film { scenes: first.scenes + second.scenes[1..] }, motion, from, to)
  }
}

pub proof fn bending_is_dragging(from: Scene, to: Scene) {
  require leads_to(:bending, from, to)
  claim leads_to(:dragging, from, to)
}

// A short step is a nudge, whichever of the pegs and the corners take part in it.
pub proof fn step_is_nudge(scene: Scene, moved: Scene, from: Point, to: Point) {
  require is_short_step(from, to)
  require moved.pegs.size == scene.pegs.size and moved.corners.size == scene.corners.size
  require every at, peg in scene.pegs {
    stays_out_of(scene.corners, peg) and stays_or_steps(peg, moved.pegs[at], from, to)
  }

  require every at, corner in scene.corners { stays_or_steps(corner, moved.corners[at], from, to) }
  claim is_nudge(scene, moved) and leads_to(:dragging, scene, moved)
  claim has_same_windings(moved, scene)

  one_move(:dragging, scene, moved)
  move_keeps_windings(scene, moved)
}

proof fn move_keeps_windings(from: Scene, to: Scene) {
  require is_move(:dragging, from, to)
  claim has_same_windings(from, to)

  if is_nudge(from, to) {
    prove every at in 0..from.pegs.size {
      winding(from.corners, from.pegs[at]) == winding(to.corners, to.pegs[at])
    } by {
      small_move_keeps_winding(from.corners, from.pegs[at], to.corners, to.pegs[at])
    }
  } else {
    cut_keeps_windings(from, to)
    cut_keeps_windings(to, from)
  }
}

proof fn cut_keeps_windings(from: Scene, to: Scene) {
  require from.pegs == to.pegs
  claim every at in 0..from.corners.size {
    if cuts_corner(from.corners, at, to.corners, to.pegs) { has_same_windings(from, to) }
  } by {
    prove every peg in to.pegs { winding(to.corners, peg) == winding(from.corners, peg) } by {
      corner_keeps_winding(from.corners, at, peg)
    }
  }
}

proof fn film_keeps_windings(film: Film, from: Scene, to: Scene, at: Int) {
  require shows(film, :dragging, from, to) and 0 <= at < film.scenes.size
  claim has_same_windings(from, film.scenes[at])

  if at > 0 {
    film_keeps_windings(film, from, to, at - 1)
    move_keeps_windings(film.scenes[at - 1], film.scenes[at])
  }
}

spec fn with_first_pegs(scene: Scene, count: Size) -> Scene {
  Scene { ..scene, pegs: scene.pegs[..min(count, scene.pegs.size)] }
}

proof fn moves_among_fewer(motion: Motion, from: Scene, to: Scene, count: Size) {
  require is_move(motion, from, to)
  claim is_move(motion, with_first_pegs(from, count), with_first_pegs(to, count))
}

pub proof fn leads_among_fewer(motion: Motion, from: Scene, to: Scene, count: Size) {
  require leads_to(motion, from, to)

  spec start = with_first_pegs(from, count)
  spec end = with_first_pegs(to, count)
  claim leads_to(motion, start, end)

  prove every film: Film {
    if shows(film, motion, from, to) { leads_to(motion, start, end) }
  } by {
    spec scenes = film.scenes.map(scene => with_first_pegs(scene, count))
    prove every at in 1..scenes.size { is_move(motion, scenes[at - 1], scenes[at]) } by {
      moves_among_fewer(motion, film.scenes[at - 1], film.scenes[at], count)
    }

    shown_by(Film { scenes }, motion, start, end)
  }
}

proof fn bend_among_fewer(from: Scene, to: Scene, fewer: [Point]) {
  require is_move(:bending, from, to) and every peg in fewer { from.pegs.has(peg) }
  claim is_move(:bending, Scene { ..from, pegs: fewer }, Scene { ..to, pegs: fewer })
}

proof fn bending_keeps_pegs(film: Film, from: Scene, to: Scene, at: Int) {
  require shows(film, :bending, from, to) and 0 <= at < film.scenes.size
  claim film.scenes[at].pegs == from.pegs

  if at > 0 { bending_keeps_pegs(film, from, to, at - 1) }
}

// Pulling out pegs can't stop one line from bending into another.
pub proof fn bends_among_fewer(from: [Point], to: [Point], pegs: [Point], fewer: [Point]) {
  require bends_into(from, to, pegs) and every peg in fewer { pegs.has(peg) }
  claim bends_into(from, to, fewer)

  spec start = Scene { corners: from, pegs }
  spec end = Scene { corners: to, pegs }
  prove every film: Film {
    if shows(film, :bending, start, end) { bends_into(from, to, fewer) }
  } by {
    spec scenes = film.scenes.map(scene => Scene { ..scene, pegs: fewer })
    prove every at in 1..scenes.size { is_move(:bending, scenes[at - 1], scenes[at]) } by {
      bending_keeps_pegs(film, start, end, at - 1)
      bend_among_fewer(film.scenes[at - 1], film.scenes[at], fewer)
    }

    shown_by(
      Film { scenes },
      :bending,
      Scene { ..start, pegs: fewer },
      Scene { ..end, pegs: fewer },
    )
  }
}

pub proof fn caught_by_more(scene: Scene, more: Scene) {
  require is_caught(scene) and more.corners == scene.corners and more.pegs.starts_with(scene.pegs)
  claim is_caught(more)

  prove every later: Scene {
    if leads_to(:dragging, more, later) { later.corners.size > 0 }
  } by {
    leads_among_fewer(:dragging, more, later, scene.pegs.size)
  }
}
