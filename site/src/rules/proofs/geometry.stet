// These rest on identities between the areas of triangles that share a corner.
part of geometry

// As it's seen from a, the `next` point is further round toward b than the `last` one.
pub proof fn stays_past_chord(a: Point, b: Point, c: Point, last: Point, next: Point) {
  spec is_further = if side(a, b, c) > 0 {
    side(last, a, next) > 0 and side(a, b, next) >= 0 and side(b, c, next) >= 0
  } else {
    side(last, a, next) < 0 and side(a, b, next) <= 0 and side(b, c, next) <= 0
  }

  require is_further and (last == c or is_past_chord(a, b, c, last))

  claim is_past_chord(a, b, c, next)

  if last == c { return }
  way = if side(a, b, c) > 0 { 1 } else { -1 }
  sign_of_factor(
    way * side(c, a, next),
    way * side(a, b, last),
    way * side(last, a, next),
    way * side(a, b, c),
    way * side(c, a, last),
    way * side(a, b, next),
  )
}

proof fn sign_of_factor(a: Int, b: Int, c: Int, d: Int, e: Int, f: Int) {
  require a * b == c * d + e * f and b >= 0 and c >= 0 and d > 0 and e >= 0 and f >= 0
  claim if b > 0 { a >= 0 }
  claim if c > 0 { a > 0 }
}

// A triangle covers any that's made by moving its first corner to an `inner` place.
pub proof fn covers_what_is_inside(a: Point, b: Point, c: Point, inner: Point, point: Point) {
  require inner == a or is_past_chord(a, b, c, inner)
  require is_past_chord(inner, b, c, point)
  claim is_past_chord(a, b, c, point)

  if inner == a { return }
  way = if side(a, b, c) > 0 { 1 } else { -1 }
  (whole, piece, share) = (way * side(a, b, c), way * side(b, c, inner), way * side(b, c, point))
  sign_of_factor(
    way * side(a, b, point),
    piece,
    way * side(inner, b, point),
    whole,
    share,
    way * side(a, b, inner),
  )
  sign_of_factor(
    way * side(c, a, point),
    piece,
    way * side(c, inner, point),
    whole,
    share,
    way * side(c, a, inner),
  )
}
