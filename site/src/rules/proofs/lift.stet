part of lift

// What crosses none of the pegs before the hop, or after it, crosses none of the others.
proof fn one_hop_is_a_lift(
  earlier: Band,
  led: Band,
  hopped: Band,
  band: Band,
  peg: Point,
  pegs: [Point],
) {
  require pegs.has(peg) and is_hop(led, hopped, peg, pegs)
  require keeps_route(led, earlier, pegs) and keeps_route(band, hopped, pegs)
  claim is_lifted(band, earlier, peg, pegs)

  bends_among_fewer(earlier.corners, led.corners, pegs, without(pegs, peg))
  bends_among_fewer(hopped.corners, band.corners, pegs, without(pegs, peg))
}
