// Recognizes a symmetry whose rotations are slightly off, and lists exact ones for it.
//
// Every finite symmetry is a pyramid's, a prism's, a tetrahedron's, a cube's or an icosahedron's.
// Each of those is generated by a spin about one main axis, and at most one half turn.

import math { pi, tau }
import extra/space
import ./products
import ./rotation { Rotation, Vector, about }

// A rotation of one of those symmetries either keeps the main axis or moves it by at least 63
// degrees. One that moves it is either a half turn or at most 144 degrees. So these are safe cuts.
const least_move = F64(30).to_radians()
const least_half_turn = F64(160).to_radians()

// Takes all of the rough rotations, with the identity first. Returns none if they aren't like any
// finite symmetry.
pub fn exact_rotations(rough: [Rotation]) -> List<Rotation>? {
  require rough.size >= 1

  claim if result is some(turns) { turns.size == rough.size }

  // The turn that's nearest to a right angle is always about a main axis. The smallest turn is too,
  // but an error in a small turn moves its axis much further.
  main_turn = rough[1..].min_by(turn => (turn.angle() - pi / 2.0).abs()) else return rough
  axis = try main_turn.axis()
  order = rough.count(turn => movement(turn, axis) < least_move)
  spins = List.filled_by(order, steps => about(axis, tau * F64(steps) / F64(order)))
  if order == rough.size { return spins }

  half_turns = rough.filter(turn => {
    turn.angle() > least_half_turn and movement(turn, axis) >= least_move
  })

  nearest = try half_turns.min_by(turn => movement(turn, axis))
  height = try half_turn_height(order, rough.size)
  flip = about(try at_height(try nearest.axis(), axis, height), pi)
  if rough.size == 2 * order { return spins + spins.map(spin => spin.times(flip)) }
  turns = products.as_multiplied([about(axis, tau / F64(order)), flip], rough.size, least_move)
  if turns.size == rough.size { turns } else { none }
}

fn movement(turn: Rotation, axis: Vector) -> F64 { space.angle_between(axis, turn.rotate(axis)) }

// Returns the cosine of the angle between the main axis and the nearest other half turn's axis.
fn half_turn_height(order: Size, size: Size) -> F64? {
  match (order, size) {
    (3, 12) | (4, 24) | (5, 60) => 0.5 / (pi / F64(order)).sin()
    else => if size == 2 * order { 0.0 } else { none }
  }
}

// Tips a line toward or away from `axis`, until the cosine of the angle between them is `height`.
fn at_height(line: Vector, axis: Vector, height: F64) -> Vector? {
  rough_height = line.dot(axis)
  sideways = try (line - axis * rough_height).normalize()
  sideways * (1.0 - height * height).sqrt() + axis * height.copysign(rough_height)
}
