// Tilts an exact symmetry so that it agrees with the generators that were given.
//
// The symmetry was recognized from long products, in which the generators' errors add up. And the
// axis of a small turn is far less certain than that of a large one. So it can miss a generator by
// much more than that generator's own error.

import vectors { vec3 }
import extra/space
import ./finite
import ./rotation { Rotation, Vector, about, point }

// The vector parts of two quaternions: a generator's, and that of the exact turn nearest to it.
// Tilting a symmetry rotates these parts, and leaves the real ones alone.
data Pair { given: Vector, exact: Vector }

// Takes and returns a symmetry's rotations. If each generator is within an
// angle of one symmetry, then each is within about four times that of the result.
pub fn tilt_to_match(exact: [Rotation], generators: [Rotation]) -> List<Rotation> {
  require exact.size >= 1

  tilt = best_tilt(generators.map(generator => pair_up(generator, exact)))
  exact.map(turn => tilt.times(turn).times(tilt.inverse()))
}

fn pair_up(generator: Rotation, exact: [Rotation]) -> Pair {
  require exact.size >= 1

  (given, nearest) = (point(generator), point(exact[finite.nearest(exact, generator)]))
  Pair { given: given.xyz(), exact: nearest.xyz() * F64(1).copysign(given.dot(nearest)) }
}

// Lines up the longest pair, and then twists about it to line up the one that reaches furthest from
// it. No other pair is moved by more than the errors of those two.
fn best_tilt(pairs: [Pair]) -> Rotation {
  longest = pairs.max_by(pair => pair.exact.length()) else return Rotation.identity()
  axis = longest.given.normalize() else return Rotation.identity()
  exact_axis = longest.exact.normalize() else return Rotation.identity()
  hinge = exact_axis.cross(axis).normalize() else vec3(1.0, 0.0, 0.0)
  tip = about(hinge, space.angle_between(exact_axis, axis))

  widest = pairs.max_by(pair => pair.exact.cross(exact_axis).length()) else longest
  (from, to) = (axis.cross(tip.rotate(widest.exact)), axis.cross(widest.given))
  about(axis, axis.dot(from.cross(to)).atan2(from.dot(to))).times(tip)
}
