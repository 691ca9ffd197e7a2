// Compares, averages, groups and clusters the orientations of an object that looks the same after
// certain turns, such as a cube, a prism, a crystal or a round pin. Angles are in radians.

pub module

must only panic explicitly

part average, cluster_rules, clusters, group_rules, groups, measured, step_rules, weights

import math { pi }
import random
import vectors { vec3 }
import ./inner/candidates { Candidates }
import ./inner/completion
import ./inner/completion_rules { do_not_close, is_complete }
import ./inner/finite
import ./inner/kind { Kind, Listed }
import ./inner/neighbors
import ./inner/own_turn
import ./inner/pool { Pool }
import ./inner/reach { is_well_in_range }
import ./inner/rotation { Point, rounding }
import ./inner/round
import ./inner/ties
import ./inner/turn_rules { is_least, joins, makes_alike }

pub type Rotation = rotation.Rotation
pub type Quaternion = rotation.Quaternion
pub type Vector = rotation.Vector
pub type InvalidInput = rotation.InvalidInput
pub type Ends = round.Ends

pub type MaxSize = Int where it >= 1

// Nothing would close with less than the rounding error, and a degree is already a visible turn.
pub type Tolerance = F64 where 1e-12 <= it <= 0.01

pub data Limits {
  // The most rotations that a symmetry may have, which is 1,000 by default. The time to complete
  // one, or to refuse it, grows with the square of its size.
  max_size: MaxSize = completion.default_max_size,
  // Rotations that are within this angle count as the same, so no generator is further than this
  // from the completed symmetry. The default, 1e-5, suits generators with six decimal places.
  tolerance: Tolerance = completion.default_tolerance,
}

// Returns `max_size`, or 1 / `tolerance` if that's less. The steps of a finer symmetry couldn't be
// told from errors, so any generator at all would seem to close once its powers filled the circle.
pub fn Limits.size_limit(self) -> MaxSize {
  claim result <= @max_size
  claim result == @max_size or (F64(result) * @tolerance - 1.0).abs() <= @tolerance

  finest = (1.0 / @tolerance).round().to_int(1) else panic("the tolerance is in its range")
  min(@max_size, finest)
}

// The generators make too many rotations, or endlessly many.
pub data DoesNotClose { limits: Limits }

DoesNotClose is Shown {
  fn text(self) -> Text {
    "the generators don't close within {@limits.size_limit()} rotations "
      + "(max_size is {@limits.max_size}, and tolerance is {@limits.tolerance})"
  }
}

// The turns that leave an object looking the same, in the object's own axes. For each such turn,
// the orientations `pose` and `pose.times(turn)` are equivalent.
pub type Symmetry { kind: Kind }

// Completes the symmetry that the generators make. With none, the object has no symmetry.
// Generators that are slightly off still give a symmetry that's exact, apart from rounding.
pub fn Symmetry.generated_by(generators: [Rotation], limits: Limits = Limits {}) -> Symmetry
    fails DoesNotClose {
  claim if succeeds {
    result.rotations() is some(listed)
      and 1 <= listed.size <= limits.max_size
      and is_complete(listed, generators, limits.tolerance)
  }

  claim if fails {
    any products: List<Rotation> {
      do_not_close(products, generators, limits.size_limit(), limits.tolerance)
    }
  }

  proof rotation.products_return()
  turns = completion.complete(generators, limits.size_limit(), limits.tolerance)
    else fail DoesNotClose { limits }

  Symmetry { kind: :finite(Listed.of(turns)) }
}

// The symmetry of an object that looks the same after any turn about `axis`, which is in the
// object's own axes and may have any length but zero.
pub fn Symmetry.round(axis: Vector, ends: Ends) -> Symmetry fails InvalidInput {
  claim succeeds == rotation.is_direction(axis)

  direction = round.Direction.of(rotation.direction_of(axis)) else panic("it was scaled to 1")
  Symmetry { kind: :round(round.Axis { direction, ends }) }
}

// Lists each rotation once, starting with the identity. Returns none for a round object, which has
// endlessly many.
pub fn Symmetry.rotations(self) -> List<Rotation>? {
  match @kind {
    :finite(listed) => listed.turns
    :round(_) => none
  }
}

// Returns the smallest angle between any equivalents of two orientations.
pub fn Symmetry.distance(self, a: Rotation, b: Rotation) -> F64 {
  claim if @rotations() is some(turns) {
    any gap: Rotation {
      identical(result, gap.angle()) and is_least(turns, a, b, gap)
    }
  }

  match @kind {
    :finite(listed) => finite.gap(listed.turns, a, b).angle()
    :round(axis) => round.distance(axis, a, b)
  }
}

// Returns the equivalent orientation that's the smallest turn from the identity. Orientations that
// look the same have the same one, whichever generators the symmetry came from.
pub fn Symmetry.standard(self, orientation: Rotation) -> Rotation {
  claim if @rotations() is some(turns) {
    is_least(turns, Rotation.identity(), orientation, result)
      and makes_alike(turns, Rotation.identity(), orientation, result)
  }

  @least_turn(Rotation.identity(), orientation)
}

// Returns the smallest turn, about the world's axes, for which `turn.times(from)` looks like `to`.
// If several are as small, the one whose quaternion has the largest x, then y, then z is chosen.
pub fn Symmetry.least_turn(self, from: Rotation, to: Rotation) -> Rotation {
  claim if @rotations() is some(turns) {
    is_least(turns, from, to, result) and makes_alike(turns, from, to, result)
  }

  match @kind {
    :finite(listed) => finite.least_turn(listed.turns, from, to)
    :round(axis) => round.least_turn(axis, from, to)
  }
}

// A right-handed turn by `angle`, from 0 to pi, about an `axis` of length 1 in the object's own
// axes. There's no axis if the angle is just rounding.
pub data OwnTurn { angle: F64, axis: Vector? }

// Returns the smallest turn, about the object's own axes, that takes some equivalent of `from` to
// one of `to`. Of all the axes that allows, the one with the largest x, then y, then z is chosen.
pub fn Symmetry.least_own_turn(self, from: Rotation, to: Rotation) -> OwnTurn {
  claim identical(result.angle, @distance(from, to))
  claim (result.axis is none) == (result.angle <= 1e-12)
  claim if @rotations() is some(turns) and result.axis is not none {
    any turn: Rotation {
      identical(result.axis, turn.axis())
        and is_least(turns, from, to, turn)
        and joins(turns, from, to, turn)
    }
  }

  angle = @distance(from, to)
  if angle <= rounding { return OwnTurn { angle, axis: none } }
  axis = match @kind {
    :finite(listed) => own_turn.least_own_turn(listed.turns, listed.frame, from, to).axis()
      else panic("its angle isn't 0")
    :round(round_axis) => round_axis.own_hinge()
  }

  OwnTurn { angle, axis }
}
