// The terms that the claims about distances, least turns and own turns are stated in. None of this
// is ever run.

import ./algebra { is_within, product }
import ./alignment
import ./rotation { Rotation, point }

// The cosine of half a rotation's angle.
pub spec fn half_cosine(turn: Rotation) -> F64 {
  claim 0.0 <= result <= 1.01

  point(turn).w.abs()
}

pub spec fn aligned(from: Rotation, to: Rotation, turn: Rotation) -> F64 {
  claim 0.0 <= result <= 17.0

  alignment.alignment(point(from), point(to), point(turn))
}

// `found` is as small as the turn from `from` to some equivalent of `to`, and none is smaller.
pub spec fn is_least(turns: [Rotation], from: Rotation, to: Rotation, found: Rotation) -> Bool {
  (any turn in turns { half_cosine(found) <= aligned(from, to, turn) + 2e-11 })
    and every turn in turns { aligned(from, to, turn) <= half_cosine(found) + 2e-11 }
}

// `found` takes `from` to an equivalent of `to`.
pub spec fn makes_alike(turns: [Rotation], from: Rotation, to: Rotation, found: Rotation) -> Bool {
  any turn in turns { takes(from, to, turn, found) }
}

spec fn takes(from: Rotation, to: Rotation, turn: Rotation, found: Rotation) -> Bool {
  is_within(product(point(found), point(from)), product(point(to), point(turn)), 4e-12)
}

pub spec fn is_turn_to(from: Rotation, to: Rotation, turn: Rotation, found: Rotation) -> Bool {
  takes(from, to, turn, found) and (half_cosine(found) - aligned(from, to, turn)).abs() <= 6e-12
}

// `found`, about the object's own axes, takes an equivalent of `from` to an equivalent of `to`.
pub spec fn joins(turns: [Rotation], from: Rotation, to: Rotation, found: Rotation) -> Bool {
  any first in turns {
    any second in turns { joins_by(from, to, first, second, found) }
  }
}

pub spec fn joins_by(
  from: Rotation,
  to: Rotation,
  first: Rotation,
  second: Rotation,
  found: Rotation,
) -> Bool {
  opaque
  start = product(point(from), point(first))
  end = product(product(point(to), point(second)), point(first))
  is_within(product(start, point(found)), end, 5e-12)
}

// No equivalent of `to` is nearer to `from` than the one by `turn`.
pub spec fn is_nearest(turns: [Rotation], from: Rotation, to: Rotation, turn: Rotation) -> Bool {
  every other in turns {
    aligned(from, to, other) <= aligned(from, to, turn) + 1.35e-11
  }
}

pub spec fn is_nearest_goal(
  turns: [Rotation],
  from: Rotation,
  to: Rotation,
  goal: Rotation,
) -> Bool {
  any turn in turns {
    is_equivalent(to, turn, goal) and is_nearest(turns, from, to, turn)
  }
}

pub spec fn is_equivalent(pose: Rotation, turn: Rotation, found: Rotation) -> Bool {
  is_within(point(found), product(point(pose), point(turn)), 1e-13)
}

// `found` takes `from` to `goal` once both have been through `turn`, and is as large as their gap.
pub spec fn is_between(from: Rotation, goal: Rotation, turn: Rotation, found: Rotation) -> Bool {
  alignment.is_own_quotient(point(from), point(goal), point(turn), point(found))
}
