// The brief's first rule, which is about two calls: an equivalent changes no distance.

import ./inner/algebra { is_alike, is_within, product }
import ./inner/alignment
import ./inner/rotation { Rotation, point }
import ./inner/turn_rules { aligned, half_cosine, is_least }
import ./orientations { Symmetry }

// Each distance is the angle of a rotation, and the cosines of half those angles agree to within
// rounding. That a completed symmetry `is_group` is only tested.
pub proof fn an_equivalent_changes_no_distance(
  symmetry: Symmetry,
  a: Rotation,
  b: Rotation,
  at: Int,
) {
  require symmetry.rotations() is some(turns) and is_group(turns) and 0 <= at < turns.size

  spec step = (symmetry.rotations() else [])[at]
  claim are_alike(symmetry.distance(a, b), symmetry.distance(a.times(step), b))
  claim are_alike(symmetry.distance(a, b), symmetry.distance(a, b.times(step)))

  turns = symmetry.rotations() else []
  prove every before: Rotation {
    every after: Rotation {
      if is_least(turns, a, b, before) and is_least(turns, a.times(step), b, after) {
        is_as_large(before, after)
      }
    }
  } by {
    from_is_replaced(turns, a, b, at, a.times(step), before, after)
  }

  prove every before: Rotation {
    every after: Rotation {
      if is_least(turns, a, b, before) and is_least(turns, a, b.times(step), after) {
        is_as_large(before, after)
      }
    }
  } by {
    to_is_replaced(turns, a, b, at, b.times(step), before, after)
  }
}

spec fn are_alike(first: F64, second: F64) -> Bool {
  any before: Rotation {
    any after: Rotation {
      identical(first, before.angle())
        and identical(second, after.angle())
        and is_as_large(before, after)
    }
  }
}

spec fn is_as_large(a: Rotation, b: Rotation) -> Bool {
  half_cosine(a) <= half_cosine(b) + 5e-11 and half_cosine(b) <= half_cosine(a) + 5e-11
}

// The product of any two turns is listed, and so is what leads from one to the other on each side.
spec fn is_group(turns: [Rotation]) -> Bool {
  every a in turns {
    every b in turns {
      (any c in turns { is_product(c, a, b) })
        and (any c in turns { is_product(b, a, c) })
        and any c in turns { is_product(b, c, a) }
    }
  }
}

spec fn is_product(found: Rotation, a: Rotation, b: Rotation) -> Bool {
  opaque
  is_alike(point(found), product(point(a), point(b)), 1e-13)
}

proof fn from_is_replaced(
  turns: [Rotation],
  from: Rotation,
  to: Rotation,
  at: Int,
  other: Rotation,
  before: Rotation,
  after: Rotation,
) {
  require is_group(turns), 0 <= at < turns.size
  require is_within(point(other), product(point(from), point(turns[at])), 1e-13)
  require is_least(turns, from, to, before), is_least(turns, other, to, after)

  claim is_as_large(before, after)

  prove every turn in turns {
    every both in turns {
      if is_product(both, turn, turns[at]) {
        are_near(aligned(from, to, turn), aligned(other, to, both))
          and are_near(aligned(other, to, both), aligned(from, to, turn))
      }
    }
  } by {
    alignment.from_is_replaced(
      point(from),
      point(to),
      point(turns[at]),
      point(other),
      point(turn),
      point(both),
    )
  }

  prove every turn in turns {
    any both in turns { are_near(aligned(from, to, turn), aligned(other, to, both)) }
  }

  prove every both in turns {
    any turn in turns { is_product(both, turn, turns[at]) }
  }

  is_no_larger(turns, from, to, before, other, to, after)
  is_no_larger(turns, other, to, after, from, to, before)
}

proof fn to_is_replaced(
  turns: [Rotation],
  from: Rotation,
  to: Rotation,
  at: Int,
  other: Rotation,
  before: Rotation,
  after: Rotation,
) {
  require is_group(turns), 0 <= at < turns.size
  require is_within(point(other), product(point(to), point(turns[at])), 1e-13)
  require is_least(turns, from, to, before), is_least(turns, from, other, after)

  claim is_as_large(before, after)

  prove every turn in turns {
    every both in turns {
      if is_product(both, turns[at], turn) {
        are_near(aligned(from, other, turn), aligned(from, to, both))
          and are_near(aligned(from, to, both), aligned(from, other, turn))
      }
    }
  } by {
    alignment.to_is_replaced(
      point(from),
      point(to),
      point(turns[at]),
      point(other),
      point(turn),
      point(both),
    )
  }

  prove every turn in turns {
    any both in turns {
      are_near(aligned(from, other, turn), aligned(from, to, both))
    }
  }

  prove every both in turns {
    any turn in turns { is_product(both, turns[at], turn) }
  }

  is_no_larger(turns, from, to, before, from, other, after)
  is_no_larger(turns, from, other, after, from, to, before)
}

// If each equivalent of one pair has a match in another, the second pair is no further apart.
proof fn is_no_larger(
  turns: [Rotation],
  a: Rotation,
  b: Rotation,
  first: Rotation,
  c: Rotation,
  d: Rotation,
  second: Rotation,
) {
  require is_least(turns, a, b, first), is_least(turns, c, d, second)
  require every turn in turns {
    any both in turns { are_near(aligned(a, b, turn), aligned(c, d, both)) }
  }

  claim half_cosine(first) <= half_cosine(second) + 5e-11

  prove every turn in turns {
    every both in turns {
      if half_cosine(first) <= aligned(a, b, turn) + 2e-11
          and are_near(aligned(a, b, turn), aligned(c, d, both)) {
        half_cosine(first) <= half_cosine(second) + 5e-11
      }
    }
  } by {
    errors_add(half_cosine(first), aligned(a, b, turn), aligned(c, d, both), half_cosine(second))
  }
}

spec fn are_near(a: F64, b: F64) -> Bool {
  opaque
  (a - b).abs() <= 6e-12 or (b - a).abs() <= 6e-12
}

proof fn errors_add(a: F64, b: F64, c: F64, d: F64) {
  require 0.0 <= a <= 17.0, 0.0 <= b <= 17.0, 0.0 <= c <= 17.0, 0.0 <= d <= 17.0
  require a <= b + 2e-11, are_near(b, c), c <= d + 2e-11

  claim a <= d + 5e-11
}
