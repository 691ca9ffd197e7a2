// Compares orientations under a symmetry that's a list of turns.
//
// The equivalent `to.times(turn)` is nearest to `from` when `turn` is nearest to the difference
// between them. So a search costs one dot product for each turn, and only the winner is multiplied.

import math { pi }
import ./algebra { conjugate, is_within, product }
import ./alignment
import ./frame { Frame }
import ./rotation { Rotation, is_before, point, rounding, vector_part }

pub type Turns = List<Rotation> where it.size >= 1

// Returns a rotation whose angle is the distance between two orientations.
pub fn gap(turns: [Rotation], from: Rotation, to: Rotation) -> Rotation {
  require turns.size >= 1

  claim is_least(turns, from, to, result)

  difference = to.inverse().times(from)
  winner = nearest(turns, difference)
  turn = turns[winner]
  proof closeness_is_alignment(turns, from, to, to.inverse(), difference)
  found = turn.inverse().times(difference)
  proof alignment.real_part_is_dot(
    point(turn),
    point(turn.inverse()),
    point(difference),
    point(found),
  )
  proof is_least_if_nearest(turns, from, to, difference, winner, winner, found)
  found
}

pub fn least_turn(turns: [Rotation], from: Rotation, to: Rotation) -> Rotation {
  require turns.size >= 1

  claim is_least(turns, from, to, result) and makes_alike(turns, from, to, result)

  difference = to.inverse().times(from)
  winner = nearest(turns, difference)
  tied = closeness(turns[winner], difference) - rounding
  var least = turn_to(from, to, turns[winner])
  spec var chosen = winner
  for at, turn in turns {
    // The turn that's chosen so far is the winner, or ties with it.
    invariant 0 <= chosen < turns.size
      and (chosen == winner or not (closeness(turns[chosen], difference) < tied))

    // And `least` is the one that it leads to.
    invariant is_turn_to(from, to, turns[chosen], least)

    if closeness(turn, difference) < tied or at == winner { continue }
    rival = turn_to(from, to, turn)
    if is_before(rival, least) {
      least = rival
      spec chosen = at
    }
  }

  proof closeness_is_alignment(turns, from, to, to.inverse(), difference)
  proof is_least_if_nearest(turns, from, to, difference, winner, chosen, least)
  least
}

// Returns the rotation, about the world's axes, that takes `from` to the equivalent of `to` by
// `turn`.
fn turn_to(from: Rotation, to: Rotation, turn: Rotation) -> Rotation {
  claim is_turn_to(from, to, turn, result)

  (goal, back) = (to.times(turn), from.inverse())
  found = goal.times(back)
  proof alignment.quotient_aligns(
    point(from),
    point(to),
    point(turn),
    point(back),
    point(goal),
    point(found),
  )
  found
}

// Returns the least turn, about the object's own axes, from any equivalent of `from` to any of
// `to`. If several are as small, the one whose quaternion has the largest x, then y, then z is
// chosen.
pub fn least_own_turn(turns: [Rotation], frame: Frame, from: Rotation, to: Rotation) -> Rotation {
  require turns.size >= 1

  claim is_least(turns, from, to, result) and joins(turns, from, to, result)

  goals = nearest_goals(turns, from, to)

  // If even the least is a half turn, as for a gear that's upside down, all the goals tie. They
  // give every axis between them, so trying the other equivalents of `from` would just square the
  // work.
  is_upside_down = goals.size == turns.size and from.angle_to(goals[0]) >= pi - rounding
  starts = if is_upside_down { turns[..1] } else { turns[..] }
  rivals = goals.map(goal => own_turn_to(starts, frame, from, goal))
  best = frame.find_best(rivals.map(vector_part))
  proof is_least_and_joins(turns, from, to, goals[best], rivals[best])
  rivals[best]
}

// Returns the equivalents of `to` that tie for the nearest to `from`.
fn nearest_goals(turns: [Rotation], from: Rotation, to: Rotation) -> List<Rotation> {
  require turns.size >= 1

  claim result.size >= 1
  claim every goal in result { is_nearest_goal(turns, from, to, goal) }

  difference = to.inverse().times(from)
  winner = nearest(turns, difference)
  tied = closeness(turns[winner], difference) - rounding
  proof closeness_is_alignment(turns, from, to, to.inverse(), difference)
  prove every turn in turns {
    if closeness(turn, difference) >= tied { is_nearest(turns, from, to, turn) }
  } by {
    ties_are_nearest(turns, from, to, difference, winner, turn)
  }

  goals = turns.filter(turn => closeness(turn, difference) >= tied).map(turn => to.times(turn))

  // Small angles can differ by more than rounding when their cosines don't.
  least = goals.map(goal => from.angle_to(goal)).min() else panic("the nearest ties with itself")
  nearest_ones = goals.filter(goal => from.angle_to(goal) <= least + rounding)
  if nearest_ones.is_empty() { panic("the least angle ties with itself") }
  nearest_ones
}

// Putting both poses through the same turn of the symmetry keeps the angle between them, and turns
// the axis back by that turn. Returns the rotation between the pair whose axis is the largest.
fn own_turn_to(turns: [Rotation], frame: Frame, from: Rotation, goal: Rotation) -> Rotation {
  require turns.size >= 1

  claim any turn in turns { is_between(from, goal, turn, result) }

  along = vector_part(from.inverse().times(goal))
  turn = turns[frame.find_best_turn(turns, along)]
  (start, end) = (from.times(turn), goal.times(turn))
  found = start.inverse().times(end)
  proof alignment.own_quotient_aligns(
    point(from),
    point(goal),
    point(turn),
    point(start),
    point(start.inverse()),
    point(end),
    point(found),
  )
  found
}

// Returns the smallest angle of a turn after the identity, or pi if there's no other.
pub fn smallest_turn(turns: [Rotation]) -> F64 {
  require turns.size >= 1

  turns[1..].map(turn => turn.angle()).min() else pi
}

// Returns the position of the turn that's nearest to `wanted`.
pub fn nearest(turns: [Rotation], wanted: Rotation) -> Int {
  require turns.size >= 1

  claim 0 <= result < turns.size
  claim every turn in turns {
    not (closeness(turn, wanted) > closeness(turns[result], wanted))
  }

  var best = 0, best_closeness = closeness(turns[0], wanted)
  for at in 1..turns.size {
    invariant 0 <= best < at and identical(best_closeness, closeness(turns[best], wanted))

    next = closeness(turns[at], wanted)
    if next > best_closeness { (best, best_closeness) = (at, next) }
  }

  best
}

// Returns the cosine of half the angle between two rotations.
fn closeness(a: Rotation, b: Rotation) -> F64 {
  claim 0.0 <= result <= 4.1

  point(a).dot(point(b)).abs()
}

// The cosine of half a rotation's angle.
pub spec fn half_cosine(turn: Rotation) -> F64 {
  claim 0.0 <= result <= 1.01

  point(turn).w.abs()
}

pub spec fn aligned(from: Rotation, to: Rotation, turn: Rotation) -> F64 {
  claim 0.0 <= result <= 17.0

  alignment.alignment(point(from), point(to), point(turn))
}

// `found` is as small as the turn from `from` to some equivalent of `to`, and none is smaller.
pub spec fn is_least(turns: [Rotation], from: Rotation, to: Rotation, found: Rotation) -> Bool {
  (any turn in turns { half_cosine(found) <= aligned(from, to, turn) + 2e-11 })
    and every turn in turns { aligned(from, to, turn) <= half_cosine(found) + 2e-11 }
}

// `found` takes `from` to an equivalent of `to`.
pub spec fn makes_alike(turns: [Rotation], from: Rotation, to: Rotation, found: Rotation) -> Bool {
  any turn in turns { takes(from, to, turn, found) }
}

spec fn takes(from: Rotation, to: Rotation, turn: Rotation, found: Rotation) -> Bool {
  is_within(product(point(found), point(from)), product(point(to), point(turn)), 4e-12)
}

spec fn is_turn_to(from: Rotation, to: Rotation, turn: Rotation, found: Rotation) -> Bool {
  takes(from, to, turn, found) and (half_cosine(found) - aligned(from, to, turn)).abs() <= 6e-12
}

// `found`, about the object's own axes, takes an equivalent of `from` to an equivalent of `to`.
pub spec fn joins(turns: [Rotation], from: Rotation, to: Rotation, found: Rotation) -> Bool {
  any first in turns {
    any second in turns { joins_by(from, to, first, second, found) }
  }
}

spec fn joins_by(
  from: Rotation,
  to: Rotation,
  first: Rotation,
  second: Rotation,
  found: Rotation,
) -> Bool {
  opaque
  start = product(point(from), point(first))
  end = product(product(point(to), point(second)), point(first))
  is_within(product(start, point(found)), end, 5e-12)
}

// No equivalent of `to` is nearer to `from` than the one by `turn`.
spec fn is_nearest(turns: [Rotation], from: Rotation, to: Rotation, turn: Rotation) -> Bool {
  every other in turns {
    aligned(from, to, other) <= aligned(from, to, turn) + 1.35e-11
  }
}

spec fn is_nearest_goal(turns: [Rotation], from: Rotation, to: Rotation, goal: Rotation) -> Bool {
  any turn in turns {
    is_equivalent(to, turn, goal) and is_nearest(turns, from, to, turn)
  }
}

spec fn is_equivalent(pose: Rotation, turn: Rotation, found: Rotation) -> Bool {
  is_within(point(found), product(point(pose), point(turn)), 1e-13)
}

// `found` takes `from` to `goal` once both have been through `turn`, and is as large as their gap.
spec fn is_between(from: Rotation, goal: Rotation, turn: Rotation, found: Rotation) -> Bool {
  alignment.is_own_quotient(point(from), point(goal), point(turn), point(found))
}

proof fn ties_are_nearest(
  turns: [Rotation],
  from: Rotation,
  to: Rotation,
  difference: Rotation,
  best: Int,
  tie: Rotation,
) {
  require 0 <= best < turns.size
  require every turn in turns {
    (closeness(turn, difference) - aligned(from, to, turn)).abs() <= 6e-12
  }

  require every turn in turns {
    not (closeness(turn, difference) > closeness(turns[best], difference))
  }

  require (closeness(tie, difference) - aligned(from, to, tie)).abs() <= 6e-12
  require closeness(tie, difference) >= closeness(turns[best], difference) - rounding

  claim is_nearest(turns, from, to, tie)

  prove every turn in turns { aligned(from, to, turn) <= aligned(from, to, tie) + 1.35e-11 } by {
    is_under_a_tie(
      aligned(from, to, turn),
      closeness(turn, difference),
      closeness(turns[best], difference),
      closeness(tie, difference),
      aligned(from, to, tie),
    )
  }
}

proof fn is_under_a_tie(exact: F64, own: F64, top: F64, tie: F64, exact_tie: F64) {
  require 0.0 <= exact <= 17.0,
    0.0 <= own <= top <= 17.0,
    0.0 <= tie <= 17.0,
    0.0 <= exact_tie <= 17.0
  require (own - exact).abs() <= 6e-12, (tie - exact_tie).abs() <= 6e-12, tie >= top - rounding

  claim exact <= exact_tie + 1.35e-11
}

proof fn is_least_and_joins(
  turns: [Rotation],
  from: Rotation,
  to: Rotation,
  goal: Rotation,
  found: Rotation,
) {
  require is_nearest_goal(turns, from, to, goal)
  require any first in turns { is_between(from, goal, first, found) }

  claim is_least(turns, from, to, found) and joins(turns, from, to, found)

  prove every first in turns {
    every second in turns {
      if is_between(from, goal, first, found)
          and is_equivalent(to, second, goal)
          and is_nearest(turns, from, to, second) {
        is_least(turns, from, to, found) and joins_by(from, to, first, second, found)
      }
    }
  } by {
    alignment.goal_is_replaced(
      point(from),
      point(to),
      point(second),
      point(goal),
      point(first),
      point(found),
    )
    prove every turn in turns { aligned(from, to, turn) <= half_cosine(found) + 2e-11 } by {
      is_under_the_found(aligned(from, to, turn), aligned(from, to, second), half_cosine(found))
    }
  }
}

proof fn is_under_the_found(other: F64, exact: F64, found: F64) {
  require 0.0 <= other <= 17.0, 0.0 <= exact <= 17.0, 0.0 <= found <= 17.0
  require other <= exact + 1.35e-11, (found - exact).abs() <= 6e-12

  claim other <= found + 2e-11 and found <= exact + 2e-11
}

proof fn closeness_is_alignment(
  turns: [Rotation],
  from: Rotation,
  to: Rotation,
  back: Rotation,
  difference: Rotation,
) {
  require is_within(point(back), conjugate(point(to)), 1e-13)
  require is_within(point(difference), product(point(back), point(from)), 1e-13)

  claim every turn in turns {
    (closeness(turn, difference) - aligned(from, to, turn)).abs() <= 6e-12
  } by {
    alignment.difference_aligns(point(from), point(to), point(back), point(difference), point(turn))
  }
}

proof fn is_least_if_nearest(
  turns: [Rotation],
  from: Rotation,
  to: Rotation,
  difference: Rotation,
  best: Int,
  chosen: Int,
  found: Rotation,
) {
  require 0 <= best < turns.size, 0 <= chosen < turns.size
  require every turn in turns {
    (closeness(turn, difference) - aligned(from, to, turn)).abs() <= 6e-12
  }

  require every turn in turns {
    not (closeness(turn, difference) > closeness(turns[best], difference))
  }

  require chosen == best
    or not (closeness(turns[chosen], difference) < closeness(turns[best], difference) - rounding)
  require (half_cosine(found) - aligned(from, to, turns[chosen])).abs() <= 6e-12
    or (half_cosine(found) - closeness(turns[chosen], difference)).abs() <= 6e-12

  claim is_least(turns, from, to, found)

  (top, own) = (closeness(turns[best], difference), closeness(turns[chosen], difference))
  is_near_the_top(half_cosine(found), aligned(from, to, turns[chosen]), own, top)
  prove every turn in turns { aligned(from, to, turn) <= half_cosine(found) + 2e-11 } by {
    is_under_the_top(half_cosine(found), aligned(from, to, turn), closeness(turn, difference), top)
  }
}

proof fn is_near_the_top(found: F64, exact: F64, own: F64, top: F64) {
  require 0.0 <= found <= 17.0, 0.0 <= exact <= 17.0, 0.0 <= own <= 17.0, 0.0 <= top <= 17.0
  require (own - exact).abs() <= 6e-12, own >= top or own >= top - rounding
  require (found - exact).abs() <= 6e-12 or (found - own).abs() <= 6e-12

  claim found <= exact + 2e-11 and top <= found + 1.35e-11
}

proof fn is_under_the_top(found: F64, exact: F64, own: F64, top: F64) {
  require 0.0 <= found <= 17.0, 0.0 <= exact <= 17.0, 0.0 <= own <= top <= 17.0
  require (own - exact).abs() <= 6e-12, top <= found + 1.35e-11

  claim exact <= found + 2e-11
}
