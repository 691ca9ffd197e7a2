// Lemmas that lead from the turn that a search finds to the terms in turn_rules.stet, allowing for
// ties and rounding. None of this is ever run.

import ./algebra { conjugate, is_within, product }
import ./alignment
import ./rotation { Rotation, closeness, point, rounding }
import ./turn_rules {
  aligned, half_cosine, is_between, is_equivalent, is_least, is_nearest, is_nearest_goal, joins,
  joins_by,
}

pub proof fn closeness_is_alignment(
  turns: [Rotation],
  from: Rotation,
  to: Rotation,
  back: Rotation,
  difference: Rotation,
) {
  require is_within(point(back), conjugate(point(to)), 1e-13)
  require is_within(point(difference), product(point(back), point(from)), 1e-13)

  claim every turn in turns {
    (closeness(turn, difference) - aligned(from, to, turn)).abs() <= 6e-12
  } by {
    alignment.difference_aligns(point(from), point(to), point(back), point(difference), point(turn))
  }
}

pub proof fn is_least_if_nearest(
  turns: [Rotation],
  from: Rotation,
  to: Rotation,
  difference: Rotation,
  best: Int,
  chosen: Int,
  found: Rotation,
) {
  require 0 <= best < turns.size, 0 <= chosen < turns.size
  require every turn in turns {
    (closeness(turn, difference) - aligned(from, to, turn)).abs() <= 6e-12
  }

  require every turn in turns {
    not (closeness(turn, difference) > closeness(turns[best], difference))
  }

  require chosen == best
    or not (closeness(turns[chosen], difference) < closeness(turns[best], difference) - rounding)
  require (half_cosine(found) - aligned(from, to, turns[chosen])).abs() <= 6e-12
    or (half_cosine(found) - closeness(turns[chosen], difference)).abs() <= 6e-12

  claim is_least(turns, from, to, found)

  (top, own) = (closeness(turns[best], difference), closeness(turns[chosen], difference))
  is_near_the_top(half_cosine(found), aligned(from, to, turns[chosen]), own, top)
  prove every turn in turns { aligned(from, to, turn) <= half_cosine(found) + 2e-11 } by {
    is_under_the_top(half_cosine(found), aligned(from, to, turn), closeness(turn, difference), top)
  }
}

proof fn is_near_the_top(found: F64, exact: F64, own: F64, top: F64) {
  require 0.0 <= found <= 17.0, 0.0 <= exact <= 17.0, 0.0 <= own <= 17.0, 0.0 <= top <= 17.0
  require (own - exact).abs() <= 6e-12, own >= top or own >= top - rounding
  require (found - exact).abs() <= 6e-12 or (found - own).abs() <= 6e-12

  claim found <= exact + 2e-11 and top <= found + 1.35e-11
}

proof fn is_under_the_top(found: F64, exact: F64, own: F64, top: F64) {
  require 0.0 <= found <= 17.0, 0.0 <= exact <= 17.0, 0.0 <= own <= top <= 17.0
  require (own - exact).abs() <= 6e-12, top <= found + 1.35e-11

  claim exact <= found + 2e-11
}

pub proof fn ties_are_nearest(
  turns: [Rotation],
  from: Rotation,
  to: Rotation,
  difference: Rotation,
  best: Int,
  tie: Rotation,
) {
  require 0 <= best < turns.size
  require every turn in turns {
    (closeness(turn, difference) - aligned(from, to, turn)).abs() <= 6e-12
  }

  require every turn in turns {
    not (closeness(turn, difference) > closeness(turns[best], difference))
  }

  require (closeness(tie, difference) - aligned(from, to, tie)).abs() <= 6e-12
  require closeness(tie, difference) >= closeness(turns[best], difference) - rounding

  claim is_nearest(turns, from, to, tie)

  prove every turn in turns { aligned(from, to, turn) <= aligned(from, to, tie) + 1.35e-11 } by {
    is_under_a_tie(
      aligned(from, to, turn),
      closeness(turn, difference),
      closeness(turns[best], difference),
      closeness(tie, difference),
      aligned(from, to, tie),
    )
  }
}

proof fn is_under_a_tie(exact: F64, own: F64, top: F64, tie: F64, exact_tie: F64) {
  require 0.0 <= exact <= 17.0,
    0.0 <= own <= top <= 17.0,
    0.0 <= tie <= 17.0,
    0.0 <= exact_tie <= 17.0
  require (own - exact).abs() <= 6e-12, (tie - exact_tie).abs() <= 6e-12, tie >= top - rounding

  claim exact <= exact_tie + 1.35e-11
}

pub proof fn is_least_and_joins(
  turns: [Rotation],
  from: Rotation,
  to: Rotation,
  goal: Rotation,
  found: Rotation,
) {
  require is_nearest_goal(turns, from, to, goal)
  require any first in turns { is_between(from, goal, first, found) }

  claim is_least(turns, from, to, found) and joins(turns, from, to, found)

  prove every first in turns {
    every second in turns {
      if is_between(from, goal, first, found)
          and is_equivalent(to, second, goal)
          and is_nearest(turns, from, to, second) {
        is_least(turns, from, to, found) and joins_by(from, to, first, second, found)
      }
    }
  } by {
    alignment.goal_is_replaced(
      point(from),
      point(to),
      point(second),
      point(goal),
      point(first),
      point(found),
    )
    prove every turn in turns { aligned(from, to, turn) <= half_cosine(found) + 2e-11 } by {
      is_under_the_found(aligned(from, to, turn), aligned(from, to, second), half_cosine(found))
    }
  }
}

proof fn is_under_the_found(other: F64, exact: F64, found: F64) {
  require 0.0 <= other <= 17.0, 0.0 <= exact <= 17.0, 0.0 <= found <= 17.0
  require other <= exact + 1.35e-11, (found - exact).abs() <= 6e-12

  claim other <= found + 2e-11 and found <= exact + 2e-11
}
