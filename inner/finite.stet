// Finds distances and least turns under a symmetry that's a list of turns.
//
// The equivalent `to.times(turn)` is nearest to `from` when `turn` is nearest to the difference
// between them. So a search costs one dot product for each turn, and only the winner is multiplied.

import math { pi }
import ./alignment
import ./rotation { Rotation, closeness, point, rounding }
import ./ties { is_before }
import ./turn_lemmas { closeness_is_alignment, is_least_if_nearest }
import ./turn_rules { is_least, is_turn_to, makes_alike }

pub type Turns = List<Rotation> where it.size >= 1

// Returns a rotation whose angle is the distance between two orientations.
pub fn gap(turns: [Rotation], from: Rotation, to: Rotation) -> Rotation {
  require turns.size >= 1

  claim is_least(turns, from, to, result)

  difference = to.inverse().times(from)
  winner = nearest(turns, difference)
  turn = turns[winner]
  proof closeness_is_alignment(turns, from, to, to.inverse(), difference)
  found = turn.inverse().times(difference)
  proof alignment.real_part_is_dot(
    point(turn),
    point(turn.inverse()),
    point(difference),
    point(found),
  )
  proof is_least_if_nearest(turns, from, to, difference, winner, winner, found)
  found
}

pub fn least_turn(turns: [Rotation], from: Rotation, to: Rotation) -> Rotation {
  require turns.size >= 1

  claim is_least(turns, from, to, result) and makes_alike(turns, from, to, result)

  difference = to.inverse().times(from)
  winner = nearest(turns, difference)
  tied = closeness(turns[winner], difference) - rounding
  var least = turn_to(from, to, turns[winner])
  spec var chosen = winner
  for at, turn in turns {
    // The turn that's chosen so far is the winner, or ties with it.
    invariant 0 <= chosen < turns.size
      and (chosen == winner or not (closeness(turns[chosen], difference) < tied))

    // And `least` is the one that it leads to.
    invariant is_turn_to(from, to, turns[chosen], least)

    if closeness(turn, difference) < tied or at == winner { continue }
    rival = turn_to(from, to, turn)
    if is_before(rival, least) {
      least = rival
      spec chosen = at
    }
  }

  proof closeness_is_alignment(turns, from, to, to.inverse(), difference)
  proof is_least_if_nearest(turns, from, to, difference, winner, chosen, least)
  least
}

// Returns the rotation, about the world's axes, that takes `from` to the equivalent of `to` by
// `turn`.
fn turn_to(from: Rotation, to: Rotation, turn: Rotation) -> Rotation {
  claim is_turn_to(from, to, turn, result)

  (goal, back) = (to.times(turn), from.inverse())
  found = goal.times(back)
  proof alignment.quotient_aligns(
    point(from),
    point(to),
    point(turn),
    point(back),
    point(goal),
    point(found),
  )
  found
}

// Returns the smallest angle of a turn after the identity, or pi if there's no other.
pub fn smallest_turn(turns: [Rotation]) -> F64 {
  require turns.size >= 1

  turns[1..].map(turn => turn.angle()).min() else pi
}

// Returns the position of the turn that's nearest to `wanted`.
pub fn nearest(turns: [Rotation], wanted: Rotation) -> Int {
  require turns.size >= 1

  claim 0 <= result < turns.size
  claim every turn in turns {
    not (closeness(turn, wanted) > closeness(turns[result], wanted))
  }

  var best = 0, best_closeness = closeness(turns[0], wanted)
  for at in 1..turns.size {
    invariant 0 <= best < at and identical(best_closeness, closeness(turns[best], wanted))

    next = closeness(turns[at], wanted)
    if next > best_closeness { (best, best_closeness) = (at, next) }
  }

  best
}
