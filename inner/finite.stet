// Compares orientations under a symmetry that's a list of turns.
//
// The equivalent `to.times(turn)` is nearest to `from` when `turn` is nearest to the difference
// between them. So a search costs one dot product for each turn, and only the winner is multiplied.

import math { pi }
import ./rotation { Rotation, is_before, point, rounding }

pub fn distance(turns: [Rotation], from: Rotation, to: Rotation) -> F64 {
  require turns.size >= 1

  difference = to.inverse().times(from)
  turns[nearest(turns, difference)].angle_to(difference)
}

pub fn least_turn(turns: [Rotation], from: Rotation, to: Rotation) -> Rotation {
  require turns.size >= 1

  difference = to.inverse().times(from)
  winner = nearest(turns, difference)
  tied = closeness(turns[winner], difference) - rounding
  var least = to.times(turns[winner]).times(from.inverse())
  for at, turn in turns {
    if closeness(turn, difference) < tied or at == winner { continue }
    rival = to.times(turn).times(from.inverse())
    if is_before(rival, least) { least = rival }
  }

  least
}

// Returns the smallest angle of a turn after the identity, or pi if there's no other.
pub fn smallest_turn(turns: [Rotation]) -> F64 {
  require turns.size >= 1

  turns[1..].map(turn => turn.angle()).min() else pi
}

// Returns the position of the turn that's nearest to `wanted`.
pub fn nearest(turns: [Rotation], wanted: Rotation) -> Int {
  require turns.size >= 1

  claim 0 <= result < turns.size
  claim every turn in turns {
    not (closeness(turn, wanted) > closeness(turns[result], wanted))
  }

  var best = 0, best_closeness = closeness(turns[0], wanted)
  for at in 1..turns.size {
    invariant 0 <= best < at and identical(best_closeness, closeness(turns[best], wanted))
    invariant every turn in turns[..at] { not (closeness(turn, wanted) > best_closeness) }

    next = closeness(turns[at], wanted)
    if next > best_closeness { (best, best_closeness) = (at, next) }
  }

  best
}

// Returns the cosine of half the angle between two rotations.
fn closeness(a: Rotation, b: Rotation) -> F64 { point(a).dot(point(b)).abs() }
