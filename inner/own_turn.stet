// Finds the least turn in an object's own axes, under a symmetry that's a list of turns.

import math { pi }
import ./alignment
import ./finite { nearest }
import ./frame { Frame }
import ./rotation { Rotation, closeness, point, rounding, vector_part }
import ./turn_lemmas { closeness_is_alignment, is_least_and_joins, ties_are_nearest }
import ./turn_rules { is_between, is_least, is_nearest, is_nearest_goal, joins }

// Returns the least turn, about the object's own axes, from any equivalent of `from` to any of
// `to`. If several are as small, the one whose quaternion has the largest x, then y, then z is
// chosen.
pub fn least_own_turn(turns: [Rotation], frame: Frame, from: Rotation, to: Rotation) -> Rotation {
  require turns.size >= 1

  claim is_least(turns, from, to, result) and joins(turns, from, to, result)

  goals = nearest_goals(turns, from, to)

  // If even the least is a half turn, as for a gear that's upside down, all the goals tie. They
  // give every axis between them, so trying the other equivalents of `from` would just square the
  // work.
  is_upside_down = goals.size == turns.size and from.angle_to(goals[0]) >= pi - rounding
  starts = if is_upside_down { turns[..1] } else { turns[..] }
  rivals = goals.map(goal => own_turn_to(starts, frame, from, goal))
  best = frame.find_best(rivals.map(vector_part))
  proof is_least_and_joins(turns, from, to, goals[best], rivals[best])
  rivals[best]
}

// Returns the equivalents of `to` that tie for the nearest to `from`.
fn nearest_goals(turns: [Rotation], from: Rotation, to: Rotation) -> List<Rotation> {
  require turns.size >= 1

  claim result.size >= 1
  claim every goal in result { is_nearest_goal(turns, from, to, goal) }

  difference = to.inverse().times(from)
  winner = nearest(turns, difference)
  tied = closeness(turns[winner], difference) - rounding
  proof closeness_is_alignment(turns, from, to, to.inverse(), difference)
  prove every turn in turns {
    if closeness(turn, difference) >= tied { is_nearest(turns, from, to, turn) }
  } by {
    ties_are_nearest(turns, from, to, difference, winner, turn)
  }

  goals = turns.filter(turn => closeness(turn, difference) >= tied).map(turn => to.times(turn))

  // Small angles can differ by more than rounding when their cosines don't.
  least = goals.map(goal => from.angle_to(goal)).min() else panic("the nearest ties with itself")
  nearest_ones = goals.filter(goal => from.angle_to(goal) <= least + rounding)
  if nearest_ones.is_empty() { panic("the least angle ties with itself") }
  nearest_ones
}

// Putting both poses through the same turn of the symmetry keeps the angle between them, and turns
// the axis back by that turn. Returns the rotation between the pair whose axis is the largest.
fn own_turn_to(turns: [Rotation], frame: Frame, from: Rotation, goal: Rotation) -> Rotation {
  require turns.size >= 1

  claim any turn in turns { is_between(from, goal, turn, result) }

  along = vector_part(from.inverse().times(goal))
  turn = turns[frame.find_best_turn(turns, along)]
  (start, end) = (from.times(turn), goal.times(turn))
  found = start.inverse().times(end)
  proof alignment.own_quotient_aligns(
    point(from),
    point(goal),
    point(turn),
    point(start),
    point(start.inverse()),
    point(end),
    point(found),
  )
  found
}
