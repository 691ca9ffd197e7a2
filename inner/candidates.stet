// Chooses each cluster's center. A candidate's total is the free weight within a radius of it.
//
// A total only ever falls, so one that's out of date is still an upper limit. It's only weighed
// again once that limit is high enough to decide the choice.

import ./ranking { Ranking }
import ./reach { is_in_range }
import ./rotation { Point }
import ./tally { Tally }

// Totals that differ by no more than this share of the larger are equal.
const tie = 1e-9

// `limits` has 0 for a point that's no candidate.
pub type Candidates { free: Tally, limits: Ranking }

// Each point that weighs more than 0 is a candidate. The weights' exact total has to be finite.
pub fn Candidates.new(points: [Point], weights: [F64]) -> Candidates {
  require points.size >= 1, weights.size == points.size
  proved require every point in points { is_in_range(point) }

  limits = weights.map(weight => if weight > 0.0 { F64.max_value() } else { 0.0 })
  Candidates { free: Tally.new(points, weights), limits: Ranking.new(limits) }
}

// Takes a point out of the running, and out of every total.
pub fn Candidates.remove(edit self, id: Int) {
  @free.remove(id)
  @limits.set(id, 0.0)
}

// Returns the earliest candidate whose total equals the greatest, or none if that's under
// `min_weight`. `total_of` works out a candidate's total from the points that are free.
pub fn Candidates.best(edit self, min_weight: F64, total_of: fn(Int, Tally) -> F64) -> Int? {
  loop {
    greatest = @limits.greatest()
    if greatest == 0.0 or not is_at_least(greatest, min_weight) { return none }

    // The greatest limit has to be a real total before anything can be said to tie with it.
    top = @limits.earliest(limit => limit >= greatest)
    if @lower(top, total_of(top, @free)) { continue }
    first = @limits.earliest(limit => is_at_least(limit, greatest))
    if first == top or not @lower(first, total_of(first, @free)) { return first }
  }
}

// Brings a limit down to its total, and returns false if it was there already. A sum that has
// rounded up to infinity leaves it at the largest finite number.
fn Candidates.lower(edit self, id: Int, total: F64) -> Bool {
  is_lower = total < @limits.score(id)
  if is_lower { @limits.set(id, total) }
  is_lower
}

fn is_at_least(total: F64, goal: F64) -> Bool {
  total >= goal or (goal.is_finite() and (goal - total) / goal <= tie)
}
