// Chooses each cluster's center. A candidate's total is the free weight within a radius of it.
//
// A total only ever falls, so one that's out of date is still an upper limit. It's only weighed
// again once that limit is high enough to decide the choice. Even then, the weight around a whole
// patch of neighbors is tried first, since that's a limit for each of them.

import ./kind { Kind }
import ./neighbors { lookalikes }
import ./patches { Patches }
import ./ranking { Ranking }
import ./reach { is_well_in_range }
import ./rotation { Point }
import ./tally { Search, Tally }

// Totals that differ by no more than this share of the larger are equal.
const tie = 1e-9

// As a share of the radius. The patches of a wider batch give limits that are too loose to help.
const widest_batch = 0.4

// `limits` has 0 for a point that's no candidate.
pub type Candidates {
  points: List<Point>,
  radius: F64,
  free: Tally,
  limits: Ranking,
  patches: Patches,
}
  claim every point in @points { is_well_in_range(point) }

// Each point that weighs more than 0 is a candidate. The weights' exact total has to be finite.
pub fn Candidates.new(points: [Point], weights: [F64], radius: F64) -> Candidates {
  require points.size >= 1, weights.size == points.size
  proved require every point in points { is_well_in_range(point) }

  limits = weights.map(weight => if weight > 0.0 { F64.max_value() } else { 0.0 })
  patches = Patches.new(points, widest_batch * radius)
  Candidates {
    points,
    radius,
    free: Tally.new(points, weights),
    limits: Ranking.new(limits),
    patches,
  }
}

// Takes a point out of the running, and out of every total.
pub fn Candidates.remove(edit self, id: Int) {
  @free.remove(id)
  @limits.set(id, 0.0)
}

// Returns the earliest candidate whose total equals the greatest, or none if that's under
// `min_weight`. A point's total is of the free points near any of its lookalikes.
pub fn Candidates.best(edit self, min_weight: F64, kind: Kind) -> Int? {
  var weighed = Set<Int>()
  loop {
    greatest = @limits.greatest()
    if greatest == 0.0 or not is_at_least(greatest, min_weight) { return none }

    // The greatest limit has to be a real total before anything can be said to tie with it.
    top = @limits.earliest(limit => limit >= greatest)
    if @tighten(top, edit weighed, kind) { continue }
    first = @limits.earliest(limit => is_at_least(limit, greatest))
    if first == top or not @tighten(first, edit weighed, kind) { return first }
  }
}

// Lowers a candidate's limit, or returns false if that's its total already. `weighed` has the
// batches that have been weighed since a point was last removed.
fn Candidates.tighten(edit self, id: Int, edit weighed: Set<Int>, kind: Kind) -> Bool {
  limit = @limits.score(id)
  for batch in @patches.around(id) {
    if not weighed.add(batch) { continue }
    patches = @patches.in_batch(batch)
      .filter(patch => patch.members.any(member => @limits.score(member) > 0.0))
    var searches = patches.map(patch => {
      radius = @radius + patch.radius
      Search { centers: lookalikes(kind, patch.center, radius), radius }
    })

    totals = @free.weights_near(edit searches)
    for at, patch in patches {
      for member in patch.members { @limits.lower(member, totals[at]) }
    }

    if @limits.score(id) < limit { return true }
  }

  // A sum that has rounded up to infinity leaves the limit at the largest finite number.
  point = @points.get(id) else panic("a candidate is a point")
  var search = [Search { centers: lookalikes(kind, point, @radius), radius: @radius }]
  @limits.lower(id, @free.weights_near(edit search)[0])
  @limits.score(id) < limit
}

fn is_at_least(total: F64, goal: F64) -> Bool {
  total >= goal or (goal.is_finite() and (goal - total) / goal <= tie)
}
