// Groups orientations. Each is mapped to a point, such that close orientations have close points,
// and each group is flooded outward from its first member.

part of orientations

pub type Gap = F64 where it >= 0.0

// Sorts measurements into groups, and returns each group as positions in `measurements`.
//
// Two are in the same group exactly when a chain of measurements joins them, with no step of more
// than `max_gap` radians. A step that's only over by rounding counts, so a gap of 0 groups those
// that look the same. Members are in order, and groups are in the order of their first members.
pub fn Symmetry.groups(self, measurements: [Rotation], max_gap: Gap) -> List<List<Int>> {
  claim is_partition(result, measurements.size)

  gather(@first_members(measurements, max_gap))
}

// Returns, for each measurement, the position of the first one in its group.
fn Symmetry.first_members(self, measurements: [Rotation], max_gap: Gap) -> List<Int> {
  claim result.size == measurements.size

  points = measurements.map(measured => @point(measured))
  radius = @gap_between_points(min(max_gap, pi)) + rounding
  var unreached = Pool.new(points)
  var firsts = List.filled<Int?>(points.size, none)
  var reached = List<Int>()
  for first in 0..points.size {
    reached.push(first)
    while reached.pop() is some(member) {
      if firsts[member] is not none { continue }
      firsts[member] = first
      @each_point(measurements[member], point => unreached.take_near(point, radius, edit reached))
    }
  }

  firsts.map(first => first else panic("each measurement is reached, if only from itself"))
}

// Lists the positions that have each label.
fn gather(labels: [Int]) -> List<List<Int>> {
  claim is_partition(result, labels.size)

  var groups = Map<Int, List<Int>>()
  for at, label in labels {
    invariant is_partition(groups.values(), at)

    groups.get_or_insert(label, []).push(at)
  }

  groups.values()
}

// Each position below `count` is listed exactly once, nothing else is, and no group is empty.
spec fn is_partition(groups: [List<Int>], count: Int) -> Bool {
  (every group in groups { group.size > 0 }) and every at: Int {
    groups.sum(group => group.count(member => member == at)) == if 0 <= at < count { 1 } else { 0 }
  }
}

// Any of an orientation's points would do. Keeping the standard ones puts them all in one small
// region, so that a search from most of the others ends at once.
fn Symmetry.point(self, orientation: Rotation) -> Point {
  claim reach.is_in_range(result)

  match @kind {
    :finite(_) => {
      q = @standard(orientation).quaternion()
      vec4(q.x, q.y, q.z, q.w)
    }
    :round(axis) => Vec4.of(axis.in_pose(orientation), 0.0)
  }
}

// Visits every point that stands for an orientation. Those are both signs of each equivalent's
// quaternion, or for a round object, the directions that its axis could be pointing in.
fn Symmetry.each_point(self, orientation: Rotation, visit: fn(Point)) {
  match @kind {
    :finite(turns) => for turn in turns {
      point = rotation.point(orientation.times(turn))
      visit(point)
      visit(-point)
    }
    :round(axis) => {
      point = @point(orientation)
      visit(point)
      if axis.ends is :alike { visit(-point) }
    }
  }
}

// Returns the length of the straight line between the points of two orientations at this distance.
fn Symmetry.gap_between_points(self, distance: F64) -> F64 {
  match @kind {
    :finite(_) => 2.0 * (distance / 4.0).sin()
    :round(_) => 2.0 * (distance / 2.0).sin()
  }
}
