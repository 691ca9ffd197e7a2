// Groups orientations. Each is mapped to a point, such that close orientations have close points,
// and each group is flooded outward from its first member.

part of orientations

pub type Gap = F64 where it >= 0.0

// Sorts measurements into groups, and returns each group as positions in `measurements`.
//
// Two are in the same group exactly when a chain of measurements joins them, with no step of more
// than `max_gap` radians. A step that's only over by rounding counts, so a gap of 0 groups those
// that look the same. Members are in order, and groups are in the order of their first members.
pub fn Symmetry.groups(self, measurements: [Rotation], max_gap: Gap) -> List<List<Int>> {
  spec steps = Steps {
    symmetry: self,
    poses: measurements,
    points: @points(measurements),
    radius: @radius(max_gap),
  }

  claim is_partition(result, measurements.size)

  // Two that are close are never apart. Each has to be a step from the other, which only matters
  // where rounding decides.
  claim every a in 0..measurements.size {
    every b in 0..measurements.size {
      if steps.joins(a, b) and steps.joins(b, a) { share_a_group(result, a, b) }
    }
  }

  // However the measurements are split in two, if no step crosses the split, then no group does.
  claim every sides: List<Bool> {
    if steps.never_cross(sides) {
      every a in 0..measurements.size {
        every b in 0..measurements.size {
          if share_a_group(result, a, b) { sides[a] == sides[b] }
        }
      }
    }
  }

  firsts = @first_members(measurements, @points(measurements), @radius(max_gap))
  prove every sides: List<Bool> {
    if steps.never_cross(sides) {
      every at in 0..firsts.size { sides[at] == sides[firsts[at]] }
    }
  }

  gather(firsts)
}

// Returns, for each measurement, the position of the first one in its group.
fn Symmetry.first_members(
  self,
  measurements: [Rotation],
  points: [Point],
  radius: F64,
) -> List<Int> {
  spec steps = Steps { symmetry: self, poses: measurements, points, radius }

  require points.size == measurements.size
  proved require every point in points { reach.is_in_range(point) }

  claim result.size == points.size and every first in result { 0 <= first < points.size }
  claim every a in 0..points.size {
    every b in 0..points.size {
      if steps.joins(a, b) { result[b] <= result[a] }
    }
  }

  claim every sides: List<Bool> {
    if steps.never_cross(sides) {
      every at, first in result { sides[at] == sides[first] }
    }
  }

  var unreached = Pool.new(points)
  var firsts = List.filled<Int?>(points.size, none)
  var reached = List<Int>()
  for first in 0..points.size {
    invariant identical(unreached.points, points)
      and firsts.size == points.size
      and reached.is_empty()
    invariant every at in 0..first { firsts[at] is not none }
    invariant steps.is_flooding(firsts, unreached, [], first - 1)

    reached.push(first)
    while reached.pop() is some(member) {
      invariant identical(unreached.points, points) and firsts.size == points.size
      invariant every at in 0..first + 1 { firsts[at] is not none or reached.has(at) }
      invariant steps.is_flooding(firsts, unreached, reached, first)
      decreases (firsts.count(label => label is none), reached.size)

      if firsts[member] is not none { continue }
      firsts[member] = first
      @take_neighbors(measurements[member], radius, edit unreached, edit reached)
    }
  }

  firsts.map(first => first else panic("each measurement is reached, if only from itself"))
}

// Takes the points that are near any point that stands for a pose. Those are both signs of each
// equivalent's quaternion, or for a round object, the directions that its axis could be pointing
// in.
fn Symmetry.take_neighbors(
  self,
  pose: Rotation,
  radius: F64,
  edit pool: Pool,
  edit taken: List<Int>,
) {
  claim identical(pool.points, old pool.points)
  claim every id: Int {
    pool.has(id) == ((old pool).has(id) and not @is_step(pose, pool.points[id], radius))
  }

  claim every id: Int {
    taken.has(id) == ((old taken).has(id) or ((old pool).has(id) and not pool.has(id)))
  }

  match @kind {
    :finite(turns) => for at, turn in turns {
      invariant every id: Int {
        pool.has(id)
          == ((old pool).has(id) and not is_step_by(turns[..at], pose, pool.points[id], radius))
      }

      point = rotation.point(pose.times(turn))
      pool.take_near(point, radius, edit taken)
      pool.take_near(-point, radius, edit taken)
    }
    :round(axis) => {
      point = Vec4.of(axis.in_pose(pose), 0.0)
      pool.take_near(point, radius, edit taken)
      if axis.ends is :alike { pool.take_near(-point, radius, edit taken) }
    }
  }
}

// Lists the positions that have each label.
fn gather(labels: [Int]) -> List<List<Int>> {
  claim is_partition(result, labels.size)
  claim every a in 0..labels.size {
    every b in 0..labels.size { share_a_group(result, a, b) == (labels[a] == labels[b]) }
  }

  var groups = Map<Int, List<Int>>()
  for at, label in labels {
    invariant is_partition(groups.values(), at)
    invariant every earlier in 0..at {
      groups.get(labels[earlier]) is some(group) and group.has(earlier)
    }

    invariant every key, group in groups {
      every member in group { 0 <= member < at and labels[member] == key }
    }

    groups.get_or_insert(label, []).push(at)
  }

  groups.values()
}

// Any of an orientation's points would do. Keeping the standard ones puts them all in one small
// region, so that a search from most of the others ends at once.
fn Symmetry.point(self, orientation: Rotation) -> Point {
  claim reach.is_in_range(result)

  match @kind {
    :finite(_) => {
      q = @standard(orientation).quaternion()
      vec4(q.x, q.y, q.z, q.w)
    }
    :round(axis) => Vec4.of(axis.in_pose(orientation), 0.0)
  }
}

fn Symmetry.points(self, measurements: [Rotation]) -> List<Point> {
  claim result.size == measurements.size and every point in result { reach.is_in_range(point) }

  measurements.map(measured => @point(measured))
}

// Returns the length of the straight line between the points of two orientations that are `max_gap`
// apart, and a little more for rounding.
fn Symmetry.radius(self, max_gap: Gap) -> F64 {
  angle = min(max_gap, pi)
  match @kind {
    :finite(_) => 2.0 * (angle / 4.0).sin() + rounding
    :round(_) => 2.0 * (angle / 2.0).sin() + rounding
  }
}
