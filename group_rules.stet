// The terms that the claims about groups are stated in. None of this is ever run.

part of orientations

// Which measurements are one step from which, as their points show it.
spec data Steps { symmetry: Symmetry, points: List<Point>, radius: F64 }

spec fn Steps.joins(self, from: Int, to: Int) -> Bool {
  0 <= from < @points.size
    and 0 <= to < @points.size
    and @symmetry.is_step(@points[from], @points[to], @radius)
}

spec fn Steps.never_cross(self, sides: [Bool]) -> Bool {
  sides.size == @points.size and every a in 0..sides.size {
    every b in 0..sides.size {
      if @joins(a, b) { sides[a] == sides[b] }
    }
  }
}

// What holds while the group of `current` is flooded, and `reached` is waiting to be added to it.
spec fn Steps.is_flooding(
  self,
  firsts: [Int?],
  unreached: Pool,
  reached: [Int],
  current: Int,
) -> Bool {
  firsts.size == @points.size
    and current < firsts.size
    and (every at in reached { 0 <= at < firsts.size and current >= 0 })
    and (every label in firsts {
      if label is some(first) { 0 <= first <= current }
    })
    and (every at in 0..firsts.size {
      unreached.has(at) or firsts[at] is not none or reached.has(at)
    })
    and (every a in 0..firsts.size {
      every b in 0..firsts.size {
        if firsts[a] is some(first) and @joins(a, b) {
          if firsts[b] is some(other) {
            other <= first
          } else {
            first == current and reached.has(b)
          }
        }
      }
    })
    and every sides: List<Bool> {
      if @never_cross(sides) {
        (every at in reached { sides[at] == sides[current] }) and every at, label in firsts {
          if label is some(first) { sides[at] == sides[first] }
        }
      }
    }
}

// Whether a point is within `radius` of one that stands for a pose.
spec fn Symmetry.is_step(self, pose: Point, point: Point, radius: F64) -> Bool {
  match @kind {
    :finite(listed) => is_step_by(listed.turns, pose, point, radius)
    :round(axis) => reach.is_close(point, pose, radius)
      or (axis.ends is :alike and reach.is_close(point, -pose, radius))
  }
}

spec fn is_step_by(turns: [Rotation], pose: Point, point: Point, radius: F64) -> Bool {
  any turn in turns {
    reach.is_close(point, algebra.product(pose, rotation.point(turn)), radius)
      or reach.is_close(point, -algebra.product(pose, rotation.point(turn)), radius)
  }
}

spec fn share_a_group(groups: [List<Int>], a: Int, b: Int) -> Bool {
  any group in groups { group.has(a) and group.has(b) }
}

// Each position below `count` is listed exactly once, nothing else is, and no group is empty.
spec fn is_partition(groups: [List<Int>], count: Int) -> Bool {
  (every group in groups { group.size > 0 }) and every at: Int {
    groups.sum(group => group.count(member => member == at)) == if 0 <= at < count { 1 } else { 0 }
  }
}
