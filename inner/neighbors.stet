// Finds which measurements are close to which, for groups and for clusters.
//
// Each orientation is mapped to a point in four dimensions. A pose's equivalents have other points,
// which stand for it too. Two poses are close when one's point is within a radius of a point that
// stands for the other. entries.stet says which trees the points are kept in, and why.

part neighbor_rules

import math { pi }
import vectors { Vec4, vec4 }
import ./algebra { product }
import ./finite
import ./kind { Kind }
import ./pool { Pool }
import ./reach { is_close, is_in_range, is_well_in_range }
import ./rotation { Point, Rotation, rounding }

// A standard's w can be short of the largest by `rounding`, where equivalents tie, and products add
// errors of their own. This is far more than both, since too much only costs a search that finds
// nothing, while too little would miss a neighbor.
const standard_slack = 100.0 * rounding

const no_turn: List<Rotation> = [Rotation.identity()]

// Any of an orientation's points would do. Keeping the standard ones puts them all in one small
// region, so that a search from most of the others ends at once.
fn point_of(kind: Kind, orientation: Rotation) -> Point {
  claim is_well_in_range(result)

  match kind {
    :finite(listed) => {
      q = finite.least_turn(listed.turns, Rotation.identity(), orientation).quaternion()
      vec4(q.x, q.y, q.z, q.w)
    }
    :round(axis) => Vec4.of(axis.in_pose(orientation), 0.0)
  }
}

pub fn points(kind: Kind, measurements: [Rotation]) -> List<Point> {
  claim result.size == measurements.size and every point in result { is_well_in_range(point) }

  measurements.map(measured => point_of(kind, measured))
}

// Returns the length of the straight line between the points of two orientations that are `max_gap`
// apart, and a little more for rounding.
pub fn radius(kind: Kind, max_gap: F64) -> F64 {
  angle = min(max_gap, pi)
  match kind {
    :finite(_) => 2.0 * (angle / 4.0).sin() + rounding
    :round(_) => 2.0 * (angle / 2.0).sin() + rounding
  }
}

// Takes the points that are near any point that stands for one of the poses.
pub fn take_near(kind: Kind, poses: [Point], radius: F64, edit pool: Pool) -> List<Int> {
  proved require every pose in poses { is_well_in_range(pose) }

  claim identical(pool.points, old pool.points)
  claim every id: Int {
    pool.has(id)
      == ((old pool).has(id)
        and not any pose in poses { is_step(kind, pose, pool.points[id], radius) })
  }

  claim every id: Int { result.has(id) == ((old pool).has(id) and not pool.has(id)) }

  Equivalents { turns, has_opposites } = equivalents(kind)
  var taken = List<Int>()
  for at, turn in turns {
    invariant every id: Int {
      pool.has(id)
        == ((old pool).has(id) and not any pose in poses {
          is_near_turned(turns[..at], has_opposites, pose, pool.points[id], radius)
        })
    }

    var centers = poses.map(pose => rotation.turned(pose, turn))
    pool.take_near(centers, radius, edit taken)
    if has_opposites {
      spec before = centers
      for edit center in centers { center = -center }
      prove identical(centers, before.map(center => -center))
      pool.take_near(centers, radius, edit taken)
    }
  }

  proof are_steps(kind, turns, has_opposites, radius)
  taken
}

// Returns the points that stand for one pose, but not those that are too far from every standard
// orientation to have a neighbor. Moving the pose moves each by no more.
pub fn lookalikes(kind: Kind, pose: Point, radius: F64) -> List<Point> {
  proved require is_well_in_range(pose)

  claim every point in result { is_in_range(point) }

  // A standard has the largest w of its equivalents. So if one of those is near the pose, the
  // standard's w is nearly as large as the pose's, and so is that of any point near it. A round
  // object's w is always 0, so none of its points is left out.
  lowest = pose.w - 2.0 * radius - standard_slack
  Equivalents { turns, has_opposites } = equivalents(kind)
  var found = List<Point>()
  for turn in turns {
    invariant every point in found { is_in_range(point) }

    point = rotation.turned(pose, turn)
    if point.w.abs() < lowest { continue }
    if point.w >= lowest { found.push(point) }
    if has_opposites and -point.w >= lowest { found.push(-point) }
  }

  found
}

// The points that stand for a pose are its own point, turned by each of `turns`, and the opposites
// of those if it `has_opposites`.
data Equivalents { turns: [Rotation], has_opposites: Bool }

// A quaternion's opposite is the same rotation. A round object's spins don't move its axis, and the
// opposite of that is the object end over end.
fn equivalents(kind: Kind) -> Equivalents {
  match kind {
    :finite(listed) => Equivalents { turns: listed.turns, has_opposites: true }
    :round(axis) => Equivalents { turns: no_turn, has_opposites: axis.ends is :alike }
  }
}

// Marks some measurements as taken, by a group or a cluster that `label` stands for.
pub fn set_labels(edit labels: [Int?], members: [Int], label: Int) {
  proved require every member in members { 0 <= member < labels.size }

  claim every at in 0..labels.size {
    labels[at] == if members.has(at) { label } else { (old labels)[at] }
  }

  // These are why a caller's loop ends.
  claim if members.is_empty() { identical(labels, old labels) }
  claim if members.size > 0 and (old labels)[members[0]] is none {
    labels.count(mark => mark is none) < (old labels).count(mark => mark is none)
  }

  for member in members { labels[member] = label }
}
