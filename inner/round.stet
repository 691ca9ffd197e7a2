// Compares orientations of an object with a round axis, where all that shows is which way the axis
// points.

import math { pi }
import ./algebra
import ./rotation { Rotation, Vector, about, rounding }
import ./ties { is_before, standard_hinge }

// A cone's ends differ. A plain rod's are alike, so it also looks the same end over end.
pub type Ends = different | alike

pub type Direction = Vector where (it.length_squared() - 1.0).abs() <= 1e-14

// The direction is in the object's own axes.
pub data Axis { direction: Direction, ends: Ends }

// Returns the direction that the axis points in, in the world's axes.
pub fn Axis.in_pose(self, pose: Rotation) -> Vector {
  claim result.x.abs() <= 20.0 and result.y.abs() <= 20.0 and result.z.abs() <= 20.0

  prove @direction.x.abs() <= 1.01 and @direction.y.abs() <= 1.01 and @direction.z.abs() <= 1.01
  prove algebra.is_small(rotation.point(pose))
  pose.rotate(@direction)
}

pub fn distance(axis: Axis, from: Rotation, to: Rotation) -> F64 {
  (start, goal) = (axis.in_pose(from), axis.in_pose(to))
  along = match axis.ends {
    :different => start.dot(goal)
    :alike => start.dot(goal).abs()
  }

  start.cross(goal).length().atan2(along)
}

pub fn least_turn(axis: Axis, from: Rotation, to: Rotation) -> Rotation {
  (start, goal) = (axis.in_pose(from), axis.in_pose(to))
  along = start.dot(goal)
  if axis.ends is :different or along > rounding { return swing(start, goal) }
  if along < -rounding { return swing(start, -goal) }

  (forward, backward) = (swing(start, goal), swing(start, -goal))
  if is_before(backward, forward) { backward } else { forward }
}

// Returns the axis of every least turn, in the object's own axes. A least turn is square to the
// round axis, and a spin that doesn't show brings any such direction under it, so the poses don't
// matter.
pub fn Axis.own_hinge(self) -> Vector { standard_hinge(@direction) }

// Returns the least turn that takes one direction to another.
fn swing(start: Vector, goal: Vector) -> Rotation {
  // This equals start × goal, but stays square to `start` when the two are nearly opposite.
  hinge = start.cross(start + goal)
  (across, along) = (hinge.length(), start.dot(goal))
  if along < 0.0 and across <= rounding { return about(standard_hinge(start), pi) }
  about(hinge.normalize() else return Rotation.identity(), across.atan2(along))
}
