// The two kinds of symmetry, and the points that stand for a pose under each.

import ./finite { Turns }
import ./frame { Frame }
import ./gear { Gear }
import ./reach { is_in_range, is_pose }
import ./rotation { Point, rounding }
import ./round

pub type Kind = finite(Listed) | round(round.Axis)

// All of a finite symmetry's rotations, and what's worked out from them once. Own turns need the
// `frame`, and averages use the `gear` if there is one.
pub type Listed { pub readonly turns: Turns, pub readonly frame: Frame, pub readonly gear: Gear? }

pub fn Listed.of(take turns: Turns) -> Listed {
  Listed { frame: Frame.of(turns), gear: Gear.of(turns), turns }
}

pub fn Kind.gear(self) -> read Gear? {
  match self {
    :finite(listed) => listed.gear
    :round(_) => none
  }
}

// Returns the points that `take_neighbors` would search around for one pose, but not those that are
// too far from every standard orientation to take anything. Moving the pose moves each by no more.
pub fn Kind.lookalikes(self, pose: Point, radius: F64) -> List<Point> {
  proved require is_pose(pose)

  claim every point in result { is_in_range(point) }

  match self {
    :finite(listed) => {
      // A standard has the largest w of its equivalents. So if one of those is near the pose, the
      // standard's w is nearly as large as the pose's, and so is that of any point near it.
      lowest = pose.w - 2.0 * radius - 100.0 * rounding
      var points = List<Point>()
      for turn in listed.turns {
        invariant every point in points { is_in_range(point) }

        w = rotation.turned(pose, turn).w
        if w >= lowest { points.push(rotation.turned(pose, turn)) }
        if -w >= lowest { points.push(-rotation.turned(pose, turn)) }
      }

      points
    }
    :round(axis) => if axis.ends is :alike { [pose, -pose] } else { [pose] }
  }
}
