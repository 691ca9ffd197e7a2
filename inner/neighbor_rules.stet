// The terms that the claims about neighbors are stated in, and lemmas that tie the search to them.
// None of this is ever run.

part of neighbors

// Whether a point is within `radius` of one that stands for a pose.
pub spec fn is_step(kind: Kind, pose: Point, point: Point, radius: F64) -> Bool {
  match kind {
    :finite(listed) => is_step_by(listed.turns, pose, point, radius)
    :round(axis) =>
      is_close(point, pose, radius) or (axis.ends is :alike and is_close(point, -pose, radius))
  }
}

spec fn is_step_by(turns: [Rotation], pose: Point, point: Point, radius: F64) -> Bool {
  any turn in turns {
    is_close(point, product(pose, rotation.point(turn)), radius)
      or is_close(point, -product(pose, rotation.point(turn)), radius)
  }
}

// What a search by some of the `Equivalents` finds.
spec fn is_near_turned(
  turns: [Rotation],
  has_opposites: Bool,
  pose: Point,
  point: Point,
  radius: F64,
) -> Bool {
  any turn in turns {
    is_close(point, product(pose, rotation.point(turn)), radius)
      or (has_opposites and is_close(point, -product(pose, rotation.point(turn)), radius))
  }
}

// Searching by a kind's `equivalents` finds just its steps.
proof fn are_steps(kind: Kind, turns: [Rotation], has_opposites: Bool, radius: F64) {
  require identical(turns, equivalents(kind).turns),
    has_opposites == equivalents(kind).has_opposites

  claim every pose: Point {
    every point: Point {
      if is_well_in_range(pose) {
        is_near_turned(turns, has_opposites, pose, point, radius)
          == is_step(kind, pose, point, radius)
      }
    }
  } by {
    if kind is :round(_) {
      no_turn_moves_nothing(pose, point, radius)
      prove turns.size == 1 and identical(turns[0], no_turn[0])
    }
  }
}

proof fn no_turn_moves_nothing(pose: Point, point: Point, radius: F64) {
  require is_well_in_range(pose)

  spec moved = product(pose, rotation.point(no_turn[0]))
  claim is_close(point, moved, radius) == is_close(point, pose, radius)
  claim is_close(point, -moved, radius) == is_close(point, -pose, radius)

  prove identical(rotation.point(no_turn[0]), vec4(0.0, 0.0, 0.0, 1.0))
  scales_exactly(pose.x)
  scales_exactly(pose.y)
  scales_exactly(pose.z)
  scales_exactly(pose.w)
  prove moved.x == pose.x
  prove moved.y == pose.y
  prove moved.z == pose.z
  prove moved.w == pose.w
  equals_are_as_close(point, moved, pose, radius)
  equals_are_as_close(point, -moved, -pose, radius)
}

proof fn scales_exactly(part: F64) {
  require part.abs() <= 20.0

  claim part * 1.0 == part and part * 0.0 == 0.0
}

proof fn equals_are_as_close(point: Point, a: Point, b: Point, radius: F64) {
  require a.x == b.x, a.y == b.y, a.z == b.z, a.w == b.w

  claim is_close(point, a, radius) == is_close(point, b, radius)
}
