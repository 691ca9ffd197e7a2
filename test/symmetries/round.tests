// A round symmetry is given by any direction, and has no list of rotations.

import orientations { Ends, Symmetry }
import vectors { vec3 }
import ../samples { z_axis }

test "a round axis has no list of rotations" {
  expect Symmetry.round(z_axis, each(Ends.all)).rotations() is none
}

test "a round axis needs a direction" {
  expect Symmetry.round(vec3(0.0, 0.0, 0.0), :alike) fails :zero_length
  expect Symmetry.round(vec3(0.0, F64.nan(), 1.0), :alike) fails :not_finite
}

test "a round axis may have any finite length" (x: F64, y: F64, z: F64) {
  axis = vec3(x, y, z)
  if axis.is_finite() and axis.max_abs_component() > 0.0 {
    expect Symmetry.round(axis, :alike) succeeds
  }
}
