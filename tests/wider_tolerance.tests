// What README.md promises about generators when the tolerance is raised.

import orientations { Limits, Rotation, Symmetry }
import ./samples { quaternion, turn, x_axis, z_axis }

// Returns none if the generators are refused.
fn size_of(generators: [Rotation], limits: Limits = Limits {}) -> Int? {
  symmetry = Symmetry.generated_by(generators, limits) catch _ { return none }
  symmetry.rotations()?.size
}

test "5/72 of a turn is accepted at a wider tolerance, if there's room for it" {
  (spin, flip) = (quaternion(0.976296, 0.0, 0.0, 0.21644), quaternion(0.0, 1.0, 0.0, 0.0))
  tolerance = each(0.00001, 0.00002, 0.00005)
  expect size_of([spin], Limits { tolerance }) == 72
  expect size_of([spin, flip], Limits { tolerance }) == 144
  expect size_of([spin], Limits { max_size: 72, tolerance }) == 72
  expect size_of([spin], Limits { max_size: each(50, 71), tolerance }) is none
}

test "README.md's example limits accept 7/82 of a turn, but not what never closes" {
  limits = Limits { max_size: 5000, tolerance: 0.0001 }
  expect size_of([quaternion(0.964253, 0.0, 0.0, 0.264982)], limits) == 82
  expect size_of([turn(z_axis, 90.0), turn(x_axis, 60.0)], limits) is none
}

test "a wider tolerance still finds a coarser symmetry first" {
  two_steps = quaternion(0.995031, 0.0, 0.0, 0.099568)
  expect size_of([two_steps]) == 63
  expect size_of([two_steps], Limits { tolerance: 0.01 }) == 31
}
