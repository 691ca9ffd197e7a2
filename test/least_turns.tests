// A least turn and a standard are the smallest that lead to an equivalent. Equivalent poses change
// neither of them, nor a distance, even at ties.

import math { pi }
import orientations { Rotation, Symmetry }
import random
import vectors { vec3 }
import ./samples {
  Sample, Shape, all_shapes, any_rotation, any_vector, is_same, sample_of, turn, x_axis, y_axis,
  z_axis,
}

fn expect_rules_hold(sample: Sample, a: Rotation, b: Rotation, edit rng: random.Rng) {
  symmetry = sample.symmetry
  distance = symmetry.distance(a, b)
  expect (symmetry.distance(b, a) - distance).abs() < 1e-13

  least = symmetry.least_turn(a, b)
  expect symmetry.distance(least.times(a), b) < 1e-13
  expect (least.angle() - distance).abs() < 1e-12

  standard = symmetry.standard(a)
  expect symmetry.distance(standard, a) < 1e-13
  expect sample.turns.all(each_turn => standard.angle() <= a.times(each_turn).angle() + 1e-12)
  expect is_same(symmetry.standard(standard), standard)

  (other_a, other_b) = (sample.any_equivalent(a, edit rng), sample.any_equivalent(b, edit rng))
  expect (symmetry.distance(other_a, other_b) - distance).abs() < 1e-13
  expect is_same(symmetry.least_turn(other_a, other_b), least)
  expect is_same(symmetry.standard(other_a), standard)
}

test "equivalents give the same distance, least turn and standard" (shape: Shape, seed: u32) {
  var rng = random.new(seed)
  sample = sample_of(shape, any_rotation(edit rng))
  expect_rules_hold(sample, any_rotation(edit rng), any_rotation(edit rng), edit rng)
}

test "equivalents agree even where several turns are equally small" {
  sample = sample_of(each(all_shapes()))
  var rng = random.new(1)
  for axis in [x_axis, y_axis, z_axis, vec3(1.0, 1.0, 0.0), vec3(1.0, 1.0, 1.0)] {
    for degrees in 0..360 by 15 {
      tied = turn(axis, F64(degrees))
      start = any_rotation(edit rng)
      expect_rules_hold(sample, tied, Rotation.identity(), edit rng)
      expect_rules_hold(sample, start, start.times(tied), edit rng)
    }
  }
}

test "a tie goes to the positive turn, whichever generators were given" {
  cube = Symmetry.generated_by(
    each(
      [turn(x_axis, 90.0), turn(z_axis, 90.0)],
      [turn(vec3(1.0, -1.0, 1.0), 120.0), turn(y_axis, -90.0)],
    )
  )

  expect is_same(cube.standard(turn(z_axis, each(45.0, -45.0, 135.0))), turn(z_axis, 45.0))
}

test "an upside-down cone has one standard, however it was turned over" {
  cone = Symmetry.round(z_axis, :different)
  over = turn(each(x_axis, y_axis, vec3(-1.0, 2.0, 0.0)), 180.0)
  expect is_same(cone.standard(over), turn(x_axis, 180.0))

  sideways_cone = Symmetry.round(x_axis, :different)
  expect is_same(sideways_cone.standard(turn(z_axis, 180.0)), turn(y_axis, 180.0))
}

test "the least turn is right for a cone that's all but upside down" (seed: u32) {
  var rng = random.new(seed)
  axis = any_vector(edit rng)
  cone = Symmetry.round(axis, :different)
  from = any_rotation(edit rng)
  for digits in 1..=17 {
    angle = pi - F64(0.1).powi(digits)
    to = from.times(Rotation.from_axis_angle(axis.cross(any_vector(edit rng)), angle))
    least = cone.least_turn(from, to)
    expect cone.distance(least.times(from), to) < 2e-12
    expect (least.angle() - angle).abs() < 2e-12
  }
}
