import orientations { Quaternion, Rotation, Symmetry }
import random
import vectors { vec3 }
import ./samples {
  Sample, Shape, Solid, all_shapes, any_rotation, is_same, sample_of, turn, x_axis, y_axis, z_axis,
}

// The textbook angle between two matrices, from the trace. It's only good to about 1e-7.
fn plain_angle(a: Rotation, b: Rotation) -> F64 {
  (left, right) = (a.matrix(), b.matrix())
  var trace = 0.0
  for row in 0..3 {
    for column in 0..3 { trace += left[row][column] * right[row][column] }
  }

  ((trace - 1.0) / 2.0).clamp(-1.0, 1.0).acos()
}

fn plain_distance(sample: Sample, a: Rotation, b: Rotation) -> F64 {
  var least = F64.infinity()
  for first in sample.turns {
    for second in sample.turns {
      least = min(least, plain_angle(a.times(first), b.times(second)))
    }
  }

  least
}

fn degrees_apart(solid: Solid, a: Rotation, b: Rotation) -> F64 {
  sample_of(:solid(solid)).symmetry.distance(a, b).to_degrees().round_to(9)
}

test "cubes, prisms and lumps have their known distances" {
  upright = Rotation.identity()
  expect degrees_apart(:cube, upright, turn(z_axis, 90.0)) == 0.0
  expect degrees_apart(:cube, turn(x_axis, 2.0), turn(x_axis, 89.0)) == 3.0
  expect degrees_apart(:cube, upright, turn(vec3(1.0, 1.0, 1.0), 60.0)) == 60.0
  expect degrees_apart(:hexagon_prism, upright, turn(z_axis, 50.0)) == 10.0
  expect degrees_apart(:hexagon_prism, upright, turn(y_axis, 50.0)) == 50.0
  expect degrees_apart(:lump, turn(z_axis, 170.0), turn(z_axis, -170.0)) == 20.0

  // Mackenzie's largest misorientation of two cubes.
  farthest = turn(vec3(1.0, 1.0, F64(2).sqrt() - 1.0), 62.7994296198)
  expect (degrees_apart(:cube, upright, farthest) - 62.7994296198).abs() < 1e-8
}

test "the symmetry is in the object's axes, and not the world's" {
  lying = turn(x_axis, 90.0)
  expect degrees_apart(:propeller, lying, lying.times(turn(z_axis, 120.0))) == 0.0
  expect degrees_apart(:propeller, lying, turn(z_axis, 120.0).times(lying)) == 120.0
}

test "a tiny distance keeps its digits" {
  expect degrees_apart(:cube, turn(z_axis, 30.0), turn(z_axis, 120.00000001)) == 1e-8
}

test "a distance is the least angle between any equivalents" (solid: Solid, seed: u32) {
  var rng = random.new(seed)
  sample = sample_of(:solid(solid), any_rotation(edit rng))
  (a, b) = (any_rotation(edit rng), any_rotation(edit rng))
  expect (sample.symmetry.distance(a, b) - plain_distance(sample, a, b)).abs() < 1e-7
}

fn expect_rules_hold(sample: Sample, a: Rotation, b: Rotation, edit rng: random.Rng) {
  symmetry = sample.symmetry
  distance = symmetry.distance(a, b)
  expect (symmetry.distance(b, a) - distance).abs() < 1e-13

  least = symmetry.least_turn(a, b)
  expect symmetry.distance(least.times(a), b) < 1e-13
  expect (least.angle() - distance).abs() < 1e-12

  standard = symmetry.standard(a)
  expect symmetry.distance(standard, a) < 1e-13
  expect sample.turns.all(each_turn => standard.angle() <= a.times(each_turn).angle() + 1e-12)
  expect is_same(symmetry.standard(standard), standard)

  (other_a, other_b) = (sample.any_equivalent(a, edit rng), sample.any_equivalent(b, edit rng))
  expect (symmetry.distance(other_a, other_b) - distance).abs() < 1e-13
  expect is_same(symmetry.least_turn(other_a, other_b), least)
  expect is_same(symmetry.standard(other_a), standard)
}

test "equivalents give the same distance, least turn and standard" (shape: Shape, seed: u32) {
  var rng = random.new(seed)
  sample = sample_of(shape, any_rotation(edit rng))
  expect_rules_hold(sample, any_rotation(edit rng), any_rotation(edit rng), edit rng)
}

test "equivalents agree even where several turns are equally small" {
  sample = sample_of(each(all_shapes()))
  var rng = random.new(1)
  for axis in [x_axis, y_axis, z_axis, vec3(1.0, 1.0, 0.0), vec3(1.0, 1.0, 1.0)] {
    for degrees in 0..360 by 15 {
      tied = turn(axis, F64(degrees))
      start = any_rotation(edit rng)
      expect_rules_hold(sample, tied, Rotation.identity(), edit rng)
      expect_rules_hold(sample, start, start.times(tied), edit rng)
    }
  }
}

test "a tie goes to the positive turn, whichever generators were given" {
  cube = Symmetry.generated_by(
    each(
      [turn(x_axis, 90.0), turn(z_axis, 90.0)],
      [turn(vec3(1.0, -1.0, 1.0), 120.0), turn(y_axis, -90.0)],
    )
  )

  expect is_same(cube.standard(turn(z_axis, each(45.0, -45.0, 135.0))), turn(z_axis, 45.0))
}

test "no detour is shorter than the distance" (shape: Shape, seed: u32) {
  var rng = random.new(seed)
  symmetry = sample_of(shape).symmetry
  (a, b, c) = (any_rotation(edit rng), any_rotation(edit rng), any_rotation(edit rng))
  expect symmetry.distance(a, c) <= symmetry.distance(a, b) + symmetry.distance(b, c) + 1e-13
}

test "equivalents agree near the seam of the finest symmetry that's allowed by default" {
  var rng = random.new(1)
  gear = Symmetry.generated_by([turn(z_axis, 0.36)])
  turns = gear.rotations() else panic("generators give a list")
  for offset in -20..=20 {
    start = any_rotation(edit rng)
    half_step = F64(0.18).to_radians()
    near_seam = start.times(Rotation.from_axis_angle(z_axis, half_step + 1e-13 * F64(offset)))
    distance = gear.distance(start, near_seam.times(turns[rng.below(turns.size)]))
    expect (distance - (half_step - 1e-13 * F64(offset.abs()))).abs() < 1e-12
  }
}
