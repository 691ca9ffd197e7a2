// A weight says how much a pose counts in an average, and one of 0 has no effect.

import orientations { Rotation }
import random
import ../samples { Shape, all_shapes, any_rotation, is_same, sample_of, turn, z_axis }
import ./helpers { average_of, expect_alike, poses_near }

test "a cube at 1 and 89 degrees, with weights 3 and 1, averages to 0.5" {
  poses = [turn(z_axis, 1.0), turn(z_axis, 89.0)]
  average = average_of(sample_of(:solid(:cube)).symmetry, poses, [3.0, 1.0])
  expect is_same(average.orientation, turn(z_axis, 0.5))
  expect average.spread.to_degrees().round_to(3) == 0.866
}

test "with no weight above 0 there's no average" {
  symmetry = sample_of(each(all_shapes())).symmetry
  poses = [turn(z_axis, 1.0), turn(z_axis, 89.0)]
  expect symmetry.weighted_average(poses, [0.0, each(0.0, -0.0)]) is none
  expect symmetry.weighted_average([], []) is none
}

test "equal weights give the plain average" {
  var rng = random.new(1)
  sample = sample_of(each(Shape.solid(:cube), Shape.rod))
  poses = poses_near(sample, each(5, 300), each(1.0, 60.0), edit rng)
  expect_alike(
    sample.symmetry,
    average_of(sample.symmetry, poses, poses.map(_ => 0.1)),
    average_of(sample.symmetry, poses),
  )
}

test "for poses that are close, a weight acts as that many copies" (shape: Shape, seed: u32) {
  var rng = random.new(seed)
  sample = sample_of(shape, any_rotation(edit rng))

  // The first pose is far from the others, but has no copies.
  poses: List<Rotation> = [any_rotation(edit rng)] + poses_near(sample, 6, 0.8, edit rng)
  counts: List<Size> = [0, 3] + List.filled_by<Size>(5, _ => rng.below(5))
  var copies = List<Rotation>()
  for at, pose in poses { copies.grow_by(counts[at], pose) }
  expect_alike(
    sample.symmetry,
    average_of(sample.symmetry, poses, counts.map(count => F64(count))),
    average_of(sample.symmetry, copies),
  )
}

test "two heavy poses decide among hundreds of light ones" {
  // The heavy ones have a false center on each side, and the light ones are all at it.
  cube = sample_of(:solid(:cube)).symmetry
  heavy = [turn(z_axis, 30.0), turn(z_axis, 60.0)]
  poses = List.filled(600, Rotation.identity()) + heavy
  weights = List.filled(600, 1e-12) + [1.0, 1.0]
  expect cube.distance(average_of(cube, poses, weights).orientation, turn(z_axis, 45.0)) < 1e-9
}

test "poses that weigh nothing don't change an average" {
  var rng = random.new(3)
  sample = sample_of(each(Shape.solid(:cube), Shape.cone))
  poses = poses_near(sample, each(3, 200), each(1.0, 180.0), edit rng)
  weights = poses.map(_ => rng.float())
  padded = poses.flat_map(pose => [any_rotation(edit rng), pose])
  expect_alike(
    sample.symmetry,
    average_of(sample.symmetry, padded, weights.flat_map(weight => [0.0, weight])),
    average_of(sample.symmetry, poses, weights),
  )
}

test "scaled weights on equivalent poses give the same average" {
  var rng = random.new(4)
  sample = sample_of(each(Shape.solid(:cube), Shape.rod, Shape.cone))
  poses = poses_near(sample, 8, each(1.0, 180.0), edit rng)
  weights = poses.map(_ => F64(rng.between(1, 3)))
  expected = average_of(sample.symmetry, poses, weights)
  for scale in [5e-324, 1e-200, 0.1, 7e306] {
    others = poses.map(pose => sample.any_equivalent(pose, edit rng))
    scaled = weights.map(weight => weight * scale)
    expect_alike(sample.symmetry, average_of(sample.symmetry, others, scaled), expected)
  }
}
