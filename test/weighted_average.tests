import orientations { Average, InvalidWeights, Rotation, Symmetry }
import random
import ./samples {
  Sample, Shape, all_shapes, any_rotation, any_vector, is_same, refusal_of, sample_of, turn, z_axis,
}

fn average_of(symmetry: Symmetry, poses: [Rotation], weights: [F64]) -> Average {
  symmetry.weighted_average(poses, weights) else panic("a pose has weight")
}

fn plain_spread(symmetry: Symmetry, center: Rotation, poses: [Rotation], weights: [F64]) -> F64 {
  var total = 0.0
  for at, pose in poses {
    total += weights[at] * symmetry.distance(center, pose).powi(2)
  }

  (total / weights.sum()).sqrt()
}

fn expect_alike(symmetry: Symmetry, a: Average, b: Average) {
  expect symmetry.distance(a.orientation, b.orientation) < 1e-10
  expect (a.spread - b.spread).abs() < 1e-12
}

fn poses_near(sample: Sample, count: Size, degrees: F64, edit rng: random.Rng) -> List<Rotation> {
  center = any_rotation(edit rng)
  List.filled_by(count, _ => sample.any_near(center, degrees, edit rng))
}

test "a cube at 1 and 89 degrees, with weights 3 and 1, averages to 0.5" {
  poses = [turn(z_axis, 1.0), turn(z_axis, 89.0)]
  average = average_of(sample_of(:solid(:cube)).symmetry, poses, [3.0, 1.0])
  expect is_same(average.orientation, turn(z_axis, 0.5))
  expect average.spread.to_degrees().round_to(3) == 0.866
}

test "with no weight above 0 there's no average" {
  symmetry = sample_of(each(all_shapes())).symmetry
  poses = [turn(z_axis, 1.0), turn(z_axis, 89.0)]
  expect symmetry.weighted_average(poses, [0.0, each(0.0, -0.0)]) is none
  expect symmetry.weighted_average([], []) is none
}

test "a weighted average refuses bad weights" {
  cube = sample_of(:solid(:cube)).symmetry
  poses = [turn(z_axis, 1.0), turn(z_axis, 89.0)]
  expect cube.weighted_average(poses, [1.0, each(-1.0, -5e-324)]) fails :negative(1)
  expect cube.weighted_average(poses, [1.0, F64.nan()]) fails :infinite_or_nan(1)
  expect cube.weighted_average(poses, [F64.infinity(), 1.0]) fails :infinite_or_nan(0)
  expect cube.weighted_average(poses, [1e308, 1e308]) fails :total_overflows
  expect cube.weighted_average(poses, List.filled(each(0, 1, 3), 1.0)) fails :wrong_count
  expect cube.weighted_average([], [1.0]) fails :wrong_count
  expect "{InvalidWeights.negative(1)}" == "weight 1 is negative"
}

test "a refusal of weights names a wrong count, or else the first bad weight" {
  (weights, message): (List<F64>, Str) = each(
    ([1.0, -1.0, F64.nan()], "weight 1 is negative"),
    ([1.0, -F64.infinity(), -1.0], "weight 1 is infinite or NaN"),
    ([1.0, -1.0], "there isn't exactly one weight for each measurement"),
  )

  cube = sample_of(:solid(:cube)).symmetry
  poses = [1.0, 2.0, 3.0].map(degrees => turn(z_axis, degrees))
  expect refusal_of(() => { _ = cube.weighted_average(poses, weights) }) == message
  expect refusal_of(() => { _ = cube.weighted_clusters(poses, weights, 0.1, 1.0) }) == message
}

test "equal weights give the plain average" {
  var rng = random.new(1)
  sample = sample_of(each(Shape.solid(:cube), Shape.rod))
  poses = poses_near(sample, each(5, 300), each(1.0, 60.0), edit rng)
  expect_alike(
    sample.symmetry,
    average_of(sample.symmetry, poses, poses.map(_ => 0.1)),
    sample.symmetry.average(poses) else panic("there are poses"),
  )
}

test "for poses that are close, a weight acts as that many copies" (shape: Shape, seed: u32) {
  var rng = random.new(seed)
  sample = sample_of(shape, any_rotation(edit rng))

  // The first pose is far from the others, but has no copies.
  poses: List<Rotation> = [any_rotation(edit rng)] + poses_near(sample, 6, 0.8, edit rng)
  counts: List<Size> = [0, 3] + List.filled_by<Size>(5, _ => rng.below(5))
  var copies = List<Rotation>()
  for at, pose in poses { copies.grow_by(counts[at], pose) }
  expect_alike(
    sample.symmetry,
    average_of(sample.symmetry, poses, counts.map(count => F64(count))),
    sample.symmetry.average(copies) else panic("there are copies"),
  )
}

test "no orientation has a smaller weighted spread than the average" {
  sample = sample_of(each(all_shapes()))
  var rng = random.new(2)
  poses = poses_near(sample, each(2, 9), each(4.0, 40.0, 180.0), edit rng)
  weights = poses.map(_ => rng.float().powi(3))
  Average { orientation, spread } = average_of(sample.symmetry, poses, weights)
  expect is_same(orientation, sample.symmetry.standard(orientation))
  expect (spread - plain_spread(sample.symmetry, orientation, poses, weights)).abs() < 1e-12

  far = List.filled_by(300, _ => any_rotation(edit rng))
  near = List.filled_by(30, _ => turn(any_vector(edit rng), 0.001).times(orientation))
  for rival in far + near + poses {
    expect spread <= plain_spread(sample.symmetry, rival, poses, weights) + 1e-12
  }
}

test "two heavy poses decide among hundreds of light ones" {
  // The heavy ones have a false center on each side, and the light ones are all at it.
  cube = sample_of(:solid(:cube)).symmetry
  heavy = [turn(z_axis, 30.0), turn(z_axis, 60.0)]
  poses = List.filled(600, Rotation.identity()) + heavy
  weights = List.filled(600, 1e-12) + [1.0, 1.0]
  expect cube.distance(average_of(cube, poses, weights).orientation, turn(z_axis, 45.0)) < 1e-9
}

test "poses that weigh nothing don't change an average" {
  var rng = random.new(3)
  sample = sample_of(each(Shape.solid(:cube), Shape.cone))
  poses = poses_near(sample, each(3, 200), each(1.0, 180.0), edit rng)
  weights = poses.map(_ => rng.float())
  padded = poses.flat_map(pose => [any_rotation(edit rng), pose])
  expect_alike(
    sample.symmetry,
    average_of(sample.symmetry, padded, weights.flat_map(weight => [0.0, weight])),
    average_of(sample.symmetry, poses, weights),
  )
}

test "scaled weights on equivalent poses give the same average" {
  var rng = random.new(4)
  sample = sample_of(each(Shape.solid(:cube), Shape.rod, Shape.cone))
  poses = poses_near(sample, 8, each(1.0, 180.0), edit rng)
  weights = poses.map(_ => F64(rng.between(1, 3)))
  expected = average_of(sample.symmetry, poses, weights)
  for scale in [5e-324, 1e-200, 0.1, 7e306] {
    others = poses.map(pose => sample.any_equivalent(pose, edit rng))
    scaled = weights.map(weight => weight * scale)
    expect_alike(sample.symmetry, average_of(sample.symmetry, others, scaled), expected)
  }
}

test "three gears average across their teeth, with weights or without" {
  gear = Symmetry.generated_by([turn(z_axis, 10.0)])
  poses = [1.0, 9.0, 14.0].map(degrees => turn(z_axis, degrees))
  (found, degrees, spread) = each(
    (gear.average(poses), 1.333, 2.055),
    (gear.weighted_average(poses, [1.0, 2.0, 5.0]), 2.375, 2.176),
  )

  average = found else panic("a pose has weight")
  expect average.orientation.angle_to(turn(z_axis, degrees)).to_degrees() < 0.0005
  expect average.spread.to_degrees().round_to(3) == spread
}
