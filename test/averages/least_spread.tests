// An average has the least spread, wherever README.md promises that it's the true best.

import orientations { Average, Rotation, Symmetry }
import random
import ../samples {
  Sample, Shape, all_shapes, any_rotation, any_vector, is_same, sample_of, turn, x_axis, y_axis,
  z_axis,
}
import ./helpers { average_of, plain_spread, poses_near }

test "an empty list has no average" {
  expect sample_of(each(all_shapes())).symmetry.average([]) is none
}

test "a cube at 1 and 89 degrees averages to 0, and not 45" {
  average = average_of(sample_of(:solid(:cube)).symmetry, [turn(z_axis, 1.0), turn(z_axis, 89.0)])
  expect average.orientation.angle() < 1e-13
  expect average.spread.to_degrees().round_to(9) == 1.0
}

test "a cube at 42 and 46 degrees averages to 44, though their standards are far apart" {
  average = average_of(sample_of(:solid(:cube)).symmetry, [turn(z_axis, 42.0), turn(z_axis, 46.0)])
  expect is_same(average.orientation, turn(z_axis, 44.0))
}

test "turns about one axis average like numbers" {
  measurements = [10.0, 20.0, 90.0].map(degrees => turn(y_axis, degrees))
  symmetry = sample_of(each(Shape.solid(:lump), Shape.cone, Shape.rod)).symmetry
  expect is_same(average_of(symmetry, measurements).orientation, turn(y_axis, 40.0), 1e-11)
}

test "three cones that point around a circle average to its axis" {
  // Each of the three is a resting point too, where a descent from it would stay.
  cones = [0.0, 120.0, 240.0].map(degrees => turn(x_axis, degrees))
  average = average_of(sample_of(:cone).symmetry, cones)
  expect average.orientation.rotate(z_axis).cross(x_axis).length() < 1e-10
  expect average.spread.to_degrees().round_to(9) == 90.0
}

test "three gears average across their teeth, with weights or without" {
  gear = Symmetry.generated_by([turn(z_axis, 10.0)])
  poses = [1.0, 9.0, 14.0].map(degrees => turn(z_axis, degrees))
  (found, degrees, spread) = each(
    (gear.average(poses), 1.333, 2.055),
    (gear.weighted_average(poses, [1.0, 2.0, 5.0]), 2.375, 2.176),
  )

  average = found else panic("a pose has weight")
  expect average.orientation.angle_to(turn(z_axis, degrees)).to_degrees() < 0.0005
  expect average.spread.to_degrees().round_to(3) == spread
}

test "a stray first measurement doesn't capture the average" {
  sample = sample_of(each(all_shapes()))
  var rng = random.new(2)
  center = any_rotation(edit rng)
  strays = List.filled_by(5, _ => any_rotation(edit rng))
  measurements = strays + List.filled_by(400, _ => sample.any_near(center, 2.0, edit rng))
  average = average_of(sample.symmetry, measurements)
  expect sample.symmetry.distance(average.orientation, center).to_degrees() < 1.5
}

test "no orientation has a smaller spread than the average" {
  sample = sample_of(each(all_shapes()))
  var rng = random.new(3)
  (count, degrees) = (each(2, 3, 9), each(4.0, 40.0, 180.0))
  center = any_rotation(edit rng)
  measurements = List.filled_by(count, _ => sample.any_near(center, degrees, edit rng))
  Average { orientation, spread } = average_of(sample.symmetry, measurements)
  expect (spread - plain_spread(sample.symmetry, orientation, measurements)).abs() < 1e-12

  far = List.filled_by(300, _ => any_rotation(edit rng))
  near = List.filled_by(30, _ => turn(any_vector(edit rng), 0.001).times(orientation))
  for rival in far + near + measurements {
    expect spread <= plain_spread(sample.symmetry, rival, measurements) + 1e-12
  }
}

test "no orientation has a smaller weighted spread than the average" {
  sample = sample_of(each(all_shapes()))
  var rng = random.new(2)
  poses = poses_near(sample, each(2, 9), each(4.0, 40.0, 180.0), edit rng)
  weights = poses.map(_ => rng.float().powi(3))
  Average { orientation, spread } = average_of(sample.symmetry, poses, weights)
  expect is_same(orientation, sample.symmetry.standard(orientation))
  expect (spread - plain_spread(sample.symmetry, orientation, poses, weights)).abs() < 1e-12

  far = List.filled_by(300, _ => any_rotation(edit rng))
  near = List.filled_by(30, _ => turn(any_vector(edit rng), 0.001).times(orientation))
  for rival in far + near + poses {
    expect spread <= plain_spread(sample.symmetry, rival, poses, weights) + 1e-12
  }
}

// A sixth of the smallest turn.
fn limit_degrees(shape: Shape) -> F64 {
  match shape {
    :cone | :rod | :solid(:lump | :letter_s | :brick) => 30.0
    :solid(:propeller | :triangle_prism | :tetrahedron) => 20.0
    :solid(:cube) => 15.0
    :solid(:icosahedron) => 12.0
    :solid(:hexagon_prism) => 10.0
    :solid(:gear) => 60.0 / 35.0
  }
}

// Tries ever smaller turns at random, and keeps those that help. It shares no step with `average`.
fn polished_spread(
  sample: Sample,
  start: Rotation,
  poses: [Rotation],
  edit rng: random.Rng,
) -> F64 {
  var best = start, least = plain_spread(sample.symmetry, start, poses)
  for attempt in 0..60 {
    rival = turn(any_vector(edit rng), 20.0 * F64(0.85).powi(attempt)).times(best)
    spread = plain_spread(sample.symmetry, rival, poses)
    if spread < least { (best, least) = (rival, spread) }
  }

  least
}

// The first pose is at the middle, and the others are in a few heaps at the very edge.
fn poses_at_the_limit(shape: Shape, sample: Sample, edit rng: random.Rng) -> List<Rotation> {
  first = any_rotation(edit rng)
  var poses: List<Rotation> = [first]
  for _ in 0..rng.between(1, 3) {
    // Half the axes are the main one, along which equivalents are nearest, or for a round object,
    // square to it, since a turn about it wouldn't show.
    any_axis = any_vector(edit rng)
    axis = if shape is not :solid(_) {
      any_axis.cross(z_axis)
    } else if rng.below(2) == 0 {
      z_axis * any_axis.z
    } else {
      any_axis
    }

    edge = first.times(turn(axis, limit_degrees(shape) * (1.0 - 1e-9)))
    for _ in 0..rng.between(1, 4) { poses.push(sample.any_equivalent(edge, edit rng)) }
  }

  poses
}

test "for poses just within a sixth of the smallest turn, no search finds a better average" (
  shape: Shape,
  seed: u32,
) {
  set_time_limit(120s)
  var rng = random.new(seed)
  sample = sample_of(shape)
  poses = poses_at_the_limit(shape, sample, edit rng)
  farthest = poses.map(pose => sample.symmetry.distance(poses[0], pose)).max() else 0.0
  expect 1.0 - 1e-8 < farthest.to_degrees() / limit_degrees(shape) < 1.0

  Average { orientation, spread } = average_of(sample.symmetry, poses)
  expect (spread - plain_spread(sample.symmetry, orientation, poses)).abs() < 1e-12
  for start in [
    orientation,
    poses[poses.size - 1],
    any_rotation(edit rng),
    any_rotation(edit rng),
  ] {
    expect spread <= polished_spread(sample, start, poses, edit rng) + 1e-12
  }
}

test "turns about one axis, just within a sixth of the smallest turn, average like numbers" {
  shape = each(all_shapes())
  (sample, axis) = (sample_of(shape), if shape is :solid(_) { z_axis } else { x_axis })
  edge = limit_degrees(shape) * (1.0 - 1e-9)
  (above, below) = each((1, 1), (40, 0), (40, 1), (40, 39))
  degrees: List<F64> = [0.0] + List.filled(above, edge) + List.filled(below, -edge)
  mean = degrees.sum() / F64(degrees.size)
  variance = degrees.sum(angle => (angle - mean).powi(2)) / F64(degrees.size)

  var rng = random.new(1)
  average = average_of(
    sample.symmetry,
    degrees.map(angle => sample.any_equivalent(turn(axis, angle), edit rng)),
  )
  expect sample.symmetry.distance(average.orientation, turn(axis, mean)) < 1e-11
  expect (average.spread - variance.sqrt().to_radians()).abs() < 1e-12
}

test "a first pose that's a false center between two heaps isn't taken for the average" {
  // Two equal heaps pull the first pose both ways, so a descent from it stays there. Past a quarter
  // of the smallest turn, the heaps are nearer to each other around the back.
  (shape, axis, period) = each(
    (Shape.solid(:cube), z_axis, 90.0),
    (Shape.solid(:hexagon_prism), z_axis, 60.0),
    (Shape.solid(:letter_s), z_axis, 180.0),
    (Shape.rod, x_axis, 180.0),
  )

  (sample, edge) = (sample_of(shape), 0.27 * period)
  degrees: List<F64> = [0.0] + List.filled(20, edge) + List.filled(20, -edge)
  poses = degrees.map(angle => turn(axis, angle))
  behind = plain_spread(sample.symmetry, turn(axis, period / 2.0), poses)
  expect behind < plain_spread(sample.symmetry, poses[0], poses)
  expect average_of(sample.symmetry, poses).spread <= behind
}
