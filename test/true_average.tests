// What README.md promises about when an average is the true best.

import orientations { Average, Rotation }
import random
import ./samples {
  Sample, Shape, all_shapes, any_rotation, any_vector, sample_of, turn, x_axis, z_axis,
}

// A sixth of the smallest turn.
fn limit_degrees(shape: Shape) -> F64 {
  match shape {
    :cone | :rod | :solid(:lump | :letter_s | :brick) => 30.0
    :solid(:propeller | :triangle_prism | :tetrahedron) => 20.0
    :solid(:cube) => 15.0
    :solid(:icosahedron) => 12.0
    :solid(:hexagon_prism) => 10.0
    :solid(:gear) => 60.0 / 35.0
  }
}

fn average_of(sample: Sample, poses: [Rotation]) -> Average {
  sample.symmetry.average(poses) else panic("there are poses")
}

fn spread_of(sample: Sample, center: Rotation, poses: [Rotation]) -> F64 {
  (poses.sum(pose => sample.symmetry.distance(center, pose).powi(2)) / F64(poses.size)).sqrt()
}

// Tries ever smaller turns at random, and keeps those that help. It shares no step with `average`.
fn polished_spread(
  sample: Sample,
  start: Rotation,
  poses: [Rotation],
  edit rng: random.Rng,
) -> F64 {
  var best = start, least = spread_of(sample, start, poses)
  for attempt in 0..60 {
    rival = turn(any_vector(edit rng), 20.0 * F64(0.85).powi(attempt)).times(best)
    spread = spread_of(sample, rival, poses)
    if spread < least { (best, least) = (rival, spread) }
  }

  least
}

// The first pose is at the middle, and the others are in a few heaps at the very edge.
fn poses_at_the_limit(shape: Shape, sample: Sample, edit rng: random.Rng) -> List<Rotation> {
  first = any_rotation(edit rng)
  var poses: List<Rotation> = [first]
  for _ in 0..rng.between(1, 3) {
    // Half the axes are the main one, along which equivalents are nearest, or for a round object,
    // square to it, since a turn about it wouldn't show.
    any_axis = any_vector(edit rng)
    axis = if shape is not :solid(_) {
      any_axis.cross(z_axis)
    } else if rng.below(2) == 0 {
      z_axis * any_axis.z
    } else {
      any_axis
    }

    edge = first.times(turn(axis, limit_degrees(shape) * (1.0 - 1e-9)))
    for _ in 0..rng.between(1, 4) { poses.push(sample.any_equivalent(edge, edit rng)) }
  }

  poses
}

test "for poses just within a sixth of the smallest turn, no search finds a better average" (
  shape: Shape,
  seed: u32,
) {
  set_time_limit(120s)
  var rng = random.new(seed)
  sample = sample_of(shape)
  poses = poses_at_the_limit(shape, sample, edit rng)
  farthest = poses.map(pose => sample.symmetry.distance(poses[0], pose)).max() else 0.0
  expect 1.0 - 1e-8 < farthest.to_degrees() / limit_degrees(shape) < 1.0

  Average { orientation, spread } = average_of(sample, poses)
  expect (spread - spread_of(sample, orientation, poses)).abs() < 1e-12
  for start in [
    orientation,
    poses[poses.size - 1],
    any_rotation(edit rng),
    any_rotation(edit rng),
  ] {
    expect spread <= polished_spread(sample, start, poses, edit rng) + 1e-12
  }
}

test "turns about one axis, just within a sixth of the smallest turn, average like numbers" {
  shape = each(all_shapes())
  (sample, axis) = (sample_of(shape), if shape is :solid(_) { z_axis } else { x_axis })
  edge = limit_degrees(shape) * (1.0 - 1e-9)
  (above, below) = each((1, 1), (40, 0), (40, 1), (40, 39))
  degrees: List<F64> = [0.0] + List.filled(above, edge) + List.filled(below, -edge)
  mean = degrees.sum() / F64(degrees.size)
  variance = degrees.sum(angle => (angle - mean).powi(2)) / F64(degrees.size)

  var rng = random.new(1)
  average =
    average_of(sample, degrees.map(angle => sample.any_equivalent(turn(axis, angle), edit rng)))
  expect sample.symmetry.distance(average.orientation, turn(axis, mean)) < 1e-11
  expect (average.spread - variance.sqrt().to_radians()).abs() < 1e-12
}

test "a first pose that's a false center between two heaps isn't taken for the average" {
  // Two equal heaps pull the first pose both ways, so a descent from it stays there. Past a quarter
  // of the smallest turn, the heaps are nearer to each other around the back.
  (shape, axis, period) = each(
    (Shape.solid(:cube), z_axis, 90.0),
    (Shape.solid(:hexagon_prism), z_axis, 60.0),
    (Shape.solid(:letter_s), z_axis, 180.0),
    (Shape.rod, x_axis, 180.0),
  )

  (sample, edge) = (sample_of(shape), 0.27 * period)
  degrees: List<F64> = [0.0] + List.filled(20, edge) + List.filled(20, -edge)
  poses = degrees.map(angle => turn(axis, angle))
  behind = spread_of(sample, turn(axis, period / 2.0), poses)
  expect behind < spread_of(sample, poses[0], poses)
  expect average_of(sample, poses).spread <= behind
}
