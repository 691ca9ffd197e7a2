// Two poses share a group just when a chain of close poses joins them.

import math { pi }
import orientations { Gap, Rotation, Symmetry }
import random
import ./samples { Shape, all_shapes, any_rotation, sample_of, turn, x_axis, z_axis }

// Tries every pair, and merges the groups of each pair that's close.
fn plain_groups(symmetry: Symmetry, measurements: [Rotation], max_gap: F64) -> List<List<Int>> {
  positions = List.filled_by(measurements.size, at => at)
  var labels = copy positions
  for a in positions {
    for b in 0..a {
      if symmetry.distance(measurements[a], measurements[b]) > max_gap { continue }
      (kept, dropped) = (min(labels[a], labels[b]), max(labels[a], labels[b]))
      labels = labels.map(label => if label == dropped { kept } else { label })
    }
  }

  positions
    .map(label => positions.filter(at => labels[at] == label))
    .filter(group => group.size > 0)
}

fn groups_about_x(shape: Shape, degrees: [F64], gap_degrees: F64) -> List<List<Int>> {
  measurements = degrees.map(angle => turn(x_axis, angle))
  sample_of(shape).symmetry.groups(measurements, gap_degrees.to_radians())
}

test "no measurements make no groups" { expect groups_about_x(each(all_shapes()), [], 5.0) == [] }

test "what's grouped depends on the symmetry" {
  degrees = [1.0, 44.0, 89.0, 46.0, 180.0]
  expect groups_about_x(:solid(:cube), degrees, 5.0) == [[0, 2, 4], [1, 3]]
  expect groups_about_x(:rod, degrees, 5.0) == [[0, 4], [1, 3], [2]]
  expect groups_about_x(:cone, degrees, 5.0) == [[0], [1, 3], [2], [4]]
}

test "steps of exactly the gap make a chain, and slightly longer ones don't" {
  shape = each(all_shapes())
  degrees = [0.0, 10.0, 5.0, 15.0]
  expect groups_about_x(shape, degrees, 5.0) == [[0, 1, 2, 3]]
  expect groups_about_x(shape, degrees, 4.99999999) == [[0], [1], [2], [3]]
}

// The proofs are about the poses' points, and this ties those to `distance`.
test "two poses share a group just when their distance is within the gap" (
  shape: Shape,
  seed: u32,
) {
  var rng = random.new(seed)
  sample = sample_of(shape, any_rotation(edit rng))
  start = any_rotation(edit rng)
  for degrees in [1e-7, 1e-3, 1.0, 30.0, 180.0] {
    poses = [start, sample.any_near(start, degrees, edit rng)]
    distance = sample.symmetry.distance(poses[0], poses[1])
    expect sample.symmetry.groups(poses, distance) == [[0, 1]]

    // Near a half turn, a cone's points hardly move apart any more.
    margin = 1e-11 / (distance / 2.0).cos()
    if distance > margin {
      expect sample.symmetry.groups(poses, distance - margin) == [[0], [1]]
    }
  }
}

test "a gap of 0 groups equivalents" (shape: Shape, seed: u32) {
  var rng = random.new(seed)
  sample = sample_of(shape, any_rotation(edit rng))
  poses = [any_rotation(edit rng), any_rotation(edit rng)]
  measurements = List.filled_by(6, at => sample.any_equivalent(poses[at % 2], edit rng))
  expect sample.symmetry.groups(measurements, 0.0) == [[0, 2, 4], [1, 3, 5]]
}

test "a gap of a half turn or more groups everything" {
  var rng = random.new(1)
  start = any_rotation(edit rng)
  opposites = [start, start.times(turn(x_axis, 180.0))]
  gap = each(pi, 7.0, 4.0 * pi, F64.infinity())
  expect sample_of(each(all_shapes())).symmetry.groups(opposites, gap) == [[0, 1]]
}

test "groups match trying every pair, for any equivalents" (shape: Shape, seed: u32) {
  var rng = random.new(seed)
  sample = sample_of(shape, any_rotation(edit rng))

  // The last two centers are on the edge of some shapes' standard regions.
  centers = [any_rotation(edit rng), turn(z_axis, 45.0), turn(x_axis, 90.0), turn(x_axis, 180.0)]
  measurements =
    List.filled_by(rng.below(80), at => sample.any_near(centers[at % 4], 20.0, edit rng))
  max_gap = 0.6 * rng.float().powi(2)
  expected = plain_groups(sample.symmetry, measurements, max_gap)
  expect sample.symmetry.groups(measurements, max_gap) == expected

  equivalents = measurements.map(measured => sample.any_equivalent(measured, edit rng))
  expect sample.symmetry.groups(equivalents, max_gap) == expected
}

test "a gap can't be negative or NaN" { expect Gap.of(each(-1.0, F64.nan())) is none }
