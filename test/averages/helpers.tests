// What the tests of averages share.

import orientations { Average, Rotation, Symmetry }
import random
import ../samples {
  Sample, all_shapes, any_rotation, any_vector, sample_from, sample_of, tilted, turn, x_axis,
  z_axis,
}

// Calls `weighted_average` if there are weights, and otherwise `average`.
pub fn average_of(symmetry: Symmetry, poses: [Rotation], weights: [F64]? = none) -> Average {
  found = if weights is some(given) {
    symmetry.weighted_average(poses, given)
  } else {
    symmetry.average(poses)
  }

  found else panic("a pose has weight")
}

// Without weights, each pose weighs 1.
pub fn plain_spread(
  symmetry: Symmetry,
  center: Rotation,
  poses: [Rotation],
  weights: [F64]? = none,
) -> F64 {
  var total = 0.0, whole = 0.0
  for at, pose in poses {
    weight = if weights is some(given) { given[at] } else { 1.0 }
    total += weight * symmetry.distance(center, pose).powi(2)
    whole += weight
  }

  (total / whole).sqrt()
}

pub fn expect_alike(symmetry: Symmetry, a: Average, b: Average) {
  expect symmetry.distance(a.orientation, b.orientation) < 1e-10
  expect (a.spread - b.spread).abs() < 1e-12
}

pub fn poses_near(
  sample: Sample,
  count: Size,
  degrees: F64,
  edit rng: random.Rng,
) -> List<Rotation> {
  center = any_rotation(edit rng)
  List.filled_by(count, _ => sample.any_near(center, degrees, edit rng))
}

// Half are gears, with one kind of face or two.
fn any_sample(tilt: Rotation, edit rng: random.Rng) -> Sample {
  shapes = all_shapes()
  if rng.below(2) == 0 { return sample_of(shapes[rng.below(shapes.size)], tilt) }
  generators = [turn(z_axis, 360.0 / F64(rng.between(2, 200))), turn(x_axis, 180.0)]
  sample_from(tilted(generators.first_items(rng.between(1, 2)), tilt))
}

// Copies of `a` and `b`, in any order and as any equivalents. `share` is b's share of the weight.
pub data Pair {
  sample: Sample,
  a: Rotation,
  b: Rotation,
  readings: List<(Rotation, F64)>,
  share: F64,
}

pub fn any_pair(is_weighted: Bool, edit rng: random.Rng) -> Pair {
  tilt = if rng.below(2) == 0 { any_rotation(edit rng) } else { Rotation.identity() }
  sample = any_sample(tilt, edit rng)

  // The second kind is nearly upside down, and the third often has several least turns.
  a = any_rotation(edit rng)
  b = a.times(match rng.below(3) {
    0 => any_rotation(edit rng)
    1 => turn(tilt.rotate(any_vector(edit rng).cross(z_axis)), 179.99 - 30.0 * rng.float().powi(2))
    else => turn(tilt.rotate([x_axis, z_axis][rng.below(2)]), 45.0 * F64(rng.between(1, 4)))
  })

  var readings = List<(Rotation, F64)>(), totals = [0.0, 0.0]
  for at, pose in [a, b] {
    for _ in 0..rng.between(1, if rng.below(8) == 0 { 300 } else { 2 }) {
      weight = if is_weighted { F64(10).pow(-3.0 * rng.float()) } else { 1.0 }
      readings.push((sample.any_equivalent(pose, edit rng), weight))
      totals[at] += weight
    }
  }

  if is_weighted { readings.push((any_rotation(edit rng), 0.0)) }
  rng.shuffle(edit readings)
  Pair { sample, a, b, readings, share: totals[1] / totals.sum() }
}

// Returns the average from each call that gives one.
pub fn Pair.averages(self) -> List<Average> {
  symmetry = @sample.symmetry
  (poses, weights) = (@readings.map(((pose, _)) => pose), @readings.map(((_, weight)) => weight))
  clusters = symmetry.weighted_clusters(poses, weights, F64.infinity(), 0.0).clusters
  var found: List<Average?> = [symmetry.weighted_average(poses, weights), clusters[0].average]
  if weights.all(weight => weight == 1.0) { found.push(symmetry.average(poses)) }
  found.map(average => average else panic("a reading has weight"))
}
