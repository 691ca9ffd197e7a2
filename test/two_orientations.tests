// The average of readings that show only two orientations is always the true best.

import orientations { Average, Rotation, Symmetry }
import random
import ./samples {
  Sample, all_shapes, any_rotation, any_vector, is_same, sample_from, sample_of, tilted, turn,
  x_axis, y_axis, z_axis,
}

fn gear() -> Symmetry { Symmetry.generated_by([turn(z_axis, 10.0)]) }

fn expect_about_x(found: Average?, degrees: F64, spread_degrees: F64) {
  average = found else panic("a reading has weight")
  expect is_same(average.orientation, turn(x_axis, degrees))
  expect average.spread.to_degrees().round_to(3) == spread_degrees
}

test "two gears or cones that are far apart average to their midpoint" {
  upright = Rotation.identity()
  expect_about_x(gear().average([upright, turn(x_axis, 155.0)]), 77.5, 77.5)
  expect_about_x(sample_of(:cone).symmetry.average([upright, turn(x_axis, 179.9)]), 89.95, 89.95)
}

test "weights and copies move the average of two orientations by their share" {
  (upright, over) = (Rotation.identity(), turn(x_axis, 155.0))
  copies = [10.0, 130.0, 250.0].map(degrees => over.times(turn(z_axis, degrees)))
  found = each(
    gear().weighted_average([upright, over], [1.0, 3.0]),
    gear().average([upright] + copies),
    gear().weighted_average([upright, turn(y_axis, 40.0), over], [1.0, 0.0, 3.0]),
  )

  expect_about_x(found, 116.25, 67.117)
}

// Half are gears, with one kind of face or two.
fn any_sample(tilt: Rotation, edit rng: random.Rng) -> Sample {
  shapes = all_shapes()
  if rng.below(2) == 0 { return sample_of(shapes[rng.below(shapes.size)], tilt) }
  generators = [turn(z_axis, 360.0 / F64(rng.between(2, 200))), turn(x_axis, 180.0)]
  sample_from(tilted(generators.first_items(rng.between(1, 2)), tilt))
}

// Copies of `a` and `b`, in any order and as any equivalents. `share` is b's share of the weight.
data Pair { sample: Sample, a: Rotation, b: Rotation, readings: List<(Rotation, F64)>, share: F64 }

fn any_pair(is_weighted: Bool, edit rng: random.Rng) -> Pair {
  tilt = if rng.below(2) == 0 { any_rotation(edit rng) } else { Rotation.identity() }
  sample = any_sample(tilt, edit rng)

  // The second kind is nearly upside down, and the third often has several least turns.
  a = any_rotation(edit rng)
  b = a.times(match rng.below(3) {
    0 => any_rotation(edit rng)
    1 => turn(tilt.rotate(any_vector(edit rng).cross(z_axis)), 179.99 - 30.0 * rng.float().powi(2))
    else => turn(tilt.rotate([x_axis, z_axis][rng.below(2)]), 45.0 * F64(rng.between(1, 4)))
  })

  var readings = List<(Rotation, F64)>(), totals = [0.0, 0.0]
  for at, pose in [a, b] {
    for _ in 0..rng.between(1, if rng.below(8) == 0 { 300 } else { 2 }) {
      weight = if is_weighted { F64(10).pow(-3.0 * rng.float()) } else { 1.0 }
      readings.push((sample.any_equivalent(pose, edit rng), weight))
      totals[at] += weight
    }
  }

  if is_weighted { readings.push((any_rotation(edit rng), 0.0)) }
  rng.shuffle(edit readings)
  Pair { sample, a, b, readings, share: totals[1] / totals.sum() }
}

// Returns the average from each call that gives one.
fn Pair.averages(self) -> List<Average> {
  symmetry = @sample.symmetry
  (poses, weights) = (@readings.map(((pose, _)) => pose), @readings.map(((_, weight)) => weight))
  clusters = symmetry.weighted_clusters(poses, weights, F64.infinity(), 0.0).clusters
  var found: List<Average?> = [symmetry.weighted_average(poses, weights), clusters[0].average]
  if weights.all(weight => weight == 1.0) { found.push(symmetry.average(poses)) }
  found.map(average => average else panic("a reading has weight"))
}

// Any orientation's distances to the two add up to at least their gap. So none has a smaller spread
// than one that splits the gap in this way.
test "no orientation has a smaller spread than the average of two" (is_weighted: Bool, seed: u32) {
  var rng = random.new(seed)
  pair = any_pair(is_weighted, edit rng)
  (symmetry, share) = (pair.sample.symmetry, pair.share)
  gap = symmetry.distance(pair.a, pair.b)
  for Average { orientation, spread } in pair.averages() {
    expect (symmetry.distance(pair.a, orientation) - gap * share).abs() < 1e-11
    expect (symmetry.distance(orientation, pair.b) - gap * (1.0 - share)).abs() < 1e-11
    expect (spread - gap * (share * (1.0 - share)).sqrt()).abs() < 1e-11
    expect is_same(orientation, symmetry.standard(orientation), 1e-10)
  }
}

test "neither order nor equivalents choose among averages of two" (is_weighted: Bool, seed: u32) {
  var rng = random.new(seed)
  pair = any_pair(is_weighted, edit rng)
  readings = pair.readings.reversed()
    .map(((pose, weight)) => { (pair.sample.any_equivalent(pose, edit rng), weight) })

  expected = pair.averages()[0].orientation
  for average in Pair { ..pair, readings }.averages() {
    expect pair.sample.symmetry.distance(average.orientation, expected) < 1e-10
  }
}
