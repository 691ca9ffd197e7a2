// Neither equivalent poses nor their order changes an average.

import orientations { Rotation }
import random
import ../samples { Shape, all_shapes, any_rotation, is_same, sample_of, turn, x_axis }
import ./helpers { Pair, any_pair, average_of, expect_alike }

test "one orientation, however it's written, is its own average" (shape: Shape, seed: u32) {
  var rng = random.new(seed)
  sample = sample_of(shape, any_rotation(edit rng))
  only = any_rotation(edit rng)
  copies = List.filled_by(1 + rng.below(3), _ => sample.any_equivalent(only, edit rng))
  average = average_of(sample.symmetry, copies)
  expect is_same(average.orientation, sample.symmetry.standard(only), 1e-10)
  expect average.spread < 1e-13
}

fn expect_same_average(shape: Shape, measurements: [Rotation], edit rng: random.Rng) {
  sample = sample_of(shape)
  var others = measurements.map(measured => sample.any_equivalent(measured, edit rng))
  rng.shuffle(edit others)
  expect_alike(
    sample.symmetry,
    average_of(sample.symmetry, measurements),
    average_of(sample.symmetry, others),
  )
}

test "equivalents in another order have the same average" {
  shape = each(all_shapes())
  var rng = random.new(4)
  center = any_rotation(edit rng)
  (sample, degrees) = (sample_of(shape), each(1.0, 30.0, 180.0))
  expect_same_average(
    shape,
    List.filled_by(7, _ => sample.any_near(center, degrees, edit rng)),
    edit rng,
  )
}

test "many scattered poses have the same average as their equivalents in another order" {
  var rng = random.new(5)
  expect_same_average(:solid(:cube), List.filled_by(300, _ => any_rotation(edit rng)), edit rng)
}

test "of two poses' equally good averages, the same is chosen for equivalents in any order" {
  var rng = random.new(6)
  opposite = turn(x_axis, each(45.0, 90.0, 180.0))
  expect_same_average(each(all_shapes()), [Rotation.identity(), opposite], edit rng)
}

test "neither order nor equivalents choose among averages of two" (is_weighted: Bool, seed: u32) {
  var rng = random.new(seed)
  pair = any_pair(is_weighted, edit rng)
  readings = pair.readings.reversed()
    .map(((pose, weight)) => { (pair.sample.any_equivalent(pose, edit rng), weight) })

  expected = pair.averages()[0].orientation
  for average in Pair { ..pair, readings }.averages() {
    expect pair.sample.symmetry.distance(average.orientation, expected) < 1e-10
  }
}
