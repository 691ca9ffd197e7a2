import ./samples {
  Shape, all_shapes, any_rotation, any_vector, is_same, sample_of, turn, x_axis, y_axis, z_axis,
}
import orientations { Average, Rotation, Symmetry }
import random

fn average_of(symmetry: Symmetry, measurements: [Rotation]) -> Average {
  symmetry.average(measurements) else panic("there are measurements")
}

fn plain_spread(symmetry: Symmetry, center: Rotation, measurements: [Rotation]) -> F64 {
  var total = 0.0
  for measured in measurements { total += symmetry.distance(center, measured).powi(2) }
  (total / F64(measurements.size)).sqrt()
}

test "an empty list has no average" {
  expect sample_of(each(all_shapes())).symmetry.average([]) is none
}

test "one orientation, however it's written, is its own average" (shape: Shape, seed: u32) {
  var rng = random.new(seed)
  sample = sample_of(shape, any_rotation(edit rng))
  only = any_rotation(edit rng)
  copies = List.filled_by(1 + rng.below(3), _ => sample.any_equivalent(only, edit rng))
  average = average_of(sample.symmetry, copies)
  expect is_same(average.orientation, sample.symmetry.standard(only), 1e-10)
  expect average.spread < 1e-13
}

test "a cube at 1 and 89 degrees averages to 0, and not 45" {
  average = average_of(sample_of(:solid(:cube)).symmetry, [turn(z_axis, 1.0), turn(z_axis, 89.0)])
  expect average.orientation.angle() < 1e-13
  expect average.spread.to_degrees().round_to(9) == 1.0
}

test "a cube at 42 and 46 degrees averages to 44, though their standards are far apart" {
  average = average_of(sample_of(:solid(:cube)).symmetry, [turn(z_axis, 42.0), turn(z_axis, 46.0)])
  expect is_same(average.orientation, turn(z_axis, 44.0))
}

test "turns about one axis average like numbers" {
  measurements = [10.0, 20.0, 90.0].map(degrees => turn(y_axis, degrees))
  symmetry = sample_of(each(Shape.solid(:lump), Shape.cone, Shape.rod)).symmetry
  expect is_same(average_of(symmetry, measurements).orientation, turn(y_axis, 40.0), 1e-11)
}

test "three cones that point around a circle average to its axis" {
  // Each of the three is a resting point too, where a descent from it would stay.
  cones = [0.0, 120.0, 240.0].map(degrees => turn(x_axis, degrees))
  average = average_of(sample_of(:cone).symmetry, cones)
  expect average.orientation.rotate(z_axis).cross(x_axis).length() < 1e-10
  expect average.spread.to_degrees().round_to(9) == 90.0
}

test "a stray first measurement doesn't capture the average" {
  sample = sample_of(each(all_shapes()))
  var rng = random.new(2)
  center = any_rotation(edit rng)
  strays = List.filled_by(5, _ => any_rotation(edit rng))
  measurements = strays + List.filled_by(400, _ => sample.any_near(center, 2.0, edit rng))
  average = average_of(sample.symmetry, measurements)
  expect sample.symmetry.distance(average.orientation, center).to_degrees() < 1.5
}

test "no orientation has a smaller spread than the average" {
  sample = sample_of(each(all_shapes()))
  var rng = random.new(3)
  (count, degrees) = (each(2, 3, 9), each(4.0, 40.0, 180.0))
  center = any_rotation(edit rng)
  measurements = List.filled_by(count, _ => sample.any_near(center, degrees, edit rng))
  Average { orientation, spread } = average_of(sample.symmetry, measurements)
  expect (spread - plain_spread(sample.symmetry, orientation, measurements)).abs() < 1e-12

  far = List.filled_by(300, _ => any_rotation(edit rng))
  near = List.filled_by(30, _ => turn(any_vector(edit rng), 0.001).times(orientation))
  for rival in far + near + measurements {
    expect spread <= plain_spread(sample.symmetry, rival, measurements) + 1e-12
  }
}

fn expect_same_average(shape: Shape, measurements: [Rotation], edit rng: random.Rng) {
  sample = sample_of(shape)
  var others = measurements.map(measured => sample.any_equivalent(measured, edit rng))
  rng.shuffle(edit others)
  (a, b) = (average_of(sample.symmetry, measurements), average_of(sample.symmetry, others))
  expect sample.symmetry.distance(a.orientation, b.orientation) < 1e-10
  expect (a.spread - b.spread).abs() < 1e-12
}

test "equivalents in another order have the same average" {
  shape = each(all_shapes())
  var rng = random.new(4)
  center = any_rotation(edit rng)
  (sample, degrees) = (sample_of(shape), each(1.0, 30.0, 180.0))
  expect_same_average(
    shape,
    List.filled_by(7, _ => sample.any_near(center, degrees, edit rng)),
    edit rng,
  )
}

test "many scattered poses have the same average as their equivalents in another order" {
  var rng = random.new(5)
  expect_same_average(:solid(:cube), List.filled_by(300, _ => any_rotation(edit rng)), edit rng)
}

test "of two poses' equally good averages, the same is chosen for equivalents in any order" {
  var rng = random.new(6)
  opposite = turn(x_axis, each(45.0, 90.0, 180.0))
  expect_same_average(each(all_shapes()), [Rotation.identity(), opposite], edit rng)
}
