// Bad weights are refused, by weighted averages and weighted clusters alike.

import orientations { InvalidWeights }
import ./samples { refusal_of, sample_of, turn, z_axis }

test "a weighted average refuses bad weights" {
  cube = sample_of(:solid(:cube)).symmetry
  poses = [turn(z_axis, 1.0), turn(z_axis, 89.0)]
  expect cube.weighted_average(poses, [1.0, each(-1.0, -5e-324)]) fails :negative(1)
  expect cube.weighted_average(poses, [1.0, F64.nan()]) fails :infinite_or_nan(1)
  expect cube.weighted_average(poses, [F64.infinity(), 1.0]) fails :infinite_or_nan(0)
  expect cube.weighted_average(poses, [1e308, 1e308]) fails :total_overflows
  expect cube.weighted_average(poses, List.filled(each(0, 1, 3), 1.0)) fails :wrong_count
  expect cube.weighted_average([], [1.0]) fails :wrong_count
  expect "{InvalidWeights.negative(1)}" == "weight 1 is negative"
}

test "weighted clusters refuse bad weights" {
  cube = sample_of(:solid(:cube)).symmetry
  (poses, radius) = ([turn(z_axis, 1.0), turn(z_axis, 89.0)], F64(5).to_radians())
  not_finite = each(F64.nan(), F64.infinity())
  expect cube.weighted_clusters(poses, [1.0, -1.0], radius, 1.0) fails :negative(1)
  expect cube.weighted_clusters(poses, [1.0, not_finite], radius, 1.0) fails :infinite_or_nan(1)
  expect cube.weighted_clusters(poses, [1e308, 1e308], radius, 1.0) fails :total_overflows
  expect cube.weighted_clusters(poses, [1.0], radius, 1.0) fails :wrong_count
  expect cube.weighted_clusters([], [1.0], radius, 1.0) fails :wrong_count
}

test "a refusal of weights names a wrong count, or else the first bad weight" {
  (weights, message): (List<F64>, Str) = each(
    ([1.0, -1.0, F64.nan()], "weight 1 is negative"),
    ([1.0, -F64.infinity(), -1.0], "weight 1 is infinite or NaN"),
    ([1.0, -1.0], "there isn't exactly one weight for each measurement"),
  )

  cube = sample_of(:solid(:cube)).symmetry
  poses = [1.0, 2.0, 3.0].map(degrees => turn(z_axis, degrees))
  expect refusal_of(() => { _ = cube.weighted_average(poses, weights) }) == message
  expect refusal_of(() => { _ = cube.weighted_clusters(poses, weights, 0.1, 1.0) }) == message
}
