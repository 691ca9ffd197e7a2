test "one descent is trusted as far as README.md says, and no further" {
  (x_axis, z_axis) = (vec3(1.0, 0.0, 0.0), vec3(0.0, 0.0, 1.0))
  cube =
    Symmetry.generated_by([x_axis, z_axis].map(axis => Rotation.from_axis_angle(axis, pi / 2.0)))
  (symmetry, degrees) = each(
    (cube, 15.0),
    (Symmetry.generated_by([]), 30.0),
    (Symmetry.round(z_axis, :alike), 30.0),
    (Symmetry.round(z_axis, :different), 30.0),
  )

  expect symmetry.single_center_reach().to_degrees().round_to(9) == degrees
}

// Where each of a sample's poses is in the list that it was picked from.
fn picks(weights: [F64]) -> List<Int> {
  poses = List.filled_by(weights.size, at => rotation.about(vec3(0.0, 0.0, 1.0), F64(at) * 1e-4))
  sample = Symmetry.generated_by([]).sample(with_weights(poses, weights))
  sample.map(picked => (picked.pose().angle() * 1e4).round().to_int() else panic("it's an angle"))
}

test "with equal weights, a sample is picked at even steps" {
  count = each(257, 511, 512, 513, 1024, 5001)
  expect picks(List.filled(count, each(1.0, 0.1)))
    == List.filled_by(sample_size, at => (2 * at + 1) * count / (2 * sample_size))
}

test "a sample has each pose as often as its weight says, however the weights are scaled" {
  // These put every mark exactly between two poses.
  scale = each(1.0, 0.1, 0.7, 1e-300, 1e300)
  weights =
    List.filled_by(512, at => scale * if at % 2 == 0 { 3.0 } else { 1.0 }) + [1024.0 * scale]
  expect picks(weights) == List.filled_by(sample_size, at => min(2 + 4 * at, 512))
}
