test "one descent is trusted as far as README.md says, and no further" {
  (x_axis, z_axis) = (vec3(1.0, 0.0, 0.0), vec3(0.0, 0.0, 1.0))
  cube =
    Symmetry.generated_by([x_axis, z_axis].map(axis => Rotation.from_axis_angle(axis, pi / 2.0)))
  (symmetry, degrees) = each(
    (cube, 15.0),
    (Symmetry.generated_by([]), 30.0),
    (Symmetry.round(z_axis, :alike), 30.0),
    (Symmetry.round(z_axis, :different), 30.0),
  )

  expect symmetry.single_center_reach().to_degrees().round_to(9) == degrees
}
